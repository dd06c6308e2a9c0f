import ./helpers

fn hold(column: Size, tick: Tick, code: Code) -> Command {
  Command { line: 1, column, action: :hold(tick, code) }
}

// A linear ramp up from code 0, on a line of its own for each column.
fn sweep(column: Size, start: Tick, end: Tick, to: Code, tolerance: Code) -> List<Command> {
  curve = Ramp {
    start,
    end,
    from: helpers.at_code(0),
    to: helpers.at_code(to),
    shape: :linear,
    accuracy: :in_levels(tolerance * 1_000_000),
  }

  [Command { line: 10 + column, column, action: :follow(curve) }, hold(column, end, to)]
}

test "changes on one tick share a row, and one that changes nothing takes none" {
  commands = [hold(0, 5, 1), hold(0, 7, 1), hold(1, 2, 0), hold(1, 5, 1)]
  expect helpers.rows_in(compile([0, 1], commands, 9, 4)) == "0,0,1 2,0,0 5,1,1 9,1,1"
}

test "commands may fall on the first and last ticks" {
  expect helpers.rows_in(compile([0], [hold(0, 0, 1), hold(0, 9, 0)], 9, 2)) == "0,1 9,0"
  expect helpers.rows_in(compile([0], [hold(0, 0, 1)], 0, 1)) == "0,1"
}

test "a gentle ramp costs no rows beside a strict one" {
  commands = sweep(0, 0, 30, 60, 10) + sweep(1, 0, 30, 30, 7)
  expect helpers.rows_in(compile([0, 0], commands, 30, 4)) == "0,10,5 10,30,15 20,50,25 30,60,30"
}

test "a table that's one row too small is refused, with the ramp to blame" {
  commands = sweep(0, 0, 30, 30, 7) + sweep(1, 0, 30, 60, 10)
  rows_by_line = Map.of_pairs([(11, 2)])
  _ = compile([0, 0], commands, 30, 3) catch Overflow(overflow) {
    expect overflow == Overflow { rows_needed: 4, is_full_count: true, rows_by_line }
    return
  }

  expect false
}

test "a ramp of a billion steps is refused without counting them all" {
  expect compile([0], sweep(0, 0, 1 << 40, 1 << 31, 1), 1 << 40, 10) fails Overflow {
    is_full_count: false,
    ..,
  }
}

test "a ramp that outruns the clock is refused" {
  commands = sweep(0, 0, 10, 10, 4) + sweep(1, 0, 10, 100, 4)
  _ = compile([0, 0], commands, 10, 99) catch TooStrict(strict) {
    expect strict
      == TooStrict { line: 11, column: 1, from: fraction.whole(0), to: fraction.whole(10) }
    return
  }

  expect false
}

type Height = Int where 1 <= it <= 24
type Slack = Int where 1 <= it <= 4

type InnerTick = Int where 1 <= it <= 23

test "no division of the ramps has fewer rows" (
  ramps: [(Height, Slack); 2],
  switches: [(InnerTick, Bool); 4],
) {
  // A third channel is switched meanwhile, which takes a row only where it changes.
  count = each(0, 4)
  var others = List<Command>(), changes = List<Int>(), was_on = false
  for tick in 1..24 {
    (_, is_on) = switches[..count].first_where(switch => switch.0 == tick) else continue
    others.push(hold(2, tick, if is_on { 1 } else { 0 }))
    if is_on != was_on { changes.push(tick) }
    was_on = is_on
  }

  // fewest[t] is the least number of steps that cover the ticks before t, found by trying them all.
  var fewest: List<Int> = [0]
  for end in 1..=24 {
    var best = 99
    for start in 0..end {
      if changes.any(tick => start < tick < end) { continue }
      can_hold = ramps.all(((height, slack)) => List.filled_by(25, code => code).any(code => {
        [start, end].all(tick => (code * 24 - height * tick).abs() <= slack * 24)
      }))

      if can_hold { best = min(best, fewest[start] + 1) }
    }

    fewest.push(best)
  }

  commands = sweep(0, 0, 24, ramps[0].0, ramps[0].1) + sweep(1, 0, 24, ramps[1].0, ramps[1].1)
  expect compile([0, 0, 0], commands + others, 24, 99).rows.size == fewest[24] + 1
}
