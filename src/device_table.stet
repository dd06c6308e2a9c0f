// Merges the commands for one device's channels into the rows of its table.
part proofs/device_table

import ./clock { Tick }
import ./fraction { Fraction }
import ./ramp { Ramp }
import ./setpoint { Code }
import ./step_search

// From `tick` on, the device outputs these codes, one for each of its channels.
pub data Row { tick: Tick, codes: List<Code> }

pub type Table { pub readonly rows: List<Row>, pub readonly capacity: Size }
  claim @rows.size <= @capacity
  claim is_in_order(@rows)

spec fn is_in_order(rows: [Row]) -> Bool {
  every at in 1..rows.size { rows[at - 1].tick < rows[at].tick }
}

// `column` is the channel's position in a row, and `line` is the instruction's.
pub data Command { line: Int, column: Size, action: Action }

// A ramp has to be followed by a hold on its last tick, which ends it.
pub type Action = hold(tick: Tick, code: Code) | follow(Ramp)

pub fn Action.tick(self) -> Tick {
  match self {
    :hold(tick, _) => tick
    :follow(curve) => curve.start
  }
}

// What a channel has been told to do.
pub spec type Duty = hold(Code) | follow(Ramp)

pub spec fn Action.duty(self) -> Duty {
  match self {
    :hold(_, code) => :hold(code)
    :follow(curve) => :follow(curve)
  }
}

pub spec fn Duty.is_met_by(self, code: Code, tick: Int) -> Bool {
  match self {
    :hold(wanted) => code == wanted
    :follow(curve) => curve.allows(code, tick)
  }
}

// The position of the last command that a channel has been sent by `tick`, or -1.
spec fn latest(commands: [Command], column: Int, tick: Int) -> Int {
  claim -1 <= result < commands.size
  claim result == -1 or commands[result].has_reached(column, tick)
  claim every at in result + 1..commands.size { not commands[at].has_reached(column, tick) }

  last = commands.last() else return -1
  if last.has_reached(column, tick) { return commands.size - 1 }
  latest(commands[..commands.size - 1], column, tick)
}

spec fn Command.has_reached(self, column: Int, tick: Int) -> Bool {
  @column == column and @action.tick() <= tick
}

pub spec fn duty_at(idle: Code, commands: [Command], column: Int, tick: Int) -> Duty {
  at = latest(commands, column, tick)
  if at < 0 { :hold(idle) } else { commands[at].action.duty() }
}

// What a device that plays these rows is outputting on `tick`.
pub spec fn output_at(rows: [Row], tick: Int) -> [Code] {
  last = rows.last() else return []
  if last.tick <= tick { last.codes } else { output_at(rows[..rows.size - 1], tick) }
}

// Whether every channel is doing what it was last told to, or else is idle.
pub spec fn obeys(codes: [Code], idle: [Code], commands: [Command], tick: Int) -> Bool {
  opaque
  codes.size == idle.size and every column in 0..idle.size {
    duty_at(idle[column], commands, column, tick).is_met_by(codes[column], tick)
  }
}

pub spec fn obeys_until(rows: [Row], idle: [Code], commands: [Command], end: Int) -> Bool {
  opaque
  every tick in 0..end { obeys(output_at(rows, tick), idle, commands, tick) }
}

pub spec fn has_each_channel_in_order(commands: [Command]) -> Bool {
  every later in 0..commands.size {
    every earlier in 0..later {
      commands[earlier].column != commands[later].column
        or commands[earlier].action.tick() <= commands[later].action.tick()
    }
  }
}

// No code stays within the tolerance of the ramp on this line for the one tick in which its curve
// goes between these two outputs.
pub data TooStrict { line: Int, column: Size, from: Fraction, to: Fraction }

// `rows_by_line` says how many rows each ramp made necessary. A row may count for several.
pub data Overflow { rows_needed: Int, is_full_count: Bool, rows_by_line: Map<Int, Int> }

// How far past a table's capacity rows are counted, to say how many it would need.
const overflow_counted = 100_000

// The first row is on tick 0, and the last is on `end`. Every other row changes an output. Commands
// for one channel on the same tick take effect in the order given.
pub fn compile(idle: [Code], commands: [Command], end: Tick, capacity: Size) -> Table {
  require every command in commands { command.action.tick() <= end }
  claim if succeeds { result.capacity == capacity }
  claim if succeeds { result.rows.last() is some(last) and last.tick == end }

  // No command is dropped, moved or given to another channel, and nothing else changes an output.
  spec ends_every_ramp = every column, code in idle {
    duty_at(code, commands, column, end) is :hold(_)
  }

  claim if succeeds and has_each_channel_in_order(commands) and ends_every_ramp {
    obeys_until(result.rows, idle, commands, end + 1)
  }

  claim if fails Overflow(overflow) { overflow.rows_needed > capacity }

  queue = in_tick_order(commands)
  var outputs = Outputs { codes: copy idle }, rows = List<Row>(), short_steps = List<ShortStep>()
  var tick: Tick = 0, done: Size = 0
  loop {
    // The outputs are doing what the commands so far have asked.
    invariant tick <= end and outputs.is_up_to(idle, queue, done, tick)

    // A new row always comes after the others, so the ticks only go forward.
    invariant is_in_order(rows) and every row in rows { row.tick < tick }

    // Each pass extends the ticks on which the rows are right by one step.
    invariant obeys_until(rows, idle, queue, tick)

    done = outputs.catch_up(queue, done, tick)
    if tick == end { break }
    limit = if done < queue.size { queue[done].action.tick() } else { end }
    next = outputs.step(tick, limit)
    prove every now in tick..next { obeys(outputs.codes, idle, queue, now) } by {
      doing_duties_obeys(outputs, idle, queue, done, tick, now)
    }

    if next < limit { short_steps.push(ShortStep { start: tick, end: next }) }

    spec before = rows
    add_if_changed(edit rows, tick, outputs.codes)
    proof row_extends_obeying(before, rows, outputs.codes, idle, queue, tick, next)
    if rows.size > capacity + overflow_counted { break }
    tick = next
  }

  spec before = rows
  is_full_count = tick == end
  if is_full_count { add_row(edit rows, tick, outputs.codes) }
  if rows.size > capacity {
    rows_by_line = blame(commands, short_steps)
    fail Overflow { rows_needed: rows.size, is_full_count, rows_by_line }
  }

  prove if has_each_channel_in_order(commands) and ends_every_ramp {
    obeys_until(rows, idle, commands, end + 1)
  } by {
    row_extends_obeying(before, rows, outputs.codes, idle, queue, end, end + 1)
    same_duties_are_obeyed_alike(rows, idle, queue, commands, end + 1)
  }

  Table { rows, capacity }
}

// A step that ended before the next command, because of some ramp's tolerance.
data ShortStep { start: Tick, end: Tick }

// How many of the steps, which are in order, each ramp kept from lasting a tick longer. Asking
// every ramp takes time, so this waits until a table is known not to fit.
fn blame(commands: [Command], steps: [ShortStep]) -> Map<Int, Int> {
  var rows_by_line = Map<Int, Int>()
  for command in commands {
    :follow(curve) = command.action else continue
    first = steps.partition_point(step => step.start < curve.start)
    for step in steps[first..] {
      if step.end >= curve.end { break }
      if curve.forbids_step(step.start, step.end + 1) { rows_by_line.increment(command.line) }
    }
  }

  rows_by_line
}

fn in_tick_order(commands: [Command]) -> List<Command> {
  claim is_sorted(result)
  claim if has_each_channel_in_order(commands) { have_same_duties(result, commands) }

  var order = List.filled_by(commands.size, at => at)
  order.sort_by(at => commands[at].action.tick())
  queue = order.map(at => commands[at])
  proof sorting_keeps_duties(queue, commands, order)
  queue
}

fn add_row(edit rows: List<Row>, tick: Tick, codes: [Code]) {
  claim switches_to(old rows, rows, tick, codes)

  rows.push(Row { tick, codes })
}

fn add_if_changed(edit rows: List<Row>, tick: Tick, codes: [Code]) {
  proved require every row in rows { row.tick < tick }
  claim switches_to(old rows, rows, tick, codes)

  if rows.is_empty() or rows[rows.size - 1].codes != codes { add_row(edit rows, tick, codes) }
}

// `ramps` are the ones that are under way, and `owners` has an entry for each.
type Outputs { codes: List<Code>, ramps: List<Ramp> = [], owners: List<Owner> = [] }
  claim @ramps.size == @owners.size
  claim every one in 0..@owners.size {
    every other in 0..one { @owners[other].column != @owners[one].column }
  }

type Owner { line: Int, column: Size }

// Applies the commands from `first` on that are due, and returns the position of the next one.
fn Outputs.catch_up(edit self, queue: [Command], first: Size, tick: Tick) -> Size {
  proved require is_sorted(queue) and first <= queue.size
  proved require every at in first..queue.size { queue[at].action.tick() >= tick }
  claim result <= queue.size and every at in result..queue.size { queue[at].action.tick() > tick }
  claim every idle: List<Code> {
    if (old self).is_up_to(idle, queue, first, tick) { @is_up_to(idle, queue, result, tick) }
  }

  // A command that changes nothing is passed over early, so that it can't cut a step short.
  var done = first
  while done < queue.size and (queue[done].action.tick() == tick or @is_unchanged_by(queue[done])) {
    @apply(queue[done])
    done += 1
  }

  done
}

fn Outputs.is_unchanged_by(self, command: Command) -> Bool {
  claim if result { identical(@duty(command.column), command.action.duty()) }

  command.action is :hold(_, code)
    and code == @codes[command.column]
    and @owners.all(owner => owner.column != command.column)
}

fn Outputs.apply(edit self, command: Command) {
  claim @has_applied(old self, command)

  if @owners.find_where(owner => owner.column == command.column) is some(at) {
    _ = @ramps.remove(at)
    _ = @owners.remove(at)
  }

  match command.action {
    :hold(_, code) => @codes[command.column] = code
    :follow(curve) => {
      @ramps.push(curve)
      @owners.push(Owner { line: command.line, column: command.column })
    }
  }
}

// Moves each ramp to its next code, and returns the tick until which those codes will do.
fn Outputs.step(edit self, tick: Tick, limit: Tick) -> Tick {
  claim if succeeds { tick < result <= limit and @codes.size == old @codes.size }
  claim if succeeds {
    every column in 0..@codes.size { identical(@duty(column), (old self).duty(column)) }
  }

  claim if succeeds {
    every now in tick..result { @meets_duties(now) }
  }

  step = step_search.longest_step(@ramps, tick, limit) else {
    at = step_search.find_first_forbidding(@ramps, tick, tick + 1)
      else panic("only a ramp forbids a step")
    (from, to) = (@ramps[at].output_at(tick), @ramps[at].output_at(tick + 1))
    fail TooStrict { line: @owners[at].line, column: @owners[at].column, from, to }
  }

  for at, owner in @owners { @codes[owner.column] = step.codes[at] }
  step.end
}
