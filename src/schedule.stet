// Works out the tick on which each of one channel's commands has to be sent.
part schedule_rules, proofs/schedule

import ./booking { Booking, Span }
import ./clock { DeviceClock, Tick }
import ./exact { Ratio }
import ./experiment { Instruction }
import ./expression { Edge, Values }
import ./fraction { Fraction }
import ./hardware { Channel }
import ./problem { Citation, Problem }
import ./quantity
import ./ramp { Ramp }
import ./setpoint { Setpoint }
import ./timeline
import ./tolerance

// The channel goes to `target` at `time`, and takes `course` from there. For that, the command is
// sent on `tick`, and it takes effect on `effect`.
pub data Event {
  line: Int,
  time: Fraction,
  target: Setpoint,
  tick: Tick,
  effect: Tick,
  course: Course = :hold,
}

// A pulse or a ramp lasts until the channel's next event, which is its end.
pub type Course = hold | pulse | ramp(Ramp)

// What a channel's instructions are timed against.
pub data Track { channel: read Channel, clock: read DeviceClock, lead_in: read Fraction }

// The `park` on this line wants the channel idle at `time`, which is when the shot ends.
pub data Parking { line: Int, time: Fraction }

// An instruction, once its times and values are known. A parked channel's return is a set too, and
// a jump is a ramp of no length.
type Placed =
  | set(Event)
  | jump(Event)
  | pulse(first: Event, last: Event)
  | ramp(first: Event, last: Event)

// Returns the events in the order in which they're sent.
pub fn Track.schedule(
  self,
  instructions: [Instruction],
  parking: Parking?,
  values: Values,
) -> List<Event> {
  claim if succeeds {
    every event in result { @is_sent_on_time(event) }
  }

  claim if succeeds { can_be_played(result) }
  claim if succeeds { @act_in_order(result) }
  claim if succeeds {
    every event in result { event.is_safe_on(@channel) }
  }

  claim if succeeds and parking is not none { leave_idle(result, @channel) }

  // Every instruction gets its events, unless two conflict, and then two that do are named.
  claim if @place_all(instructions, values) returns own and @park(own, parking) returns placed {
    if @never_conflict(placed) {
      fails == placed.any(each => @is_unseen_pulse(each))
        and if succeeds { identical(result, placed.flat_map(each => each.events())) }
    } else {
      fails mistake and @names_a_conflict(mistake, placed)
    }
  }

  placed = @park(@place_all(instructions, values), parking)
  @check_conflicts(placed)
  for each in placed { @check_pulse_shows(each) }
  proof turns_can_be_played(self, placed)
  proof turns_act_in_order(self, placed)
  proof events_are_safe(@channel, placed)
  placed.flat_map(each => each.events())
}

// Returns them in the order in which they start, or in the order given if that's the same moment.
fn Track.place_all(self, instructions: [Instruction], values: Values) -> List<Placed> {
  claim if succeeds {
    every each in result { @is_well_timed(each) }
  }

  claim if succeeds {
    every each in result {
      any instruction in instructions { @stands_for(each, instruction, values) }
    }
  }

  claim if succeeds {
    every instruction in instructions { @accounts_for(result, instruction, values) }
  }

  claim if succeeds and has_distinct_lines(instructions) { has_no_line_twice(result) }
  claim if succeeds { @pulses_return(result) }
  claim if succeeds {
    every each in result { each.is_safe_on(@channel) }
  }

  by_start = in_start_order(instructions, values)
  var placed = List<Placed>(), present = @channel.idle
  for at, instruction in by_start {
    invariant every each in placed {
      any done in 0..at {
        @stands_for(each, by_start[done], values) and each.ends().0.line == by_start[done].line
      }
    }

    invariant every done in 0..at { @accounts_for(placed, by_start[done], values) }
    invariant identical(present, @target_before(placed, placed.size)) and @pulses_return(placed)
    invariant @channel.scale.may_hold(present)
      and every each in placed { each.is_safe_on(@channel) }

    next = @place(instruction, present, values) else continue
    present = next.last().target
    placed.push(next)
  }

  // Sorting lost no instruction, so this covers those that were given.
  proof same_instructions_are_accounted_for(self, placed, by_start, instructions, values)
  placed
}

// Adds a parked channel's return, unless its instructions already leave it on its idle code. The
// return is timed, and checked for conflicts, like any set.
fn Track.park(self, take placed: List<Placed>, parking: Parking?) -> List<Placed> {
  claim if parking is some(asked) and not @is_left_idle(old placed) {
    if succeeds {
      result.last() is some(:set(back))
        and identical(result, old placed + [:set(back)])
        and @is_return(back, asked)
    }
  } else {
    succeeds and identical(result, old placed)
  }

  if parking is some(asked)
      and placed.last() is some(latest)
      and setpoint.nearest_code(latest.last().target.level)
        != setpoint.nearest_code(@channel.idle.level) {
    placed.push(:set(@event(asked.line, asked.time, @channel.idle)))
  }

  placed
}

fn in_start_order(instructions: [Instruction], values: Values) -> List<Instruction> {
  claim every each in result {
    any given in instructions { identical(each, given) }
  }

  claim every given in instructions {
    any each in result { identical(each, given) }
  }

  claim if has_distinct_lines(instructions) { has_distinct_lines(result) }

  starts = instructions.map(each => time_of(each, :start, values))
  var order = List.filled_by(instructions.size, at => at)
  order.sort_with((one, other) => starts[one].is_below(starts[other]))
  prove every later in 0..order.size {
    every earlier in 0..later { order[earlier] != order[later] }
  }

  order.map(at => instructions[at])
}

fn Track.check_conflicts(self, placed: [Placed]) {
  proved require every each in placed { @is_well_timed(each) }
  claim succeeds == @never_conflict(placed)
  claim if fails mistake { @names_a_conflict(mistake, placed) }

  if booking.find_conflict(placed.map(each => each.booking())) is some(at) {
    fail @conflict(placed[at - 1], placed[at])
  }

  for at, later in placed {
    if at > 0 and @overtakes(later.first(), placed[at - 1].last()) {
      fail @conflict(placed[at - 1], later)
    }
  }
}

// Rounding moves each command by up to half a tick, so two that are asked for less than a tick
// apart can be sent in order, and still act out of order if their delays differ.
fn Track.overtakes(self, later: Event, earlier: Event) -> Bool {
  claim result == @catches_up(later, earlier)

  gain = @channel.delay_to(earlier.target.level).sub(@channel.delay_to(later.target.level))
  ticks_gained = gain.mul(@clock.hertz)

  spec exact_gain = @delay_of(earlier).minus(@delay_of(later))
  spec hertz = @clock.hertz.value()
  proof exact.equal_products(gain.value(), exact_gain, hertz)
  proof exact.equals_chain(ticks_gained.value(), gain.value().times(hertz), exact_gain.times(hertz))
  proof exact.equals_compare_alike(
    ticks_gained.value(),
    exact_gain.times(hertz),
    exact.whole(later.tick - earlier.tick),
  )
  earlier.tick < later.tick and not ticks_gained.is_below(fraction.whole(later.tick - earlier.tick))
}

fn time_of(instruction: Instruction, edge: Edge, values: Values) -> Fraction {
  timeline.seconds_at(values, edge.of(instruction.name))
}

// `present` is where the instruction finds the channel. A scan of a length often begins at zero, so
// a pulse of no length is left out, and a ramp of no length is a jump.
fn Track.place(self, instruction: Instruction, present: Setpoint, values: Values) -> Placed? {
  claim if succeeds {
    match result {
      some(placed) => @is_well_timed(placed) and @stands_for(placed, instruction, values)
      none => is_empty_pulse(instruction, values)
    }
  }

  claim if succeeds and result is some(:pulse(_, last)) { identical(last.target, present) }
  claim if succeeds and result is some(placed) and @channel.scale.may_hold(present) {
    placed.is_safe_on(@channel)
  }

  line = instruction.line
  start = time_of(instruction, :start, values)
  end = time_of(instruction, :end, values)
  scale = @channel.scale
  match instruction.action {
    :set(value) => :set(@event(line, start, scale.evaluate(value, values)))
    :pulse(value) => {
      height = scale.evaluate(value, values)
      if start == end { return none }
      (first, last) = @edges(line, start, height, end, present)
      proof course_keeps_timing(self, first, last, :pulse)
      :pulse(Event { ..first, course: :pulse }, last)
    }
    :ramp(written) => {
      if scale.is_digital() { fail problem.at(line, "a digital channel can't be ramped") }
      from = if written.from is some(value) { scale.evaluate(value, values) } else { present }
      to = scale.evaluate(written.to, values)
      allowed = tolerance.resolve(written.tolerance, scale.range().unit, values)
      if start == end { return :jump(@event(line, start, to)) }
      if allowed.vanishes_between(from.output, to.output) { fail @needs_an_amount(line) }

      shape = resolve_shape(written.shape, end.sub(start), values)
      (first, last) = @edges(line, start, from, end, to)
      accuracy = scale.accuracy(allowed)
      curve = Ramp { start: first.tick, end: last.tick, from, to, shape, accuracy }

      proof course_keeps_timing(self, first, last, :ramp(curve))
      :ramp(Event { ..first, course: :ramp(curve) }, last)
    }
  }
}

fn Track.needs_an_amount(self, line: Int) -> Problem {
  @channel.cannot_follow(
    line,
    "a percentage allows nothing at zero, so add `or` and a fixed amount after it",
  )
}

fn resolve_shape(written: experiment.Shape, length: Fraction, values: Values) -> ramp.Shape {
  match written {
    :linear => :linear
    :smooth => :smooth
    :exponential(time_constant) => {
      seconds = time_constant.amount(values, :duration)
      if seconds.sign() != 0 and length.div(seconds).to_float() is some(count) {
        return :exponential(count)
      }

      fail problem.at(time_constant.line, "the time constant is too close to zero")
    }
  }
}

fn Track.event(self, line: Int, time: Fraction, target: Setpoint) -> Event {
  claim if succeeds { @is_sent_on_time(result) }
  claim if succeeds {
    identical(result, Event { ..result, line, time, target, course: :hold })
  }

  Event {
    line,
    time,
    target,
    tick: @tick(line, time, @channel.delay_to(target.level)),
    effect: @tick(line, time, fraction.whole(0)),
  }
}

fn Track.tick(self, line: Int, time: Fraction, delay: Fraction) -> Tick {
  spec nearest = @nearest_tick(time, delay.value())
  claim if 0 <= nearest <= clock.last_tick { succeeds and result == nearest } else { fails }

  since_trigger = @lead_in.add(time)
  proof clock.equal_times_share_a_tick(
    @clock,
    since_trigger.value(),
    @lead_in.value().plus(time.value()),
    delay.value(),
  )
  @clock.send_tick(since_trigger, delay)
    else fail problem.at(line, "this is too late to count in ticks")
}

// The two ends of a pulse or a ramp, which have to be sent in that order.
fn Track.edges(
  self,
  line: Int,
  start: Fraction,
  from: Setpoint,
  end: Fraction,
  to: Setpoint,
) -> (Event, Event) {
  claim if succeeds {
    identical(
      result,
      (
        Event { ..result.0, line, time: start, target: from, course: :hold },
        Event { ..result.1, line, time: end, target: to, course: :hold },
      ),
    )
      and @is_sent_on_time(result.0)
      and @is_sent_on_time(result.1)
      and result.0.tick < result.1.tick
      and result.0.effect < result.1.effect
  }

  claim if succeeds { not @catches_up(result.1, result.0) }

  length = quantity.duration(end.sub(start))
  period = quantity.duration(@clock.seconds(1))
  if length.amount.is_below(period.amount) {
    fail problem.at(line, "{length} is too short for `{@channel.name}`: a tick is {period}")
  }

  first = @event(line, start, from)
  last = @event(line, end, to)
  if last.tick <= first.tick {
    ticks = "its start would be sent on tick {first.tick}, and its end on tick {last.tick}"
    fail problem.at(line, "{length} is too short for `{@channel.name}`: {ticks}")
  }

  proof exact.equals_compare_alike(
    length.amount.value(),
    end.value().minus(start.value()),
    period.amount.value(),
  )
  proof edges_act_in_order(self, first, last)
  (first, last)
}

// A trigger that's already on would silently never fire.
fn Track.check_pulse_shows(self, placed: Placed) {
  claim fails == @is_unseen_pulse(placed)

  if @channel.scale.is_digital()
      and placed is :pulse(first, last)
      and first.target.level == last.target.level {
    state = @channel.scale.label(first.target)
    fail problem.at(
      first.line,
      "`{@channel.name}` is already {state}, so this pulse would do nothing",
    )
  }
}

// A ramp of any length hands its channel over on its last tick, so that another can carry on from
// there. A pulse keeps its last tick, or the next instruction could swallow its closing edge.
fn Placed.booking(self) -> Booking {
  kept = if self is :jump(_) | :ramp(_, _) { 0 } else { 1 }
  Booking {
    sent: Span { start: @first().tick, end: @last().tick + kept },
    effect: Span { start: @first().effect, end: @last().effect + kept },
  }
}

fn Track.conflict(self, earlier: Placed, later: Placed) -> Problem {
  claim cites_both(result, earlier, later)

  var message: Text = "two instructions need `{@channel.name}` at once"
  if earlier.booking().effect.precedes(later.booking().effect) {
    message.add(", allowing for its delay")
  }

  Problem { message, citations: [earlier.citation(), later.citation()] }
}

fn Placed.citation(self) -> Citation {
  start = quantity.duration(@first().time)
  remark: Text = match self {
    :set(only) | :jump(only) => "at {start}, sent on tick {only.tick}"
    :pulse(first, last) | :ramp(first, last) =>
      "from {start} to {quantity.duration(last.time)}, sent on ticks {first.tick} to {last.tick}"
  }

  Citation { line: @first().line, remark }
}

fn Placed.first(self) -> read Event {
  match self {
    :set(event) | :jump(event) | :pulse(event, _) | :ramp(event, _) => event
  }
}

fn Placed.last(self) -> read Event {
  match self {
    :set(event) | :jump(event) | :pulse(_, event) | :ramp(_, event) => event
  }
}

fn Placed.events(self) -> List<Event> {
  claim result.size == if self is :set(_) | :jump(_) { 1 } else { 2 }
  claim identical((result[0], result[result.size - 1]), @ends())

  if self is :set(only) | :jump(only) { [only] } else { [@first(), @last()] }
}
