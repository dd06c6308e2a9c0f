// Works out the tick on which each of one channel's commands has to be sent.
import ./booking { Booking, Span }
import ./clock { DeviceClock, Tick }
import ./experiment { Instruction }
import ./expression { Edge, Values }
import ./fraction { Fraction }
import ./hardware { Channel }
import ./problem { Citation, Problem }
import ./quantity
import ./ramp { Level, Ramp }
import ./timeline

// The channel goes to `level` at `time`, and follows `curve` from there if there is one. For that,
// the command is sent on `tick`.
pub data Event { line: Int, time: Fraction, level: Level, tick: Tick, curve: Ramp? = none }

// What a channel's instructions are timed against.
pub data Track { channel: read Channel, clock: read DeviceClock, lead_in: read Fraction }

// An instruction, once its times and values are known.
type Placed = step(Event) | pulse(first: Event, last: Event) | ramp(first: Event, last: Event)

// Returns the events in the order in which they're sent.
pub fn Track.schedule(self, instructions: [Instruction], values: Values) -> List<Event> {
  var by_start = instructions.map(each => (time_of(each, :start, values), each))
  by_start.sort_with((one, other) => one.0.is_below(other.0))

  var placed = List<Placed>(), level = @channel.idle
  for (_, instruction) in by_start {
    next = @place(instruction, level, values) else continue
    level = next.last().level
    placed.push(next)
  }

  if booking.find_conflict(placed.map(each => @booking(each))) is some(at) {
    fail @conflict(placed[at - 1], placed[at])
  }

  for each in placed { @check_pulse_shows(each) }
  placed.flat_map(each => each.events())
}

fn time_of(instruction: Instruction, edge: Edge, values: Values) -> Fraction {
  timeline.seconds_at(values, edge.of(instruction.name))
}

// `level` is where the instruction finds the channel. A scan of a length often begins at zero, so a
// pulse of no length is left out, and a ramp of no length is a step.
fn Track.place(self, instruction: Instruction, level: Level, values: Values) -> Placed? {
  line = instruction.line
  start = time_of(instruction, :start, values)
  end = time_of(instruction, :end, values)
  scale = @channel.scale
  match instruction.action {
    :set(value) => :step(@event(line, start, scale.evaluate(value, values)))
    :pulse(value) => {
      height = scale.evaluate(value, values)
      if start == end { return none }
      (first, last) = @edges(line, start, height, end, level)
      :pulse(first, last)
    }
    :ramp(written) => {
      if scale.unit is :state { fail problem.at(line, "a digital channel can't be ramped") }
      from = if written.from is some(value) { scale.evaluate(value, values) } else { level }
      to = scale.evaluate(written.to, values)
      tolerance = scale.tolerance(written.tolerance, values)
      if start == end { return :step(@event(line, start, to)) }

      shape = resolve_shape(written.shape, end.sub(start), values)
      (first, last) = @edges(line, start, from, end, to)
      curve = Ramp { start: first.tick, end: last.tick, from, to, shape, tolerance }
      :ramp(Event { ..first, curve }, last)
    }
  }
}

fn resolve_shape(written: experiment.Shape, length: Fraction, values: Values) -> ramp.Shape {
  match written {
    :linear => :linear
    :smooth => :smooth
    :exponential(time_constant) => {
      seconds = time_constant.amount(values, :duration)
      if seconds.sign() != 0 and length.div(seconds).to_float() is some(count) {
        return :exponential(count)
      }

      fail problem.at(time_constant.line, "the time constant is too close to zero")
    }
  }
}

fn Track.event(self, line: Int, time: Fraction, level: Level) -> Event {
  Event { line, time, level, tick: @tick(line, time, @channel.delay_to(level)) }
}

fn Track.tick(self, line: Int, time: Fraction, delay: Fraction) -> Tick {
  @clock.send_tick(@lead_in.add(time), delay)
    else fail problem.at(line, "this is too late to count in ticks")
}

// The two ends of a pulse or a ramp, which have to be sent in that order.
fn Track.edges(
  self,
  line: Int,
  start: Fraction,
  from: Level,
  end: Fraction,
  to: Level,
) -> (Event, Event) {
  length = quantity.duration(end.sub(start))
  period = quantity.duration(@clock.seconds(1))
  if length.amount.is_below(period.amount) {
    fail problem.at(line, "{length} is too short for `{@channel.name}`: a tick is {period}")
  }

  first = @event(line, start, from)
  last = @event(line, end, to)
  if last.tick <= first.tick {
    ticks = "its start would be sent on tick {first.tick}, and its end on tick {last.tick}"
    fail problem.at(line, "{length} is too short for `{@channel.name}`: {ticks}")
  }

  (first, last)
}

// A trigger that's already on would silently never fire.
fn Track.check_pulse_shows(self, placed: Placed) {
  if @channel.scale.unit is :state and placed is :pulse(first, last) and first.level == last.level {
    state = @channel.scale.label(first.level)
    fail problem.at(
      first.line,
      "`{@channel.name}` is already {state}, so this pulse would do nothing",
    )
  }
}

// A ramp hands its channel over on its last tick, so that another can carry on from there. A pulse
// keeps its last tick, or the next instruction could swallow its closing edge.
fn Track.booking(self, placed: Placed) -> Booking {
  first = placed.first()
  last = placed.last()
  kept = if placed is :ramp(_, _) { 0 } else { 1 }
  effect_start = @tick(first.line, first.time, fraction.whole(0))
  effect_end = @tick(last.line, last.time, fraction.whole(0)) + kept
  Booking {
    sent: Span { start: first.tick, end: last.tick + kept },
    effect: Span { start: effect_start, end: effect_end },
  }
}

fn Track.conflict(self, earlier: Placed, later: Placed) -> Problem {
  var message: Text = "two instructions need `{@channel.name}` at once"
  if @booking(earlier).effect.precedes(@booking(later).effect) {
    message.add(", allowing for its delay")
  }

  Problem { message, citations: [earlier.citation(), later.citation()] }
}

fn Placed.citation(self) -> Citation {
  start = quantity.duration(@first().time)
  remark: Text = match self {
    :step(only) => "at {start}, sent on tick {only.tick}"
    :pulse(first, last) | :ramp(first, last) =>
      "from {start} to {quantity.duration(last.time)}, sent on ticks {first.tick} to {last.tick}"
  }

  Citation { line: @first().line, remark }
}

fn Placed.first(self) -> read Event {
  match self {
    :step(event) | :pulse(event, _) | :ramp(event, _) => event
  }
}

fn Placed.last(self) -> read Event {
  match self {
    :step(event) | :pulse(_, event) | :ramp(_, event) => event
  }
}

fn Placed.events(self) -> List<Event> {
  if self is :step(only) { [only] } else { [@first(), @last()] }
}
