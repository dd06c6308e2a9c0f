// The terms in which a schedule's claims are stated.
part of schedule

// The tick that's nearest to `delay` before the experiment's `time`.
pub spec fn Track.nearest_tick(self, time: Fraction, delay: Ratio) -> Int {
  opaque

  require delay.bottom > 0

  @clock.ideal_tick(@lead_in.value().plus(time.value()), delay).rounded()
}

spec fn Track.delay_of(self, event: Event) -> Ratio {
  if event.target.level > 0 { @channel.on_delay.value() } else { @channel.off_delay.value() }
}

pub spec fn Track.is_sent_on_time(self, event: Event) -> Bool {
  event.tick == @nearest_tick(event.time, @delay_of(event))
    and event.effect == @nearest_tick(event.time, exact.whole(0))
}

// Whether no event overtakes another, and each pulse or ramp is followed by its own end.
pub spec fn can_be_played(events: [Event]) -> Bool {
  every at, event in events {
    (every earlier in 0..at { events[earlier].tick <= event.tick })
      and (event.course is :hold or (events.get(at + 1) is some(next) and event.is_ended_by(next)))
  }
}

spec fn Event.is_ended_by(self, last: Event) -> Bool {
  last.line == @line
    and last.course is :hold
    and if @course is :ramp(curve) { curve.start == @tick and curve.end == last.tick }
}

// Whether `later` is sent after `earlier`, but its shorter delay makes up all of the difference.
spec fn Track.catches_up(self, later: Event, earlier: Event) -> Bool {
  opaque
  ticks_gained = @delay_of(earlier).minus(@delay_of(later)).times(@clock.hertz.value())
  earlier.tick < later.tick and exact.whole(later.tick - earlier.tick).is_at_most(ticks_gained)
}

// Whether the channel obeys its commands in the order in which they're sent.
pub spec fn Track.act_in_order(self, events: [Event]) -> Bool {
  every at in 1..events.size { not @catches_up(events[at], events[at - 1]) }
}

// Whether it can only drive the channel within its calibration.
pub spec fn Event.is_safe_on(self, channel: Channel) -> Bool {
  channel.scale.may_hold(@target)
    and if @course is :ramp(curve) { channel.scale.may_follow(curve.accuracy) }
}

spec fn Placed.is_safe_on(self, channel: Channel) -> Bool {
  opaque
  @ends().0.is_safe_on(channel) and @ends().1.is_safe_on(channel)
}

spec fn Placed.ends(self) -> (Event, Event) {
  match self {
    :set(only) | :jump(only) => (only, only)
    :pulse(first, last) | :ramp(first, last) => (first, last)
  }
}

// Whether `one` is over before `other` begins, both as they're sent and as they take effect. Only a
// ramp may end on the tick on which the other begins.
spec fn is_over_before(one: Placed, other: Placed) -> Bool {
  closing = one.ends().1
  opening = other.ends().0
  gap = min(opening.tick - closing.tick, opening.effect - closing.effect)
  gap > 0 or (gap == 0 and one is :jump(_) | :ramp(_, _))
}

spec fn take_turns(placed: [Placed]) -> Bool {
  every later in 0..placed.size {
    every earlier in 0..later { is_over_before(placed[earlier], placed[later]) }
  }
}

spec fn Track.never_conflict(self, placed: [Placed]) -> Bool {
  take_turns(placed) and @none_catches_up(placed)
}

spec fn Track.none_catches_up(self, placed: [Placed]) -> Bool {
  every at in 1..placed.size {
    not @catches_up(placed[at].ends().0, placed[at - 1].ends().1)
  }
}

spec fn Track.names_a_conflict(self, mistake: Problem, placed: [Placed]) -> Bool {
  any at in 1..placed.size {
    cites_both(mistake, placed[at - 1], placed[at]) and @clash(placed[at - 1], placed[at])
  }
}

// `one` comes first. They couldn't take turns the other way round either, unless `other` is a ramp
// of no length, which only hands over to what comes after it.
spec fn Track.clash(self, one: Placed, other: Placed) -> Bool {
  not (is_over_before(one, other) or (is_over_before(other, one) and other is not :jump(_)))
    or @catches_up(other.ends().0, one.ends().1)
}

spec fn cites_both(mistake: Problem, one: Placed, other: Placed) -> Bool {
  mistake.citations is [first, second]
    and first.line == one.ends().0.line
    and second.line == other.ends().0.line
}

spec fn Track.is_well_timed(self, placed: Placed) -> Bool {
  (first, last) = placed.ends()
  @is_sent_on_time(first)
    and @is_sent_on_time(last)
    and (placed is :set(_) | :jump(_) or (first.tick < last.tick and first.effect < last.effect))
    and not @catches_up(last, first)
    and first.is_ended_by(last)
}

// Whether it has the line, the times, the values and the tolerance that were written.
spec fn Track.stands_for(self, placed: Placed, instruction: Instruction, values: Values) -> Bool {
  opaque
  scale = @channel.scale
  (first, last) = placed.ends()
  first.marks(instruction, :start, values) and match instruction.action {
    :set(value) => placed is :set(_)
      and scale.evaluate(value, values) returns target
      and identical(first.target, target)
    :pulse(value) => placed is :pulse(_, _)
      and last.marks(instruction, :end, values)
      and first.course is :pulse
      and scale.evaluate(value, values) returns target
      and identical(first.target, target)
    :ramp(written) => last.marks(instruction, :end, values)
      and scale.evaluate(written.to, values) returns target
      and identical(last.target, target)
      and (placed is :jump(_)
        or (placed is :ramp(_, _)
          and first.course is :ramp(curve)
          and identical(curve.from, first.target)
          and identical(curve.to, last.target)
          and @is_curve_of(curve, written, values)))
  }
}

// Leaves out the time constant, and where a ramp starts if it has no `from`.
spec fn Track.is_curve_of(self, curve: Ramp, written: experiment.Ramp, values: Values) -> Bool {
  scale = @channel.scale
  (curve.shape, written.shape) is (:linear, :linear)
      | (:smooth, :smooth)
      | (:exponential(_), :exponential(_))
    and tolerance.resolve(written.tolerance, scale.range().unit, values) returns allowed
    and scale.is_accuracy_for(curve.accuracy, allowed)
    and if written.from is some(value) {
      scale.evaluate(value, values) returns from and identical(curve.from, from)
    }
}

// Where the first `count` instructions leave the channel.
spec fn Track.target_before(self, placed: [Placed], count: Int) -> Setpoint {
  if placed.get(count - 1) is some(previous) { previous.ends().1.target } else { @channel.idle }
}

// Whether each pulse leaves the channel as it found it.
spec fn Track.pulses_return(self, placed: [Placed]) -> Bool {
  every at, each in placed {
    if each is :pulse(_, last) { identical(last.target, @target_before(placed, at)) }
  }
}

spec fn Track.is_left_idle(self, placed: [Placed]) -> Bool {
  setpoint.nearest_code(@target_before(placed, placed.size).level)
    == setpoint.nearest_code(@channel.idle.level)
}

spec fn Track.is_return(self, event: Event, asked: Parking) -> Bool {
  event.line == asked.line
    and event.time == asked.time
    and identical(event.target, @channel.idle)
    and event.course is :hold
    and @is_sent_on_time(event)
}

// Whether the channel holds its idle code once all of these have been sent.
pub spec fn leave_idle(events: [Event], channel: Channel) -> Bool {
  if events.last() is some(last) {
    last.course is :hold
      and setpoint.nearest_code(last.target.level) == setpoint.nearest_code(channel.idle.level)
  }
}

spec fn has_distinct_lines(instructions: [Instruction]) -> Bool {
  every at, later in instructions {
    every earlier in 0..at { instructions[earlier].line != later.line }
  }
}

spec fn has_no_line_twice(placed: [Placed]) -> Bool {
  every at, later in placed {
    every earlier in 0..at { placed[earlier].ends().0.line != later.ends().0.line }
  }
}

spec fn Track.accounts_for(
  self,
  placed: [Placed],
  instruction: Instruction,
  values: Values,
) -> Bool {
  is_empty_pulse(instruction, values)
    or any each in placed { @stands_for(each, instruction, values) }
}

spec fn Event.marks(self, instruction: Instruction, edge: Edge, values: Values) -> Bool {
  @line == instruction.line and @time == time_of(instruction, edge, values)
}

spec fn is_empty_pulse(instruction: Instruction, values: Values) -> Bool {
  instruction.action is :pulse(_)
    and time_of(instruction, :start, values) == time_of(instruction, :end, values)
}

spec fn Track.is_unseen_pulse(self, placed: Placed) -> Bool {
  @channel.scale.range().unit is :state
    and placed is :pulse(first, last)
    and first.target.level == last.target.level
}
