// A ramp, and the curve that it follows: in levels, which are quick, or in exact outputs.
import ./clock { Tick }
import ./exact { Ratio }
import ./fraction { Fraction }
import ./response { Response }
import ./setpoint { Code, Level, Setpoint, levels_per_code }
import ./shape { Shape }
import ./tolerance { Tolerance }

// Whole levels are much quicker than exact outputs, but they can only measure a fixed tolerance on
// a channel whose codes are evenly spaced.
pub type Accuracy = in_levels(tolerance: Level) | in_outputs(Tolerance, Frozen<Response>)

pub data Ramp {
  start: Tick,
  end: Tick,
  from: Setpoint,
  to: Setpoint,
  shape: Shape,
  accuracy: Accuracy,
} where start < end

// The ideal curve, for a ramp that's measured in levels.
pub fn Ramp.level_at(self, tick: Tick) -> Level {
  require @start <= tick <= @end

  // A linear ramp is the straight line between its ends, to within one level.
  claim if @shape is :linear {
    0
      <= (@to.level - @from.level) * (tick - @start) - (result - @from.level) * (@end - @start)
      < @end - @start
  }

  rise = @to.level - @from.level
  if @shape is not :linear { return @from.level + share(rise, @rough_progress_at(tick)) }
  @from.level + Int((i128(rise) * (tick - @start)).floor_div(@end - @start))
}

pub fn Ramp.rough_progress_at(self, tick: Tick) -> F64 {
  @shape.rough_progress(tick - @start, @end - @start)
}

fn share(rise: Int, progress: F64) -> Int {
  (F64(rise) * progress).round().to_int(min(rise, 0), max(rise, 0))
    else panic("progress runs from 0 to 1")
}

// The ideal curve, for a ramp that's measured in outputs. It's exact unless it's an exponential.
spec fn Ramp.ideal_at(self, tick: Tick) -> Ratio {
  opaque

  require @start <= tick <= @end

  @from.output.value().plus(@exact_rise().times(@exact_progress_at(tick)))
}

spec fn Ramp.exact_rise(self) -> Ratio { @to.output.value().minus(@from.output.value()) }

spec fn Ramp.exact_progress_at(self, tick: Tick) -> Ratio {
  require @start <= tick <= @end

  @shape.exact_progress(tick - @start, @end - @start)
}

pub fn Ramp.output_at(self, tick: Tick) -> Fraction {
  require @start <= tick <= @end
  claim result.value().equals(@ideal_at(tick))

  rise = @to.output.sub(@from.output)
  progress = @shape.progress(tick - @start, @end - @start)
  risen = rise.mul(progress)
  output = @from.output.add(risen)

  spec from = @from.output.value()
  proof exact.product_of_equals(
    risen.value(),
    (rise.value(), progress.value()),
    (@exact_rise(), @exact_progress_at(tick)),
  )
  proof exact.equal_sums(risen.value(), @exact_rise().times(@exact_progress_at(tick)), from)
  proof exact.equals_chain(output.value(), from.plus(risen.value()), @ideal_at(tick))
  output
}

spec fn is_within(code: Int, level: Int, tolerance: Int) -> Bool {
  -tolerance <= code * levels_per_code - level <= tolerance
}

spec fn outputs_within(code: Code, ideal: Ratio, allowed: Tolerance, outputs: Response) -> Bool {
  outputs.uses(code) and allowed.allows(outputs.output_at(code), ideal)
}

// The code that's closest to both levels, or none if no code is close enough to both.
fn code_between(first: Level, last: Level, tolerance: Level) -> Code? {
  claim match result {
    some(code) => is_within(code, first, tolerance) and is_within(code, last, tolerance)
    none => every code: Code {
      not (is_within(code, first, tolerance) and is_within(code, last, tolerance))
    }
  }

  middle = (first + last + levels_per_code) / (2 * levels_per_code)
  held = middle * levels_per_code
  if max((held - first).abs(), (held - last).abs()) <= tolerance { middle } else { none }
}

spec fn Ramp.is_close(self, code: Code, tick: Tick) -> Bool {
  opaque

  require @start <= tick <= @end

  match @accuracy {
    :in_levels(allowed) => is_within(code, @level_at(tick), allowed)
    :in_outputs(allowed, outputs) => outputs_within(code, @ideal_at(tick), allowed, outputs.value)
  }
}

// Whether `code` is within the tolerance of the curve at both ends of a step.
spec fn Ramp.can_hold(self, code: Code, start: Int, end: Int) -> Bool {
  @start <= start <= end <= @end and @is_close(code, start) and @is_close(code, end)
}

pub spec fn Ramp.outruns_every_code(self, start: Int, end: Int) -> Bool {
  @start <= start <= end <= @end and every code: Code { not @can_hold(code, start, end) }
}

// Whether `code` may be output from `tick` until the next: that's part of a step that's within the
// tolerance at both of its ends.
pub spec fn Ramp.allows(self, code: Code, tick: Int) -> Bool {
  opaque
  any start in @start..=tick {
    any end in tick + 1..=@end { @can_hold(code, start, end) }
  }
}

// The best code to hold from `start` until `end`, or none if every code strays too far. The curve
// at `end` counts too, since the code is held right up to that instant.
pub fn Ramp.code_for(self, start: Tick, end: Tick) -> Code? {
  require @start <= start <= end <= @end
  claim match result {
    some(code) => @can_hold(code, start, end)
    none => @outruns_every_code(start, end)
  }

  claim if result is some(code) {
    every tick in start..end { @allows(code, tick) }
  }

  match @accuracy {
    :in_levels(allowed) => code_between(@level_at(start), @level_at(end), allowed)
    :in_outputs(allowed, outputs) => @code_by_output(start, end, allowed, outputs.value)
  }
}

fn Ramp.code_by_output(
  self,
  start: Tick,
  end: Tick,
  allowed: Tolerance,
  outputs: Response,
) -> Code? {
  require @start <= start <= end <= @end

  spec ideals = (@ideal_at(start), @ideal_at(end))
  claim match result {
    some(code) => outputs_within(code, ideals.0, allowed, outputs)
      and outputs_within(code, ideals.1, allowed, outputs)
    none => every code: Code {
      not (outputs_within(code, ideals.0, allowed, outputs)
        and outputs_within(code, ideals.1, allowed, outputs))
    }
  }

  (first, last) = (@output_at(start), @output_at(end))
  both = allowed.around(first).overlap(allowed.around(last))
  prove every code: Code {
    outputs.is_within(code, both)
      == (outputs_within(code, ideals.0, allowed, outputs)
        and outputs_within(code, ideals.1, allowed, outputs))
  } by {
    tolerance.allows_equals_alike(allowed, outputs.output_at(code), first.value(), ideals.0)
  }

  outputs.nearest_within(first.add(last).div(fraction.whole(2)), both)
}

pub proof fn linear_step_never_strays(ramp: Ramp, start: Tick, tick: Tick, end: Tick) {
  require ramp.shape is :linear and ramp.start <= start <= tick <= end <= ramp.end
  claim if ramp.code_for(start, end) is some(code) { ramp.is_close(code, tick) }

  if ramp.code_for(start, end) is some(code) { line_stays_close(ramp, code, start, tick, end) }
}

pub proof fn line_allows_only_what_is_close(ramp: Ramp, code: Code, tick: Tick) {
  require ramp.shape is :linear
  claim if ramp.allows(code, tick) { ramp.can_hold(code, tick, tick + 1) }

  prove every start in ramp.start..=tick {
    every end in tick + 1..=ramp.end {
      if ramp.can_hold(code, start, end) { ramp.can_hold(code, tick, tick + 1) }
    }
  } by {
    line_stays_close(ramp, code, start, tick, end)
  }
}

// A step of linear ramps that can't be one tick longer can't be longer at all.
pub proof fn line_never_comes_back_in_reach(ramp: Ramp, start: Tick, end: Tick, later: Tick) {
  require ramp.shape is :linear and ramp.start <= start <= end <= later <= ramp.end
  claim if ramp.outruns_every_code(start, end) { ramp.outruns_every_code(start, later) }

  prove every code: Code {
    if ramp.can_hold(code, start, later) { ramp.can_hold(code, start, end) }
  } by {
    line_stays_close(ramp, code, start, end, later)
  }
}

proof fn line_stays_close(ramp: Ramp, code: Code, start: Tick, tick: Tick, end: Tick) {
  require ramp.shape is :linear and ramp.start <= start <= tick <= end <= ramp.end
  claim if ramp.is_close(code, start) and ramp.is_close(code, end) { ramp.is_close(code, tick) }

  if ramp.accuracy is :in_outputs(allowed, outputs) {
    exact_line_never_turns_back(ramp, start, tick)
    exact_line_never_turns_back(ramp, tick, end)
    tolerance.allows_between(
      allowed,
      outputs.value.output_at(code),
      ramp.ideal_at(start),
      ramp.ideal_at(tick),
      ramp.ideal_at(end),
      ramp.exact_rise().top > 0,
    )
  } else {
    line_never_turns_back(ramp, start, tick)
    line_never_turns_back(ramp, tick, end)
  }
}

proof fn exact_line_never_turns_back(ramp: Ramp, earlier: Tick, later: Tick) {
  require ramp.shape is :linear and ramp.start <= earlier <= later <= ramp.end
  claim ramp.ideal_at(earlier).bottom > 0 and ramp.ideal_at(later).bottom > 0
  claim ramp.ideal_at(earlier).precedes(ramp.ideal_at(later), ramp.exact_rise().top > 0)

  spec rise = ramp.exact_rise()
  spec less = ramp.exact_progress_at(earlier)
  spec more = ramp.exact_progress_at(later)
  prove less.bottom > 0 and more.bottom > 0 and less.is_at_most(more)
  if rise.top != 0 { exact.products_keep_order(less, more, rise) }
  exact.sums_keep_order(rise.times(less), rise.times(more), ramp.from.output.value())
}

proof fn line_never_turns_back(ramp: Ramp, earlier: Tick, later: Tick) {
  require ramp.shape is :linear and ramp.start <= earlier <= later <= ramp.end
  claim if ramp.from.level <= ramp.to.level { ramp.level_at(earlier) <= ramp.level_at(later) }
  claim if ramp.from.level >= ramp.to.level { ramp.level_at(earlier) >= ramp.level_at(later) }
}

// Whether no code stays within the tolerance from `start` until `end`.
pub fn Ramp.forbids_step(self, start: Tick, end: Tick) -> Bool { @code_for(start, end) is none }
