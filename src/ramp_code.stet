// Chooses the code that a ramp holds for one step.
part of ramp

spec fn is_within(code: Int, level: Int, tolerance: Int) -> Bool {
  -tolerance <= code * levels_per_code - level <= tolerance
}

spec fn outputs_within(code: Code, ideal: Ratio, allowed: Tolerance, outputs: Response) -> Bool {
  outputs.uses(code) and allowed.allows(outputs.output_at(code), ideal)
}

// The code that's closest to both levels, or none if no code is close enough to both.
fn code_between(first: Level, last: Level, tolerance: Level) -> Code? {
  claim match result {
    some(code) => is_within(code, first, tolerance) and is_within(code, last, tolerance)
    none => every code: Code {
      not (is_within(code, first, tolerance) and is_within(code, last, tolerance))
    }
  }

  middle = (first + last + levels_per_code) / (2 * levels_per_code)
  held = middle * levels_per_code
  if max((held - first).abs(), (held - last).abs()) <= tolerance { middle } else { none }
}

spec fn Ramp.is_close(self, code: Code, tick: Tick) -> Bool {
  opaque

  require @start <= tick <= @end

  match @accuracy {
    :in_levels(allowed) => is_within(code, @level_at(tick), allowed)
    :in_outputs(allowed, outputs) => outputs_within(code, @ideal_at(tick), allowed, outputs.value)
  }
}

// Whether `code` is within the tolerance of the curve at both ends of a step.
spec fn Ramp.can_hold(self, code: Code, start: Int, end: Int) -> Bool {
  @start <= start <= end <= @end and @is_close(code, start) and @is_close(code, end)
}

pub spec fn Ramp.outruns_every_code(self, start: Int, end: Int) -> Bool {
  @start <= start <= end <= @end and every code: Code { not @can_hold(code, start, end) }
}

// Whether `code` may be output from `tick` until the next: that's part of a step that's within the
// tolerance at both of its ends.
pub spec fn Ramp.allows(self, code: Code, tick: Int) -> Bool {
  opaque
  any start in @start..=tick {
    any end in tick + 1..=@end { @can_hold(code, start, end) }
  }
}

// The best code to hold from `start` until `end`, or none if every code strays too far. The curve
// at `end` counts too, since the code is held right up to that instant.
pub fn Ramp.code_for(self, start: Tick, end: Tick) -> Code? {
  require @start <= start <= end <= @end
  claim match result {
    some(code) => @can_hold(code, start, end)
    none => @outruns_every_code(start, end)
  }

  claim if result is some(code) {
    every tick in start..end { @allows(code, tick) }
  }

  match @accuracy {
    :in_levels(allowed) => code_between(@level_at(start), @level_at(end), allowed)
    :in_outputs(allowed, outputs) => @code_by_output(start, end, allowed, outputs.value)
  }
}

fn Ramp.code_by_output(
  self,
  start: Tick,
  end: Tick,
  allowed: Tolerance,
  outputs: Response,
) -> Code? {
  require @start <= start <= end <= @end

  spec ideals = (@ideal_at(start), @ideal_at(end))
  claim match result {
    some(code) => outputs_within(code, ideals.0, allowed, outputs)
      and outputs_within(code, ideals.1, allowed, outputs)
    none => every code: Code {
      not (outputs_within(code, ideals.0, allowed, outputs)
        and outputs_within(code, ideals.1, allowed, outputs))
    }
  }

  (first, last) = (@output_at(start), @output_at(end))
  both = allowed.around(first).overlap(allowed.around(last))
  prove every code: Code {
    outputs.is_within(code, both)
      == (outputs_within(code, ideals.0, allowed, outputs)
        and outputs_within(code, ideals.1, allowed, outputs))
  } by {
    tolerance.allows_equals_alike(allowed, outputs.output_at(code), first.value(), ideals.0)
  }

  outputs.nearest_within(first.add(last).div(fraction.whole(2)), both)
}

// Whether no code stays within the tolerance from `start` until `end`.
pub fn Ramp.forbids_step(self, start: Tick, end: Tick) -> Bool { @code_for(start, end) is none }
