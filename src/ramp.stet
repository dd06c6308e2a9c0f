// A ramp, and the curve that it follows: in levels, which are quick, or in exact outputs.
part ramp_shape, ramp_code, proofs/ramp

import ./clock { Tick }
import ./exact { Ratio }
import ./fraction { Fraction }
import ./response { Response }
import ./setpoint { Code, Level, Setpoint, levels_per_code }
import ./tolerance { Tolerance }

// Whole levels are much quicker than exact outputs, but they can only measure a fixed tolerance on
// a channel whose codes are evenly spaced.
pub type Accuracy = in_levels(tolerance: Level) | in_outputs(Tolerance, Frozen<Response>)

pub data Ramp {
  start: Tick,
  end: Tick,
  from: Setpoint,
  to: Setpoint,
  shape: Shape,
  accuracy: Accuracy,
} where start < end

// The ideal curve, for a ramp that's measured in levels.
pub fn Ramp.level_at(self, tick: Tick) -> Level {
  require @start <= tick <= @end

  // A linear ramp is the straight line between its ends, to within one level.
  claim if @shape is :linear {
    0
      <= (@to.level - @from.level) * (tick - @start) - (result - @from.level) * (@end - @start)
      < @end - @start
  }

  rise = @to.level - @from.level
  if @shape is not :linear { return @from.level + share(rise, @rough_progress_at(tick)) }
  @from.level + Int((i128(rise) * (tick - @start)).floor_div(@end - @start))
}

fn share(rise: Int, progress: F64) -> Int {
  (F64(rise) * progress).round().to_int(min(rise, 0), max(rise, 0))
    else panic("progress runs from 0 to 1")
}

// The ideal curve, for a ramp that's measured in outputs. It's exact unless it's an exponential.
spec fn Ramp.ideal_at(self, tick: Tick) -> Ratio {
  opaque

  require @start <= tick <= @end

  @from.output.value().plus(@exact_rise().times(@exact_progress_at(tick)))
}

spec fn Ramp.exact_rise(self) -> Ratio { @to.output.value().minus(@from.output.value()) }

pub fn Ramp.output_at(self, tick: Tick) -> Fraction {
  require @start <= tick <= @end
  claim result.value().equals(@ideal_at(tick))

  rise = @to.output.sub(@from.output)
  progress = @progress_at(tick)
  risen = rise.mul(progress)
  output = @from.output.add(risen)

  spec from = @from.output.value()
  proof exact.product_of_equals(
    risen.value(),
    (rise.value(), progress.value()),
    (@exact_rise(), @exact_progress_at(tick)),
  )
  proof exact.equal_sums(risen.value(), @exact_rise().times(@exact_progress_at(tick)), from)
  proof exact.equals_chain(output.value(), from.plus(risen.value()), @ideal_at(tick))
  output
}
