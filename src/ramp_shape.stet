// How far along its curve a ramp has got, from 0 to 1.
part of ramp

// Every shape only rises or only falls, so a step is furthest from it at one of the step's ends.
pub type Shape =
  | linear
  | smooth                            // starts and ends at rest
  | exponential(time_constants: F64)  // slows down if that's positive, and speeds up if not

// In floats, which are quick.
pub fn Ramp.rough_progress_at(self, tick: Tick) -> F64 {
  elapsed = @share_of(tick - @start)
  match @shape {
    :linear => elapsed
    :smooth => elapsed * elapsed * (3.0 - 2.0 * elapsed)
    :exponential(time_constants) => @decay_at(tick, time_constants).rough_progress()
  }
}

fn Ramp.share_of(self, ticks: Int) -> F64 { F64(ticks) / F64(@end - @start) }

spec fn Ramp.exact_progress_at(self, tick: Tick) -> Ratio {
  opaque

  require @start <= tick <= @end

  elapsed = Ratio { top: tick - @start, bottom: @end - @start }
  match @shape {
    :linear => elapsed
    :smooth => elapsed.times(elapsed).times(exact.whole(3).minus(exact.whole(2).times(elapsed)))
    :exponential(time_constants) => @exponential_at(tick, time_constants).value()
  }
}

// It's exact unless it's an exponential, which is good to about 15 digits.
fn Ramp.progress_at(self, tick: Tick) -> Fraction {
  require @start <= tick <= @end
  claim result.value().equals(@exact_progress_at(tick))

  match @shape {
    :linear => fraction.ratio(tick - @start, @end - @start)
    :smooth => smooth_progress(tick - @start, @end - @start)
    :exponential(time_constants) => @exponential_at(tick, time_constants)
  }
}

fn smooth_progress(ticks: Int, length: Int) -> Fraction {
  require length > 0

  spec x = Ratio { top: ticks, bottom: length }
  spec exact_rest = exact.whole(3).minus(exact.whole(2).times(x))
  claim result.value().equals(x.times(x).times(exact_rest))

  elapsed = fraction.ratio(ticks, length)
  square = elapsed.mul(elapsed)
  double = fraction.whole(2).mul(elapsed)
  rest = fraction.whole(3).sub(double)
  progress = square.mul(rest)

  proof exact.product_of_equals(square.value(), (elapsed.value(), elapsed.value()), (x, x))
  proof exact.product_of_equals(
    double.value(),
    (exact.whole(2), elapsed.value()),
    (exact.whole(2), x),
  )
  proof exact.equal_sums(double.value(), exact.whole(2).times(x), exact.whole(3))
  proof exact.equals_chain(rest.value(), exact.whole(3).minus(double.value()), exact_rest)
  proof exact.product_of_equals(
    progress.value(),
    (square.value(), rest.value()),
    (x.times(x), exact_rest),
  )
  progress
}

fn Ramp.exponential_at(self, tick: Tick, time_constants: F64) -> Fraction {
  @decay_at(tick, time_constants).fine_progress()
}

// An exponential partway along. Growth is decay run backward, which can't overflow. `1.0 - elapsed`
// is too coarse to stand in for `remaining` where growth is steepest.
data Decay { elapsed: F64, remaining: F64, time_constants: F64, is_backward: Bool }

fn Ramp.decay_at(self, tick: Tick, time_constants: F64) -> Decay {
  elapsed = @share_of(tick - @start)
  remaining = @share_of(@end - tick)
  if time_constants < 0.0 {
    Decay {
      elapsed: remaining,
      remaining: elapsed,
      time_constants: -time_constants,
      is_backward: true,
    }
  } else {
    Decay { elapsed, remaining, time_constants, is_backward: false }
  }
}

fn Decay.rough_progress(self) -> F64 {
  fallen = @fall_over(@elapsed)
  if @is_backward { 1.0 - fallen } else { fallen }
}

fn Decay.fine_progress(self) -> Fraction {
  fallen = @fine_fall()
  if @is_backward { fraction.whole(1).sub(fallen) } else { fallen }
}

// In a long tail, a percentage can be less than the gap between 1 and the next float. So past the
// halfway point, this works from the part that's left.
fn Decay.fine_fall(self) -> Fraction {
  fallen = @fall_over(@elapsed)
  if fallen <= 0.5 { return fraction.from_float(fallen) }
  left = (-@time_constants * @elapsed).exp() * @fall_over(@remaining)
  fraction.whole(1).sub(fraction.from_float(left))
}

// How much of the whole fall comes in this first share of the time.
fn Decay.fall_over(self, share: F64) -> F64 {
  if @time_constants < F64.epsilon() { return share }  // It's too slow to tell from a line.
  (-@time_constants * share).expm1() / (-@time_constants).expm1()
}
