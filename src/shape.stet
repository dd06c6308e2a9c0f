// How far a ramp has got, from 0 to 1, after some `ticks` of its `length`.
import ./exact { Ratio }
import ./fraction { Fraction }

// Every shape only rises or only falls, so a step is furthest from it at one of the step's ends.
pub type Shape =
  | linear
  | smooth                            // starts and ends at rest
  | exponential(time_constants: F64)  // slows down if that's positive, and speeds up if not

// In floats, which are quick.
pub inline fn Shape.rough_progress(self, ticks: Int, length: Int) -> F64 {
  elapsed = share_of(ticks, length)
  match self {
    :linear => elapsed
    :smooth => elapsed * elapsed * (3.0 - 2.0 * elapsed)
    :exponential(time_constants) => rough_exponential(ticks, length, time_constants)
  }
}

pub spec fn Shape.exact_progress(self, ticks: Int, length: Int) -> Ratio {
  opaque

  require length > 0

  elapsed = Ratio { top: ticks, bottom: length }
  match self {
    :linear => elapsed
    :smooth => elapsed.times(elapsed).times(exact.whole(3).minus(exact.whole(2).times(elapsed)))
    :exponential(time_constants) => fine_exponential(ticks, length, time_constants).value()
  }
}

// It's exact unless it's an exponential, which is good to about 15 digits.
pub fn Shape.progress(self, ticks: Int, length: Int) -> Fraction {
  require length > 0
  claim result.value().equals(@exact_progress(ticks, length))

  match self {
    :linear => fraction.ratio(ticks, length)
    :smooth => smooth_progress(ticks, length)
    :exponential(time_constants) => fine_exponential(ticks, length, time_constants)
  }
}

fn smooth_progress(ticks: Int, length: Int) -> Fraction {
  require length > 0

  spec x = Ratio { top: ticks, bottom: length }
  spec exact_rest = exact.whole(3).minus(exact.whole(2).times(x))
  claim result.value().equals(x.times(x).times(exact_rest))

  elapsed = fraction.ratio(ticks, length)
  square = elapsed.mul(elapsed)
  double = fraction.whole(2).mul(elapsed)
  rest = fraction.whole(3).sub(double)
  progress = square.mul(rest)

  proof exact.product_of_equals(square.value(), (elapsed.value(), elapsed.value()), (x, x))
  proof exact.product_of_equals(
    double.value(),
    (exact.whole(2), elapsed.value()),
    (exact.whole(2), x),
  )
  proof exact.equal_sums(double.value(), exact.whole(2).times(x), exact.whole(3))
  proof exact.equals_chain(rest.value(), exact.whole(3).minus(double.value()), exact_rest)
  proof exact.product_of_equals(
    progress.value(),
    (square.value(), rest.value()),
    (x.times(x), exact_rest),
  )
  progress
}

fn rough_exponential(ticks: Int, length: Int, time_constants: F64) -> F64 {
  exponential_progress(ticks, length, time_constants, rough_decay).to_float()
}

fn fine_exponential(ticks: Int, length: Int, time_constants: F64) -> Fraction {
  exponential_progress(ticks, length, time_constants, fine_decay).to_fraction()
}

// The part of the way that's done, or else the part that's left. A float that's near 1 has lost the
// digits of the other part.
type Progress = done(F64) | left(F64)

fn Progress.to_float(self) -> F64 {
  match self {
    :done(share) => share
    :left(share) => 1.0 - share
  }
}

fn Progress.to_fraction(self) -> Fraction {
  match self {
    :done(share) => fraction.from_float(share)
    :left(share) => fraction.whole(1).sub(fraction.from_float(share))
  }
}

// Growth is decay run backward, which can't overflow.
fn exponential_progress(
  ticks: Int,
  length: Int,
  time_constants: F64,
  decay: fn(Int, Int, F64) -> Progress,
) -> Progress {
  if time_constants >= 0.0 { return decay(ticks, length, time_constants) }
  match decay(length - ticks, length, -time_constants) {
    :done(share) => :left(share)
    :left(share) => :done(share)
  }
}

fn rough_decay(ticks: Int, length: Int, time_constants: F64) -> Progress {
  :done(decayed(ticks, length, time_constants))
}

// In a long tail, a percentage can be less than the gap between 1 and the next float. So past the
// halfway point, this works from the part that's left.
fn fine_decay(ticks: Int, length: Int, time_constants: F64) -> Progress {
  done = decayed(ticks, length, time_constants)
  if done <= 0.5 { return :done(done) }
  fallen_to = (-time_constants * share_of(ticks, length)).exp()
  :left(fallen_to * decayed(length - ticks, length, time_constants))
}

fn decayed(ticks: Int, length: Int, time_constants: F64) -> F64 {
  elapsed = share_of(ticks, length)
  if time_constants < F64.epsilon() { return elapsed }  // It's too slow to tell from a line.
  (-time_constants * elapsed).expm1() / (-time_constants).expm1()
}

// What remains is counted in ticks too, since 1 minus this is too coarse where growth is steepest.
fn share_of(ticks: Int, length: Int) -> F64 { F64(ticks) / F64(length) }
