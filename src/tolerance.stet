// How far a ramp's output may be from its curve.
import ./band { Band }
import ./fraction { Fraction }

// It allows a share of the curve's size or a fixed amount, whichever is greater. The one that
// wasn't stated is zero.
pub data Tolerance { share: Fraction, amount: Fraction }

// The outputs that are allowed while the curve is at `ideal`.
pub fn Tolerance.around(self, ideal: Fraction) -> Band {
  relative = @share.mul(ideal.abs())
  margin = if relative.is_below(@amount) { @amount } else { relative }
  Band { low: ideal.sub(margin), high: ideal.add(margin) }
}
