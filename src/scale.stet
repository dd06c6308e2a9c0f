// How a channel's outputs become levels and codes. Every way in which a calibration matters is
// listed here, so no other module has to ask whether there is one.
import ./even_scale { EvenScale }
import ./expression { Expression, Values }
import ./fraction { Fraction }
import ./ramp { Accuracy }
import ./range { Range }
import ./response { Response }
import ./setpoint { Code, Setpoint, levels_per_code }
import ./tolerance { Tolerance }

// A calibrated channel's range is that of its measured outputs.
pub type Scale = even(EvenScale) | calibrated(Range, Frozen<Response>)

pub spec fn Scale.is_level_of(self, level: Int, amount: Fraction) -> Bool {
  @range().includes(amount) and match self {
    :even(codes) => codes.is_level_of(level, amount)
    :calibrated(_, outputs) => level % levels_per_code == 0
      and outputs.value.is_nearest(level / levels_per_code, amount.value())
  }
}

pub spec fn Scale.is_accuracy_for(self, accuracy: Accuracy, stated: Tolerance) -> Bool {
  match self {
    :even(codes) => codes.is_accuracy_for(accuracy, stated)
    :calibrated(_, measured) => accuracy is :in_outputs(allowed, outputs)
      and identical(allowed, stated)
      and identical(outputs, measured)
  }
}

// A calibrated channel may only be driven within what was measured.
pub spec fn Scale.may_use(self, code: Code) -> Bool {
  if self is :calibrated(_, outputs) { outputs.value.uses(code) }
}

pub spec fn Scale.may_hold(self, target: Setpoint) -> Bool {
  opaque
  @may_use(setpoint.nearest_code(target.level))
}

// Whether the ramp's steps are chosen by the channel's own calibration, if it has one.
pub spec fn Scale.may_follow(self, accuracy: Accuracy) -> Bool {
  opaque
  if self is :calibrated(_, own) {
    accuracy is :in_outputs(_, outputs) and identical(outputs, own)
  }
}

pub fn Scale.range(self) -> read Range {
  match self {
    :even(codes) => codes.range
    :calibrated(measured, _) => measured
  }
}

pub fn Scale.is_digital(self) -> Bool { @range().unit is :state }

// Fails unless the channel can output the value.
pub fn Scale.evaluate(self, written: Expression, values: Values) -> Setpoint {
  claim if written.amount(values, @range().unit) returns stated {
    if @range().includes(stated) {
      succeeds and identical(result.output, stated) and @is_level_of(result.level, stated)
    } else {
      fails
    }
  }

  claim if succeeds { @may_hold(result) }

  @setpoint(@range().evaluate(written, values))
}

pub fn Scale.setpoint(self, output: Fraction) -> Setpoint {
  proved require @range().includes(output)
  claim identical(result.output, output) and @is_level_of(result.level, output)
  claim @may_hold(result)

  level = match self {
    :even(codes) => codes.level_of(output)
    :calibrated(_, outputs) => outputs.value.nearest(output) * levels_per_code
  }

  setpoint.new(output, level)
}

pub fn Scale.accuracy(self, stated: Tolerance) -> Accuracy {
  claim @is_accuracy_for(result, stated) and @may_follow(result)

  match self {
    :even(codes) => codes.accuracy(stated)
    :calibrated(_, outputs) => :in_outputs(stated, outputs)
  }
}

// How far apart the codes' outputs are near this one, or none if there's only one code to use.
pub fn Scale.spacing_at(self, output: Fraction) -> Fraction? {
  match self {
    :even(codes) => codes.spacing()
    :calibrated(_, outputs) => outputs.value.spacing_at(output)
  }
}

// An even scale drops the digits that don't change the level, so `10 V / 3` may be 3.333333 V. A
// calibrated level is a whole code, so the same would lose digits that were written.
pub fn Scale.label(self, target: Setpoint) -> Text {
  match self {
    :even(codes) => codes.label(target)
    :calibrated(measured, _) => "{measured.with_unit(target.output)}"
  }
}

// How high a code's output is, if `lowest`'s is at zero and `highest`'s is at `top`. Even codes
// need no fractions, which is quicker for a long table.
pub fn Scale.height_of(self, code: Code, lowest: Code, highest: Code, top: F64) -> F64 {
  match self {
    :even(_) => top * F64(code - lowest) / F64(highest - lowest)
    :calibrated(_, outputs) => top * outputs.value.share_of(code, lowest, highest)
  }
}
