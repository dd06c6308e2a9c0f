// What a channel is asked for, as an output, as a level and as a code.
import ./fraction { Fraction }

// What a device is told to output: 0 or 1, or the number for a converter of up to 32 bits.
pub type Code = Int where 0 <= it <= max_code

// An output that needn't be a whole code, in millionths of a code.
pub type Level = Int where 0 <= it <= max_code * levels_per_code

pub const max_code = (1 << 32) - 1
pub const levels_per_code = 1_000_000

pub fn nearest_code(level: Level) -> Code {
  claim -levels_per_code < 2 * (result * levels_per_code - level) <= levels_per_code

  (level + levels_per_code / 2) / levels_per_code
}

// An output that a channel is asked for, and the level that drives it there. Many events and
// commands hold the same one, so it's shared.
pub type Setpoint = Frozen<OutputAndLevel>

pub data OutputAndLevel { output: Fraction, level: Level }

pub fn new(output: Fraction, level: Level) -> Setpoint {
  Frozen.of(OutputAndLevel { output, level })
}
