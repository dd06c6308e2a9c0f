// An experiment as it's written, before any expression has a value.
import ./expression { Expression }

pub data Experiment {
  devices: Map<Text, Device> = Map(),
  channels: Map<Text, Channel> = Map(),
  definitions: Map<Text, Definition> = Map(),
  stages: List<Text> = [],
  instructions: List<Instruction> = [],
}

pub data Device { line: Int, clock: Expression, rows: Expression, delay: Expression }

// A channel's delays are on top of its device's.
pub data Channel {
  line: Int,
  device: Text,
  signal: Signal,
  idle: Expression?,
  on_delay: Expression,
  off_delay: Expression,
}

pub type Signal = digital | analog(low: Expression, high: Expression, bits: Expression)

// Its start and end are among the definitions, under `name`.
pub data Instruction { line: Int, name: Text, channel: Text, action: Action }

pub type Action = set(Expression) | pulse(Expression) | ramp(Ramp)

pub data Ramp { from: Expression?, to: Expression, tolerance: Expression, shape: Shape }

pub type Shape = linear | smooth | exponential(time_constant: Expression)

// How to work out a setting, such as `tof`, or a moment, such as `load.end`.
pub data Definition { line: Int, rule: Rule }

pub type Rule =
  | setting(Expression)
  | scan(Scan)
  // `at` is a moment, or else a duration that counts from `origin`, or from time zero.
  | start(at: Expression, origin: Text?)
  | end_after(start: Text, length: Expression)
  | end_at(start: Text, moment: Expression)

pub type Scan =
  | listed(List<Expression>)
  | stepped(first: Expression, last: Expression, step: Expression)

// The names that need values before this rule can give one.
pub fn Rule.needs(self) -> List<Text> {
  match self {
    :setting(value) | :start(value, none) => value.names()
    :scan(:listed(values)) => values.flat_map(value => value.names())
    :scan(:stepped(first, last, step)) => first.names() + last.names() + step.names()
    :start(value, some(moment)) | :end_after(moment, value) | :end_at(moment, value) =>
      value.names() + [moment]
  }
}
