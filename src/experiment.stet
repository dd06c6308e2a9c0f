// An experiment as it's written, before any expression has a value.
import ./expression { Expression, Kinds }

pub data Experiment {
  devices: Map<Text, Device> = Map(),
  channels: Map<Text, Channel> = Map(),
  calibrations: Map<Text, List<Measurement>> = Map(),  // by channel
  parked: Map<Text, Int> = Map(),                      // the line that parks each channel
  definitions: Map<Text, Definition> = Map(),
  stages: List<Text> = [],
  instructions: List<Instruction> = [],
}

pub data Device { line: Int, clock: Expression, rows: Expression, delay: Expression }

// A channel's delays are on top of its device's.
pub data Channel {
  line: Int,
  device: Text,
  signal: Signal,
  idle: Expression?,
  on_delay: Expression,
  off_delay: Expression,
}

pub type Signal = digital | analog(low: Expression, high: Expression, bits: Expression)

pub data Measurement { drive: Expression, output: Expression }

// Its start and end are among the definitions, under `name`.
pub data Instruction { line: Int, name: Text, channel: Text, action: Action }

pub type Action = set(Expression) | pulse(Expression) | ramp(Ramp)

pub data Ramp { from: Expression?, to: Expression, tolerance: Tolerance, shape: Shape }

// Whether a lone value is a percentage or an amount depends on its unit and on the channel's.
pub type Tolerance = lone(Expression) | greater_of(percentage: Expression, amount: Expression)

pub type Shape = linear | smooth | exponential(time_constant: Expression)

// How to work out a setting, such as `tof`, or a moment, such as `load.end`.
pub data Definition { line: Int, rule: Rule }

pub type Rule =
  | setting(Expression)
  | scan(Scan)
  // `at` is a moment, or else a duration that counts from `origin`, or from time zero.
  | start(at: Expression, origin: Text?)
  | end_after(start: Text, length: Expression)
  | end_at(moment: Expression)

pub type Scan =
  | listed(List<Expression>)
  | stepped(first: Expression, last: Expression, step: Expression)

// Returns none if `kinds` doesn't settle it.
pub fn Rule.is_moment(self, kinds: Kinds) -> Bool? {
  match self {
    :setting(value) => value.is_moment(kinds)
    :scan(:listed(values)) => {
      first = values[0].is_moment(kinds)
      if values.all(value => value.is_moment(kinds) == first) { first } else { none }
    }
    :scan(:stepped(_, _, _)) => false
    :start(_, _) | :end_after(_, _) | :end_at(_) => true
  }
}

// The names that always need values before this rule can give one.
pub fn Rule.needs(self) -> List<Text> {
  match self {
    :setting(value) | :start(value, _) | :end_at(value) => value.names()
    :scan(:listed(values)) => values.flat_map(value => value.names())
    :scan(:stepped(first, last, step)) => first.names() + last.names() + step.names()
    :end_after(start, length) => length.names() + [start]
  }
}

// A start needs its origin too, unless it's known to be written as a moment.
pub fn Rule.needed_origin(self, kinds: Kinds) -> Text? {
  if self is :start(at, origin) and at.is_moment(kinds) != true { origin } else { none }
}
