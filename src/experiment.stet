// An experiment as it's written, before any expression has a value.
import ./expression { Expression }

pub data Experiment { definitions: Map<Text, Definition> = Map(), stages: List<Text> = [] }

// How to work out a setting, such as `tof`, or a moment, such as `load.end`.
pub data Definition { line: Int, rule: Rule }

pub type Rule =
  | setting(Expression)
  | scan(Scan)
  // `at` is a moment, or else a duration that counts from `origin`, or from time zero.
  | start(at: Expression, origin: Text?)
  | end_after(start: Text, length: Expression)
  | end_at(start: Text, moment: Expression)

pub type Scan =
  | listed(List<Expression>)
  | stepped(first: Expression, last: Expression, step: Expression)

// The names that need values before this rule can give one.
pub fn Rule.needs(self) -> List<Text> {
  match self {
    :setting(value) | :start(value, none) => value.names()
    :scan(:listed(values)) => values.flat_map(value => value.names())
    :scan(:stepped(first, last, step)) => first.names() + last.names() + step.names()
    :start(value, some(moment)) | :end_after(moment, value) | :end_at(moment, value) =>
      value.names() + [moment]
  }
}
