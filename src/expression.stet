// Arithmetic on quantities and names, such as `load.end - 2 * gap`.
import ./fraction { Fraction }
import ./problem
import ./quantity { Operator, Quantity, Unit }
import ./tokens { Tokens }

type Step = constant(Quantity) | name(Text) | negate | apply(Operator)

// The steps are in postfix order.
pub type Expression { steps: List<Step>, pub readonly line: Int }

// The value of each setting, and of each moment such as `load.end`.
pub type Values = Map<Text, Quantity>

// Whether each name is a moment. A name is left out if that may change from shot to shot.
pub type Kinds = Map<Text, Bool>

pub type Edge = start | end

pub fn Edge.of(self, owner: Str) -> Text { "{owner}.{@name}" }

pub fn constant(take value: Quantity, line: Int) -> Expression {
  Expression { steps: [:constant(value)], line }
}

pub fn reference(name: Str, line: Int) -> Expression { Expression { steps: [:name(name)], line } }

// A bare `start` or `end` is that of `stage`.
pub fn parse(edit tokens: Tokens, stage: Str? = none) -> Expression {
  var steps = List<Step>()
  parse_sum(edit tokens, stage, edit steps) catch TooDeep(_) {
    fail problem.at(tokens.line, "the expression is nested too deeply")
  }

  Expression { steps, line: tokens.line }
}

fn parse_sum(edit tokens: Tokens, stage: Str?, edit steps: List<Step>) {
  parse_product(edit tokens, stage, edit steps)
  while eat_operator(edit tokens, [:add, :subtract]) is some(operator) {
    parse_product(edit tokens, stage, edit steps)
    steps.push(:apply(operator))
  }
}

fn parse_product(edit tokens: Tokens, stage: Str?, edit steps: List<Step>) {
  parse_operand(edit tokens, stage, edit steps)
  while eat_operator(edit tokens, [:multiply, :divide]) is some(operator) {
    parse_operand(edit tokens, stage, edit steps)
    steps.push(:apply(operator))
  }
}

fn parse_operand(edit tokens: Tokens, stage: Str?, edit steps: List<Step>) {
  max_depth 200

  if tokens.eat_symbol("-") {
    parse_operand(edit tokens, stage, edit steps)
    steps.push(:negate)
  } else if tokens.eat_symbol("+") {
    parse_operand(edit tokens, stage, edit steps)
  } else if tokens.eat_symbol("(") {
    parse_sum(edit tokens, stage, edit steps)
    tokens.need_symbol(")")
  } else {
    steps.push(parse_value(edit tokens, stage))
  }
}

fn parse_value(edit tokens: Tokens, stage: Str?) -> Step {
  if tokens.eat_quantity() is some(value) { return :constant(value) }
  if tokens.eat("on") { return :constant(quantity.state(true)) }
  if tokens.eat("off") { return :constant(quantity.state(false)) }
  if stage is some(owner) and eat_edge(edit tokens) is some(edge) { return :name(edge.of(owner)) }

  name = tokens.eat_name() else fail tokens.unexpected("a value")
  if not tokens.eat_symbol(".") { return :name(name) }
  edge = eat_edge(edit tokens) else fail tokens.unexpected("`start` or `end`")
  :name(edge.of(name))
}

fn eat_operator(edit tokens: Tokens, choices: [Operator]) -> Operator? {
  choices.first_where(operator => tokens.eat_symbol(operator.symbol))
}

fn eat_edge(edit tokens: Tokens) -> Edge? { Edge.all.first_where(edge => tokens.eat(edge.name)) }

pub fn Expression.names(self) -> List<Text> {
  @steps.filter_map(step => if step is :name(name) { name } else { none })
}

// Whether the value will be a moment, or none if `kinds` doesn't settle it. Moments can only be
// shifted, or subtracted from one another, so they cancel in pairs.
pub fn Expression.is_moment(self, kinds: Kinds) -> Bool? {
  var moments = 0
  for name in @names() {
    if try kinds.get(name) { moments += 1 }
  }

  moments % 2 == 1
}

pub fn Expression.evaluate(self, values: Values) -> Quantity {
  var stack = List<Quantity>()
  for step in @steps {
    value: Quantity = match step {
      :constant(given) => given
      :name(name) => values.get(name) else fail problem.at(@line, "`{name}` isn't defined")
      :negate => {
        operand = pop(edit stack)
        if operand.unit is :moment | :state {
          fail problem.at(@line, "{operand.unit.describe()} can't be negated")
        }

        Quantity { amount: operand.amount.neg(), unit: operand.unit }
      }
      :apply(operator) => {
        right = pop(edit stack)
        @operate(pop(edit stack), operator, right)
      }
    }

    stack.push(value)
  }

  pop(edit stack)
}

fn Expression.operate(self, left: Quantity, operator: Operator, right: Quantity) -> Quantity {
  value = left.apply(operator, right) catch e { fail problem.at(@line, e.reason) }

  // Each product can double the digits, so a few dozen would take forever.
  if value.amount.is_too_long() {
    size = "more than {fraction.max_digits} digits above or below the bar"
    fail problem.at(@line, "`{operator.symbol}` gives a fraction with {size}")
  }

  value
}

fn pop(edit stack: List<Quantity>) -> Quantity {
  stack.pop() else panic("the parser gives every operator its operands")
}

// Fails unless the value has this unit.
pub fn Expression.amount(self, values: Values, unit: Unit) -> Fraction {
  value = @evaluate(values)
  if value.unit != unit { fail @mismatch(unit.describe(), value) }
  value.amount
}

pub fn Expression.mismatch(self, wanted: Str, found: Quantity) -> problem.Problem {
  shown = if found.unit is :moment { "a moment" } else { "{found}" }
  problem.at(@line, "expected {wanted}, but found {shown}")
}
