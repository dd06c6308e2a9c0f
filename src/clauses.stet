// The clauses of one statement, such as `for 2 ms`. Each is a keyword and an expression, and they
// may come in any order.
import ./expression { Expression }
import ./problem { Problem }
import ./tokens { Tokens }

pub type Clauses { found: Map<Text, Expression> }

// Reads clauses for as long as one of these keywords comes next.
pub fn read(edit tokens: Tokens, keywords: [Str], stage: Str? = none) -> Clauses {
  var clauses = Clauses { found: Map() }
  clauses.read_more(edit tokens, keywords, stage)
  clauses
}

pub fn Clauses.read_more(edit self, edit tokens: Tokens, keywords: [Str], stage: Str?) {
  while keywords.first_where(keyword => tokens.eat(keyword)) is some(keyword) {
    if @found.has(keyword) { fail given_twice(keyword, tokens) }
    @found[keyword] = expression.parse(edit tokens, stage)
  }
}

pub fn given_twice(keyword: Str, tokens: Tokens) -> Problem {
  problem.at(tokens.line, "`{keyword}` is given twice")
}

pub fn Clauses.get(self, keyword: Str) -> Expression? { @found.get(keyword) }

// `tokens` is what's left of the line, which shows what was written in the clause's place.
pub fn Clauses.need(self, keyword: Str, tokens: Tokens) -> Expression {
  @get(keyword) else fail tokens.unexpected("`{keyword}`")
}
