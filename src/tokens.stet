// Reads the words, numbers and symbols on one line of an experiment.
import scan
import ./fraction
import ./problem { Problem }
import ./quantity { Quantity }

const word_bytes = ascii_set_where(c => c is 'a'..='z' | 'A'..='Z' | '0'..='9' | '_')
const number_bytes = ascii_set("0123456789.")

// These can't be names or units. `tick` heads the first column of every table.
const reserved: List<Text> = [
  "as", "at", "bits", "clock", "delay", "end", "exponential", "for", "from", "idle", "linear",
  "off", "off_delay", "on", "on_delay", "range", "rows", "smooth", "start", "step", "tick", "to",
  "until", "within",
]

pub type Tokens { scanner: scan.Scanner, pub readonly line: Int }

pub fn Tokens.new(text: Str, line: Int) -> Tokens {
  Tokens { scanner: scan.new(text, scan.Comments { line: "#" }), line }
}

pub fn Tokens.is_at_end(edit self) -> Bool { @scanner.skip_to_token() is none }

// Each `eat` consumes what it's asked for only if that comes next.
pub fn Tokens.eat_symbol(edit self, symbol: Str) -> Bool { @scanner.eat_token(symbol) }

pub fn Tokens.eat(edit self, keyword: Str) -> Bool { @scanner.eat_keyword(keyword, word_bytes) }

pub fn Tokens.eat_name(edit self) -> Text? {
  var ahead = @scanner
  word: Text = ahead.eat_word(word_bytes)
  if word.is_empty() or word[0].is_digit() or reserved.has(word) { return none }
  @scanner = ahead
  word
}

// A number, with its unit if it has one.
pub fn Tokens.eat_quantity(edit self) -> Quantity? {
  var written: Text = @scanner.eat_word(number_bytes)
  if written.is_empty() { return none }
  written.add(@eat_exponent() else "")
  number = fraction.read(written) else fail problem.at(@line, "can't read the number `{written}`")
  unit = @eat_unit() else return Quantity { amount: number, unit: :plain }
  quantity.with_unit(number, unit)
}

fn Tokens.eat_exponent(edit self) -> Text? {
  var ahead = @scanner
  if not (ahead.eat("e") or ahead.eat("E")) { return none }
  _ = ahead.eat("-") or ahead.eat("+")
  if ahead.eat_while(number_bytes).is_empty() { return none }
  exponent: Text = ahead.text_since(@scanner.offset())
  @scanner = ahead
  exponent
}

fn Tokens.eat_unit(edit self) -> Text? {
  if @eat_symbol("%") { return "%" }

  // Keyboards give either the micro sign or the Greek letter.
  if @eat_symbol("\u{b5}") or @eat_symbol("\u{3bc}") { return "u{@scanner.eat_while(word_bytes)}" }
  if @is_at_alternative() { none } else { @eat_name() }
}

// `or` isn't reserved, but in `slack / 2 or 1 mW` it can't be a unit, since a value follows it.
fn Tokens.is_at_alternative(self) -> Bool {
  var ahead = copy self
  ahead.eat("or")
    and (ahead.eat_symbol("(")
      or ahead.eat_name() is not none
      or not ahead.scanner.eat_word(number_bytes).is_empty())
}

pub fn Tokens.need(edit self, keyword: Str) {
  if not @eat(keyword) { fail @unexpected("`{keyword}`") }
}

pub fn Tokens.need_symbol(edit self, symbol: Str) {
  if not @eat_symbol(symbol) { fail @unexpected("`{symbol}`") }
}

pub fn Tokens.need_name(edit self) -> Text { @eat_name() else fail @unexpected("a name") }

pub fn Tokens.unexpected(self, wanted: Str) -> Problem {
  var ahead = copy @scanner
  word: Text = ahead.eat_word(word_bytes)
  found = if reserved.has(word) {
    "the keyword `{word}`"
  } else if not word.is_empty() {
    "`{word}`"
  } else if ahead.peek() is some(char) {
    "`{char}`"
  } else {
    "the end of the line"
  }

  problem.at(@line, "expected {wanted}, but found {found}")
}
