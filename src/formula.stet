// Formulas of linear temporal logic, and their parser.
import scan

// A proposition is given by its position in the model. `all([])` is true, and `any([])` is false.
pub type Formula =
  | proposition(Size)
  | negation(Formula)
  | all(List<Formula>)
  | any(List<Formula>)
  | next(Formula)
  | until(Formula, Formula)

// Whether the formula counts steps, so that repeating a state can change its truth.
pub fn Formula.uses_next(self) -> Bool {
  claim result == not @is_free_of_next()

  match self {
    :proposition(_) => false
    :negation(inner) => inner.uses_next()
    :all(parts) | :any(parts) => parts.any(part => part.uses_next())
    :next(_) => true
    :until(left, right) => left.uses_next() or right.uses_next()
  }
}

// Whether the formula has a temporal operator, and so is about more than one state.
pub fn Formula.is_temporal(self) -> Bool {
  claim result == not @is_plain()

  match self {
    :proposition(_) => false
    :negation(inner) => inner.is_temporal()
    :all(parts) | :any(parts) => parts.any(part => part.is_temporal())
    :next(_) | :until(_, _) => true
  }
}

// Lists the propositions that the formula mentions, perhaps more than once.
pub fn Formula.propositions(self) -> List<Size> {
  claim every index: Size { result.has(index) == @mentions(index) }

  match self {
    :proposition(index) => [index]
    :negation(inner) | :next(inner) => inner.propositions()
    :all(parts) | :any(parts) => parts.flat_map(part => part.propositions())
    :until(left, right) => left.propositions() + right.propositions()
  }
}

pub spec fn Formula.is_free_of_next(self) -> Bool {
  match self {
    :proposition(_) => true
    :negation(inner) => inner.is_free_of_next()
    :all(parts) | :any(parts) => every part in parts { part.is_free_of_next() }
    :next(_) => false
    :until(left, right) => left.is_free_of_next() and right.is_free_of_next()
  }
}

pub spec fn Formula.is_plain(self) -> Bool {
  match self {
    :proposition(_) => true
    :negation(inner) => inner.is_plain()
    :all(parts) | :any(parts) => every part in parts { part.is_plain() }
    :next(_) | :until(_, _) => false
  }
}

pub spec fn Formula.mentions(self, index: Int) -> Bool {
  match self {
    :proposition(own) => own == index
    :negation(inner) | :next(inner) => inner.mentions(index)
    :all(parts) | :any(parts) => any part in parts { part.mentions(index) }
    :until(left, right) => left.mentions(index) or right.mentions(index)
  }
}

pub spec fn Formula.mentions_only(self, indexes: [Size]) -> Bool {
  every index: Size {
    if @mentions(index) { indexes.has(index) }
  }
}

// A formula is about one state or about a whole run. Only the second may have temporal operators.
pub type Subject = state | run

const word_bytes = ascii_set_where(c => c is 'a'..='z' | 'A'..='Z' | '0'..='9' | '_' | '.')

const keywords: List<Text> = [
  "true", "false", "not", "and", "or", "implies", "next", "always", "eventually", "until",
  "release",
]

// Whether a formula could refer to a proposition by this name.
pub fn is_name(name: Str) -> Bool {
  not name.is_empty() and name.bytes.all(byte => word_bytes.has(byte)) and not keywords.has(name)
}

// `names` lists the model's propositions.
pub fn parse(text: Str, names: [Text], subject: Subject) -> Formula fails scan.ParseError {
  var parser = Parser { input: scan.new(text), names, subject }
  formula = parser.implication() catch TooDeep(_) {
    fail parser.input.error("the formula is nested too deeply")
  }

  parser.input.expect_end()
  formula
}

// Each level of precedence has a method, from the loosest to the tightest. The limit on depth is
// there because everything that reads a formula is recursive.
type Parser { input: scan.Scanner, names: [Text], subject: Subject }

fn Parser.implication(edit self) -> Formula {
  max_depth 500

  premise = @disjunction()
  if @eat("implies") { :any([:negation(premise), @implication()]) } else { premise }
}

fn Parser.disjunction(edit self) -> Formula {
  var parts: List<Formula> = [@conjunction()]
  while @eat("or") { parts.push(@conjunction()) }
  if parts.size == 1 { parts.remove(0) } else { :any(parts) }
}

fn Parser.conjunction(edit self) -> Formula {
  var parts: List<Formula> = [@until_or_release()]
  while @eat("and") { parts.push(@until_or_release()) }
  if parts.size == 1 { parts.remove(0) } else { :all(parts) }
}

fn Parser.until_or_release(edit self) -> Formula {
  max_depth 500

  left = @prefixed()
  if @eat_temporal("until") { return :until(left, @until_or_release()) }
  if @eat_temporal("release") {
    return :negation(:until(:negation(left), :negation(@until_or_release())))
  }

  left
}

fn Parser.prefixed(edit self) -> Formula {
  max_depth 500

  if @eat("not") { return :negation(@prefixed()) }
  if @eat_temporal("next") { return :next(@prefixed()) }
  if @eat_temporal("eventually") { return :until(:all([]), @prefixed()) }
  if @eat_temporal("always") { return :negation(:until(:all([]), :negation(@prefixed()))) }
  @operand()
}

fn Parser.operand(edit self) -> Formula {
  if @eat("true") { return :all([]) }
  if @eat("false") { return :any([]) }
  if @input.eat_token("(") {
    inner = @implication()
    @input.expect_token(")")
    return inner
  }

  start = @token_start()
  word = @input.eat_word(word_bytes)
  if not is_name(word) { fail @input.error_at(start, "expected a proposition") }
  index = @names.find_where(name => name == word)
    else fail @input.error_at(start, "the model has no proposition named {word}")
  :proposition(index)
}

fn Parser.eat(edit self, keyword: Str) -> Bool { @input.eat_keyword(keyword, word_bytes) }

fn Parser.eat_temporal(edit self, keyword: Str) -> Bool {
  start = @token_start()
  is_found = @eat(keyword)
  if is_found and @subject is :state {
    fail @input.error_at(start, "only a temporal property can use {keyword}")
  }

  is_found
}

fn Parser.token_start(edit self) -> Size {
  _ = @input.skip_to_token()
  @input.offset()
}
