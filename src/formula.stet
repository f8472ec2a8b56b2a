// A step's formula, such as `mass / (pi * radius^2 * height)`.
import scan
import ./calculator { Operation }
import ./number { Number, Ties }
import ./quantity { Certain, Quantity }
import ./written

// What a name in a formula stands for: a value that the problem gives, or an earlier step.
pub type Meaning = given(Certain) | step(Size)

type Term =
  | given(Certain)
  | input(Size)     // a position in the formula's `inputs`
  | negation(Size)  // this and the next hold positions of earlier parts
  | operation(Operation, Size, Size)

// `start` and `end` say where it is in the formula's text.
type Part { term: Term, start: Size, end: Size }

pub type Formula {
  text: Text,
  pub readonly inputs: List<Size> = [],  // the earlier steps that it uses, each listed once
  parts: List<Part> = [],  // each comes after its operands, so the last is the whole formula
}

pub data BadFormula { message: Text }

const name_set = ascii_set_where(byte => byte.is_letter() or byte.is_digit() or byte == '_')
const digit_set = ascii_set("0123456789")
const digits_and_point = ascii_set("0123456789.")

pub fn is_name(text: Str) -> Bool {
  not text.is_empty() and text[0].is_letter() and text.bytes.all(byte => name_set.has(byte))
}

pub fn is_built_in(name: Str) -> Bool { name == "pi" or name == "sqrt" }

spec fn is_exact_or_named(given: Quantity, names: Map<Text, Meaning>) -> Bool {
  given.precision == :exact or any _, meaning in names { meaning == :given(given) }
}

// Whether every measurement in the formula is one of those that have a name. So its numbers are
// exact, and so is pi.
spec fn Formula.measures_only(self, names: Map<Text, Meaning>) -> Bool {
  every part in @parts {
    if part.term is :given(given) { is_exact_or_named(given, names) }
  }
}

// Adds a step to the formula's `inputs`, if it's not there yet.
fn term_for(meaning: Meaning, edit inputs: List<Size>) -> Term {
  match meaning {
    :given(value) => :given(value)
    :step(step) => {
      _ = inputs.push_unique(step)
      :input(inputs.find(step) else panic("it was just added"))
    }
  }
}

// Each `read_` method consumes a piece of the formula, and returns the position of its part.
type Parser { input: scan.Scanner, names: read Map<Text, Meaning>, formula: Formula }
  claim @formula.measures_only(@names)

// Adds the part that runs from `start` to where the parser is.
fn Parser.add(edit self, start: Size, take term: Term) -> Size {
  proved require if term is :given(given) { is_exact_or_named(given, @names) }

  @formula.parts.push(Part { term, start, end: @input.offset() })
  @formula.parts.size - 1
}

fn Parser.expected(self, what: Str) -> BadFormula {
  place = if @input.is_at_end() { "at the end" } else { "before `{@input.rest}`" }
  BadFormula { message: "expected {what} {place}" }
}

fn Parser.eat_operator(edit self, choices: [(Str, Operation)]) -> Operation? {
  for (symbol, operation) in choices {
    if @input.eat_token(symbol) { return operation }
  }

  none
}

fn Parser.read_sum(edit self) -> Size {
  start = @input.offset()
  var sum = @read_product()
  while @eat_operator([("+", :add), ("-", :subtract)]) is some(operation) {
    term = @read_product()
    sum = @add(start, :operation(operation, sum, term))
  }

  sum
}

fn Parser.read_product(edit self) -> Size {
  start = @input.offset()
  var product = @read_power()
  while @eat_operator([("*", :multiply), ("/", :divide)]) is some(operation) {
    factor = @read_power()
    product = @add(start, :operation(operation, product, factor))
  }

  product
}

// As in algebra, -x^2 is -(x^2), and 2^3^2 is 2^(3^2).
fn Parser.read_power(edit self) -> Size {
  max_depth 200

  start = @input.offset()
  if @input.eat_token("-") {
    operand = @read_power()
    return @add(start, :negation(operand))
  }

  base = @read_operand()
  if not @input.eat_token("^") { return base }
  exponent = @read_power()
  @add(start, :operation(:power, base, exponent))
}

fn Parser.read_operand(edit self) -> Size {
  match @input.skip_to_token() {
    some('(') => @read_group()
    some('0'..='9' | '.') => @read_constant()
    some('a'..='z' | 'A'..='Z') => @read_name()
    else => fail @expected("a name or a number")
  }
}

fn Parser.read_group(edit self) -> Size {
  if not @input.eat_token("(") { fail @expected("`(`") }
  inside = @read_sum()
  if not @input.eat_token(")") { fail @expected("an operator or `)`") }
  inside
}

// A number in a formula, like the 2 in `diameter / 2`, is exact.
fn Parser.read_constant(edit self) -> Size {
  start = @input.offset()
  @input.skip_while(digits_and_point)
  if @input.eat("e") or @input.eat("E") {
    _ = @input.eat("-") or @input.eat("+")
    @input.skip_while(digit_set)
  }

  text = @input.text_since(start)
  constant = written.read(text, :significant) catch reason {
    fail BadFormula { message: "`{text}` {reason}" }
  }

  @add(start, :given(Quantity.exact(constant.number)))
}

fn Parser.read_name(edit self) -> Size {
  start = @input.offset()
  name = @input.eat_while(name_set)
  if name == "pi" { return @add(start, :given(Quantity.exact(calculator.pi()))) }
  if name == "sqrt" {
    base = @read_group()
    half = @add(start, :given(Quantity.exact(Number(5, -1))))
    return @add(start, :operation(:power, base, half))
  }

  meaning = @names.get(name)
    else fail BadFormula { message: "`{name}` isn't defined above this line" }
  term = term_for(meaning, edit @formula.inputs)
  @add(start, term)
}

pub fn parse(text: Str, names: Map<Text, Meaning>) -> Formula {
  claim if succeeds { result.measures_only(names) }

  var parser = Parser { input: scan.new(text), names, formula: Formula { text } }
  _ = parser.read_sum() catch TooDeep(_) { fail BadFormula { message: "it's nested too deeply" } }
  if parser.input.skip_to_token() is not none { fail parser.expected("an operator") }
  parser.formula
}

// The formula that's just one named value.
pub fn Formula.of_given(name: Str, value: Certain) -> Formula {
  Formula { text: name, parts: [Part { term: :given(value), start: 0, end: name.size }] }
}

fn Formula.text_of(self, part: Size) -> Str { @text[@parts[part].start..@parts[part].end].trim() }

fn without_spaces(text: Str) -> Text { text.words().list().join("") }

// What a part is known by. It's the same in every formula that has the part, however that's spaced.
pub fn Formula.name_of(self, part: Size) -> Text { without_spaces(@text_of(part)) }

// The positions of the parts that have this name.
pub fn Formula.parts_named(self, name: Str) -> List<Size> {
  // A name with no operator is an operand's, which is much quicker to look for.
  is_plain = is_name(name)
  if not is_plain and not without_spaces(@text).contains(name) { return [] }
  List
    .filled_by(@parts.size, part => Size(part))
    .filter(part => if is_plain { @text_of(part) == name } else { @name_of(part) == name })
}

pub fn Formula.has_given(self, name: Str) -> Bool {
  @parts_named(name).any(part => @parts[part].term is :given(_))
}

// How the formula spells the part with this name, if it has one.
pub fn Formula.spelling_of(self, name: Str) -> Text? { @text_of(try @parts_named(name).first()) }

pub fn Formula.is_operand(self, part: Size) -> Bool { @parts[part].term is :given(_) | :input(_) }

pub fn Formula.is_input(self, part: Size) -> Bool { @parts[part].term is :input(_) }

pub fn Formula.uses_again(self, input: Size) -> Bool {
  @parts.count(part => part.term == :input(input)) > 1
}

// Its names and numbers, as they're spelled.
pub fn Formula.operands(self) -> Set<Text> {
  var operands = Set<Text>()
  for part in 0..@parts.size {
    if @is_operand(part) { operands.add(@text_of(part)) }
  }

  operands
}

// The same formula, with other meanings for its names. `names` has to cover every step that it
// uses.
pub fn Formula.with_meanings(self, names: Map<Text, Meaning>) -> Formula {
  var other = Formula { text: @text }
  for at, part in @parts {
    term = if names.get(@text_of(at)) is some(meaning) {
      term_for(meaning, edit other.inputs)
    } else if @is_input(at) {
      panic("each step that it uses has a meaning")
    } else {
      part.term
    }

    other.parts.push(Part { ..part, term })
  }

  other
}

// The same formula, with these values in place of the parts at their positions.
pub fn Formula.with_values(self, values: Map<Size, Certain>) -> Formula {
  var other = copy self
  for part, value in values { other.parts[part].term = :given(value) }
  other
}

// Works out one part, given the values of those before it.
fn Term.value(self, values: [Quantity], results: [Quantity], ties: Ties) -> Quantity {
  match self {
    :given(given) => given
    :input(input) => results[input]
    :negation(operand) => values[operand].negated()
    :operation(operation, left, right) =>
      quantity.combine(operation, values[left], values[right], ties)
  }
}

// Whether a part's operands are the same in both lists, so that its value is too.
fn Term.is_unchanged(self, values: [Quantity], before: [Quantity]) -> Bool {
  match self {
    :given(_) | :input(_) => true
    :negation(operand) => values[operand] == before[operand]
    :operation(_, left, right) => values[left] == before[left] and values[right] == before[right]
  }
}

// What a formula is worked out from. Starting from its parts is quicker, but it only has those if
// it has a result with nothing replaced.
pub type Start =
  | inputs([Quantity])  // a result for each of its `inputs`
  | parts([Quantity])   // the value of each part, as `values` gives them

// Works the formula out with some of its parts replaced. `replacement_for` gets each part's
// position and value, and returns what the later parts go on from, or none to leave it as it is.
pub fn Formula.rework(
  self,
  start: Start,
  ties: Ties,
  replacement_for: fn(Size, Quantity) -> Quantity?,
) -> Quantity {
  require if start is :parts(before) { before.size == @parts.size }

  var values = List<Quantity>()
  for position, part in @parts {
    var value = match start {
      :inputs(results) => part.term.value(values, results, ties)
      // Roots are slow, and most parts aren't touched by any one rounding.
      :parts(before) if part.term.is_unchanged(values, before) => before[position]
      :parts(_) => part.term.value(values, [], ties)
    }

    if replacement_for(position, value) is some(other) { value = other }
    values.push(value)
  }

  values.pop() else panic("a formula has at least one part")
}

// Whether an exact operand left a part with the place or the figures of its other operand.
spec fn is_unlimited_by_exact(term: Term, value: Quantity, values: [Quantity], ties: Ties) -> Bool {
  match term {
    :given(_) | :input(_) => true
    :negation(operand) => operand < values.size and value.precision == values[operand].precision
    :operation(operation, left, right) => left < values.size
      and right < values.size
      and (values[right].precision != :exact
        or quantity.keeps_precision(operation, value, values[left], values[right], ties))
      and (values[left].precision != :exact
        or quantity.keeps_precision(operation, value, values[right], values[left], ties))
  }
}

// Whether the problem gives this formula no measurement.
spec fn Formula.has_only_exact_values(self) -> Bool {
  every part in @parts {
    if part.term is :given(given) { given.precision == :exact }
  }
}

// The value of each part with nothing rounded, given a result for each of the `inputs`.
pub fn Formula.values(self, results: [Quantity], ties: Ties) -> List<Quantity> {
  require results.size == @inputs.size

  // Exact values never limit precision, wherever they are in the formula.
  claim if succeeds {
    result.size == @parts.size
      and every at, value in result { is_unlimited_by_exact(@parts[at].term, value, result, ties) }
  }

  claim if succeeds
      and @has_only_exact_values()
      and results.all(input => input.precision == :exact) {
    every value in result { value.precision == :exact }
  }

  claim if succeeds and results.all(input => input.doubt is none) {
    result.all(value => value.doubt is none)
  }

  var values = List<Quantity>()
  for position, part in @parts {
    invariant values.size == position
    invariant if results.all(input => input.doubt is none) {
      values.all(value => value.doubt is none)
    }

    invariant every at, value in values {
      is_unlimited_by_exact(@parts[at].term, value, values, ties)
    }

    invariant if @has_only_exact_values() and results.all(input => input.precision == :exact) {
      every value in values { value.precision == :exact }
    }

    values.push(part.term.value(values, results, ties))
  }

  values
}

pub fn Formula.evaluate(self, results: [Quantity], ties: Ties) -> Quantity {
  claim if succeeds { @values(results, ties).last() == result }
  claim if succeeds and results.all(input => input.doubt is none) { result.doubt is none }

  @values(results, ties).last() else panic("a formula has at least one part")
}
