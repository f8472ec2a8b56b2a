// Makes up problems, and students who work them with known mistakes. It calls none of the program's
// code.
import big { Integer }
import random
import ./textbook { Value, calculate, decimal, ten_to }

// What the teacher states at the top of the problem.
data Rules { counts_zeros: Bool, ties: Round }

// A number on paper, and the place of the last digit that counts under the teacher's policy.
data Ink { text: Text, place: Int }

// Writes a number in the everyday way, as 0.0250 or 1200, whatever that says about its zeros.
fn everyday(digits: Integer, place: Int, rules: Rules) -> Ink {
  if digits.negative {
    size = everyday(digits.abs(), place, rules)
    return Ink { ..size, text: "-{size.text}" }
  }

  if place < 0 {
    padded = digits.decimal().pad_start(1 - place, '0')
    return Ink { text: "{padded[..padded.size + place]}.{padded[padded.size + place..]}", place }
  }

  text = digits.mul(ten_to(place)).decimal()
  var last = 0
  while not rules.counts_zeros and text.ends_with("0".repeat(last + 1)) { last += 1 }
  Ink { text, place: last }
}

// Writes a number so that it stops at `place`, leaving that to the policy wherever it can.
fn written_at(value: Value, place: Int, rules: Rules) -> Ink {
  digits = value.digits_at(place, rules.ties)
  ink = everyday(digits, place, rules)
  if ink.place == place { ink } else { Ink { text: "{digits}.e{place}", place } }
}

pub type Mistake =
  | wrong_value
  | miscopied
  | wrong_sign
  | misplaced_point
  | extra_figures
  | dropped_figure
  | ignored_policy

// A hasty student goes on from right answers as they were written. Any student may do that after a
// mistake. An impatient one rounds a part of one formula, and does all else right. So does an
// old-fashioned one, except that they take pi as 3.14 throughout, and a guarded one, except
// that they go on from each result with one guard digit. A slapdash one is careless, and takes pi
// as 3.14 too.
pub table Student | is_careless: Bool | is_hasty: Bool {
  careful         | false             | false
  careless        | true              | false
  hasty           | false             | true
  both            | true              | true
  impatient       | false             | false
  old_fashioned   | false             | false
  guarded         | false             | false
  slapdash        | true              | false
}

pub data Work {
  problem: Text = "",
  readings: List<Text> = [],
  key: List<Text> = [],
  answers: List<Text> = [],
  mistakes: List<Mistake?> = [],
  early_roundings: Int = 0,  // parts that were rounded, and right answers that were typed in again
}

// Writes a step's answer, and returns the value that the student goes on from.
fn Work.answer(
  edit self,
  result: Value,
  student: Student,
  rules: Rules,
  edit rng: random.Rng,
) -> Value {
  (due, ties) = (result.last_place(), rules.ties)
  unthinking = everyday(result.digits_at(due, ties), due, rules)

  // An error of a few last places is the hardest to tell from early rounding.
  error = decimal(Integer.from_int(300 + rng.below(700)), due - 2)
  wrong = calculate(result, "+", error, ties) else panic("a sum has a result")

  // A mistake is left out if it would make two, or leave nothing to write.
  mistake: Mistake? = match Mistake.all.get(rng.below(16)) {
    _ if not student.is_careless => none
    some(:wrong_value | :miscopied) if wrong.figures != result.figures => none
    some(:dropped_figure) if result.figures == 1 => none
    some(:ignored_policy) if unthinking.place == due => none
    chosen => chosen
  }

  @mistakes.push(mistake)

  shown = match mistake {
    some(:wrong_value | :miscopied) => wrong
    some(:wrong_sign) => result.negated()
    some(:misplaced_point) => Value { ..result, top: result.top.mul_int(10), place: due + 1 }
    else => result
  }

  ink = match mistake {
    some(:extra_figures) => written_at(shown, due - 1 - rng.below(2), rules)
    some(:dropped_figure) => written_at(shown, due + 1, rules)
    some(:ignored_policy) => unthinking
    else => written_at(shown, shown.last_place(), rules)
  }

  @answers.push(ink.text)
  if mistake == :miscopied { return result }
  if student == :guarded {
    @early_roundings += 1
    return decimal(result.digits_at(due - 1, ties), due - 1).to_place(due, ties)
  }

  is_retyped = rng.below(2) == 0 and (student.is_hasty or mistake is not none)
  if is_retyped and mistake is none { @early_roundings += 1 }
  typed_to = if mistake == :ignored_policy { due } else { ink.place }
  value = if is_retyped { decimal(shown.digits_at(typed_to, ties), typed_to) } else { shown }
  value.to_place(if rng.below(2) == 0 { ink.place } else { shown.last_place() }, ties)
}

// Round numbers make for ties and trailing zeros, which random digits seldom do.
fn made_up_digits(edit rng: random.Rng) -> Integer {
  digits = 1 + rng.below(10.pow(2 + rng.below(3)))
  Integer.from_int(digits.round_up([1, 1, 1, 5, 25, 10][rng.below(6)]))
}

// States the rules, an exact count and three measurements, and returns those four values.
fn Work.give_values(edit self, rules: Rules, edit rng: random.Rng) -> List<Value> {
  @problem.add("trailing zeros: {if rules.counts_zeros { "" } else { "not " }}significant\n")
  if rules.ties == :half_even { @problem.add("ties: even\n") }

  count = made_up_digits(edit rng)
  @problem.add("exact v0 = {count}\n")
  var values: List<Value> = [decimal(count, 0)]
  for index in 1..4 {
    (digits, place) = (made_up_digits(edit rng), 1 - rng.below(5))
    ink = everyday(digits, place, rules)
    @problem.add("measured v{index} = {ink.text}\n")
    values.push(decimal(digits, place).to_place(ink.place, rules.ties))
  }

  values
}

// A formula, with its value by the key and by the student's own results.
data Term { text: Text, key: Value, own: Value }

fn Term.operand(self) -> Text {
  if @text.has(' ') { "({@text})" } else { @text }
}

// The term after the student has rounded it to its own figures.
fn Term.rounded(self, ties: Round) -> Term {
  place = @own.place else return self
  Term { ..self, own: decimal(@own.digits_at(place, ties), place).to_place(place, ties) }
}

// States an instrument, which the student may read to a place too many or too few. They go on from
// what they wrote, with its own figures or the instrument's, or else round it to the instrument's
// place.
fn Work.take_reading(edit self, name: Str, rules: Rules, edit rng: random.Rng) -> Term {
  (digits, place) = (made_up_digits(edit rng), 1 - rng.below(5))
  (ink, value) = (everyday(digits, place, rules), decimal(digits, place))
  nearby = ink.place + 1 - rng.below(3)
  instrument = if value.digits_at(nearby, rules.ties).is_zero() { ink.place } else { nearby }
  @problem.add("reading {name} = {written_at(value, instrument, rules).text}\n")
  @readings.push(ink.text)
  key = value.to_place(instrument, rules.ties)
  own = match rng.below(3) {
    0 => value.to_place(ink.place, rules.ties)
    1 => key
    else =>
      decimal(value.digits_at(instrument, rules.ties), instrument).to_place(instrument, rules.ties)
  }

  Term { text: name, key, own }
}

fn made_up_power(base: Term, ties: Round, edit rng: random.Rng) -> Term? {
  (times, degree) = [(2, 1), (3, 1), (-1, 1), (-2, 1), (1, 2), (1, 2), (1, 3), (3, 2)][rng.below(8)]
  exponent = if degree == 1 { "{times}" } else { "({times}/{degree})" }
  Term {
    text: if exponent == "(1/2)" { "sqrt({base.text})" } else { "({base.text})^{exponent}" },
    key: try textbook.power(base.key, times, degree, ties),
    own: try textbook.power(base.own, times, degree, ties),
  }
}

fn made_up_constant(edit rng: random.Rng) -> Term {
  (text, digits, place) = [("2", 2, 0), ("100", 100, 0), ("0.5", 5, -1), ("1e-3", 1, -3)].get(
    rng.below(5)
  ) else return Term { text: "pi", key: textbook.pi(), own: textbook.pi() }
  value = decimal(Integer.from_int(digits), place)
  Term { text, key: value, own: value }
}

// Makes up a formula with this many operations. Returns none if the textbook can't work it out.
// With `rounds_early`, the student rounds an operand of the last operation.
fn made_up_term(
  names: [Term],
  operations: Int,
  ties: Round,
  edit rng: random.Rng,
  rounds_early: Bool = false,
) -> Term? {
  // The latest results come up most, so that a mistake is carried a long way.
  if operations == 0 { return names[names.size - 1 - rng.below(2)] }

  if rng.below(5) == 0 {
    var inner = try made_up_term(names, operations - 1, ties, edit rng)
    if rounds_early { inner = inner.rounded(ties) }
    if rng.below(5) > 0 { return made_up_power(inner, ties, edit rng) }
    return Term { text: "-{inner.operand()}", key: inner.key.negated(), own: inner.own.negated() }
  }

  others = rng.below(operations)
  var latest = try made_up_term(names, operations - 1 - others, ties, edit rng)
  if rounds_early { latest = latest.rounded(ties) }
  other = if others > 0 {
    try made_up_term(names[..1 + max(rng.below(names.size), 1)], others, ties, edit rng)
  } else if rng.below(6) == 0 {
    constant = made_up_constant(edit rng)
    names.first_where(name => name.text == constant.text) else constant
  } else {
    names[rng.below(names.size)]
  }

  operator = ["+", "-", "*", "/"][rng.below(4)]
  (left, right) = if rng.below(4) == 0 { (other, latest) } else { (latest, other) }
  Term {
    text: "{left.operand()} {operator} {right.operand()}",
    key: try calculate(left.key, operator, right.key, ties),
    own: try calculate(left.own, operator, right.own, ties),
  }
}

// Whether a step can have this result: it's measured, it doesn't round to zero, and it's short
// enough to write out in full.
fn is_reportable(value: Value) -> Bool {
  figures = value.figures else 0
  figures > 0 and figures + value.last_place().abs() <= textbook.most_figures
}

pub fn made_up_work(seed: u64, student: Student, steps: Int = 6, readings: Int = 0) -> Work {
  var rng = random.new(seed), work = Work {}
  ties: Round = if rng.below(2) == 0 { :half_up } else { :half_even }
  rules = Rules { counts_zeros: rng.below(2) == 0, ties }
  var names = List<Term>()
  for index, value in work.give_values(rules, edit rng) {
    names.push(Term { text: "v{index}", key: value, own: value })
  }

  for index in 0..readings { names.push(work.take_reading("r{index}", rules, edit rng)) }

  if student is :old_fashioned | :slapdash {
    names.push(Term { text: "pi", key: textbook.pi(), own: decimal(Integer.from_int(314), -2) })
    work.early_roundings += 1
  }

  // Half the problems keep to one operation a step.
  most_operations = [1, 4][rng.below(2)]
  while work.key.size < steps {
    rounds_early = student == :impatient and work.early_roundings == 0 and rng.below(2) == 0
    term = made_up_term(names, 1 + rng.below(most_operations), ties, edit rng, rounds_early)
      else continue
    if not is_reportable(term.key) or not is_reportable(term.own) { continue }

    if rounds_early { work.early_roundings += 1 }
    name = "v{names.size}"
    work.problem.add("step {name} = {term.text}\n")
    work.key.push(written_at(term.key, term.key.last_place(), rules).text)
    names.push(Term { ..term, text: name, own: work.answer(term.own, student, rules, edit rng) })
  }

  work
}

// The tests that use the model would pass just as well if it stopped making these up.
test "the problems and the students have all that they're meant to" {
  works = List.filled_by(30, seed => made_up_work(u64(seed), :both))
  for mistake in Mistake.all { expect works.any(work => work.mistakes.has(mistake)) }
  for piece in [": significant", "not significant", "even", "sqrt", "^3", "^-", "^(1/3)", "pi"] {
    expect works.any(work => work.problem.contains(piece))
  }

  answers = works.flat_map(work => work.answers)
  expect answers.any(answer => answer.starts_with("-"))
  expect answers.any(answer => answer.ends_with("0") and not answer.has('.'))
}
