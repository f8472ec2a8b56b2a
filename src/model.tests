// Makes up problems, and students who work them with known mistakes. It follows the textbook's
// rules in exact fractions, and calls none of the program's code.
import big { Integer }
import random

// What the teacher states at the top of the problem.
data Rules { counts_zeros: Bool, ties: Round }

// A positive fraction. `figures` and `place` are none if it's exact.
data Value { top: Integer, bottom: Integer, figures: Int? = none, place: Int? = none }

fn ten_to(power: Int) -> Integer { Integer.from_int(10).pow(max(power, 0)) }

fn decimal(digits: Integer, place: Int) -> Value {
  Value { top: digits.mul(ten_to(place)), bottom: ten_to(-place) }
}

fn Value.digits_at(self, place: Int, ties: Round) -> Integer {
  @top.mul(ten_to(-place)).div_rounded(@bottom.mul(ten_to(place)), ties) else panic("a divisor")
}

fn Value.to_place(self, place: Int, ties: Round) -> Value {
  digits = @digits_at(place, ties)
  Value { ..self, place, figures: if digits.sign() <= 0 { 0 } else { digits.decimal().size } }
}

fn Value.to_figures(self, figures: Int, ties: Round) -> Value {
  var place = @top.decimal().size - @bottom.decimal().size - figures - 1
  while @digits_at(place, ties).decimal().size > figures { place += 1 }
  Value { ..self, figures, place }
}

fn calculate(left: Value, operator: Str, right: Value, ties: Round) -> Value {
  (first, second) = (left.top.mul(right.bottom), right.top.mul(left.bottom))
  bottom = left.bottom.mul(right.bottom)
  place = [left.place, right.place].filter_map(each => each).max() else panic("one is measured")
  figures =
    [left.figures, right.figures].filter_map(each => each).min() else panic("one is measured")
  match operator {
    "+" => Value { top: first.add(second), bottom }.to_place(place, ties)
    "-" => Value { top: first.sub(second), bottom }.to_place(place, ties)
    "*" => Value { top: left.top.mul(right.top), bottom }.to_figures(figures, ties)
    else => Value { top: first, bottom: second }.to_figures(figures, ties)
  }
}

fn Value.last_place(self) -> Int { @place else panic("a step's result is measured") }

// A number on paper, and the place of the last digit that counts under the teacher's policy.
data Ink { text: Text, place: Int }

// Writes a number in the everyday way, as 0.0250 or 1200, whatever that says about its zeros.
fn everyday(digits: Integer, place: Int, rules: Rules) -> Ink {
  if place < 0 {
    padded = digits.decimal().pad_start(1 - place, '0')
    return Ink { text: "{padded[..padded.size + place]}.{padded[padded.size + place..]}", place }
  }

  text = digits.mul(ten_to(place)).decimal()
  var last = 0
  while not rules.counts_zeros and text.ends_with("0".repeat(last + 1)) { last += 1 }
  Ink { text, place: last }
}

// Writes a number so that it stops at `place`, leaving that to the policy wherever it can.
fn Value.written_at(self, place: Int, rules: Rules) -> Ink {
  digits = @digits_at(place, rules.ties)
  ink = everyday(digits, place, rules)
  if ink.place == place { ink } else { Ink { text: "{digits}.e{place}", place } }
}

pub type Mistake = wrong_value | miscopied | extra_figures | dropped_figure | ignored_policy

// A hasty student goes on from right answers as they were written. Any student may do that after a
// mistake.
pub table Student | is_careless: Bool | is_hasty: Bool {
  careless        | true              | false
  hasty           | false             | true
  both            | true              | true
}

pub data Work {
  problem: Text = "",
  key: List<Text> = [],
  answers: List<Text> = [],
  mistakes: List<Mistake?> = [],
  reused_roundings: Int = 0,  // how many right answers were typed in again, as they were written
}

// Writes a step's answer, and returns the value that the student goes on from.
fn Work.answer(
  edit self,
  result: Value,
  student: Student,
  rules: Rules,
  edit rng: random.Rng,
) -> Value {
  (due, ties) = (result.last_place(), rules.ties)
  unthinking = everyday(result.digits_at(due, ties), due, rules)

  // An error of a few last places is the hardest to tell from early rounding.
  error = decimal(Integer.from_int(300 + rng.below(700)), due - 2)
  wrong = calculate(result, "+", error, ties)

  // A mistake is left out if it would make two, or leave nothing to write.
  mistake: Mistake? = match Mistake.all.get(rng.below(12)) {
    _ if not student.is_careless => none
    some(:wrong_value | :miscopied) if wrong.figures != result.figures => none
    some(:dropped_figure) if result.figures == 1 => none
    some(:ignored_policy) if unthinking.place == due => none
    chosen => chosen
  }

  @mistakes.push(mistake)

  shown = if mistake is some(:wrong_value | :miscopied) { wrong } else { result }
  ink = match mistake {
    some(:extra_figures) => shown.written_at(due - 1 - rng.below(2), rules)
    some(:dropped_figure) => shown.written_at(due + 1, rules)
    some(:ignored_policy) => unthinking
    else => shown.written_at(due, rules)
  }

  @answers.push(ink.text)
  if mistake == :miscopied { return result }

  is_retyped = rng.below(2) == 0 and (student.is_hasty or mistake is not none)
  if is_retyped and mistake is none { @reused_roundings += 1 }
  typed_to = if mistake == :ignored_policy { due } else { ink.place }
  value = if is_retyped { decimal(shown.digits_at(typed_to, ties), typed_to) } else { shown }
  value.to_place(if rng.below(2) == 0 { ink.place } else { due }, ties)
}

// Round numbers make for ties and trailing zeros, which random digits seldom do.
fn made_up_digits(edit rng: random.Rng) -> Integer {
  digits = 1 + rng.below(10.pow(2 + rng.below(3)))
  Integer.from_int(digits.round_up([1, 1, 1, 5, 25, 10][rng.below(6)]))
}

// States the rules, an exact count and three measurements, and returns those four values.
fn Work.give_values(edit self, rules: Rules, edit rng: random.Rng) -> List<Value> {
  @problem.add("trailing zeros: {if rules.counts_zeros { "" } else { "not " }}significant\n")
  if rules.ties == :half_even { @problem.add("ties: even\n") }

  count = made_up_digits(edit rng)
  @problem.add("exact v0 = {count}\n")
  var values: List<Value> = [decimal(count, 0)]
  for index in 1..4 {
    (digits, place) = (made_up_digits(edit rng), 1 - rng.below(5))
    ink = everyday(digits, place, rules)
    @problem.add("measured v{index} = {ink.text}\n")
    values.push(decimal(digits, place).to_place(ink.place, rules.ties))
  }

  values
}

pub fn made_up_work(seed: u64, student: Student) -> Work {
  var rng = random.new(seed), work = Work {}
  ties: Round = if rng.below(2) == 0 { :half_up } else { :half_even }
  rules = Rules { counts_zeros: rng.below(2) == 0, ties }
  var right = work.give_values(rules, edit rng)
  var own = copy right
  while right.size < 10 {
    (left, other) = (right.size - 1 - rng.below(2), rng.below(right.size))
    operator = ["+", "-", "*", "/"][rng.below(4)]
    key = calculate(right[left], operator, right[other], ties)
    result = calculate(own[left], operator, own[other], ties)
    if key.figures == 0 or result.figures == 0 { continue }

    work.problem.add("step v{right.size} = v{left} {operator} v{other}\n")
    work.key.push(key.written_at(key.last_place(), rules).text)
    right.push(key)
    own.push(work.answer(result, student, rules, edit rng))
  }

  work
}
