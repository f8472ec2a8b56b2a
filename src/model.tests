// Makes up problems, and students who work them with known mistakes. It follows the textbook's
// rules in exact fractions, and calls none of the program's code.
import big { Integer }
import random

// A positive fraction. `figures` and `place` are none if it's exact.
data Value { top: Integer, bottom: Integer, figures: Int? = none, place: Int? = none }

fn ten_to(power: Int) -> Integer { Integer.from_int(10).pow(max(power, 0)) }

fn decimal(digits: Integer, place: Int) -> Value {
  Value { top: digits.mul(ten_to(place)), bottom: ten_to(-place) }
}

fn Value.digits_at(self, place: Int) -> Integer {
  @top.mul(ten_to(-place)).div_rounded(@bottom.mul(ten_to(place)), :half_up) else panic("a divisor")
}

fn Value.to_place(self, place: Int) -> Value {
  digits = @digits_at(place)
  Value { ..self, place, figures: if digits.sign() <= 0 { 0 } else { digits.decimal().size } }
}

fn Value.to_figures(self, figures: Int) -> Value {
  var place = @top.decimal().size - @bottom.decimal().size - figures - 1
  while @digits_at(place).decimal().size > figures { place += 1 }
  Value { ..self, figures, place }
}

fn calculate(left: Value, operator: Str, right: Value) -> Value {
  (first, second) = (left.top.mul(right.bottom), right.top.mul(left.bottom))
  bottom = left.bottom.mul(right.bottom)
  place = [left.place, right.place].filter_map(each => each).max() else panic("one is measured")
  figures =
    [left.figures, right.figures].filter_map(each => each).min() else panic("one is measured")
  match operator {
    "+" => Value { top: first.add(second), bottom }.to_place(place)
    "-" => Value { top: first.sub(second), bottom }.to_place(place)
    "*" => Value { top: left.top.mul(right.top), bottom }.to_figures(figures)
    else => Value { top: first, bottom: second }.to_figures(figures)
  }
}

fn Value.last_place(self) -> Int { @place else panic("a step's result is measured") }

fn Value.written_at(self, place: Int) -> Text { "{@digits_at(place)}.e{place}" }

pub type Mistake = wrong_value | miscopied | extra_figures | dropped_figure

// A hasty student goes on from right answers as they were written. Any student may do that after a
// mistake.
pub table Student | is_careless: Bool | is_hasty: Bool {
  careless        | true              | false
  hasty           | false             | true
  both            | true              | true
}

pub data Work {
  problem: Text = "",
  key: List<Text> = [],
  answers: List<Text> = [],
  mistakes: List<Mistake?> = [],
  reused_roundings: Int = 0,  // how many right answers were typed in again, as they were written
}

// Writes a step's answer, and returns the value that the student goes on from.
fn Work.answer(edit self, result: Value, student: Student, edit rng: random.Rng) -> Value {
  // An error of a few last places is the hardest to tell from early rounding.
  error = decimal(Integer.from_int(300 + rng.below(700)), result.last_place() - 2)
  wrong = calculate(result, "+", error)

  // A mistake is left out if it would make two, or leave nothing to write.
  mistake: Mistake? = match Mistake.all.get(rng.below(12)) {
    _ if not student.is_careless => none
    some(:wrong_value | :miscopied) if wrong.figures != result.figures => none
    some(:dropped_figure) if result.figures == 1 => none
    chosen => chosen
  }

  @mistakes.push(mistake)

  shown = if mistake is some(:wrong_value | :miscopied) { wrong } else { result }
  place = shown.last_place() + match mistake {
    some(:extra_figures) => -1 - rng.below(2)
    some(:dropped_figure) => 1
    else => 0
  }

  @answers.push(shown.written_at(place))
  if mistake == :miscopied { return result }

  is_retyped = rng.below(2) == 0 and (student.is_hasty or mistake is not none)
  if is_retyped and mistake is none { @reused_roundings += 1 }
  value = if is_retyped { decimal(shown.digits_at(place), place) } else { shown }
  value.to_place(if rng.below(2) == 0 { place } else { shown.last_place() })
}

pub fn made_up_work(seed: u64, student: Student) -> Work {
  var rng = random.new(seed), work = Work {}
  var right = List<Value>()
  for index in 0..4 {
    digits = Integer.from_int(1 + rng.below(10.pow(2 + rng.below(3))))
    place = if index == 0 { 0 } else { -rng.below(4) }
    exact = decimal(digits, place)
    right.push(if index == 0 { exact } else { exact.to_place(place) })
    work.problem.add(
      "{if index == 0 { "exact" } else { "measured" }} v{index} = {digits}.e{place}\n"
    )
  }

  var own = copy right
  while right.size < 10 {
    (left, other) = (right.size - 1 - rng.below(2), rng.below(right.size))
    operator = ["+", "-", "*", "/"][rng.below(4)]
    key = calculate(right[left], operator, right[other])
    result = calculate(own[left], operator, own[other])
    if key.figures == 0 or result.figures == 0 { continue }

    work.problem.add("step v{right.size} = v{left} {operator} v{other}\n")
    work.key.push(key.written_at(key.last_place()))
    right.push(key)
    own.push(work.answer(result, student, edit rng))
  }

  work
}
