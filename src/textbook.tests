// The textbook's rules for significant figures, worked in fractions. It's the model's arithmetic,
// and calls none of the program's code.
import big { Integer }

// `bottom` is positive. `figures` and `place` are none if it's exact.
pub data Value { top: Integer, bottom: Integer, figures: Int? = none, place: Int? = none }

pub fn ten_to(power: Int) -> Integer { Integer.from_int(10).pow(max(power, 0)) }

pub fn decimal(digits: Integer, place: Int) -> Value {
  Value { top: digits.mul(ten_to(place)), bottom: ten_to(-place) }
}

fn length(digits: Integer) -> Int { if digits.is_zero() { 0 } else { digits.abs().decimal().size } }

pub fn Value.digits_at(self, place: Int, ties: Round) -> Integer {
  @top.mul(ten_to(-place)).div_rounded(@bottom.mul(ten_to(place)), ties) else panic("a divisor")
}

pub fn Value.to_place(self, place: Int, ties: Round) -> Value {
  Value { ..self, place, figures: length(@digits_at(place, ties)) }
}

fn Value.to_figures(self, figures: Int, ties: Round) -> Value {
  var place = length(@top) - length(@bottom) - figures - 1
  while length(@digits_at(place, ties)) > figures { place += 1 }
  Value { ..self, figures, place }
}

pub fn Value.last_place(self) -> Int { @place else panic("a step's result is measured") }

pub fn Value.negated(self) -> Value { Value { ..self, top: @top.neg() } }

fn fraction(top: Integer, bottom: Integer) -> Value {
  Value { top: top.mul_int(bottom.sign()), bottom: bottom.abs() }
}

// Returns none if a factor rounds to zero, which the textbook has no rule for.
pub fn calculate(left: Value, operator: Str, right: Value, ties: Round) -> Value? {
  (first, second) = (left.top.mul(right.bottom), right.top.mul(left.bottom))
  bottom = left.bottom.mul(right.bottom)
  if operator == "+" or operator == "-" {
    sum = Value { top: if operator == "+" { first.add(second) } else { first.sub(second) }, bottom }
    place = [left.place, right.place].filter_map(each => each).max() else return sum
    return sum.to_place(place, ties)
  }

  if [left, right].any(factor => factor.top.is_zero() or factor.figures == 0) { return none }
  product =
    if operator == "*" { fraction(left.top.mul(right.top), bottom) } else { fraction(first, second) }
  figures = [left.figures, right.figures].filter_map(each => each).min() else return product
  product.to_figures(figures, ties)
}
