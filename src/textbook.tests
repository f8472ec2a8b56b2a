// The textbook's rules for significant figures, worked in fractions. It's the model's arithmetic,
// and calls none of the program's code.
import big { Integer }

// `bottom` is positive. `figures` and `place` are none if it's exact.
pub data Value { top: Integer, bottom: Integer, figures: Int? = none, place: Int? = none }

pub fn ten_to(power: Int) -> Integer { Integer.from_int(10).pow(max(power, 0)) }

pub fn decimal(digits: Integer, place: Int) -> Value {
  Value { top: digits.mul(ten_to(place)), bottom: ten_to(-place) }
}

fn length(digits: Integer) -> Int {
  if digits.is_zero() { 0 } else { digits.abs().decimal().size }
}

pub fn Value.digits_at(self, place: Int, ties: Round) -> Integer {
  // A root's last digits are cut off, which mustn't hide that sqrt(2.5)^2 is a tie.
  finer = @top.mul(ten_to(100 - place)).div_rounded(@bottom.mul(ten_to(place - 100)), :half_up)
  finer?.div_rounded(ten_to(100), ties) else panic("neither divisor is zero")
}

pub fn Value.to_place(self, place: Int, ties: Round) -> Value {
  Value { ..self, place, figures: length(@digits_at(place, ties)) }
}

fn Value.to_figures(self, figures: Int, ties: Round) -> Value {
  var place = length(@top) - length(@bottom) - figures - 1
  while length(@digits_at(place, ties)) > figures { place += 1 }
  Value { ..self, figures, place }
}

pub fn Value.last_place(self) -> Int { @place else panic("a step's result is measured") }

pub fn Value.negated(self) -> Value { Value { ..self, top: @top.neg() } }

fn fraction(top: Integer, bottom: Integer) -> Value {
  Value { top: top.mul_int(bottom.sign()), bottom: bottom.abs() }
}

// The program refuses a number of over 50 figures. This leaves room for a student's extra ones.
pub const most_figures = 30

// Returns none if a sum is too long, or if a factor rounds to zero, which the textbook has no rule
// for.
pub fn calculate(left: Value, operator: Str, right: Value, ties: Round) -> Value? {
  (first, second) = (left.top.mul(right.bottom), right.top.mul(left.bottom))
  bottom = left.bottom.mul(right.bottom)
  if operator == "+" or operator == "-" {
    sum = Value { top: if operator == "+" { first.add(second) } else { first.sub(second) }, bottom }
    place = [left.place, right.place].filter_map(each => each).max() else return sum
    placed = sum.to_place(place, ties)
    return if length(placed.digits_at(place, ties)) <= most_figures { placed } else { none }
  }

  if [left, right].any(factor => factor.top.is_zero() or factor.figures == 0) { return none }
  product = if operator == "*" {
    fraction(left.top.mul(right.top), bottom)
  } else {
    fraction(first, second)
  }

  figures = [left.figures, right.figures].filter_map(each => each).min() else return product
  product.to_figures(figures, ties)
}

// Finds a root to 150 places by Newton's method on whole numbers. One that ends there is exact.
fn root(value: Value, degree: Int) -> Value {
  scaled = value.top.abs().mul(value.bottom.pow(degree - 1)).mul(ten_to(150 * degree))
  var guess = ten_to(length(scaled) / degree + 1)
  loop {
    share = scaled.div_rounded(guess.pow(degree - 1), :down) else panic("the guess is positive")
    better = guess.mul_int(degree - 1).add(share).div_rounded(Integer.from_int(degree), :down)
      else panic("the degree is positive")
    if better.compare(guess) >= 0 { break }
    guess = better
  }

  fraction(guess.mul_int(value.top.sign()), value.bottom.mul(ten_to(150)))
}

// Raises `base` to the power `times / degree`. Returns none if there's no such number, or no rule.
pub fn power(base: Value, times: Int, degree: Int, ties: Round) -> Value? {
  if base.top.is_zero() or base.figures == 0 or (base.top.negative and degree % 2 == 0) {
    return none
  }

  (top, bottom) = (base.top.pow(times.abs()), base.bottom.pow(times.abs()))
  whole = if times < 0 { fraction(bottom, top) } else { fraction(top, bottom) }
  raised = if degree == 1 { whole } else { root(whole, degree) }
  figures = base.figures else return raised
  raised.to_figures(figures, ties)
}

pub fn pi() -> Value {
  digits = Integer.parse_decimal("3141592653589793238462643383279502884197") else panic("digits")
  decimal(digits, -39)
}
