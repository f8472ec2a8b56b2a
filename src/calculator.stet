// Works out values as a calculator would, but with twice as many figures as anyone may write. It
// knows nothing about which of them are significant.
import big
import ./number { Number }
import ./written { max_figures, max_place }

const working_figures = 100

// Repeated rounding may spoil the figures past this many.
const trusted_figures = 80

// A result with no more figures than this is exact, and is left as it is.
const short_figures = 60

const max_root_degree = 1000

pub type Operation = add | subtract | multiply | divide | power

// Why a calculation has no result.
pub type Undefined =
  | division_by_zero
  | root_of_negative
  | unusual_exponent
  | measured_exponent
  | out_of_range
  | too_precise

pub Undefined is Shown {
  fn text(self) -> Text {
    match self {
      :division_by_zero => "it divides by zero, or by a value that rounds to zero"
      :root_of_negative => "it takes an even root of a negative number"
      :unusual_exponent => "an exponent must be a whole number or a simple fraction"
      :measured_exponent => "an exponent must be exact"
      :out_of_range => "it reaches a power of ten beyond {max_place} either way"
      :too_precise => "it would have more than {max_figures} significant figures"
    }
  }
}

pub fn pi() -> Number {
  digits = "31415926535897932384626433832795028841971693993751"
    + "05820974944592307816406286208998628034825342117068"
  Number { digits: big.Integer.parse_decimal(digits) else panic("those are digits"), place: -99 }
}

// Cuts a result down to the working figures. One that's a hair from a short number becomes that
// number, so that 1 / 3 * 7.5 is 2.5 and rounds as a tie, which 2.4999… wouldn't.
fn cut_down(take value: Number) -> Number {
  if value.figures() <= short_figures { return value }
  trusted = value.rounded_to(trusted_figures, :even)

  // Digits can only end in twenty zeros if their bits do, and that's much quicker to rule out.
  zero_bits = trusted.digits.magnitude.trailing_zeros() else panic("a long number isn't zero")
  if zero_bits >= trusted_figures - short_figures {
    short = value.rounded_to(short_figures, :even)
    if short.equals(trusted) { return short.trimmed() }
  }

  value.rounded_to(working_figures, :even)
}

fn sum(left: Number, right: Number) -> Number {
  total = left.plus(right)

  // If all the trusted figures cancel, as in 2/3 - 1/3 - 1/3, what's left is rounding error.
  if total.first_place() < left.first_place() - trusted_figures { return Number(0) }
  cut_down(total)
}

// A result without the figures that repeated rounding may have spoiled, in a form that suits `==`.
pub fn trusted_part(value: Number) -> Number {
  if value.is_zero() { Number(0) } else { value.rounded_to(trusted_figures, :even) }
}

pub fn agree(left: Number, right: Number) -> Bool {
  claim if left.has_value_of(right) { result }

  left.equals(right) or trusted_part(left) == trusted_part(right)
}

fn product(left: Number, right: Number) -> Number { cut_down(left.times(right)) }

fn quotient(left: Number, right: Number) -> Number {
  place = left.place - working_figures - right.figures()
  digits = left.rounded_at(place, :even).digits.div_rounded(right.digits, :half_even)
    else fail Undefined.division_by_zero
  cut_down(Number { digits, place: place - right.place })
}

fn in_range(take value: Number) -> Number {
  if value.is_zero() { return Number(0) }
  if value.first_place().abs() > max_place { fail Undefined.out_of_range }
  value
}

fn whole_power(base: Number, exponent: Int) -> Number {
  if exponent < 0 { return quotient(Number(1), whole_power(base, -exponent)) }
  if exponent == 0 { return Number(1) }

  half = whole_power(base, exponent / 2)
  square = product(half, half)
  in_range(if exponent % 2 == 0 { square } else { product(square, base) })
}

// A float's estimate of a positive number's root, which is good to about twelve figures.
fn estimated_root(value: Number, degree: Int) -> Number {
  leading = value.shifted(-value.first_place()).positional().to_float()
    else panic("a number from 1 to 10 is a float")
  logarithm = (F64(value.first_place()) + leading.log10()) / F64(degree)
  place = (logarithm.floor().to_int() else panic("the value is in range")) - 15
  digits = F64(10).pow(logarithm - F64(place)).to_int() else panic("it has sixteen digits")
  Number(digits, place)
}

// This is the commonest root by far, and much quicker than the others.
fn square_root(value: Number) -> Number {
  place = value.first_place().floor_div(2) - working_figures
  cut_down(Number {
    digits: value.rounded_at(2 * place, :even).digits.magnitude.sqrt().to_integer(),
    place,
  })
}

fn root(value: Number, degree: Int) -> Number {
  if degree == 1 or value.is_zero() { return value }
  if value.is_negative() {
    if degree % 2 == 0 { fail Undefined.root_of_negative }
    return root(value.negated(), degree).negated()
  }

  if degree == 2 { return square_root(value) }

  // Each round of Newton's method nearly doubles the figures that are right.
  var guess = estimated_root(value, degree)
  for _ in 0..4 {
    total = guess.times(Number(degree - 1)).plus(quotient(value, whole_power(guess, degree - 1)))
    guess = quotient(total, Number(degree))
  }

  guess
}

// Returns the numerator and the denominator, in lowest terms.
fn as_fraction(exponent: Number) -> (Int, Int) {
  for denominator in 1..=max_root_degree {
    multiple = product(exponent, Number(denominator))
    whole = multiple.rounded_at(0, :even)
    if not whole.equals(multiple) { continue }
    numerator = whole.digits.abs().to_int() else fail Undefined.out_of_range
    return (if exponent.is_negative() { -numerator } else { numerator }, denominator)
  }

  fail Undefined.unusual_exponent
}

fn power(base: Number, exponent: Number) -> Number {
  (numerator, denominator) = as_fraction(exponent)
  whole_power(root(base, denominator), numerator)
}

pub fn apply(operation: Operation, left: Number, right: Number) -> Number {
  in_range(match operation {
    :add => sum(left, right)
    :subtract => sum(left, right.negated())
    :multiply => product(left, right)
    :divide => quotient(left, right)
    :power => power(left, right)
  })
}
