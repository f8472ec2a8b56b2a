// Decimal numbers of any length, and how to round them. Floats won't do here: they forget trailing
// zeros, and put a tie such as 2.675 on the wrong side.
part proofs/number

import big

// `digits` times ten to the power `place`, so the place of tenths is -1. Trailing zeros are kept,
// which makes 2.5 and 2.50 differ under `==`. To compare their values, use `equals`.
pub data Number { digits: big.Integer, place: Int }

// Which way a value that's exactly halfway is rounded. `up` is away from zero.
pub type Ties = up | even

pub fn Number.new(digits: Int, place: Int = 0) -> Number {
  Number { digits: big.Integer.from_int(digits), place }
}

// Marking tries many workings, and spends most of its time rounding them.
const small_powers: List<big.Integer> = List.filled_by(320, n => big.Integer.from_int(10).pow(n))

fn power_of_ten(exponent: Size) -> big.Integer {
  claim result.value() == big.power(10, exponent)

  small_powers.get(exponent) else big.Integer.from_int(10).pow(exponent)
}

// This runs so often that copying the power out of the table would show.
fn is_below_power_of_ten(size: big.Nat, exponent: Size) -> Bool {
  claim result == (size.value() < big.power(10, exponent))

  if small_powers.get(exponent) is some(power) {
    prove power.value() == big.power(10, exponent)
    return size.compare(power.magnitude) < 0
  }

  size.compare(power_of_ten(exponent).magnitude) < 0
}

// The value as a count of units in `place`, which mustn't be coarser than the number's own.
pub spec fn Number.units(self, place: Int) -> Int {
  @digits.value() * big.power(10, @place - place)
}

pub spec fn Number.has_value_of(self, other: Number) -> Bool {
  @units(min(@place, other.place)) == other.units(min(@place, other.place))
}

// Whether a whole number has this many digits. Zero has none.
pub spec fn has_digits(whole: Int, count: Int) -> Bool {
  count >= 0
    and whole.abs() < big.power(10, count)
    and (count == 0 or big.power(10, count - 1) <= whole.abs())
}

pub fn Number.is_zero(self) -> Bool { @digits.is_zero() }

pub fn Number.is_negative(self) -> Bool { @digits.negative }

// Counts the digits from the first that isn't zero, so zero itself has none.
pub fn Number.figures(self) -> Size {
  claim has_digits(@digits.value(), result)

  // Ten bits are worth a little more than three digits, so this starts at the count or just below.
  bits = @digits.magnitude.bit_length()
  var count: Size = (bits * 3 + 7) / 10
  prove if bits > 0 { big.power(10, count - 1) <= big.power(2, bits - 1) } by {
    ten_bits_hold_three_digits(count - 1, bits - 1)
  }

  while not is_below_power_of_ten(@digits.magnitude, count) { count += 1 }

  count
}

// The place of the first digit. For zero, that's its only digit.
pub fn Number.first_place(self) -> Int { @place + max(@figures(), 1) - 1 }

// The digits of the same value when it's written out to a finer place.
fn Number.digits_at(self, place: Int) -> big.Integer {
  require place <= @place
  claim result.value() == @units(place)

  if place == @place { @digits } else { @digits.mul(power_of_ten(@place - place)) }
}

pub fn Number.negated(self) -> Number { Number { digits: @digits.neg(), place: @place } }

pub fn Number.abs(self) -> Number { Number { digits: @digits.abs(), place: @place } }

// Multiplies by ten to the power `places`.
pub fn Number.shifted(self, places: Int) -> Number { Number { ..self, place: @place + places } }

pub fn Number.plus(self, other: Number) -> Number {
  place = min(@place, other.place)
  Number { digits: @digits_at(place).add(other.digits_at(place)), place }
}

pub fn Number.minus(self, other: Number) -> Number { @plus(other.negated()) }

pub fn Number.times(self, other: Number) -> Number {
  Number { digits: @digits.mul(other.digits), place: @place + other.place }
}

pub fn Number.equals(self, other: Number) -> Bool {
  claim result == @has_value_of(other)

  @minus(other).is_zero()
}

pub fn Number.is_below(self, other: Number) -> Bool { @minus(other).is_negative() }

// Whether this is what `exact` comes to when it's rounded at this number's last place. Adding zeros
// keeps the value, and rounding moves it by at most half a unit in the last place.
pub spec fn Number.is_rounded_from(self, exact: Number, ties: Ties) -> Bool {
  if @place <= exact.place { return @digits.value() == exact.units(@place) }

  unit = big.power(10, @place - exact.place)
  error = @digits.value() * unit - exact.digits.value()
  -unit <= 2 * error <= unit
    and if 2 * error == unit or 2 * error == -unit {
      match ties {
        :up => (error > 0) == (exact.digits.value() > 0)
        :even => @digits.value() % 2 == 0
      }
    }
}

// Rounds so that the last digit is at `place`, adding zeros if the number stops short of it.
pub fn Number.rounded_at(self, place: Int, ties: Ties) -> Number {
  claim result.place == place
  claim result.is_rounded_from(self, ties)

  if place <= @place { return Number { digits: @digits_at(place), place } }

  rounding: Round = if ties == :up { :half_up } else { :half_even }
  digits = @digits.div_rounded(power_of_ten(place - @place), rounding)
    else panic("a power of ten isn't zero")
  Number { digits, place }
}

// Rounds to a count of significant figures.
pub fn Number.rounded_to(self, figures: Int, ties: Ties) -> Number {
  require figures >= 1

  claim result.is_rounded_from(self, ties)
  claim if @is_zero() { result.is_zero() } else { has_digits(result.digits.value(), figures) }
  claim if has_digits(@digits.value(), figures) { result == self }

  // The figures are counted from the first digit, unless that would leave one too many.
  claim result.place == @first_place() - figures + 1
    or @rounded_at(@first_place() - figures + 1, ties).figures() > figures

  rounded = @rounded_at(@first_place() - figures + 1, ties)
  proof rounding_keeps_figures(self, @figures(), rounded, figures, ties)
  proof digit_count_is_unique(@digits.value(), @figures(), figures)
  proof digit_count_is_unique(rounded.digits.value(), rounded.figures(), figures)
  proof digit_count_is_unique(rounded.digits.value(), rounded.figures(), figures + 1)
  if rounded.figures() <= figures { return rounded }

  // A carry adds a digit at the front: 9.996 to three figures is 10.0, and not 10.00.
  shorter = rounded.rounded_at(rounded.place + 1, ties)
  proof coarser_rounding(self, rounded, shorter, ties)
  shorter
}

// Keeps the first `figures` digits and drops the rest, without rounding.
pub fn Number.truncated_to(self, figures: Size) -> Number {
  dropped = max(@figures() - figures, 0)
  digits = @digits.div_rounded(power_of_ten(dropped), :down) else panic("a power of ten isn't zero")
  Number { digits, place: @place + dropped }
}

// The same value with no trailing zeros.
pub fn Number.trimmed(self) -> Number {
  claim result.has_value_of(self)

  if @is_zero() { return Number(0) }
  digits = @digits.magnitude.decimal()
  last = digits.bytes.find_last_where(digit => digit != '0') else panic("the number isn't zero")
  proof trailing_zeros_divide(@digits.magnitude.value(), digits.size - 1 - last)
  shorter = @rounded_at(@place + digits.size - 1 - last, :up)
  proof rounding_a_multiple(self, shorter, :up)
  shorter
}

// Writes every digit in place, as in 1200 or 0.00250.
pub fn Number.positional(self) -> Text {
  sign = if @is_negative() { "-" } else { "" }
  if @place >= 0 { return "{sign}{@digits_at(0).magnitude}" }

  padded = @digits.magnitude.decimal().pad_start(1 - @place, '0')
  point = padded.size + @place
  "{sign}{padded[..point]}.{padded[point..]}"
}

// Writes one digit before the point, as in 1.20e3.
pub fn Number.scientific(self) -> Text {
  "{@shifted(-@first_place()).positional()}e{@first_place()}"
}

// Writes a value whose figures don't matter, in whichever form is easier to read.
pub fn Number.plain_text(self) -> Text {
  if -5 <= @first_place() <= 9 { @positional() } else { @scientific() }
}

// A number prints in a form that shows its figures under any policy on trailing zeros.
pub Number is Shown {
  fn text(self) -> Text {
    is_ambiguous = @place > 0 or (@place == 0 and @trimmed().place > 0)
    if is_ambiguous or @first_place() < -5 { @scientific() } else { @positional() }
  }
}
