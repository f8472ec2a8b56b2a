// Facts about powers of ten, which the claims in number.stet rest on.
part of number

proof fn ten_bits_hold_three_digits(digits: Int, bits: Int) {
  require 0 <= digits, 10 * digits <= 3 * bits
  claim big.power(10, digits) <= big.power(2, bits)

  // 1000 is below 1024.
  if digits >= 3 { ten_bits_hold_three_digits(digits - 3, bits - 10) }
}

proof fn powers_grow(low: Int, high: Int) {
  require 0 <= low <= high
  claim big.power(10, low) <= big.power(10, high)
}

pub proof fn digit_count_is_unique(whole: Int, first: Int, second: Int) {
  claim if has_digits(whole, first) and has_digits(whole, second) { first == second }

  if 0 <= first < second { powers_grow(first, second - 1) }
  if 0 <= second < first { powers_grow(second, first - 1) }
}

proof fn trailing_zeros_divide(whole: Int, zeros: Int) {
  require whole > 0, 0 <= zeros < decimal(whole).size
  require every at in decimal(whole).size - zeros..decimal(whole).size { decimal(whole)[at] == '0' }
  claim whole % big.power(10, zeros) == 0

  if zeros > 0 { trailing_zeros_divide(whole / 10, zeros - 1) }
}

// Rounding loses nothing if it only drops zeros.
proof fn rounding_a_multiple(exact: Number, rounded: Number, ties: Ties) {
  require rounded.place >= exact.place, rounded.is_rounded_from(exact, ties)
  require exact.digits.magnitude.value() % big.power(10, rounded.place - exact.place) == 0
  claim rounded.has_value_of(exact)

  // The number is a whole count of units, so rounding has nothing to move.
  spec unit = big.power(10, rounded.place - exact.place)
  spec size = exact.digits.magnitude.value() / unit
  spec quotient = if exact.digits.negative { -size } else { size }
  prove exact.digits.value() == quotient * unit
}

// Different multiples of a unit are at least that unit apart.
proof fn near_multiples(first: Int, second: Int, unit: Int) {
  require unit > 0
  claim if first < second { first * unit + unit <= second * unit }
  claim if first > second { first * unit >= second * unit + unit }
  claim if first + 1 < second { first * unit + 2 * unit <= second * unit }
  claim if first > second + 1 { first * unit >= second * unit + 2 * unit }
}

// Rounding after a count of figures leaves that many, or else carries up to a power of ten.
proof fn rounding_keeps_figures(
  exact: Number,
  count: Int,
  rounded: Number,
  figures: Int,
  ties: Ties,
) {
  require has_digits(exact.digits.value(), count), figures >= 1
  require rounded.place == exact.place + max(count, 1) - figures,
    rounded.is_rounded_from(exact, ties)
  claim if count == 0 { rounded.digits.value() == 0 }
  claim if count > 0 {
    big.power(10, figures - 1) <= rounded.digits.value().abs() <= big.power(10, figures)
  }

  spec whole = exact.digits.value()
  if 0 < count <= figures {
    spec unit = big.power(10, figures - count)
    big.exponents_add(10, count, figures - count)
    prove rounded.digits.value().abs() == whole.abs() * unit
  } else if count > figures {
    big.exponents_add(10, figures, count - figures)
  }
}

// A rounding that happens to end in zeros is the rounding to a coarser place too.
pub proof fn coarser_rounding(exact: Number, fine: Number, coarse: Number, ties: Ties) {
  require fine.is_rounded_from(exact, ties), coarse.place >= fine.place, coarse.has_value_of(fine)
  claim coarse.is_rounded_from(exact, ties)

  spec step = big.power(10, coarse.place - fine.place)
  prove fine.digits.value() == coarse.digits.value() * step
  if coarse.place <= exact.place {
    big.exponents_add(10, exact.place - coarse.place, coarse.place - fine.place)
  } else if fine.place <= exact.place {
    big.exponents_add(10, coarse.place - exact.place, exact.place - fine.place)
  } else if coarse.place > fine.place {
    big.exponents_add(10, coarse.place - fine.place, fine.place - exact.place)
  }
}

// Equal values that have as many digits stop at the same place.
pub proof fn same_figures_same_place(first: Number, second: Number, figures: Int) {
  require first.has_value_of(second), figures >= 1
  require has_digits(first.digits.value(), figures), has_digits(second.digits.value(), figures)
  claim first.place == second.place

  spec step = big.power(10, (first.place - second.place).abs())
  near_multiples(step, 9, first.digits.value().abs())
  near_multiples(step, 9, second.digits.value().abs())
}

// Equal values can be compared in the units of any place that's fine enough for both.
proof fn compare_at(first: Number, second: Number, place: Int) {
  require place <= min(first.place, second.place)
  claim first.has_value_of(second) == (first.units(place) == second.units(place))

  spec shared = min(first.place, second.place)
  big.exponents_add(10, first.place - shared, shared - place)
  big.exponents_add(10, second.place - shared, shared - place)
}

pub proof fn equal_through(first: Number, middle: Number, last: Number) {
  require first.has_value_of(middle), middle.has_value_of(last)
  claim first.has_value_of(last)

  spec place = min(first.place, min(middle.place, last.place))
  compare_at(first, last, place)
}
