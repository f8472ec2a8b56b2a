// Facts about powers of ten, which the claims in number.stet rest on.
part of number

proof fn ten_bits_hold_three_digits(digits: Int, bits: Int) {
  require 0 <= digits, 10 * digits <= 3 * bits
  claim big.power(10, digits) <= big.power(2, bits)

  if digits >= 3 {
    ten_bits_hold_three_digits(digits - 3, bits - 10)
    big.exponents_add(10, digits - 3, 3)
    big.exponents_add(2, bits - 10, 10)
  } else if digits == 2 {
    big.power_of_two_is_monotonic(7, bits)
  } else if digits == 1 {
    big.power_of_two_is_monotonic(4, bits)
  }
}

proof fn powers_grow(low: Int, high: Int) {
  require 0 <= low <= high
  claim big.power(10, low) <= big.power(10, high)

  big.exponents_add(10, low, high - low)
}

pub proof fn digit_count_is_unique(whole: Int, first: Int, second: Int) {
  claim if has_digits(whole, first) and has_digits(whole, second) { first == second }

  if 0 <= first < second { powers_grow(first, second - 1) }
  if 0 <= second < first { powers_grow(second, first - 1) }
}

proof fn trailing_zeros_divide(whole: Int, zeros: Int) {
  require whole > 0, 0 <= zeros < decimal(whole).size
  require every at in decimal(whole).size - zeros..decimal(whole).size { decimal(whole)[at] == '0' }
  claim whole % big.power(10, zeros) == 0

  if zeros > 0 {
    prove whole >= 10
    prove decimal(whole)[decimal(whole).size - 1] == '0'
    prove whole % 10 == 0
    prove every at in 0..decimal(whole / 10).size { decimal(whole / 10)[at] == decimal(whole)[at] }
    trailing_zeros_divide(whole / 10, zeros - 1)
    spec unit = big.power(10, zeros - 1)
    prove whole == (whole / 10 / unit) * (10 * unit)
    big.division_is_unique(whole, 10 * unit, whole / 10 / unit, 0)
  }
}

// Rounding loses nothing if it only drops zeros.
proof fn rounding_a_multiple(exact: Number, rounded: Number, ties: Ties) {
  require rounded.place >= exact.place, rounded.is_rounded_from(exact, ties)
  require exact.digits.magnitude.value() % big.power(10, rounded.place - exact.place) == 0
  claim rounded.has_value_of(exact)

  spec unit = big.power(10, rounded.place - exact.place)
  spec size = exact.digits.magnitude.value() / unit
  spec quotient = if exact.digits.negative { -size } else { size }
  prove exact.digits.value() == quotient * unit
  near_multiples(rounded.digits.value(), quotient, unit)
}

// Different multiples of a unit are at least that unit apart.
proof fn near_multiples(first: Int, second: Int, unit: Int) {
  require unit > 0
  claim if first < second { first * unit + unit <= second * unit }
  claim if first > second { first * unit >= second * unit + unit }
  claim if first + 1 < second { first * unit + 2 * unit <= second * unit }
  claim if first > second + 1 { first * unit >= second * unit + 2 * unit }
}

// Rounding after a count of figures leaves that many, or else carries up to a power of ten.
proof fn rounding_keeps_figures(
  exact: Number,
  count: Int,
  rounded: Number,
  figures: Int,
  ties: Ties,
) {
  require has_digits(exact.digits.value(), count), figures >= 1
  require rounded.place == exact.place + max(count, 1) - figures,
    rounded.is_rounded_from(exact, ties)
  claim if count == 0 { rounded.digits.value() == 0 }
  claim if count > 0 {
    big.power(10, figures - 1) <= rounded.digits.value().abs() <= big.power(10, figures)
  }

  spec whole = exact.digits.value()
  if 0 < count <= figures {
    spec unit = big.power(10, figures - count)
    big.exponents_add(10, count, figures - count)
    big.exponents_add(10, count - 1, figures - count)
    prove rounded.digits.value().abs() == whole.abs() * unit
    near_multiples(whole.abs(), big.power(10, count), unit)
    near_multiples(whole.abs(), big.power(10, count - 1), unit)
  } else if count > figures {
    spec unit = big.power(10, count - figures)
    spec size = rounded.digits.value().abs()
    big.exponents_add(10, figures, count - figures)
    big.exponents_add(10, figures - 1, count - figures)
    prove -unit <= 2 * (size * unit - whole.abs()) <= unit
    near_multiples(size, big.power(10, figures), unit)
    near_multiples(size, big.power(10, figures - 1), unit)
  }
}

// A rounding that happens to end in zeros is the rounding to a coarser place too.
pub proof fn coarser_rounding(exact: Number, fine: Number, coarse: Number, ties: Ties) {
  require fine.is_rounded_from(exact, ties), coarse.place >= fine.place, coarse.has_value_of(fine)
  claim coarse.is_rounded_from(exact, ties)

  spec step = big.power(10, coarse.place - fine.place)
  prove fine.digits.value() == coarse.digits.value() * step
  if coarse.place <= exact.place {
    big.exponents_add(10, exact.place - coarse.place, coarse.place - fine.place)
    near_multiples(coarse.digits.value(), exact.units(coarse.place), step)
  } else if fine.place <= exact.place {
    big.exponents_add(10, coarse.place - exact.place, exact.place - fine.place)
    near_multiples(
      coarse.units(exact.place),
      exact.digits.value(),
      big.power(10, exact.place - fine.place),
    )
  } else if coarse.place > fine.place {
    spec unit = big.power(10, fine.place - exact.place)
    big.exponents_add(10, coarse.place - fine.place, fine.place - exact.place)
    prove step >= 10
    prove coarse.units(exact.place) == fine.units(exact.place)
    near_multiples(step, 1, unit)
  }
}

pub proof fn rounding_is_unique(exact: Number, first: Number, second: Number, ties: Ties) {
  claim if first.is_rounded_from(exact, ties)
      and second.is_rounded_from(exact, ties)
      and first.place == second.place {
    first.digits.value() == second.digits.value()
  }

  near_multiples(
    first.digits.value(),
    second.digits.value(),
    big.power(10, first.place - exact.place),
  )
}

// Equal values that have as many digits stop at the same place.
pub proof fn same_figures_same_place(first: Number, second: Number, figures: Int) {
  require first.has_value_of(second), figures >= 1
  require has_digits(first.digits.value(), figures), has_digits(second.digits.value(), figures)
  claim first.place == second.place

  spec step = big.power(10, (first.place - second.place).abs())
  near_multiples(step, 9, first.digits.value().abs())
  near_multiples(step, 9, second.digits.value().abs())
  prove if first.place != second.place { step >= 10 }
  prove big.power(10, figures) == 10 * big.power(10, figures - 1)
  prove if first.place > second.place {
    second.digits.value().abs() == step * first.digits.value().abs()
  }

  prove if first.place < second.place {
    first.digits.value().abs() == step * second.digits.value().abs()
  }
}

// Equal values can be compared in the units of any place that's fine enough for both.
proof fn compare_at(first: Number, second: Number, place: Int) {
  require place <= min(first.place, second.place)
  claim first.has_value_of(second) == (first.units(place) == second.units(place))

  spec shared = min(first.place, second.place)
  big.exponents_add(10, first.place - shared, shared - place)
  big.exponents_add(10, second.place - shared, shared - place)
  near_multiples(first.units(shared), second.units(shared), big.power(10, shared - place))
}

pub proof fn equal_through(first: Number, middle: Number, last: Number) {
  require first.has_value_of(middle), middle.has_value_of(last)
  claim first.has_value_of(last)

  spec place = min(first.place, min(middle.place, last.place))
  compare_at(first, middle, place)
  compare_at(middle, last, place)
  compare_at(first, last, place)
}
