test "figures run from the first digit that isn't zero" {
  expect Number(250, -5).figures() == 3
  expect Number(250, -5).first_place() == -3
  expect Number(-7).figures() == 1
  expect Number(0, -2).figures() == 0
}

test "figures are counted right on both sides of each power of ten" {
  for length in 1..400 {
    power = Number(1, length).rounded_at(0, :up)
    expect (power.minus(Number(1)).figures(), power.figures()) == (length, length + 1)
  }
}

test "arithmetic is exact" {
  expect Number(1, -1).plus(Number(2, -1)) == Number(3, -1)
  expect Number(1, 3).minus(Number(1, -2)) == Number(99999, -2)
  expect Number(25, -1).times(Number(-4, 2)) == Number(-100, 1)
  expect Number(25, -1).equals(Number(250, -2))
  expect Number(-3).is_below(Number(-25, -1))
}

test "a tie goes the way that's asked for" {
  expect Number(2665, -3).rounded_at(-2, :up) == Number(267, -2)
  expect Number(2665, -3).rounded_at(-2, :even) == Number(266, -2)
  expect Number(2675, -3).rounded_at(-2, :even) == Number(268, -2)
  expect Number(-25, -1).rounded_at(0, :up) == Number(-3)
  expect Number(26651, -4).rounded_at(-2, :even) == Number(267, -2)
}

test "rounding to figures pads with zeros, and allows for a carry" {
  expect Number(25, -1).rounded_to(4, :up) == Number(2500, -3)
  expect Number(9996, -3).rounded_to(3, :up) == Number(100, -1)
  expect Number(-96).rounded_to(1, :up) == Number(-1, 2)
}

type Figures = Int where 1 <= it <= 12

test "a rounded number has the figures asked for, and is the nearest that does" (
  digits: i32,
  place: i8,
  figures: Figures,
  ties: Ties,
) {
  number = Number(digits, place)
  rounded = number.rounded_to(figures, ties)
  expect rounded.figures() == if digits == 0 { 0 } else { figures }

  half_unit = Number(5, number.first_place() - figures)
  expect not half_unit.is_below(rounded.minus(number).abs())
}

test "a number prints with no doubt about its figures" {
  expect "{Number(250, -2)}" == "2.50"
  expect "{Number(-250, -5)}" == "-0.00250"
  expect "{Number(123)}" == "123"
  expect "{Number(120)}" == "1.20e2"
  expect "{Number(12, 2)}" == "1.2e3"
  expect "{Number(160, -21)}" == "1.60e-19"
  expect "{Number(0)}" == "0"
  expect "{Number(0, -1)}" == "0.0"
  expect Number(1200, -2).trimmed() == Number(12)
}
