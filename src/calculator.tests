fn third() -> Number { apply(:divide, Number(1), Number(3)) }

test "quotients and roots are right to fifty figures" {
  expect "{apply(:divide, Number(1), Number(7)).rounded_to(50, :up)}"
    == "0.14285714285714285714285714285714285714285714285714"
  expect "{square_root(Number(2)).rounded_to(50, :up)}"
    == "1.4142135623730950488016887242096980785696718753769"
  expect "{apply(:power, Number(10), Number(1, -3)).rounded_to(20, :up)}" == "1.0023052380778996719"
  expect "{pi().rounded_to(12, :up)}" == "3.14159265359"
}

test "the highest root is right at both ends of the range" {
  value = Number(7, each(-999, 998))
  expect apply(:power, apply(:power, value, Number(1, -3)), Number(1000)).equals(value)
}

test "results that should be exact are" {
  expect apply(:multiply, third(), Number(75, -1)).equals(Number(25, -1))
  expect apply(:power, square_root(Number(25, -1)), Number(2)).equals(Number(25, -1))
  expect apply(:power, Number(-27, 3), third()).equals(Number(-30))
  expect apply(:power, Number(2), Number(-2)).equals(Number(25, -2))

  two_thirds = apply(:divide, Number(2), Number(3))
  expect apply(:subtract, apply(:subtract, two_thirds, third()), third()).is_zero()
}

test "what has no value is refused" {
  expect apply(:divide, Number(1), Number(0, -1)) fails :division_by_zero
  expect apply(:power, Number(0), Number(-1)) fails :division_by_zero
  expect apply(:power, Number(-4), Number(5, -1)) fails :root_of_negative
  expect apply(:power, Number(2), pi()) fails :unusual_exponent
  expect apply(:power, Number(2), Number(1, each(4, 18, 999))) fails :out_of_range
  expect apply(:multiply, Number(1, -999), Number(1, -1)) fails :out_of_range
}

type Degree = Int where 1 <= it <= 9

test "dividing and multiplying undo each other" (left: i32, right: i32, place: i8) {
  if right == 0 { return }
  divided = apply(:divide, Number(left, place), Number(right))
  expect apply(:multiply, divided, Number(right)).equals(Number(left, place))
}

test "a power undoes a root" (digits: u32, place: i8, degree: Degree) {
  value = Number(digits, place)
  rooted = apply(:power, value, apply(:divide, Number(1), Number(degree)))
  expect apply(:power, rooted, Number(degree)).equals(value)
}

test "results agree if only the figures that rounding spoils are different" {
  third = apply(:divide, Number(1), Number(3))
  restored = apply(:subtract, apply(:add, third, Number(100)), Number(100))
  expect not restored.equals(third) and agree(restored, third)
  expect not agree(third, third.rounded_to(50, :up))
  expect agree(Number(0, -2), Number(0)) and not agree(Number(0), Number(1, -900))
}
