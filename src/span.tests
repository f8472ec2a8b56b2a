fn between(low: Int, high: Int) -> Span { Span { low: Number(low), high: Number(high) } }

test "a written number stands for everything that rounds to it" {
  expect Span.behind(Number(351, -2)) == Span { low: Number(3505, -3), high: Number(3515, -3) }
}

test "a span is narrowed to an overlap, or to its closest end" {
  expect between(1, 5).narrowed_to(between(3, 9)) == between(3, 5)
  expect between(1, 5).narrowed_to(between(7, 9)) == between(5, 5)
}

test "zero inside a span isn't missed" {
  expect combine(:power, between(-1, 2), between(2, 2)) == between(0, 4)
  expect combine(:divide, between(1, 1), between(-1, 2)) is none
}

test "a combined span holds the result for any values inside" (
  operation: Operation,
  left: [i8; 3],
  right: [i8; 3],
) {
  (firsts, seconds) = (left.sorted(), right.sorted())
  exponent = Int(seconds[1]) % 5
  (second, second_span) = if operation == :power {
    (exponent, between(exponent, exponent))
  } else {
    (Int(seconds[1]), between(seconds[0], seconds[2]))
  }

  reached = combine(operation, between(firsts[0], firsts[2]), second_span) else return
  value = calculator.apply(operation, Number(firsts[1]), Number(second))
  expect reached.closest_to(value) == value
}
