import ./number { Number }
import ./papers { FourFigures, TwoFigures, blamed, keys, outcomes, salt, scores }

// A right value that has been rounded too far.

test "a result that's rightly rounded at any place, and not to zero, loses one mark at most" (
  digits: FourFigures,
  place: i8,
  is_own: Bool,
) {
  // Either way, y comes to `value` or its negation, with four figures or to its last place.
  value = Number(digits, Int(place) % 5)
  (text, sign) = each(("x * 1", ""), ("0 - x", "-"))
  ties = each(Ties.all)
  lines = "trailing zeros: {each("significant", "not significant")}\nties: {ties.name}\n"
    + "measured a = {if is_own { Number(1111, 20) } else { value }}\nstep x = a * 1\nstep y = {text}"
  for dropped in 1..=4 {
    answer = value.rounded_at(value.place + dropped, ties)
    if answer.is_zero() { continue }

    // Behind a wrong 9999 may be 9999.5, for which 1.000e4 is just right.
    due = if is_own and digits == 9999 and dropped == 1 { 2 } else { 1 }
    expect outcomes(lines, "{value};{sign}{answer.digits}.e{answer.place}")[1] is :judged(found, _)
      and found.has_right_value()
      and found.marks() == due
  }
}

fn last_verdict(lines: Str, cells: Str) -> Verdict? {
  some(:judged(judgement, _)) = outcomes(lines, cells).last() else return none
  judgement.verdict
}

test "rounding too far saves no answer that has another fault" {
  expect scores(salt, each("-0.01;", "0.0100;", "0.02;", "0.1;", "0.00;")) == [0, 0]

  // The result is 0.4988…, which only comes to 1 if it's rounded twice.
  expect scores("measured a = 0.449\nstep x = a / 0.9", "1") == [0]

  // A tie that goes to the even digit leaves zero.
  expect scores("measured a = 0.50\nstep x = a", "1") == [1]
  expect scores("ties: even\nmeasured a = 0.50\nstep x = a", "1") == [0]
}

test "an answer that's rounded too far keeps any other account that costs one mark" {
  lines = each("measured a = 0.004\nstep x = a * 2", "step x = 1 / 125")
  expect last_verdict(lines, "0.01") == Verdict { slip: :other }
  expect blamed("measured a = 4.7\nstep x = a / 3\nstep y = x * 6", "1.6;10") == ["x = 1.6"]

  // This is 0.85 by the key, but the student's own x has no root.
  expect outcomes("measured a = 0.72\nstep x = a\nstep y = sqrt(x)", "-0.72;1")[1] == :unworkable
}

// A wrong value's figures.

test "a wrong sum that stops at the right place costs one mark, though it's near ten times the key" {
  expect scores("measured a = 41.3\nmeasured b = 41.0\nstep x = a - b", each("2.8", "3.0")) == [1]

  // The key is 25.0 (24.97).
  lines = "measured a = 41.27\nmeasured b = 16.3\nstep x = a - b"
  expect scores(lines, each("2.5", "249.7", "250.")) == [1]
  expect scores(lines, "249.70") == [0]
}

test "a right answer isn't taken for a rough one with false precision" {
  // A wrong 10 could give 26 for y, which is 30 at its precision, as 33.00 is.
  lines = "measured a = 11.00\nmeasured b = 56.30\nstep x = a + a\nstep y = x + a\nstep z = b - y"
  expect scores(lines, "10;33.00;30") == [0, 2, 0]
  expect blamed(lines, "10;33.00;40").is_empty()
}

// Which early rounding is blamed, if any.

test "a rounding that's on the paper is blamed before one that's only guessed" {
  givens = "measured a = 41.27\nmeasured b = 16.3\nmeasured c = 2.824\nmeasured d = 1.0\n"
  steps = "step x = a - b\nstep y = c * d\nstep z = x / y"
  expect blamed(givens + steps, "24.97;2.8;8.9") == ["y = 2.8"]
}

test "a right answer isn't blamed for rounding because of a wild one before it" {
  lines = "measured a = 11.00\nmeasured b = 56.3\nstep x = a + a\nstep y = x\nstep z = b - y"
  expect blamed(lines, "9000;22.00;0").is_empty()
}

test "early rounding is never named if no answer or part could have been rounded" (
  digits: [i8; 2],
  places: [i8; 2],
) {
  // Every result here ends at its last significant digit.
  lines = "measured a = 11.00\nmeasured b = 56.30\nstep x = a + a\nstep y = {each("x", "x + a")}\n"
    + "step z = b - y"
  wild = List.filled_by(2, at => Number(digits[at], Int(places[at]) % 5))
  right = keys(lines)[1].rounded(:up)
  if wild[0].place < -2 { return }
  expect blamed(lines, "{wild[0]};{right};{wild[1]}").is_empty()
}

test "a rounding that only changes the precision isn't blamed, with or without an earlier mistake" {
  lines = "measured a = 1.400\nmeasured b = 0.012\nstep x = a - a\nstep y = x / b + 0.25"
  expect blamed(lines, each("0.000;0.32", "0.00;0.4")).is_empty()

  // Retyping x as 10. moves the place that the product is known to.
  retyped = "measured a = 4.98\nmeasured b = 2.0\nstep x = a * b\nstep y = (b - b) * x"
  expect blamed(retyped, "10.;0.3").is_empty()
}

test "a rounding isn't blamed for a result that was the student's own anyway" {
  // Behind the wrong 100 may be 50, and 50 * 10 - 5 is the 495 that 100 * 5 - 5 gives.
  lines = "measured a = 0.250\nmeasured b = 5\nstep x = 4 * b / a\nstep y = x * b - 5"
  expect blamed(lines, "100;1.00").is_empty()
}

test "an answer that had nothing to round off isn't blamed beside a real rounding" {
  givens = "measured a = 0.96\nmeasured b = 22.5\nstep w = b - 100\nstep x = a / b\n"
  expect blamed(givens + "step y = (x * w) * (w + b)", "-77.5;0.043;191.0")
    == ["x = 0.043", "w = -78", "x * w = -3.4", "b = 23"]
}

test "no rounding is blamed if the result doesn't depend on what could be rounded" (
  place: i8,
  wild: TwoFigures,
) {
  // Only a rounding that reaches a power of ten changes a precision.
  digits = each(12, 104, 996)

  // x is zero, and its own formula has nothing to round. So y is 2, whatever is done to b or w.
  text = each("x / b", "x * w", "(a - a) / (b + w)")
  lines = "measured a = 1.000\nmeasured b = {Number(digits, Int(place) % 3 - 2)}\n"
    + "step w = b / 1.13\nstep x = a - a\nstep y = {text} + 2"
  w = keys(lines)[0].reported(:up)
  before = each("{w};0.000", "{w};0.00", ";")
  for last in -3..=0 {
    expect blamed(lines, "{before};{Number(2).plus(Number(wild - 55, last))}").is_empty()
  }
}
