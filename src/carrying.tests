import ./number { Number }
import ./papers { FourFigures, TwoFigures, chain, hasty, keys, outcomes, problem_in, salt, scores }

// After a wrong value, a miscopy or a blank.

test "a wrong value costs one mark, however far it's carried" {
  expect scores(chain, "2.50;20.0;22.5") == [2, 2, 2]
  expect scores(chain, "3.51;28.1;31.6") == [1, 2, 2]
  expect scores(chain, "-2.50;-20.0;-22.5") == [1, 2, 2]
}

test "a miscopied value costs one mark, though the right one went on" {
  expect scores(chain, "5.20;20.0;22.5") == [1, 2, 2]
  expect scores(chain, "3.51;82.1;31.6") == [1, 1, 2]
}

test "a miscopied answer costs one mark, though it looks like false precision" {
  lines = "measured a = 4.7\nstep x = a / 163\nstep y = x * 1\nstep z = y + y"
  expect scores(lines, "0.0288;0.0293;0.0576") == [1, 1, 2]
}

test "a step that's left out doesn't spoil the next" {
  expect scores(chain, ";?;22.5") == [0, 0, 2]
  expect scores(chain, "3.51;;31.6") == [1, 0, 2]
}

test "a step isn't charged for a run of three mistakes before it" {
  givens = "trailing zeros: significant\nmeasured a = 5250\nmeasured b = 9300\nmeasured c = 1200\n"
  steps = "step v = b - 710 / b\nstep w = a^-2 - c\nstep x = b^2 + w\nstep y = (w + w / v)^3\n"
    + "step z = y + (w - x) + a * b"
  expect scores(givens + steps, "9300;-1200.00;8.653e7;-1.72849e9;-1.76622e9") == [2, 1, 1, 1, 2]

  lines = "ties: even\nmeasured a = 8100\nmeasured b = 0.075\n"
    + "step w = a + b\nstep x = w - 850\nstep y = x + w\nstep z = y - 850"
  expect scores(lines, "8100.;7000;15900;14200") == [1, 1, 1, 2]
}

// The digits that the student didn't write.

test "the unwritten digits of a wrong value may go on too" {
  // The calculator held 3.5149 in one case, and 3.5051 in the other.
  expect scores(chain, each("3.51;28.1;31.6", "3.51;28.0;31.5")) == [1, 2, 2]
  expect scores(chain, each("3.51;28.2;31.7", "3.51;27.9;31.4")) == [1, 1, 2]
}

test "each later answer narrows what those digits can be" {
  lines = "measured a = 1.1\nstep x = a * 2\nstep y = x * 3\nstep z = y - 7"
  expect scores(lines, "3.1;9.2;2.2") == [1, 2, 2]
  expect scores(lines, "3.1;9.2;2.4") == [1, 2, 1]
}

test "the unseen digits of a wrong value may change which place a later step stops at" {
  // 2.5 times 4 is 10, which stops at the ones. The student's 2.46 gives 9.8, which goes to tenths.
  lines = "measured a = 1.1\nstep x = a * 3\nstep y = x * 4 + 0.25"
  expect scores(lines, each("2.5;10.", "2.5;10.1")) == [1, 2]
  expect scores(lines, each("2.5;10.09", "2.5;11")) == [1, 1]
}

test "a wrong value that's used twice in a formula has the same unseen digits both times" {
  // Whatever is behind 51, the fraction is 0.99. It takes 50.5 above and 51.5 below to give 0.97.
  lines = "measured a = 17\nmeasured b = 0.50\nstep x = a * 2\nstep y = x / (x + b)"
  expect scores(lines, "51;0.99") == [1, 2]
  expect scores(lines, each("51;0.97", "51;1.0")) == [1, 1]
}

test "a wrong value costs one mark, though it looks like early rounding" {
  // The student's 7.7 isn't 1.1 times 7, but a wrong 7.74.
  lines = "{hasty}\nstep z = y - 0.07\nstep w = y^3"
  expect scores(lines, "1.1;7.7;7.7;4.6e2") == [2, 1, 2, 2]
  expect scores(lines, "1.1;7.7;7.5;4.6e2") == [2, 1, 1, 2]
}

test "zeros that only pad an answer say nothing of the digits that the student holds" {
  // The calculator may hold 8886 for y, which is 8890 to the three figures that were due.
  lines = "trailing zeros: significant\nmeasured a = 8230\nmeasured b = 1.00\n"
    + "step x = b\nstep y = x * a\nstep z = y * 3"
  expect scores(lines, "1.08;8890;2.666e4") == [1, 1, 2]
  expect scores(lines, "1.08;8890;2.664e4") == [1, 1, 1]
}

test "a wrong value that's padded with zeros isn't charged again for the digits behind them" {
  // The calculator held 8886.
  lines = "trailing zeros: significant\nmeasured a = 823\nstep x = a * 2\nstep y = x / 9"
  expect scores(lines, "8890;987") == [0, 2]
  expect scores(lines, "8890;986") == [0, 1]
}

// A wrong first answer, and the digits that the student holds behind it.
data Held { leading: Int, following: Int } where 1 <= leading <= 999 and 0 <= following <= 9999

test "whatever a wrong value is and however it's written, going on from it costs nothing more" (
  held: Held,
  place: i8,
) {
  value = Number(held.leading * 10000 + held.following, Int(place) % 4 - 4)
  policy = each("significant", "not significant")
  (first, due) = each(
    ("a * 2", Precision.figures(3)),
    ("a + 2", Precision.place(-2)),
    ("a + b", Precision.place(1)),
    ("1 / 7", Precision.exact),
  )
  lines = "trailing zeros: {policy}\nmeasured a = 1.23\nmeasured b = 4.5e2\nmeasured c = 8.7654\n"
    + "step x = {first}\nstep y = {each("x * c", "c / x", "x^2 * c")}"

  // A long exact result may be given to three figures.
  rounded = if due == :exact { value.rounded_to(3, :up) } else { due.round(value, :up) }
  if rounded.is_zero() { return }
  x = each(rounded.scientific(), rounded.positional())
  y = problem_in(lines).steps[1].formula.evaluate([Quantity { value, precision: due }], :up)
  found = outcomes(lines, "{x};{y.reported(:up)}")

  // One that happens to be right in value is taken at face value.
  if found[0] is :judged(judgement, _) and judgement.has_right_value() { return }
  expect found[1].marks() == 2
}

test "after a wrong value, full marks go to just the answers that some value behind it gives" (
  digits: TwoFigures,
) {
  text = each("x * b", "b / x", "x / (x + b)", "(x - b) / x * 100", "x * (b + 70 - x)", "x^2 / x")
  lines = "measured a = 0.017\nmeasured b = 3.50\nstep x = a * 2\nstep y = {text}"
  step = problem_in(lines).steps[1]
  var possible = Set.of([step.key.rounded(:up)])
  for unseen in -50..=50 {
    x = Quantity { value: Number(digits * 100 + unseen, -2), precision: :figures(2) }
    y = step.formula.evaluate([x], :up)

    // A sum that cancels may have no figures, or more of them at one end than at the other.
    if y.figures(:up) == 0 { return }
    possible.add(y.rounded(:up))
  }

  own = step.formula.evaluate([Quantity.measured(Number(digits))], :up).rounded(:up)
  if possible.any(answer => answer != step.key.rounded(:up) and answer.place != own.place) {
    return
  }

  for offset in -6..=6 {
    answer = own.plus(Number(offset, own.place))
    if answer.figures() != own.figures() { continue }
    expect (scores(lines, "{digits}.;{answer}")[1] == 2) == possible.has(answer)
  }
}

// After a misplaced point.

test "a misplaced point costs one mark, though it moves the last digit of a later sum" {
  lines = "measured a = 81.0\nmeasured b = 8.6\nstep x = a - b\nstep y = x + b"
  expect scores(lines, each("724;733", "724;732.6")) == [1, 2]
  expect scores(lines, "724;732.60") == [1, 1]
}

test "a misplaced point costs one mark after a wrong value, whatever its unseen digits" {
  // Behind 4.16 may be 4.164, which gives 4.62.
  lines = "measured a = 1.11\nstep x = a * 2\nstep y = x + 0.454"
  expect scores(lines, each("4.16;46.1", "4.16;46.2")) == [1, 1]
  expect scores(lines, "4.16;46.3") == [1, 0]
}

test "a misplaced point costs one mark when the unseen digits straddle a power of ten" {
  // Behind 10.0 may be 9.96, which gives 9.9.
  lines = "measured a = 5.0\nstep x = a\nstep y = x - 0.04"
  expect scores(lines, "10.0;99") == [1, 1]
}

// After a fault in the figures.

test "after a fault in the figures, either the student's figures or the right ones will do" {
  expect scores(chain, each("2.5;20.;23", "2.5;20.0;22.5")) == [1, 2, 2]
  expect scores(chain, each("2.5033;20.026;22.530", "2.5033;20.027;22.530")) == [1, 2, 2]
  expect scores(chain, "3;2e1;3e1") == [1, 2, 2]
  expect scores(chain, "2.5;20.027;22.5") == [1, 1, 2]
}

test "a result that's rounded too far has no unseen digits to go on from" {
  expect scores(salt, each("0.01;0.04", "0.01;0.034")) == [1, 2]
  expect scores(salt, each("0.01;0.05", "0.009;0.05")) == [1, 1]
}

test "a result that was rounded up to a power of ten is carried with its own last place" {
  lines = "measured a = 37\nmeasured b = 0.199\nstep x = a + 51\nstep y = x * x\nstep z = y + b"
  expect scores(lines, "98;1.0e4;1.0e4")[2] == 2
}

test "a result that's rounded up to a power of ten may go on with the figures that were due" {
  // The key is 9.6, so 10 times 1.3 may be given to two figures.
  expect scores("measured a = 4.8\nstep x = a * 2\nstep y = x * 1.3", "10;13") == [1, 2]
  expect scores(salt, "0.01;0.040") == [1, 2]
}

test "after too few figures, a product may have the student's own figures or those that were due" (
  drawn: FourFigures,
) {
  // Few of the numbers that are drawn round up to a power of ten.
  digits = each(Int(drawn), 9500 + drawn % 500)
  lines = "measured a = {digits}.\nstep x = a * 1\nstep y = x * 1.3"
  for dropped in 1..=4 {
    x = Number(digits).rounded_at(dropped, :up)
    if x.is_zero() or x.figures() == 4 { continue }
    for figures in [x.figures(), 4] {
      y = x.times(Number(13, -1)).rounded_to(figures, :up)
      expect scores(lines, "{x.digits}.e{x.place};{y}") == [1, 2]
    }
  }
}

// After a wrong value on an exact step.

test "a miscounted exact number still limits nothing" {
  counted = "measured m = 2.507\nstep n = 3 * 4\nstep total = n * m"
  expect scores(counted, "13;32.59") == [1, 2]
  expect scores(counted, "13;33") == [1, 1]
}

test "a wrong exact value that was rounded to a whole number isn't taken for a count" {
  // The calculator held 666.666….
  lines = "measured a = 1.2345\nstep k = 1000 / 3\nstep y = k * a"
  expect scores(lines, "667;823.00") == [1, 2]
  expect scores(lines, "667;822.00") == [1, 1]
  expect scores("measured a = 1.2345\nstep n = 999 / 3\nstep y = n * a", "667;823.00") == [1, 1]
}

test "after a wrong fraction on an exact step, three figures or more will do at the next ones" (
  top: TwoFigures,
) {
  later = "step y = {each("x * 2", "x + 100", "x^2 - x", "0 - x / 4")}\nstep z = y * 3 + x"
  lines = "step x = {each("1 / 3", "1 / 4")}\n{later}"

  // The student holds a result that never ends, and rounds each answer to the same figures.
  held = keys("step x = {top} / 101\n{later}").map(key => key.value)
  figures = each(3, 4, 6)
  cells = held.map(value => "{value.rounded_to(figures, :up)}")
  expect scores(lines, cells.join(";")) == [1, 2, 2]
  expect scores(lines, "{cells[0]};;{cells[2]}") == [1, 0, 2]
}

test "three figures won't do for a short exact result that no wrong fraction went into" {
  third = "step x = 1 / 3\nstep y = x * 2"
  expect scores(third, each("0.667;1.3", "0.667;1.35")) == [1, 1]
  expect scores("{third}\nstep z = 1234", "0.667;1.33;1230") == [1, 2, 1]

  // Whole numbers, a value that's only rounded too far, and an early rounding.
  expect scores("step x = 3 * 4\nstep y = x * 101", "13;1310") == [1, 1]
  expect scores("step x = 1000 / 3\nstep y = x * 2", "667;1330") == [1, 1]
  expect scores("step x = 1 / 3\nstep y = x * 101", "0.33;33.3") == [1, 1]
  expect scores("step x = pi * 24\nstep y = x * 1.001", "75.36;75.4") == [1, 1]
}
