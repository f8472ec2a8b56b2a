import ./answers { Answer, Paper }
import ./marking

// The comment on the last of these answers, which are separated by semicolons.
fn comment_on(cells: Str, lines: Str, policy: Str = "not significant") -> Text {
  task = problem.parse("trailing zeros: {policy}\n{lines}")
  paper = Paper {
    student: "Jo",
    answers: cells.split(';').map(cell => Answer.read(cell, task.zeros)),
  }

  last = marking.mark(task, paper).steps.last() else panic("a problem has steps")
  comment(last, task)
}

const quotient = "measured d = 7.52\nstep x = d / 3"
const sum = "measured a = 1180.\nmeasured b = 23.4\nstep x = a + b - 3"

test "each fault in the figures is named" {
  expect comment_on("2.51", quotient) == ""
  expect comment_on("2.507", quotient)
    == "False precision: the result has 3 significant figures, so write 2.51."
  expect comment_on("2.5", quotient)
    == "Too few figures: the result has 3 significant figures, so write 2.51."
  expect comment_on("1.2e3", sum)
    == "Lost zeros: the result is known to the nearest 1, so write 1.200e3."
  expect comment_on("140", "step x = 12^2") == "Too few figures: the result is exact, so write 144."
  expect comment_on("0.5", "step x = 2 / 3") == "Wrong value: expected 0.6666666667."
}

test "each kind of wrong value is named" {
  expect comment_on("22.6", quotient) == "Wrong value: expected 2.51."
  expect comment_on("-2.51", quotient) == "Wrong sign: expected 2.51."
  expect comment_on("0.0251", quotient) == "Wrong value: 100 times too small, expected 2.51."
  expect comment_on("2.50", quotient) == "Wrong last digit: 2.50666... rounds to 2.51."
  expect comment_on("22.56", quotient)
    == "Wrong value: expected 2.51. False precision: the result has 3 significant figures."
}

test "the policy is cited when it decides a mark" {
  expect comment_on("1200", sum, "significant") == ""
  expect comment_on("1200", sum).ends_with("with no decimal point aren't significant here.")

  product = "measured a = 4.1e2\nstep x = a * 3"
  expect comment_on("1200", product) == ""
  expect comment_on("1200", product, "significant")
    == "False precision: the result has 2 significant figures, so write 1.2e3."
      + " Trailing zeros with no decimal point are significant here."
}

test "a comment says when a step was judged from the student's own value" {
  doubled = "{quotient}\nstep y = x * 2"
  expect comment_on("3.51;7.02", doubled) == "Judged from your own x."
  expect comment_on("3.51;9.02", doubled) == "Wrong value: expected 7.02. Judged from your own x."
  expect comment_on("3.51;5.01", doubled) == ""
  expect comment_on("0;5", "{quotient}\nstep y = 1 / x").starts_with("Check by hand: ")
}

test "a comment on early rounding shows what it did" {
  tripled = "{quotient}\nstep y = x * 3"
  expect comment_on("2.51;7.53", tripled) == "Rounded too soon: 7.52 became 7.53 by using x = 2.51."
  expect comment_on("2.51;7.530", tripled)
    == "Rounded too soon: 7.52 became 7.53 by using x = 2.51."
      + " False precision: the result has 3 significant figures."
}

test "a comment spells a part as its step does, or as the step that it builds on does" {
  lines = "measured d = 2.5\nstep x = pi * (d / 2)^2\nstep y = (d/2)^3"
  expect comment_on("4.9;2.2", lines).ends_with("by using d/2 = 1.3.")
  expect comment_on("5.3;2.2", lines) == "Judged from your own d/2."
  expect comment_on("5.3;2.2;11", "{lines}\nstep z = x * 2") == "Judged from your own d / 2."
  expect comment_on("5.3;2.2;4.4", "{lines}\nstep z = y * 2") == "Judged from your own d/2."
  expect comment_on("5.3;2.2;7.5", "{lines}\nstep z = x + y") == "Judged from your own d / 2."
}

test "the key's own answer draws no comment" {
  lines =
    each(quotient, sum, "step x = 2 / 3", "step x = 1200", "measured a = 0.0\nstep x = a * 900")
  policy = each("significant", "not significant")
  key = problem.parse("trailing zeros: {policy}\n{lines}").steps[0].key
  expect comment_on(key.reported(:up), lines, policy) == ""
}

fn mark_and_comment(reading: Str, sample: Str, policy: Str = "not significant") -> (Int, Text) {
  task = problem.parse("trailing zeros: {policy}\nreading a = {sample}\nstep x = 1")
  cell = Answer.read(reading, task.zeros)
  marked = marking.mark(task, Paper { student: "Jo", own_values: [cell], answers: [cell] })
  (marked.readings[0].outcome.marks(), comment(marked.readings[0], task))
}

test "a reading gets its mark for stopping where the instrument does, whatever its value" {
  nearest = "the instrument reads to the nearest 0.01."
  expect mark_and_comment(each("0.00", "-9999.99 mL", "1.200e1"), "0.50") == (1, "")
  expect mark_and_comment(each("0", "0.5", "1.20e1"), "0.50") == (0, "Too few figures: {nearest}")
  expect mark_and_comment(each("0.000", "0.500"), "0.50") == (0, "False precision: {nearest}")
}

test "a bare 0 will do for a coarse instrument, and other zeros follow the policy" {
  nearest = "the instrument reads to the nearest 10."
  zeros = "Trailing zeros with no decimal point"
  expect mark_and_comment(each("0", "30", "1.0e2"), "120") == (1, "")
  expect mark_and_comment(each("0.0", "30.", "7"), "120") == (0, "False precision: {nearest}")
  expect mark_and_comment("100", "120")
    == (0, "Too few figures: {nearest} {zeros} aren't significant here.")
  expect mark_and_comment("30", "1.2e2", "significant")
    == (0, "False precision: {nearest} {zeros} are significant here.")
}

type Hundredths = Int where 11 <= it <= 99

// What a formula comes to, for a student who works it rightly from `given`.
fn result_of(given: Str, text: Str) -> Quantity {
  problem.parse("trailing zeros: significant\n{given}\nstep x = {text}").steps[0].key
}

test "an answer that a retyped result gives, with the figures that are due, was rounded too soon" (
  divisor: Hundredths,
) {
  // Each factor takes the result close to 1, where rounding up gains a figure.
  lines = "measured a = 1.0\nmeasured b = {Number(divisor, -1)}\nstep x = a / b"
  x = problem.parse("trailing zeros: significant\n{lines}").steps[0].key.rounded(:up)
  for offset in -12..=12 {
    factor = Number(divisor * (1000 + offset), -4)
    y = result_of("measured p = {x}", "p * {factor}").reported(:up)
    said = comment_on("{x};{y}", "{lines}\nstep y = x * {factor}")
    expect said.is_empty()
      or (said.starts_with("Rounded too soon: ") and not said.contains("figures"))
  }
}

test "after a wrong value, the advice is what it gives as it was written" (wrong: Hundredths) {
  x = Number(wrong, -2)
  (divisor, factor) = each(("0.250", "1"), ("0.260", "5.5"), ("7", "0.83"))
  right = each(Number(2, -3), x.plus(Number(1, -2)))
  lines = "measured a = {right.rounded_to(2, :up)}\nstep x = a * 1\nstep y = x / {divisor}"
  y = result_of("measured p = {x}", "p / {divisor}")
  z = result_of("measured p = {x}", "p / {divisor} * {factor}")
  for (before, steps, own) in [
    ("{x}", "{lines}", y),
    ("{x};{y.reported(:up)}", "{lines}\nstep z = y * {factor}", z),
  ] {
    // The answer has one figure, or is rounded up to the place before its first.
    for place in own.value.first_place()..=own.value.first_place() + 1 {
      answer = own.value.rounded_at(place, :up)
      said = comment_on("{before};{answer.digits}.e{answer.place}", steps)
      (_, some(advice)) = said.cut_text("so write ") else continue
      if not answer.is_zero() { expect advice.starts_with("{own.reported(:up)}.") }
    }
  }
}

test "advice is from a wrong value even if that's rounded before its first figure" {
  lines = "measured a = {each("0.24", "0.011")}\nstep x = a * 1\nstep y = x / 0.245"
  expect comment_on("0.23;1", lines)
    == "Too few figures: the result has 2 significant figures, so write 0.94. Judged from your own x."
}

test "a wrong sign or a wrong exact value is told the result from the value as it was written" {
  lines = "measured a = 0.0086\nstep x = a\nstep y = x / 0.250"
  expect comment_on("0.0021;-0.008", lines).starts_with("Wrong sign: expected 0.0084.")
  expect comment_on("0.667;1.33;7.5", "step x = 1 / 3\nstep y = x * 2\nstep z = y * 5")
    == "Wrong value: expected 6.67. Judged from your own x."
}
