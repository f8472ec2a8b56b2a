import ./papers { keys, last_comment }

const quotient = "measured d = 7.52\nstep x = d / 3"
const sum = "measured a = 1180.\nmeasured b = 23.4\nstep x = a + b - 3"

test "each fault in the figures is named" {
  expect last_comment(quotient, "2.51") == ""
  expect last_comment(quotient, "2.507")
    == "False precision: the result has 3 significant figures, so write 2.51."
  expect last_comment(quotient, "2.5")
    == "Too few figures: the result has 3 significant figures, so write 2.51."
  expect last_comment(sum, "1.2e3")
    == "Lost zeros: the result is known to the nearest 1, so write 1.200e3."
  expect last_comment("step x = 12^2", "140")
    == "Too few figures: the result is exact, so write 144."
  expect last_comment("step x = 2 / 3", "0.5") == "Wrong value: expected 0.6666666667."
}

test "each kind of wrong value is named" {
  expect last_comment(quotient, "22.6") == "Wrong value: expected 2.51."
  expect last_comment(quotient, "-2.51") == "Wrong sign: expected 2.51."
  expect last_comment(quotient, "0.0251") == "Wrong value: 100 times too small, expected 2.51."
  expect last_comment(quotient, "2.50") == "Wrong last digit: 2.50666... rounds to 2.51."
  expect last_comment(quotient, "22.56")
    == "Wrong value: expected 2.51. False precision: the result has 3 significant figures."
}

test "the policy is cited when it decides a mark" {
  expect last_comment("trailing zeros: significant\n{sum}", "1200") == ""
  expect last_comment(sum, "1200").ends_with("with no decimal point aren't significant here.")

  product = "measured a = 4.1e2\nstep x = a * 3"
  expect last_comment(product, "1200") == ""
  expect last_comment("trailing zeros: significant\n{product}", "1200")
    == "False precision: the result has 2 significant figures, so write 1.2e3."
      + " Trailing zeros with no decimal point are significant here."
}

test "a comment says when a step was judged from the student's own value" {
  doubled = "{quotient}\nstep y = x * 2"
  expect last_comment(doubled, "3.51;7.02") == "Judged from your own x."
  expect last_comment(doubled, "3.51;9.02") == "Wrong value: expected 7.02. Judged from your own x."
  expect last_comment(doubled, "3.51;5.01") == ""
  expect last_comment("{quotient}\nstep y = 1 / x", "0;5").starts_with("Check by hand: ")
}

test "a comment on early rounding shows what it did" {
  tripled = "{quotient}\nstep y = x * 3"
  expect last_comment(tripled, "2.51;7.53")
    == "Rounded too soon: 7.52 became 7.53 by using x = 2.51."
  expect last_comment(tripled, "2.51;7.530")
    == "Rounded too soon: 7.52 became 7.53 by using x = 2.51."
      + " False precision: the result has 3 significant figures."
}

test "a comment spells a part as its step does, or as the step that it builds on does" {
  lines = "measured d = 2.5\nstep x = pi * (d / 2)^2\nstep y = (d/2)^3"
  expect last_comment(lines, "4.9;2.2").ends_with("by using d/2 = 1.3.")
  expect last_comment(lines, "5.3;2.2") == "Judged from your own d/2."
  expect last_comment("{lines}\nstep z = x * 2", "5.3;2.2;11") == "Judged from your own d / 2."
  expect last_comment("{lines}\nstep z = y * 2", "5.3;2.2;4.4") == "Judged from your own d/2."
  expect last_comment("{lines}\nstep z = x + y", "5.3;2.2;7.5") == "Judged from your own d / 2."
}

test "the key's own answer draws no comment" {
  rest =
    each(quotient, sum, "step x = 2 / 3", "step x = 1200", "measured a = 0.0\nstep x = a * 900")
  lines = "trailing zeros: {each("significant", "not significant")}\n{rest}"
  expect last_comment(lines, keys(lines)[0].reported(:up)) == ""
}
