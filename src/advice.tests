import ./papers { TwoFigures, keys, last_comment }

test "an answer that a retyped result gives, with the figures that are due, was rounded too soon" (
  divisor: TwoFigures,
) {
  // Each factor takes the result close to 1, where rounding up gains a figure.
  lines = "measured a = 1.0\nmeasured b = {Number(divisor, -1)}\nstep x = a / b"
  x = keys(lines)[0].rounded(:up)
  for offset in -12..=12 {
    factor = Number(divisor * (1000 + offset), -4)
    y = keys("measured p = {x}\nstep q = p * {factor}")[0].reported(:up)
    said = last_comment("{lines}\nstep y = x * {factor}", "{x};{y}")
    expect said.is_empty()
      or (said.starts_with("Rounded too soon: ") and not said.contains("figures"))
  }
}

test "after a wrong value, the advice is what it gives as it was written" (wrong: TwoFigures) {
  x = Number(wrong, -2)
  (divisor, factor) = each(("0.250", "1"), ("0.260", "5.5"), ("7", "0.83"))
  right = each(Number(2, -3), x.plus(Number(1, -2)))
  lines = "measured a = {right.rounded_to(2, :up)}\nstep x = a * 1\nstep y = x / {divisor}"
  y = keys("measured p = {x}\nstep q = p / {divisor}")[0]
  z = keys("measured p = {x}\nstep q = p / {divisor} * {factor}")[0]
  for (before, steps, own) in [
    ("{x}", "{lines}", y),
    ("{x};{y.reported(:up)}", "{lines}\nstep z = y * {factor}", z),
  ] {
    // The answer has one figure, or is rounded up to the place before its first.
    for place in own.value.first_place()..=own.value.first_place() + 1 {
      answer = own.value.rounded_at(place, :up)
      said = last_comment(steps, "{before};{answer.digits}.e{answer.place}")
      (_, some(advice)) = said.cut_text("so write ") else continue
      if not answer.is_zero() { expect advice.starts_with("{own.reported(:up)}.") }
    }
  }
}

test "advice is from a wrong value even if that's rounded before its first figure" {
  lines = "measured a = {each("0.24", "0.011")}\nstep x = a * 1\nstep y = x / 0.245"
  expect last_comment(lines, "0.23;1")
    == "Too few figures: the result has 2 significant figures, so write 0.94. Judged from your own x."
}

test "a wrong sign or a wrong exact value is told the result from the value as it was written" {
  lines = "measured a = 0.0086\nstep x = a\nstep y = x / 0.250"
  expect last_comment(lines, "0.0021;-0.008").starts_with("Wrong sign: expected 0.0084.")
  expect last_comment("step x = 1 / 3\nstep y = x * 2\nstep z = y * 5", "0.667;1.33;7.5")
    == "Wrong value: expected 6.67. Judged from your own x."
}
