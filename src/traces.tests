import ./model
import ./papers { blamed, outcomes, scores }

// A rounding inside one formula.

test "rounding inside a step is found, and the part is named" {
  givens = "measured a = 3.4\nmeasured b = 2.949\nmeasured c = 7.00\n"
  expect blamed(givens + "step x = (a / 3) * c", "7.7") == ["a / 3 = 1.1"]
  expect blamed(givens + "step x = a * b - c", "3").is_empty()
  expect blamed(givens + "step x = a * b", "9.9") == ["b = 2.9"]
  expect blamed(givens + "step x = a + b + b", "9.2") == ["a + b = 6.3"]
  expect blamed("measured r = 2.5000\nstep x = pi * r^2", "19.625") == ["pi = 3.14"]
}

test "rounding at every turn is found" {
  lines = "measured a = 1.2\nstep x = a * 1.2 * 1.03 * 1.03 * 1.03 * 1.03 * 1.03 * 1.03"
  expect scores(lines, "1.7") == [2]
  expect blamed(lines, "1.4").size == 6
}

test "rounding all the measurements first is found" {
  lines = "measured a = 9.1\nmeasured b = 1.04\nstep x = b * b * b * a"
  expect blamed(lines, "9.1") == ["b = 1.0"]
}

test "rounding twice is rounding too soon" {
  expect blamed("measured a = 6.7\nstep x = a * 0.694", "4.7") == ["a * 0.694 = 4.65"]
}

test "leaving out a term or changing a count isn't taken for rounding" {
  expect blamed("measured a = 0.04\nmeasured b = 5.0\nstep x = a * 20 + b", "5.0").is_empty()
  expect blamed("measured a = 2\nstep x = a * 14", "20").is_empty()
}

// One that first shows in a later step.

test "a rounding inside a formula is still found several steps later, and costs one mark" {
  givens = "ties: even\nexact n = 765\nmeasured a = 820\nmeasured b = 110\nmeasured c = 57750\n"
  steps = "step u = (b + n / a)^(3/2)\nstep v = c * u\nstep w = sqrt(v)\nstep x = v / w + v^-1\n"
    + "step y = n + w\nstep z = x - 1e-3 - a"
  expect scores(givens + steps, "1200;6.7e7;8200;8200;8900;7300") == [2, 2, 2, 2, 1, 2]
}

test "an unwritten rounding is found when it reaches a step through two inputs" {
  givens = "measured a = 0.150\nmeasured b = 78.6\nmeasured c = 0.376\nstep u = b * sqrt(b)\n"
  steps = "step v = c + (a - 65)\nstep w = a - u\nstep x = w / (u^3)^-1\nstep y = x - a\n"
    + "step z = a / ((x + y) * v)"
  expect not blamed(givens + steps, "697;-64.474;-697;-2.36e11;-2.36e11;4.92e-15").is_empty()
}

test "a rounding inside a formula is found however many others could have been made" {
  givens =
    "trailing zeros: significant\nmeasured a = 0.814\nmeasured b = 317\nmeasured c = 0.9515\n"
  steps = "step u = b / a + 0.5\nstep v = sqrt(u) * (u + 2 * u)\nstep w = sqrt(u) + v * c\n"
    + "step x = (a / w)^2 / 2\nstep y = x + b * w"
  cells = "390;2.31e4;2.20e4;6.83e-10"
  expect scores(givens + steps, "{cells};6.98e6") == [2, 2, 2, 1, 2]
  expect not blamed(givens + steps.cut_last('\n').0, cells).is_empty()

  // `stet test --for` found this one.
  work = model.made_up_work(15443759225124076857, :impatient)
  for outcome in outcomes(work.problem, work.answers.join(";")) {
    expect outcome is :judged(judgement, _) and judgement.has_right_value()
  }
}

// A habit that goes on all down the paper.

test "3.14 for pi costs one mark, though it's used twice in a formula beside an unrounded result" {
  lines = "measured r = 2.5137\nmeasured h = 7.1234\nstep base = pi * r^2\n"
    + "step slant = sqrt(r^2 + h^2)\nstep cone = pi * r^2 + pi * r * slant"
  expect scores(lines, "19.841;7.5539;79.464") == [1, 2, 2]
}

test "3.14 for pi is still followed after it has cost its mark" {
  lines = "measured a = 1.49750\nstep w = a / (2 * pi)\nstep x = w * 2\nstep y = x / a\n"
    + "step z = y * pi + w"
  expect scores(lines, "0.238455;0.476911;0.318471;1.23846") == [1, 2, 2, 2]
}

test "3.14 for pi is named when it only shows the second time that it's used" {
  lines = "measured a = 0.5918\nstep x = pi * a^2\nstep y = x * pi"
  expect blamed(lines, "1.100;3.453") == ["pi = 3.14"]
}

test "3.14 for pi is still followed through an answer that's rounded too far" {
  expect blamed("measured a = 1.5918\nstep x = pi * a^2\nstep y = x * pi", "10;24.983")
    == ["pi = 3.14"]
}

test "a guard digit that's kept in every step isn't taken for a wrong value" {
  // The student went on from 0.9783, 0.9571, 0.9160 and 1.8731.
  lines = "measured a = 0.957\nstep v = sqrt(a)\nstep w = v * v\nstep x = w^2\nstep y = w + x\n"
    + "step z = y^2"
  expect not blamed(lines, "0.978;0.957;0.916;1.873;3.509").is_empty()
}
