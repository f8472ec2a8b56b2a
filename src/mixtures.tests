import ./papers { blamed, hasty, lab_scores, outcomes, scores }

// An answer that's typed in again.

test "going on from a rounded result is told from a wrong value" {
  expect scores(hasty, "1.1;7.7") == [2, 1]
  expect blamed(hasty, "1.1;7.7") == ["x = 1.1"]
  expect outcomes(hasty, "1.1;7.5")[1] is :judged(judgement, _) and judgement.verdict.slip == :other
  expect blamed(hasty, "1.1;7.5").is_empty()
}

test "a rounded result costs nothing if it doesn't change the answer" {
  expect scores("{hasty}\nstep z = x * 1.01", "1.1;7.9;1.1") == [2, 2, 2]
}

test "an early rounding is found in the later step where it first shows" {
  lines = "measured d = 3.4\nstep x = d / 3\nstep y = x + 0.21\nstep z = y * 7"
  expect blamed(lines, "1.1;1.3;9.2") == ["x = 1.1"]
  expect blamed(lines, "1.1;;9.2") == ["x = 1.1"]
  expect blamed(lines, "1.1;1.3;9.1") == ["y = 1.3"]
}

test "early rounding is found after a miscopied answer" {
  lines = "measured d = 3.4\nstep x = d / 3\nstep y = x * 7\nstep z = y * 1"
  expect blamed(lines, "1.1;2.2;7.7") == ["x = 1.1"]
}

test "early rounding is found when both inputs were built on it" {
  givens = "measured a = 716\nmeasured b = 8.523\n"
  steps = "step w = a * b\nstep x = w + 485\nstep y = w + x\nstep z = x * y"
  expect not blamed(givens + steps, "6.10e3;6.59e3;1.269e4;8.35e7").is_empty()
}

// Steps with too many mixtures to try them all.

test "mistakes are carried into a step that has too many inputs to try every mixture" {
  trials = List.filled_by(12, n => "step t{n} = d * {n + 2}").join("\n")
  total = List.filled_by(12, n => "t{n}").join(" + ")
  found = scores("measured d = 1.11\n{trials}\nstep total = {total}", "{"77.7;".repeat(12)}932.4")
  expect found.last() == 2
}

test "early rounding is found in a step with many inputs, when only some were typed in again" {
  givens = "measured a = 880\nmeasured b = 5.0\nmeasured c = 6180\nexact n = 850\n"
  steps = "step v = a * (b - (a + a)) * n\nstep w = v / (b * (a + a) * b)\nstep x = w - n\n"
    + "step y = c * n * x\nstep z = x + n + n\nstep last = (y + x) * z"
  expect not blamed(givens + steps, "-1.3e9;-3.0e4;-3.1e4;-1.6e11;-2.9e4;4.8e15").is_empty()
}

test "a step is judged from the student's own values, however many inputs it mixes" {
  // Eight answers are right, and go on unrounded. Eight lack two figures, and go on as written.
  right = List.filled_by(8, n => "step r{n} = d / 3\n").join("")
  short = List.filled_by(8, n => "step s{n} = d / 6.05\n").join("")
  total = List.filled_by(8, n => "r{n} * 1000 + s{n} * 100").join(" + ")
  lines = "measured d = 3.43\n{right}{short}step total = {total}"
  before = "1.14;".repeat(8) + "0.6;".repeat(8)
  expect scores(lines, "{before}9.63e3").last() == 2
}

// A made-up student found this one.
test "a student who rounds off nothing still has all their mixtures tried" {
  lines = "reading a = 1.25\nreading b = 1.25\nreading c = 1.25\nreading d = 1.25\n"
    + "step w = a + a\nstep x = c + c / c\nstep y = x - d + w / d\nstep z = y * x * (b * w) + a"
  expect lab_scores(lines, "2.849;7.582;3.890;4.098", ";4.890;;463.9") == [0, 2, 0, 2]
}
