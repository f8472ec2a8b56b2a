import ./papers { burette, lab_outcomes, lab_scores, outcomes, problem_in, scores }

// After a wrong value.

test "a step that an earlier mistake makes impossible isn't held against the student" {
  rooted = "measured a = 2.5\nstep x = a - 1\nstep y = sqrt(x)\nstep z = y * 2"
  expect outcomes(rooted, "-1.5;3.1;6.2")[1] == :unworkable
  expect scores(rooted, "-1.5;3.1;6.2") == [1, 2, 2]
  expect outcomes(rooted, "-1.5;1.2;2.4")[1] is :judged(_, _)
  expect scores(rooted, "-1.5;;") == [1, 2, 2]
}

table Cell   | written: Str {
  blank      | ""
  unreadable | "undefined"
  zero       | "0.0"
  negative   | "-1.5"
  positive   | "1.5"
}

test "a blank is excused just where an invented number would be, or after an excused blank" (
  cells: [Cell; 5],
) {
  lines = "measured a = 2.5\nstep v = a - 1\nstep w = {each("sqrt(v)", "a / v", "v * 2")}\n"
    + "step x = {each("sqrt(w)", "a * 3")}\nstep y = v + w\nstep z = x / y"
  steps = problem_in(lines).steps
  texts: List<Text> = cells.map(cell => "{cell.written}")
  var excused = Set<Size>()
  for at, outcome in outcomes(lines, texts.join(";")) {
    if cells[at] is not :blank | :unreadable { continue }
    var invented = copy texts
    invented[at] = "987654"
    if outcomes(lines, invented.join(";"))[at] == :unworkable
        or steps[at].formula.inputs.any(input => excused.has(input)) {
      excused.add(at)
      expect outcome.marks() == 2 and outcome.needs_checking()
    } else {
      expect outcome.marks() == 0 and outcome.needs_checking() == (cells[at] == :unreadable)
    }
  }
}

test "an unconverted value that has been paid for can leave a step with no result" {
  steps = "step x = a * 2\nstep y = {each("sqrt(a - 3)", "sqrt(v - 3)")}"
  own = "own measured a = 25.0 g\nstep v = a\n{steps}"
  expect lab_outcomes(own, "2.50 kg", "2.50;5.00;")[2] == :excused_blank
  expect lab_outcomes(own, "2.50 kg", "2.50e3;5.00e3;")[2] == :blank
  read = "reading a = 25.00 g\nstep v = a\n{steps}"
  expect lab_outcomes(read, "2.50 kg", ";;")[2] == :excused_blank
}

// After rounding too far.

// The key for x is 2.54.
const doubled = "measured a = 1.27\nstep x = a * 2"

test "rounding too far leaves a step with no result, just as a wrong value does" {
  stuck = "step y = {each("1 / (x - 2.5)", "sqrt(x - 2.52)")}\nstep z = y * 3"
  cells = "2.5;{each("", "?", "7")};{each("", "999")}"
  expect scores("{doubled}\n{stuck}", cells)[..2] == [1, 2]
  expect outcomes("{doubled}\n{stuck}", cells).map(outcome => outcome.needs_checking())
    == outcomes("{doubled} + 1\n{stuck}", cells).map(outcome => outcome.needs_checking())
}

test "too few figures can leave a divisor that rounds to zero" {
  expect scores("{doubled}\nstep y = 1 / (x - 2.46)", "2.5;") == [1, 2]
  expect scores("{doubled}\nstep y = 1 / (x - 2.4)", "2.5;") == [1, 0]
}

test "an answer that's rounded too far is followed for as long as it fits the paper" {
  lines = "{doubled}\nstep y = x * 2\nstep z = sqrt(y - 5.02)"
  expect scores(lines, each("2.5;5.0;", "2.5;5.00;")) == [1, 2, 2]
  expect scores(lines, "2.5;;") == [1, 0, 2]
  expect scores(lines, "2.5;5.08;") == [1, 2, 0]
  expect scores("{doubled}\nstep y = x + 1\nstep z = sqrt(y - 3.52)", "2.5;3.5;") == [1, 2, 2]
}

test "no other way of writing a right value leaves a step with no result" {
  // The key for x is 2.50 (2.5033…), and the mistake at w has nothing to do with it.
  lines = "measured d = 7.51\nstep w = d\nstep x = d / 3\nstep y = sqrt(x - 2.5031)"
  expect scores(lines, "8;{each("2.50", "2.5", "2.503")};")[2] == 0

  // A count that's rounded too far is still exact, so it will do as an exponent.
  expect scores("measured a = 1.01\nstep n = 12^2\nstep y = a^n", "140;") == [1, 0]
}

test "a student who went on from the right value isn't stuck for having rounded it too far" {
  lines = "{doubled}\nstep y = x - 2.5\nstep z = 1 / y"
  expect scores(lines, "2.5;0.04;") == [1, 2, 0]
  expect scores(lines, each("2.5;0.0;", "2.5;0.00;")) == [1, 2, 2]
}

test "an answer that was rounded too soon, and so too far, can leave a step with no result" {
  lines = "measured a = 2.0\nstep x = a / 3\nstep y = x * 1.49\nstep z = sqrt(0.996 - y)"
  expect scores(lines, "0.67;1.0;") == [2, 1, 2]
}

// After a badly recorded reading.

test "a reading with too few figures can leave a step with no result" {
  // The key's difference is 0.20, but it's 0 by the student's figures.
  expect lab_scores(burette, "24.80;25;0.1025", each("0;", "0;7", "0.20;0.51")) == [2, 2]
  expect lab_scores(burette, "24.80;25;0.1025", "0.20;") == [2, 0]
  direct = "reading start = 0.50\nreading end = 24.85\nstep ratio = 1 / (end - start)"
  expect lab_outcomes(direct, "24.80;25", "") == [:excused_blank]
  expect lab_outcomes(direct, each("24.80;25.00", "24.80;25.0"), "") == [:blank]
}

test "rounding off readings can leave a step with no result" {
  // The key's difference is 0.008, but both readings round to 24.85.
  values = "24.846;24.854;0.1025"
  expect lab_scores(burette, values, each("0.00;", "0.00;7", "0.01;1e1")) == [2, 2]
  expect lab_scores(burette, values, ";") == [0, 2]
  expect lab_scores(burette, values, each("0.01;", "0.008;")) == [2, 0]
  expect lab_scores(burette, values, "0.05;") == [1, 0]
  direct = "reading start = 0.50\nreading end = 24.85\nstep ratio = 1 / (end - start)"
  expect lab_outcomes(direct, "24.846;24.854", "") == [:excused_blank]
  expect lab_outcomes(direct, "24.846;24.854", "3") == [:unworkable]
  expect lab_outcomes(direct, "24.844;24.854", "") == [:blank]
}
