import ./model
import ./papers { has_results, lab_comments, lab_outcomes, lab_scores, outcomes, problem_in }
import ./written

test "each kind of value has its own precision" {
  step = "a = 1.000\nstep x = a * 3"
  expect lab_comments("reading {step}", "1.2", "9.999") == ["Wrong value: expected 3.600."]
  expect lab_comments("own measured {step}", "1.2", "9.9") == ["Wrong value: expected 3.6."]
  expect lab_comments("own exact {step}", "120", "9") == ["Wrong value: expected 360."]
}

test "a number that needs missing values keeps its marks, and names just those, in order" {
  lines = "own exact c = 2\nown measured b = 2.0\nreading a = 1.0\n"
    + "step w = a * b\nstep x = b * 2\nstep y = w + c * a\nstep z = sqrt(y) + x"
  (one, both) = ("Check by hand: this needs your a.", "Check by hand: this needs your c, a.")
  values = "{each("", "?")};3.0;{each("", "1e9999")}"
  expect lab_comments(lines, values, "1;7.0;1;1") == [one, "Wrong value: expected 6.0.", both, both]
  expect lab_scores(lines, values, "1;7.0;1;1") == [2, 1, 2, 2]
  expect lab_scores(lines, values, ";6.0;?;1") == [0, 2, 0, 2]
  expect lab_scores(lines, ";;", ";;;") == [0, 0, 0, 0]
}

test "a step with no result in the student's key is excused, with all that's built on it" {
  (text, values) = each(
    ("1 / a", "0.0;2"),
    ("1 / a", "0.04;2"),
    ("sqrt(a)", "-1.0;2"),
    ("a^n", "2.0;0.0001"),
    ("a^n", "2.0;1e999"),
    ("a + n", "2.0;1e60"),
  )
  lines = "reading a = 2.0\nown exact n = 2\nmeasured b = 1.5\n"
    + "step w = {text}\nstep x = b * 2\nstep y = w * 0 + x\nstep z = x * 2"
  cell = each("", "?", "7")
  found = lab_outcomes(lines, values, "{cell};4.0;{cell};8.0")
  expect (found[0], found[2]) == (:impossible, :impossible)
  expect found.map(outcome => outcome.marks()) == [2, 1, 2, 2]
}

test "a missing value neither hides an impossible step nor makes one" {
  lines = "reading a = 2.0\nreading b = 2.0\nstep x = 1 / a\nstep y = x * b\nstep z = b / a"
  expect lab_outcomes(lines, "0.0;", ";;") == [:impossible, :impossible, :blank]
  expect lab_outcomes(lines, "0.0;", "1;1;1") == [:impossible, :impossible, :lacking(["b"])]
}

test "a lab is marked just as a problem that gave the student's values would be" (
  seed: u64,
  student: model.Student,
) {
  work = model.made_up_work(seed, student)
  zeros = problem_in(work.problem).zeros
  var lines = List<Text>(), values = List<Text>()
  for line in work.problem.lines() {
    [kind, name, "=", value] = line.words().list() else {
      lines.push(line)
      continue
    }

    if kind != "step" { values.push(value) }
    lines.push(match (kind, name) {
      ("step", _) => line
      (_, "v0" | "v2") => "own {kind} {name} = 3.21"
      else => "reading {name} = 456.e{written.read(value, zeros).number.place}"
    })
  }

  lab = lines.join("\n")
  if not has_results(lab) { return }
  cells = work.answers.join(";")
  expect lab_outcomes(lab, values.join(";"), cells) == outcomes(work.problem, cells)
}

test "no value of a student's own stops the marking, or spoils a step that doesn't need it" (
  digits: [i8; 3],
  places: [u8; 3],
) {
  text = each("a^n", "(a - b)^(1/n)", "n^n * a", "b / (a + n)", "a", "sqrt(a * b) - a^-2")
  lines = "reading a = 2.50\nown measured b = 1.5\nown exact n = 2\n"
    + "step x = {text}\nstep y = x * x + b\nstep z = 3 * 4"
  values = List.filled_by(
    3,
    at => "{digits[at]}e{[0, -1, -2, -3, 16, 48, 997, -60, -999][places[at] % 9]}",
  )
  expect lab_scores(lines, values.join(";"), "{each(";", "1.0;1.0", "{values[0]};0")};12")[2] == 2
}
