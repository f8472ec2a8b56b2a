import ./model
import ./papers {
  answers_from, has_results, keys, lab_comments, lab_outcomes, lab_scores, outcomes, problem_in,
  scores, with_unit,
}
import ./working { Substitution }
import ./written

test "each kind of value has its own precision" {
  step = "a = 1.000\nstep x = a * 3"
  expect lab_comments("reading {step}", "1.2", "9.999") == ["Wrong value: expected 3.600."]
  expect lab_comments("own measured {step}", "1.2", "9.9") == ["Wrong value: expected 3.6."]
  expect lab_comments("own exact {step}", "120", "9") == ["Wrong value: expected 360."]
}

test "a number that needs missing values keeps its marks, and names just those, in order" {
  lines = "own exact c = 2\nown measured b = 2.0\nreading a = 1.0\n"
    + "step w = a * b\nstep x = b * 2\nstep y = w + c * a\nstep z = sqrt(y) + x"
  (one, both) = ("Check by hand: this needs your a.", "Check by hand: this needs your c, a.")
  values = "{each("", "?")};3.0;{each("", "1e9999")}"
  expect lab_comments(lines, values, "1;7.0;1;1") == [one, "Wrong value: expected 6.0.", both, both]
  expect lab_scores(lines, values, "1;7.0;1;1") == [2, 1, 2, 2]
  expect lab_scores(lines, values, ";6.0;?;1") == [0, 2, 0, 2]
  expect lab_scores(lines, ";;", ";;;") == [0, 0, 0, 0]
}

test "a step with no result in the student's key is excused, with all that's built on it" {
  (text, values) = each(
    ("1 / a", "0.0;2"),
    ("1 / a", "0.04;2"),
    ("sqrt(a)", "-1.0;2"),
    ("a^n", "2.0;0.0001"),
    ("a^n", "2.0;1e999"),
    ("a + n", "2.0;1e60"),
  )
  lines = "reading a = 2.0\nown exact n = 2\nmeasured b = 1.5\n"
    + "step w = {text}\nstep x = b * 2\nstep y = w * 0 + x\nstep z = x * 2"
  cell = each("", "?", "7")
  found = lab_outcomes(lines, values, "{cell};4.0;{cell};8.0")
  expect (found[0], found[2]) == (:impossible, :impossible)
  expect found.map(outcome => outcome.marks()) == [2, 1, 2, 2]
}

test "a missing value neither hides an impossible step nor makes one" {
  lines = "reading a = 2.0\nreading b = 2.0\nstep x = 1 / a\nstep y = x * b\nstep z = b / a"
  expect lab_outcomes(lines, "0.0;", ";;") == [:impossible, :impossible, :blank]
  expect lab_outcomes(lines, "0.0;", "1;1;1") == [:impossible, :impossible, :lacking(["b"])]
}

const burette = "reading start = 0.50\nreading end = 24.85\nown measured base = 0.1025\n"
  + "step used = end - start\nstep ratio = base / used"

test "only the readings whose own figures were used are named" {
  expect lab_comments(burette, "0.5;24.8;0.1025", "24.30;0.004218") == ["", ""]
  expect lab_comments(burette, "0.50;24.8;0.1025", "24.3;0.00422")[1] == "Judged from your own end."
  expect lab_comments(burette, "0.501;24.853;0.1025", "24.352;0.004209")[0]
    == "Judged from your own end, start."
}

test "a fresh mistake after a badly recorded reading still costs its mark" {
  expect lab_scores(burette, "0.50;24.8;0.1025", each("25.3;0.00405", "24;0.0043")) == [1, 2]
  expect lab_scores(burette, "0.50;24.8;0.1025", ";") == [0, 0]
}

test "a reading with too few figures can leave a step with no result" {
  // The key's difference is 0.20, but it's 0 by the student's figures.
  expect lab_scores(burette, "24.80;25;0.1025", each("0;", "0;7", "0.20;0.51")) == [2, 2]
  expect lab_scores(burette, "24.80;25;0.1025", "0.20;") == [2, 0]
  direct = "reading start = 0.50\nreading end = 24.85\nstep ratio = 1 / (end - start)"
  expect lab_outcomes(direct, "24.80;25", "") == [:excused_blank]
  expect lab_outcomes(direct, each("24.80;25.00", "24.80;25.0"), "") == [:blank]
}

test "a lab is marked just as a problem that gave the student's values would be" (
  seed: u64,
  student: model.Student,
) {
  work = model.made_up_work(seed, student)
  zeros = problem_in(work.problem).zeros
  var lines = List<Text>(), values = List<Text>()
  for line in work.problem.lines() {
    [kind, name, "=", value] = line.words().list() else {
      lines.push(line)
      continue
    }

    if kind != "step" { values.push(value) }
    lines.push(match (kind, name) {
      ("step", _) => line
      (_, "v0" | "v2") => "own {kind} {name} = 3.21"
      else => "reading {name} = 456.e{written.read(value, zeros).number.place}"
    })
  }

  lab = lines.join("\n")
  if not has_results(lab) { return }
  cells = work.answers.join(";")
  expect lab_outcomes(lab, values.join(";"), cells) == outcomes(work.problem, cells)
}

test "however the readings are recorded, right work from them loses nothing" (seed: u64) {
  work = model.made_up_work(seed, :careful, readings: each(2, 6))
  if not has_results(work.problem) { return }
  cells = each(work.answers, work.key).join(";")
  for outcome in lab_outcomes(work.problem, work.readings.join(";"), cells) {
    expect outcome.marks() == 2 and not outcome.needs_checking()
  }
}

test "a badly recorded reading is carried just as a step's answer with that fault is" (
  errors: [i8; 2],
  places: [u8; 2],
) {
  // Adding a measured 0.00 gives the step the value as written, known to the instrument's place.
  reading = each("24.8", "25", "24.850", "24.853", "24.8547")
  steps = "measured start = 0.50\nstep x = end - start\nstep y = x * {each("3", "end")}"
  fine = written.read(reading, :significant).number.rounded_at(-6, :up)
  as_step = "measured fine = {fine}\nmeasured zero = 0.00\nstep end = fine + zero\n{steps}"
  cells = List
    .filled_by(2, at => {
      near = keys(as_step)[at + 1].value.rounded_at(-Int(places[at] % 5), :up)
      "{near.plus(Number(Int(errors[at]) % 2, near.place))}"
    })
    .join(";")
  after_step = scores(as_step, "{reading};{cells}")[1..]

  // The exception is that only a reading may be rounded off for free.
  rounding = Substitution { name: "end", value: Number(2485, -2) }
  for at, outcome in lab_outcomes("reading end = 24.85\n{steps}", reading, cells) {
    if outcome is :judged(judgement, _) and judgement.carried.has(rounding) {
      expect reading is "24.853" | "24.8547" and outcome.marks() >= after_step[at]
    } else {
      expect outcome.marks() == after_step[at]
    }
  }
}

test "no value of a student's own stops the marking, or spoils a step that doesn't need it" (
  digits: [i8; 3],
  places: [u8; 3],
) {
  text = each("a^n", "(a - b)^(1/n)", "n^n * a", "b / (a + n)", "a", "sqrt(a * b) - a^-2")
  lines = "reading a = 2.50\nown measured b = 1.5\nown exact n = 2\n"
    + "step x = {text}\nstep y = x * x + b\nstep z = 3 * 4"
  values = List.filled_by(
    3,
    at => "{digits[at]}e{[0, -1, -2, -3, 16, 48, 997, -60, -999][places[at] % 9]}",
  )
  expect lab_scores(lines, values.join(";"), "{each(";", "1.0;1.0", "{values[0]};0")};12")[2] == 2
}

test "each badly recorded reading may go on with either figures, however many meet in a step" {
  readings = List.filled_by(12, n => "reading r{n} = {n}.25\n").join("")
  lines = readings
    + "step x = (r1 - r0) * (r3 - r2) / (r5 - r4)\n"
    + "step y = {List.filled_by(12, n => "r{n}").join(" + ")}"

  // This student keeps their extra digits, but takes 10. as 10.00.
  values = "9.370;9.859;10.;50.133;10.;48.029{";1.5".repeat(6)}"
  expect lab_scores(lines, values, "0.516;{each("146", "146.4", "146.39")}") == [2, 2]
  expect lab_scores(lines, values, "0.5161;146.391") == [1, 1]
}

const cube = "reading side = 2.12\nstep volume = side^3"

test "a long reading is only rounded for free at the instrument's place, with its figures" {
  expect lab_scores(cube, "2.1244", each("9.53", "9.59", "9.5876")) == [2]
  expect lab_scores(cube, "2.1244", each("9.55", "9.26", "9.66", "9.5281")) == [1]
  expect lab_comments(cube, "2.1244", "9.58")
    == ["Rounded too soon: 9.58757... became 9.58216... by using side = 2.124."]
}

test "a long reading is rounded off by the rule for ties, even to zero or a power of ten" {
  expect lab_scores(cube, "2.125", "9.66") == [2] and lab_scores(cube, "2.125", "9.53") == [1]
  even = "ties: even\n{cube}"
  expect lab_scores(even, "2.125", "9.53") == [2] and lab_scores(even, "2.125", "9.66") == [1]
  expect lab_comments(cube, "-2.125", "-9.66") == ["Judged from your own side."]
  expect lab_comments(cube, "9.996", "1000.") == ["Judged from your own side."]
  expect lab_comments("reading a = 0.25\nstep x = 1.003 + a", "0.004", "1.00")
    == ["Judged from your own a."]
}

test "rounding off is named at the steps that need it, however late it shows" {
  lines = "reading start = 0.50\nreading end = 24.85\nstep used = end - start\n"
    + "step moles = 0.1025 * used / 1000\nstep acid = moles * 40"
  expect lab_comments(lines, "0.50;24.853", "24.35;0.002496;0.09984")
    == ["", "", "Judged from your own end."]
  expect lab_comments(lines, "0.50;24.853", ";;0.09984")[2] == "Judged from your own end."
  expect lab_comments(lines, "0.50;24.853", "24.35;0.002496;0.09985") == ["", "", ""]
}

test "only the readings that had to be rounded off are named" {
  lines = "reading a = 1.00\nreading b = 1.00\nstep x = a^3 * b"
  expect lab_comments(lines, "1.504;2.506", "8.53") == [""]
  expect lab_comments(lines, "1.504;2.506", "8.46") == ["Judged from your own a."]
  expect lab_comments(lines, "1.504;2.506", "8.54") == ["Judged from your own b."]
  expect lab_comments(lines, "1.504;2.506", "8.47") == ["Judged from your own a, b."]
}

test "a fresh early rounding after a reading is rounded off takes the blame alone" {
  lines = "reading side = 2.12\nstep volume = side^2 * side"
  expect lab_comments(lines, "2.124", "9.52") == [
    "Rounded too soon: 9.58216... became 9.5188 by using side^2 = 4.49. Judged from your own side.",
  ]
}

test "any of the long readings may be rounded off, however many meet in a step" {
  count = each(3, 4, 5, 12)
  rounded = each(0..=count)
  lines = List.filled_by(count, n => "reading r{n} = 1.25\n").join("")
    + "step x = {List.filled_by(count, n => "r{n}").join(" + ")}\nstep y = x * 10"
  values = List.filled_by(count, _ => "1.504").join(";")
  total = Number(1504 * count - 4 * rounded, -3).rounded_at(-2, :up)
  expect lab_scores(lines, values, "{total};{total.shifted(1)}") == [2, 2]
  expect lab_scores(lines, values, ";{total.shifted(1)}") == [0, 2]

  too_low = Number(150 * count - 1, -2)
  expect lab_scores(lines, values, "{too_low};{too_low.shifted(1)}") == [1, 2]
}

// Made-up students found these two.
test "readings may be rounded off in part, in a step and in the one that it's built on" {
  lines = ["a", "b", "c", "d", "e"].map(name => "reading {name} = 1.25\n").join("")
    + "step x = c * c * b\nstep y = d * (x + x - e - a) * (b + b)"
  expect lab_scores(lines, "6.009;8.645;2.075;5.744;8.919", "37.4;5.94e3") == [2, 2]
}

test "rounding off readings can leave a step with no result" {
  // The key's difference is 0.008, but both readings round to 24.85.
  values = "24.846;24.854;0.1025"
  expect lab_scores(burette, values, each("0.00;", "0.00;7", "0.01;1e1")) == [2, 2]
  expect lab_scores(burette, values, ";") == [0, 2]
  expect lab_scores(burette, values, each("0.01;", "0.008;")) == [2, 0]
  expect lab_scores(burette, values, "0.05;") == [1, 0]
  direct = "reading start = 0.50\nreading end = 24.85\nstep ratio = 1 / (end - start)"
  expect lab_outcomes(direct, "24.846;24.854", "") == [:excused_blank]
  expect lab_outcomes(direct, "24.846;24.854", "3") == [:unworkable]
  expect lab_outcomes(direct, "24.844;24.854", "") == [:blank]
}

test "rounding off a long reading is still free after two miscopied answers" {
  lines = "{cube}\nmeasured w = 3.10\nstep other = w^3\nstep sum = volume + other"
  expect lab_scores(lines, "2.124", "5.93;92.8;39.3") == [1, 1, 2]
}

test "a reading that was rounded off stays free beside any miscopied answers" {
  lines = "{cube}\nmeasured w = 3.10\nstep b = w^3\nstep c = side * w\n"
    + "step x = volume {each("+ b + c", "* b / c")}"
  right = keys(lines.replace("reading", "measured"))[3].reported(:up)
  cells = "{each("9.53", "5.93")};{each("29.8", "92.8")};{each("6.57", "5.67")};{right}"
  expect lab_scores(lines, "2.124", cells)[3] == 2
}

const cube_in_cm = "reading side = 2.12 cm\nstep volume = side^3"

test "an unconverted reading may go on with any figures that a badly recorded one may" {
  expect lab_scores(cube_in_cm, "2.1 m", each("9.3", "9.26", "9.2610e6", "9.3e6")) == [2]
  expect lab_scores(cube_in_cm, "2.124 m", each("9.582", "9.58", "9.53")) == [2]
  expect lab_scores(cube_in_cm, "21.24 mm", each("9582", "9.58e3", "9.53e3", "9.53")) == [2]
  expect lab_scores(cube_in_cm, "2.124 m", each("9.26", "9.5821")) == [1]
  expect lab_scores(cube_in_cm, "0.003 m", "0") != [2]
}

test "an unconverted value that has been paid for can leave a step with no result" {
  steps = "step x = a * 2\nstep y = {each("sqrt(a - 3)", "sqrt(v - 3)")}"
  own = "own measured a = 25.0 g\nstep v = a\n{steps}"
  expect lab_outcomes(own, "2.50 kg", "2.50;5.00;")[2] == :excused_blank
  expect lab_outcomes(own, "2.50 kg", "2.50e3;5.00e3;")[2] == :blank
  read = "reading a = 25.00 g\nstep v = a\n{steps}"
  expect lab_outcomes(read, "2.50 kg", ";;")[2] == :excused_blank
}
