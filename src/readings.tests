import ./model
import ./papers { burette, has_results, keys, lab_comments, lab_outcomes, lab_scores, scores }
import ./written

// A reading's own figures, or the instrument's.

test "only the readings whose own figures were used are named" {
  expect lab_comments(burette, "0.5;24.8;0.1025", "24.30;0.004218") == ["", ""]
  expect lab_comments(burette, "0.50;24.8;0.1025", "24.3;0.00422")[1] == "Judged from your own end."
  expect lab_comments(burette, "0.501;24.853;0.1025", "24.352;0.004209")[0]
    == "Judged from your own end, start."
}

test "a fresh mistake after a badly recorded reading still costs its mark" {
  expect lab_scores(burette, "0.50;24.8;0.1025", each("25.3;0.00405", "24;0.0043")) == [1, 2]
  expect lab_scores(burette, "0.50;24.8;0.1025", ";") == [0, 0]
}

test "however the readings are recorded, right work from them loses nothing" (seed: u64) {
  work = model.made_up_work(seed, :careful, readings: each(2, 6))
  if not has_results(work.problem) { return }
  cells = each(work.answers, work.key).join(";")
  for outcome in lab_outcomes(work.problem, work.readings.join(";"), cells) {
    expect outcome.marks() == 2 and not outcome.needs_checking()
  }
}

test "a badly recorded reading is carried just as a step's answer with that fault is" (
  errors: [i8; 2],
  places: [u8; 2],
) {
  // Adding a measured 0.00 gives the step the value as written, known to the instrument's place.
  reading = each("24.8", "25", "24.850", "24.853", "24.8547")
  steps = "measured start = 0.50\nstep x = end - start\nstep y = x * {each("3", "end")}"
  fine = written.read(reading, :significant).number.rounded_at(-6, :up)
  as_step = "measured fine = {fine}\nmeasured zero = 0.00\nstep end = fine + zero\n{steps}"
  cells = List
    .filled_by(2, at => {
      near = keys(as_step)[at + 1].value.rounded_at(-Int(places[at] % 5), :up)
      "{near.plus(Number(Int(errors[at]) % 2, near.place))}"
    })
    .join(";")
  after_step = scores(as_step, "{reading};{cells}")[1..]

  // The exception is that only a reading may be rounded off for free.
  rounding = Substitution { name: "end", value: Number(2485, -2) }
  for at, outcome in lab_outcomes("reading end = 24.85\n{steps}", reading, cells) {
    if outcome is :judged(judgement, _) and judgement.carried.has(rounding) {
      expect reading is "24.853" | "24.8547" and outcome.marks() >= after_step[at]
    } else {
      expect outcome.marks() == after_step[at]
    }
  }
}

test "each badly recorded reading may go on with either figures, however many meet in a step" {
  readings = List.filled_by(12, n => "reading r{n} = {n}.25\n").join("")
  lines = readings
    + "step x = (r1 - r0) * (r3 - r2) / (r5 - r4)\n"
    + "step y = {List.filled_by(12, n => "r{n}").join(" + ")}"

  // This student keeps their extra digits, but takes 10. as 10.00.
  values = "9.370;9.859;10.;50.133;10.;48.029{";1.5".repeat(6)}"
  expect lab_scores(lines, values, "0.516;{each("146", "146.4", "146.39")}") == [2, 2]
  expect lab_scores(lines, values, "0.5161;146.391") == [1, 1]
}

// A long reading that's rounded off.

const cube = "reading side = 2.12\nstep volume = side^3"

test "a long reading is only rounded for free at the instrument's place, with its figures" {
  expect lab_scores(cube, "2.1244", each("9.53", "9.59", "9.5876")) == [2]
  expect lab_scores(cube, "2.1244", each("9.55", "9.26", "9.66", "9.5281")) == [1]
  expect lab_comments(cube, "2.1244", "9.58")
    == ["Rounded too soon: 9.58757... became 9.58216... by using side = 2.124."]
}

test "a long reading is rounded off by the rule for ties, even to zero or a power of ten" {
  expect lab_scores(cube, "2.125", "9.66") == [2] and lab_scores(cube, "2.125", "9.53") == [1]
  even = "ties: even\n{cube}"
  expect lab_scores(even, "2.125", "9.53") == [2] and lab_scores(even, "2.125", "9.66") == [1]
  expect lab_comments(cube, "-2.125", "-9.66") == ["Judged from your own side."]
  expect lab_comments(cube, "9.996", "1000.") == ["Judged from your own side."]
  expect lab_comments("reading a = 0.25\nstep x = 1.003 + a", "0.004", "1.00")
    == ["Judged from your own a."]
}

test "rounding off is named at the steps that need it, however late it shows" {
  lines = "reading start = 0.50\nreading end = 24.85\nstep used = end - start\n"
    + "step moles = 0.1025 * used / 1000\nstep acid = moles * 40"
  expect lab_comments(lines, "0.50;24.853", "24.35;0.002496;0.09984")
    == ["", "", "Judged from your own end."]
  expect lab_comments(lines, "0.50;24.853", ";;0.09984")[2] == "Judged from your own end."
  expect lab_comments(lines, "0.50;24.853", "24.35;0.002496;0.09985") == ["", "", ""]
}

test "only the readings that had to be rounded off are named" {
  lines = "reading a = 1.00\nreading b = 1.00\nstep x = a^3 * b"
  expect lab_comments(lines, "1.504;2.506", "8.53") == [""]
  expect lab_comments(lines, "1.504;2.506", "8.46") == ["Judged from your own a."]
  expect lab_comments(lines, "1.504;2.506", "8.54") == ["Judged from your own b."]
  expect lab_comments(lines, "1.504;2.506", "8.47") == ["Judged from your own a, b."]
}

test "a fresh early rounding after a reading is rounded off takes the blame alone" {
  lines = "reading side = 2.12\nstep volume = side^2 * side"
  expect lab_comments(lines, "2.124", "9.52") == [
    "Rounded too soon: 9.58216... became 9.5188 by using side^2 = 4.49. Judged from your own side.",
  ]
}

test "any of the long readings may be rounded off, however many meet in a step" {
  count = each(3, 4, 5, 12)
  rounded = each(0..=count)
  lines = List.filled_by(count, n => "reading r{n} = 1.25\n").join("")
    + "step x = {List.filled_by(count, n => "r{n}").join(" + ")}\nstep y = x * 10"
  values = List.filled_by(count, _ => "1.504").join(";")
  total = Number(1504 * count - 4 * rounded, -3).rounded_at(-2, :up)
  expect lab_scores(lines, values, "{total};{total.shifted(1)}") == [2, 2]
  expect lab_scores(lines, values, ";{total.shifted(1)}") == [0, 2]

  too_low = Number(150 * count - 1, -2)
  expect lab_scores(lines, values, "{too_low};{too_low.shifted(1)}") == [1, 2]
}

// A made-up student found this one.
test "readings may be rounded off in part, in a step and in the one that it's built on" {
  lines = ["a", "b", "c", "d", "e"].map(name => "reading {name} = 1.25\n").join("")
    + "step x = c * c * b\nstep y = d * (x + x - e - a) * (b + b)"
  expect lab_scores(lines, "6.009;8.645;2.075;5.744;8.919", "37.4;5.94e3") == [2, 2]
}

test "rounding off a long reading is still free after two miscopied answers" {
  lines = "{cube}\nmeasured w = 3.10\nstep other = w^3\nstep sum = volume + other"
  expect lab_scores(lines, "2.124", "5.93;92.8;39.3") == [1, 1, 2]
}

test "a reading that was rounded off stays free beside any miscopied answers" {
  lines = "{cube}\nmeasured w = 3.10\nstep b = w^3\nstep c = side * w\n"
    + "step x = volume {each("+ b + c", "* b / c")}"
  right = keys(lines.replace("reading", "measured"))[3].reported(:up)
  cells = "{each("9.53", "5.93")};{each("29.8", "92.8")};{each("6.57", "5.67")};{right}"
  expect lab_scores(lines, "2.124", cells)[3] == 2
}

// A reading that goes on unconverted.

const cube_in_cm = "reading side = 2.12 cm\nstep volume = side^3"

test "an unconverted reading may go on with any figures that a badly recorded one may" {
  expect lab_scores(cube_in_cm, "2.1 m", each("9.3", "9.26", "9.2610e6", "9.3e6")) == [2]
  expect lab_scores(cube_in_cm, "2.124 m", each("9.582", "9.58", "9.53")) == [2]
  expect lab_scores(cube_in_cm, "21.24 mm", each("9582", "9.58e3", "9.53e3", "9.53")) == [2]
  expect lab_scores(cube_in_cm, "2.124 m", each("9.26", "9.5821")) == [1]
  expect lab_scores(cube_in_cm, "0.003 m", "0") != [2]
}
