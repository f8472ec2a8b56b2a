import ./model
import ./number { Number }
import ./papers {
  TwoFigures, answers_from, has_results, keys, lab_outcomes, lab_scores, scores, with_unit,
}

// A rounding that has been paid for, and is made again.

test "spaces in the formulas never change a mark" (digits: TwoFigures) {
  part = each("a / 7", "sqrt ( a )", "- a * ( a + 1 )", "a ^ 3", "w / 3 - 0.1")
  respaced = part.replace(" ", each("", " \t "))
  given = "trailing zeros: significant\nmeasured a = {Number(digits, -1)}\nstep w = a\n"

  // The student rounds the part to its own figures, and uses that in both steps.
  rounded = keys("{given}step p = {part}")[1].reported(:up)
  worked = keys("{given}measured p = {rounded}\nstep x = p^3\nstep y = 2 * p^5")
  cells = worked.map(key => key.reported(:up)).join(";")

  first = "{given}step x = ({part})^3\n"
  expect scores("{first}step y = 2 * ({respaced})^5", cells)
    == scores("{first}step y = 2 * ({part})^5", cells)
}

test "a rounded part costs one mark, whichever way an earlier mistake goes on beside it" (
  digits: TwoFigures,
) {
  // The student rounds the part to `rough`, and miscopies w or loses its zero.
  (part, rough) = each(("pi", "3.1400"), ("g", "9.8100"), ("d / 2", "1.1800"), ("v / 2", "1.1800"))
  held = Number(digits * 100, -2)
  (shown, used) = each(
    ("{held.plus(Number(1111, -2))}", "{held}"),
    ("{held.rounded_at(-1, :up)}", "{held.rounded_at(-1, :up)}"),
  )
  first = "measured d = 2.357\nmeasured g = 9.8051\nmeasured h = {held}\nmeasured k = 3.00\n"
    + "step v = d\nstep w = h\n"
  (alone, beside) = ("step x = ({part})^9 * k\n", "step y = ({part})^7 * w\n")
  later = answers_from("step x = a^9 * b\nstep y = a^7 * c", [rough, "3.00", used]).join(";")
  expect scores(first + alone + beside, "2.357;{shown};{later}") == [2, 1, 1, 2]
}

test "two roundings that have been paid for may be used together" {
  lines = "measured d = 2.357\nmeasured k = 3.00\nstep x = (d / 2)^9 * k\nstep y = pi^9 * k\n"
    + "step z = (d / 2)^7 * pi^7 * 3 * d"
  z = answers_from("step z = a^7 * 3.14^7 * 3 * b", ["1.1800", "2.357"])[0]
  expect scores(lines, "13.3;8.90e4;{z}") == [1, 1, 2]
}

test "however the readings are recorded, 3.14 for pi costs one mark" (seed: u64) {
  work = model.made_up_work(seed, :old_fashioned, readings: each(1, 3))
  if not has_results(work.problem) { return }
  found = lab_outcomes(work.problem, work.readings.join(";"), work.answers.join(";"))
  expect found.sum(outcome => 2 - outcome.marks()) <= 1
}

// A value of the student's own that goes on unconverted.

test "each unconverted value costs a mark at the first step that shows it, and at no other" (
  is_converted: [Bool; 3],
  is_blank: [Bool; 2],
) {
  (own, kind) = each(("own measured", "measured"), ("own exact", "exact"), ("reading", "measured"))
  steps = "step u = a * b^2\nstep v = u * c^4\nstep w = a * 3\nstep x = 7 / b\nstep y = c^2\n"
    + "step z = w * b^2 * c^4"
  lines = ["a", "b", "c"].map(name => "{own} {name} = 0.001234 g\n").join("") + steps
  cells = ["2.517", "3.141", "4.669"]
  used = List.filled_by(3, at => if is_converted[at] { "{cells[at]}e-3" } else { "{cells[at]}" })
  var answers = answers_from(steps, [used[0], used[1], used[2]], kind)

  // The values that each step rests on.
  needs: List<List<Size>> = [[0, 1], [0, 1, 2], [0], [1], [2], [0, 1, 2]]
  var shown = Set<Size>(), due = List<Int>()
  for at, needed in needs {
    if is_blank.get(at) == true {
      answers[at] = ""
      due.push(0)
      continue
    }

    fresh = needed.filter(value => not is_converted[value] and not shown.has(value))
    shown.extend(fresh)
    due.push(if fresh.is_empty() { 2 } else { 1 })
  }

  found = lab_scores(lines, cells.map(cell => "{cell} mg").join(";"), answers.join(";"))
  expect found == due
}

const salt = "own measured mass = 2.50 g\nreading water = 24.85 mL\nmeasured molar = 58.44\n"
  + "step moles = mass / molar\nstep share = mass / water\nstep strength = moles / water"

test "a fresh mistake beside an unconverted value still costs its mark" {
  expect lab_scores(salt, "2.50 mg;24.85 L", "0.0428;0.101;0.00172") == [1, 2, 2]
  expect lab_scores(salt, "2.50 mg;24.85 L", "0.0428;{each("0.201", "1.01", "0.1006")};0.00172")
    == [1, 1, 2]

  // A wrong value that isn't the unconverted one's doesn't pay for it.
  expect lab_scores(salt, "2.50 mg;24.85", "0.0528;0.101;0.00212") == [1, 1, 2]

  // Nor does a reading's lost mark pay for a power of ten that its prefix doesn't explain.
  expect lab_scores(salt, "2.50;24.8", "0.0428;101;0.00172") == [2, 1, 2]
}

test "right work from unconverted readings costs nothing once they've lost their marks" (
  seed: u64,
  prefixes: [u8; 3],
) {
  work = model.made_up_work(seed, :careful, readings: 3)
  lines = with_unit(work.problem, "reading", "g")
  if not has_results(lines) { return }

  // These prefixes are too large for a reading to stop at the right place by chance.
  values = List.filled_by(3, at => "{work.readings[at]} {["", "k", "m"][prefixes[at] % 3]}g")
  for outcome in lab_outcomes(lines, values.join(";"), work.answers.join(";")) {
    expect outcome.marks() == 2
  }
}

test "any number of readings may all be left unconverted" {
  lines = List.filled_by(12, n => "reading r{n} = 1.25 mL\n").join("")
    + "step x = {List.filled_by(12, n => "r{n}").join(" + ")}\nstep y = x * r0"
  expect lab_scores(lines, List.filled_by(12, _ => "1.50 L").join(";"), "18.00;27.0") == [2, 2]
  expect lab_scores(lines, List.filled_by(12, _ => "0.00150 L").join(";"), "0.01800;2.70e-5")
    == [1, 2]
}
