import ./number { Number }

fn papers_in(text: Str) -> List<Paper> {
  parse(text, problem.parse("trailing zeros: not significant\nstep a = 1\nstep b = 2"))
}

fn complaint(text: Str) -> Text {
  _ = papers_in(text) catch e { return "{e.line else 0}: {e.message}" }
  "none"
}

test "columns are found by their headings, and others are left unread" {
  rows = "\"Ng, Jo\",2.50 g,jo@school,\"1,200\"\r\n,,,\r\nAl,,,?\r\n"
  papers = papers_in("\u{feff}Name, b ,mail,a\r\n{rows}")
  expect papers.map(paper => paper.student) == ["Ng, Jo", "Al"]
  expect papers[0].answers.map(answer => answer.text) == ["1,200", "2.50 g"]
  expect papers[0].answers[0].entry is :number(found) and found.number == Number(12, 2)
  expect papers[1].answers.map(answer => answer.entry) == [:unreadable(:not_a_number), :blank]
}

test "a file whose answers might go to the wrong step or student is refused" {
  expect complaint("") == "0: the file is empty"
  expect complaint("name,a,B") == "1: no column is headed `b`"
  expect complaint("name,a,b,a") == "1: two columns are headed `a`"
  expect complaint("a,b") == "1: the first column is for students' names"
  expect complaint("name,a,b\nJo,1,200,3") == "2: the header has 3 cells, but this row has 4"
  expect complaint("name,a,b\n\nJo,1") == "3: the header has 3 cells, but this row has 2"
  expect complaint("name,a,b\n,1,2") == "2: the student has no name"
  expect complaint("name,a,b\nJo,\"1,2").starts_with("2: ")
}

test "a value of the student's own needs just one column, and is read as an answer is" {
  kind = each("reading", "own measured", "own exact")
  task = problem.parse("trailing zeros: not significant\n{kind} v = 1\nstep a = 2")
  expect parse("name,a,v\nJo,2, 120 mL ", task)[0].own_values
    == [Answer.read("120 mL", :not_significant)]
  expect parse("name,a", task) fails BadInput { line: 1, message: "no column is headed `v`" }
  expect parse("name,v,a,v", task) fails BadInput { line: 1, message: "two columns are headed `v`" }
  expect parse("v,a", task) fails BadInput { line: 1, .. }
}

test "the policy settles a cell's zeros before it's converted" {
  (policy, due) =
    each((ZeroPolicy.significant, Number(2500, -3)), (ZeroPolicy.not_significant, Number(25, -1)))
  expect Answer.read("2500 mg", policy, "g").entry
    == :number(Written { number: due, has_ambiguous_zeros: true, unit: "g", shift: -3 })
  expect Answer.read("2.50 kg", policy, "g").entry
    == :number(Written { number: Number(250, 1), has_ambiguous_zeros: false, unit: "g", shift: 3 })
}

test "a number has to be within the limits before and after it's converted" {
  expect Answer.read(each("9.9e996 km", "1e-996 mm"), :significant, "m").entry is :number(_)
  expect Answer.read(each("1e997 km", "9.9e-997 mm", "1e1000 mm"), :significant, "m").entry
    == :unreadable(:out_of_range)
}

test "a cell takes the teacher's unit as they spelled it" {
  unit = each("m/s²", "m/s^2")
  line = each("reading v = 9.81 × 10⁰ {unit}", "own exact v = 1{unit}  # at sea level")
  task = problem.parse("trailing zeros: significant\n{line}\nstep a = v [{unit}]")
  paper = parse("name,a,v\nJo,981 cm/s²,981 cm/s^2", task)[0]
  for answer in paper.own_values + paper.answers {
    expect answer.entry is :number(found) and found.number == Number(981, -2) and found.unit == unit
  }
}

const substances: List<Text> = [
  "NaOH", "of H2SO4", "Ca(OH)₂", "CuSO4·5H2O", "SO₄²⁻", "Fe3+", "NaCl (aq)", "e-", "α-pinene",
  "propan-2-ol", "Mg", "mol",
]

test "neither the substance nor a full stop changes what a converted cell is read as" (
  digits: i16,
  policy: ZeroPolicy,
) {
  (unit, due) = each(
    ("mmol", "mol"),
    ("l", "mL"),
    ("µmol / l", "mmol/L"),
    ("mg/cm³", "g/cm^3"),
    ("J mol⁻¹", "kJ mol^-1"),
    ("g m/s", "kg m/s"),
  )
  cell = "{digits} {unit}"
  plain = Answer.read(cell, policy, due).entry
  expect plain is :number(found) and found.shift != 0
  expect Answer.read("{cell}.", policy, due).entry == plain
  for substance in substances {
    for ending in ["", "."] {
      expect Answer.read("{cell} {substance}{ending}", policy, due).entry == plain
    }
  }
}
