import ./number { Number }

fn papers_in(text: Str) -> List<Paper> {
  parse(text, problem.parse("trailing zeros: not significant\nstep a = 1\nstep b = 2"))
}

fn complaint(text: Str) -> Text {
  _ = papers_in(text) catch e { return "{e.line else 0}: {e.message}" }
  "none"
}

test "columns are found by their headings, and others are left unread" {
  rows = "\"Ng, Jo\",2.50 g,jo@school,\"1,200\"\r\n,,,\r\nAl,,,?\r\n"
  papers = papers_in("\u{feff}Name, b ,mail,a\r\n{rows}")
  expect papers.map(paper => paper.student) == ["Ng, Jo", "Al"]
  expect papers[0].answers.map(answer => answer.text) == ["1,200", "2.50 g"]
  expect papers[0].answers[0].entry is :number(found) and found.number == Number(12, 2)
  expect papers[1].answers.map(answer => answer.entry) == [:unreadable(:not_a_number), :blank]
}

test "a file whose answers might go to the wrong step or student is refused" {
  expect complaint("") == "0: the file is empty"
  expect complaint("name,a,B") == "1: no column is headed `b`"
  expect complaint("name,a,b,a") == "1: two columns are headed `a`"
  expect complaint("a,b") == "1: the first column is for students' names"
  expect complaint("name,a,b\nJo,1,200,3") == "2: the header has 3 cells, but this row has 4"
  expect complaint("name,a,b\n\nJo,1") == "3: the header has 3 cells, but this row has 2"
  expect complaint("name,a,b\n,1,2") == "2: the student has no name"
  expect complaint("name,a,b\nJo,\"1,2").starts_with("2: ")
}

test "a value of the student's own needs just one column, and is read as an answer is" {
  kind = each("reading", "own measured", "own exact")
  task = problem.parse("trailing zeros: not significant\n{kind} v = 1\nstep a = 2")
  expect parse("name,a,v\nJo,2, 120 mL ", task)[0].own_values
    == [Answer.read("120 mL", :not_significant)]
  expect parse("name,a", task) fails BadInput { line: 1, message: "no column is headed `v`" }
  expect parse("name,v,a,v", task) fails BadInput { line: 1, message: "two columns are headed `v`" }
  expect parse("v,a", task) fails BadInput { line: 1, .. }
}
