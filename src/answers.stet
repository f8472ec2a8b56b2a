// The students' answers: a CSV file with their names in the first column, and a column for each
// step and each value of their own.
import csv
import unicode
import ./problem { BadInput, Problem }
import ./written { Unreadable, Written, ZeroPolicy }

pub type Entry = blank | unreadable(Unreadable) | number(Written)

pub data Answer { text: Text, entry: Entry }

// The lists follow the problem's own values and its steps, one for one.
pub data Paper { student: Text, own_values: List<Answer> = [], answers: List<Answer> }

// Whether the entry is what the text comes to under this policy, in the teacher's unit.
spec fn Answer.is_read_under(self, zeros: ZeroPolicy, unit: Text) -> Bool {
  match @entry {
    :blank => @text.is_empty()
    :unreadable(_) => written.read(@text, zeros) fails _
      or (written.read(@text, zeros) returns read and read.in_unit(unit) fails _)
    :number(found) => written.read(@text, zeros) returns read
      and read.in_unit(unit) returns converted
      and converted == found
  }
}

pub fn Answer.read(cell: Str, zeros: ZeroPolicy, unit: Str = "") -> Answer {
  claim result.is_read_under(zeros, unit)

  text = unicode.trim(cell)
  if text.is_empty() { return Answer { text, entry: :blank } }
  found = written.read(text, zeros).in_unit(unit) catch reason {
    return Answer { text, entry: :unreadable(reason) }
  }

  Answer { text, entry: :number(found) }
}

fn next_row(edit reader: csv.Reader) -> Bool {
  reader.next() catch e {
    fail BadInput { line: e.line, message: "{e.kind.message()}" }
  }
}

// Finds each heading's column. Other columns, such as one for e-mail addresses, are left unread.
fn find_columns(header: [Text], line: Int, headings: [Text]) -> List<Size> {
  names = header.map(name => unicode.trim(name))
  var columns = List<Size>()
  for heading in headings {
    column = names.find(heading)
      else fail BadInput { line, message: "no column is headed `{heading}`" }
    if column == 0 {
      fail BadInput { line, message: "the first column is for students' names" }
    }

    if names[column + 1..].has(heading) {
      fail BadInput { line, message: "two columns are headed `{heading}`" }
    }

    columns.push(column)
  }

  columns
}

pub fn parse(text: Str, problem: Problem) -> List<Paper> {
  // Every step gets an answer, and it's read under the problem's policy, in that step's unit.
  claim if succeeds {
    every paper in result {
      paper.answers.size == problem.steps.size and every at, step in problem.steps {
        paper.answers[at].is_read_under(problem.zeros, step.unit)
      }
    }
  }

  // So does every value of a student's own.
  claim if succeeds {
    every paper in result {
      paper.own_values.size == problem.own_values.size and every at, own in problem.own_values {
        paper.own_values[at].is_read_under(problem.zeros, own.unit)
      }
    }
  }

  var reader = csv.reader(text, ',')
  if not next_row(edit reader) { fail BadInput { line: none, message: "the file is empty" } }
  width = reader.row.size
  own_columns = find_columns(reader.row, reader.line, problem.own_values.map(own => own.name))
  step_columns = find_columns(reader.row, reader.line, problem.steps.map(step => step.name))

  var papers = List<Paper>()
  while next_row(edit reader) {
    (row, line) = (reader.row, reader.line)
    if row.all(cell => cell.is_blank()) { continue }

    // An unquoted 1,200 would move every later answer to the wrong step.
    if row.size != width {
      fail BadInput { line, message: "the header has {width} cells, but this row has {row.size}" }
    }

    student = unicode.trim(row[0])
    if student.is_empty() { fail BadInput { line, message: "the student has no name" } }
    papers.push(Paper {
      student,
      own_values: List.filled_by(
        problem.own_values.size,
        at => Answer.read(row[own_columns[at]], problem.zeros, problem.own_values[at].unit),
      ),
      answers: List.filled_by(
        problem.steps.size,
        at => Answer.read(row[step_columns[at]], problem.zeros, problem.steps[at].unit),
      ),
    })
  }

  papers
}
