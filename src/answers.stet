// The students' answers: a CSV file with their names in the first column, and a column for each
// step.
import csv
import unicode
import ./problem { BadInput, Problem }
import ./written { Unreadable, Written, ZeroPolicy }

pub type Entry = blank | unreadable(Unreadable) | number(Written)

pub data Answer { text: Text, entry: Entry }

// `answers` has one for each of the problem's steps, in the problem's order.
pub data Paper { student: Text, answers: List<Answer> }

// Whether the entry is what the text comes to under this policy.
spec fn Answer.is_read_under(self, zeros: ZeroPolicy) -> Bool {
  match @entry {
    :blank => @text.is_empty()
    :unreadable(_) => written.read(@text, zeros) fails _
    :number(found) => written.read(@text, zeros) returns read and read == found
  }
}

pub fn Answer.read(cell: Str, zeros: ZeroPolicy) -> Answer {
  claim result.is_read_under(zeros)

  text = unicode.trim(cell)
  if text.is_empty() { return Answer { text, entry: :blank } }
  found = written.read(text, zeros) catch reason {
    return Answer { text, entry: :unreadable(reason) }
  }

  Answer { text, entry: :number(found) }
}

fn next_row(edit reader: csv.Reader) -> Bool {
  reader.next() catch e {
    fail BadInput { line: e.line, message: "{e.kind.message()}" }
  }
}

// Finds each step's column. Other columns, such as one for e-mail addresses, are left unread.
fn step_columns(header: [Text], line: Int, problem: Problem) -> List<Size> {
  names = header.map(name => unicode.trim(name))
  var columns = List<Size>()
  for step in problem.steps {
    column = names.find(step.name)
      else fail BadInput { line, message: "no column is headed `{step.name}`" }
    if column == 0 {
      fail BadInput { line, message: "the first column is for students' names" }
    }

    if names[column + 1..].has(step.name) {
      fail BadInput { line, message: "two columns are headed `{step.name}`" }
    }

    columns.push(column)
  }

  columns
}

pub fn parse(text: Str, problem: Problem) -> List<Paper> {
  // Every step gets an answer, and it's read under the problem's policy.
  claim if succeeds {
    every paper in result {
      paper.answers.size == problem.steps.size
        and every answer in paper.answers { answer.is_read_under(problem.zeros) }
    }
  }

  var reader = csv.reader(text, ',')
  if not next_row(edit reader) { fail BadInput { line: none, message: "the file is empty" } }
  width = reader.row.size
  columns = step_columns(reader.row, reader.line, problem)

  var papers = List<Paper>()
  while next_row(edit reader) {
    (row, line) = (reader.row, reader.line)
    if row.all(cell => cell.is_blank()) { continue }

    // An unquoted 1,200 would move every later answer to the wrong step.
    if row.size != width {
      fail BadInput { line, message: "the header has {width} cells, but this row has {row.size}" }
    }

    student = unicode.trim(row[0])
    if student.is_empty() { fail BadInput { line, message: "the student has no name" } }
    papers.push(Paper {
      student,
      answers: columns.map(column => Answer.read(row[column], problem.zeros)),
    })
  }

  papers
}
