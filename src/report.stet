// What the teacher reads.
import csv
import printf
import unicode
import ./comments
import ./marking { MarkedPaper }
import ./marks { marks_per_reading, marks_per_step }
import ./number { Ties }
import ./problem { Problem }
import ./quantity { Quantity }

fn figures_of(key: Quantity, ties: Ties) -> Text {
  if key.figures(ties) is some(figures) { "{figures}" } else { "exact" }
}

pub fn answer_key(problem: Problem) -> Text {
  var rows: List<List<Text>> = [["step", "answer", "figures", "unrounded"]]
  for step in problem.steps {
    answer = "{step.key.reported(problem.ties)} {step.unit}"
    figures = figures_of(step.key, problem.ties)
    rows.push([step.name, answer.trim(), figures, step.key.unrounded(problem.ties)])
  }

  unicode.format_table(rows, [])
}

fn reading_names(problem: Problem) -> List<Text> {
  problem.own_values.filter(own => own.kind == :reading).map(own => own.name)
}

fn full_marks(problem: Problem) -> Int {
  marks_per_reading * reading_names(problem).size + marks_per_step * problem.steps.size
}

fn feedback_on(paper: MarkedPaper, problem: Problem) -> Text {
  var rows = List<List<Text>>()
  for marked in paper.answers() {
    score = "{marked.outcome.marks()}/{marked.out_of}"
    comment = comments.on_answer(marked, problem)
    rows.push(["", marked.name, marked.answer.text, score, comment])
  }

  student = printf.replace_control_chars(paper.student)
  "{student}: {paper.total()}/{full_marks(problem)}\n{unicode.format_table(rows, [])}"
}

pub fn feedback(papers: [MarkedPaper], problem: Problem) -> Text {
  papers.map(paper => feedback_on(paper, problem)).join("\n")
}

// A row for each student, to open in a spreadsheet.
pub fn gradebook(papers: [MarkedPaper], problem: Problem) -> Text {
  var sheet = csv.Writer.for_people(',', [:words], line_ending: :lf)
  names = reading_names(problem) + problem.steps.map(step => step.name)
  sheet.write_row(["student"] + names + ["total", "out of", "comments"])
  for paper in papers {
    var remarks = List<Text>()
    sheet.write_cell(printf.replace_control_chars(paper.student))
    for marked in paper.answers() {
      sheet.write_cell("{marked.outcome.marks()}")
      comment = comments.on_answer(marked, problem)
      if not comment.is_empty() { remarks.push("[{marked.name}] {comment}") }
    }

    sheet.write_cell("{paper.total()}")
    sheet.write_cell("{full_marks(problem)}")
    sheet.write_cell(remarks.join(" "))
    sheet.end_row()
  }

  sheet.take_text()
}
