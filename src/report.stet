// What the teacher reads.
import printf
import unicode
import ./comments
import ./marking { MarkedPaper }
import ./marks { marks_per_step }
import ./problem { Problem }
import ./quantity { Quantity }

fn figures_of(key: Quantity) -> Text {
  if key.figures() is some(figures) { "{figures}" } else { "exact" }
}

pub fn answer_key(problem: Problem) -> Text {
  var rows: List<List<Text>> = [["step", "answer", "figures", "unrounded"]]
  for step in problem.steps {
    answer = "{step.key.reported(problem.ties)} {step.unit}"
    rows.push([step.name, answer.trim(), figures_of(step.key), step.key.unrounded()])
  }

  unicode.format_table(rows, [])
}

fn full_marks(problem: Problem) -> Int { marks_per_step * problem.steps.size }

fn feedback_on(paper: MarkedPaper, problem: Problem) -> Text {
  var rows = List<List<Text>>()
  for index, step in paper.steps {
    score = "{step.outcome.marks()}/{marks_per_step}"
    comment = comments.comment(step.outcome, problem)
    rows.push(["", problem.steps[index].name, step.answer, score, comment])
  }

  student = printf.replace_control_chars(paper.student)
  "{student}: {paper.total()}/{full_marks(problem)}\n{unicode.format_table(rows, [])}"
}

pub fn feedback(papers: [MarkedPaper], problem: Problem) -> Text {
  papers.map(paper => feedback_on(paper, problem)).join("\n")
}
