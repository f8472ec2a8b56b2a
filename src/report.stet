// What the teacher reads.
import unicode
import ./problem { Problem }
import ./quantity { Quantity }

fn figures_of(key: Quantity) -> Text {
  if key.figures() is some(figures) { "{figures}" } else { "exact" }
}

pub fn answer_key(problem: Problem) -> Text {
  var rows: List<List<Text>> = [["step", "answer", "figures", "unrounded"]]
  for step in problem.steps {
    answer = "{step.key.reported(problem.ties)} {step.unit}"
    rows.push([step.name, answer.trim(), figures_of(step.key), step.key.unrounded()])
  }

  unicode.format_table(rows, [])
}
