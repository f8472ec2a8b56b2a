// Helps the other tests to mark one paper. They give a problem as its `lines`, which may leave out
// the policy on trailing zeros. They give the student's answers as `cells`, and in a lab their own
// values as `values`, both separated by semicolons.
import ./answers { Answer, Paper }
import ./comments
import ./marking { MarkedPaper }
import ./marks { Outcome }
import ./problem { Problem }
import ./quantity { Quantity }

pub type TwoFigures = Int where 11 <= it <= 99
pub type FourFigures = Int where 1000 <= it <= 9999

// The key is 2.50 (2.5033…), 20.0 (20.026…) and 22.5 (22.53).
pub const chain = "measured d = 7.51\nstep x = d / 3\nstep y = x * 8\nstep z = x + y"

// The key is 1.1 (1.1333…), and then 7.9 (7.9333…).
pub const hasty = "measured d = 3.4\nstep x = d / 3\nstep y = x * 7"

// The key is 0.0086 (0.0085557…), and then 0.034 (0.034223…).
pub const salt = "measured a = 0.50\nmeasured b = 58.44\nstep x = a / b\nstep y = x / 0.250"

pub const burette = "reading start = 0.50\nreading end = 24.85\nown measured base = 0.1025\n"
  + "step used = end - start\nstep ratio = base / used"

pub fn problem_in(lines: Str) -> Problem {
  policy = if lines.starts_with("trailing") { "" } else { "trailing zeros: not significant\n" }
  problem.parse("{policy}{lines}")
}

pub fn marked(task: Problem, values: Str, cells: Str) -> MarkedPaper {
  (own, given) = (values.split(';').list(), cells.split(';').list())
  marking.mark(task, Paper {
    student: "Jo",
    own_values: List.filled_by(
      task.own_values.size,
      at => Answer.read(own[at], task.zeros, task.own_values[at].unit),
    ),
    answers: List.filled_by(
      given.size,
      at => Answer.read(given[at], task.zeros, task.steps[at].unit),
    ),
  })
}

pub fn lab_outcomes(lines: Str, values: Str, cells: Str) -> List<Outcome> {
  marked(problem_in(lines), values, cells).steps.map(step => step.outcome)
}

pub fn lab_scores(lines: Str, values: Str, cells: Str) -> List<Int> {
  lab_outcomes(lines, values, cells).map(outcome => outcome.marks())
}

pub fn lab_comments(lines: Str, values: Str, cells: Str) -> List<Text> {
  task = problem_in(lines)
  marked(task, values, cells).steps.map(step => comments.comment(step, task))
}

pub fn outcomes(lines: Str, cells: Str) -> List<Outcome> { lab_outcomes(lines, "", cells) }

pub fn scores(lines: Str, cells: Str) -> List<Int> { lab_scores(lines, "", cells) }

pub fn last_comment(lines: Str, cells: Str) -> Text {
  lab_comments(lines, "", cells).last() else panic("a problem has steps")
}

// The early roundings that the last step is charged with.
pub fn blamed(lines: Str, cells: Str) -> List<Text> {
  task = problem_in(lines)
  last = marked(task, "", cells).steps.last() else panic("a problem has steps")
  :judged(judgement, _) = last.outcome else return []
  judgement.early.map(early => "{task.spelling_in(last.name, early.name)} = {early.value}")
}

pub fn keys(lines: Str) -> List<Quantity> { problem_in(lines).steps.map(step => step.key) }

// The answers of a student who works the steps rightly from values that are named a, b and so on.
pub fn answers_from(steps: Str, values: [Str], kind: Str = "measured") -> List<Text> {
  given = List.filled_by(values.size, at => "{kind} {"abcd"[at..at + 1]} = {values[at]}\n")
  keys(given.join("") + steps).map(key => key.reported(:up))
}

// The problem with `unit` at the end of each line of this kind.
pub fn with_unit(lines: Str, kind: Str, unit: Str) -> Text {
  lines.lines()
    .map(line => if line.starts_with(kind) { "{line} {unit}" } else { "{line}" })
    .join("\n")
}

// A sample isn't the student's value, so now and then it leaves a made-up lab's step with no
// result.
pub fn has_results(lines: Str) -> Bool {
  _ = problem_in(lines) catch e {
    expect e.message.contains("can't be worked out")
    return false
  }

  true
}
