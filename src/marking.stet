// Marks a student's paper, a step at a time, judging each step from their own earlier results.
import ./answers { Entry, Paper }
import ./carrying { Trial }
import ./marks { Judgement, Outcome, marks_per_step }
import ./number { Ties }
import ./problem { Problem, Step }
import ./verdict
import ./working { Forms, Substitution, Working }
import ./written { Written }

pub data MarkedStep { answer: Text, outcome: Outcome }

pub data MarkedPaper { student: Text, steps: List<MarkedStep> }

pub fn MarkedPaper.total(self) -> Int { @steps.sum(step => step.outcome.marks()) }

// What's known of a student's work so far.
type Marker {
  ties: Ties,
  results: List<Forms> = [],  // one for each step that's been marked
  // mistakes that have cost their mark, and are free from now on
  excused: Set<Substitution> = Set(),
}

fn Marker.judge(self, answer: Written, working: Working) -> Judgement {
  closest = working.result.closest_to(answer.number)
  is_reached = verdict.has_right_value(answer.number, closest, @ties)
  expected = if is_reached { closest } else { working.result }
  Judgement {
    answer,
    expected,
    verdict: verdict.judge(answer.number, expected, @ties),
    carried: working.substitutions.filter(substitution => @excused.has(substitution)),
    early: working.substitutions.filter(substitution => not @excused.has(substitution)),
  }
}

// Early rounding is only put forward if it gives the student's value.
fn Marker.judge_all(self, answer: Written, workings: [Working]) -> List<Judgement> {
  workings
    .map(working => @judge(answer, working))
    .filter(judgement => judgement.early.is_empty() or judgement.has_right_value())
}

// Makes sure that what cost a mark in this step can't cost another.
fn Marker.excuse(edit self, step: Step, judgement: Judgement, judgements: [Judgement]) {
  if judgement.marks() == marks_per_step { return }
  @excused.add(Substitution.written(step.name, judgement.answer.number))

  // If other roundings explain the answer as well, we can't tell which was made, so all are
  // excused.
  for other in judgements {
    if other.verdict.fault is none or not judgement.early.is_empty() {
      @excused.extend(other.early)
    }
  }
}

fn Marker.mark(edit self, step: Step, entry: Entry) -> Outcome {
  inputs = step.formula.inputs.map(input => @results[input])

  // The key is always among them, so a right answer is right whatever came before it.
  workings =
    working.candidates(step.formula, inputs, @excused, @ties) + [Working { result: step.key }]
  likeliest = workings.first_where(working => working.is_excused(@excused))
    else panic("the key needs no excuse")

  :number(answer) = entry else {
    @results.push(carrying.unseen_forms(workings, @excused))
    return if entry is :unreadable(reason) { :unreadable(reason) } else { :blank }
  }

  judgements = @judge_all(answer, workings)
  judgement = marks.kindest(judgements)
  @excuse(step, judgement, judgements)
  @results.push(
    carrying.forms_after(step.name, Trial { workings, judgements, judgement }, @excused)
  )
  if judgement.has_right_value() or working.is_workable(step.formula, inputs) {
    :judged(judgement, likeliest.result)
  } else {
    :unworkable
  }
}

pub fn mark(problem: Problem, paper: Paper) -> MarkedPaper {
  require paper.answers.size == problem.steps.size

  var marker = Marker { ties: problem.ties }, steps = List<MarkedStep>()
  for index, answer in paper.answers {
    outcome = marker.mark(problem.steps[index], answer.entry)
    steps.push(MarkedStep { answer: answer.text, outcome })
  }

  MarkedPaper { student: paper.student, steps }
}
