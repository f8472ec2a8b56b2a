// Marks a student's paper, a step at a time, judging each step from their own earlier results.
import ./answers { Entry, Paper }
import ./carrying
import ./marks { Judgement, Outcome }
import ./number { Ties }
import ./problem { Problem, Step }
import ./verdict
import ./working { Forms, Working }
import ./written { Written }

pub data MarkedStep { answer: Text, outcome: Outcome }

pub data MarkedPaper { student: Text, steps: List<MarkedStep> }

pub fn MarkedPaper.total(self) -> Int { @steps.sum(step => step.outcome.marks()) }

// What's known of a student's work so far.
type Marker {
  ties: Ties,
  results: List<Forms> = [],  // one for each step that's been marked
}

fn Marker.judge(self, answer: Written, working: Working) -> Judgement {
  closest = working.result.closest_to(answer.number)
  is_reached = verdict.has_right_value(answer.number, closest, @ties)
  expected = if is_reached { closest } else { working.result }
  Judgement {
    answer,
    expected,
    verdict: verdict.judge(answer.number, expected, @ties),
    carried: working.substitutions,
  }
}

fn Marker.mark(edit self, step: Step, entry: Entry) -> Outcome {
  inputs = step.formula.inputs.map(input => @results[input])

  // The key is always among them, so a right answer is right whatever came before it.
  workings = working.candidates(step.formula, inputs) + [Working { result: step.key }]
  :number(answer) = entry else {
    @results.push(carrying.unseen_forms(workings))
    return if entry is :unreadable(reason) { :unreadable(reason) } else { :blank }
  }

  judgements = workings.map(working => @judge(answer, working))
  judgement = marks.kindest(judgements)
  @results.push(carrying.forms_after(step.name, judgement, judgements))
  if judgement.has_right_value() or working.is_workable(step.formula, inputs) {
    :judged(judgement)
  } else {
    :unworkable
  }
}

pub fn mark(problem: Problem, paper: Paper) -> MarkedPaper {
  require paper.answers.size == problem.steps.size

  var marker = Marker { ties: problem.ties }, steps = List<MarkedStep>()
  for index, answer in paper.answers {
    outcome = marker.mark(problem.steps[index], answer.entry)
    steps.push(MarkedStep { answer: answer.text, outcome })
  }

  MarkedPaper { student: paper.student, steps }
}
