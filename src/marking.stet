// Marks a student's paper, a step at a time, judging each step from their own earlier results.
import ./answers { Entry, Paper }
import ./carrying { Trial }
import ./marks { Judgement, Outcome, marks_per_step }
import ./number { Ties }
import ./problem { Problem, Step }
import ./quantity { Quantity }
import ./verdict
import ./working { Forms, Substitution, Working }
import ./written { Written }

pub data MarkedStep { answer: Text, outcome: Outcome }

pub data MarkedPaper { student: Text, steps: List<MarkedStep> }

pub fn MarkedPaper.total(self) -> Int { @steps.sum(step => step.outcome.marks()) }

// What's known of a student's work so far.
type Marker {
  ties: Ties,
  results: List<Forms> = [],  // one for each step that's been marked
  // mistakes that have cost their mark, and are free from now on
  excused: Set<Substitution> = Set(),
}

fn Marker.judge(self, answer: Written, working: Working) -> Judgement {
  // What has cost a mark once is never charged as early rounding.
  claim every rounding in result.early { not @excused.has(rounding) }
  claim if working.is_excused(@excused) { result.early.is_empty() }
  claim if working.result.doubt is none {
    result.verdict == verdict.judge(answer.number, working.result, @ties)
  }

  expected = verdict.settled(working.result, answer.number, @ties)
  Judgement {
    answer,
    expected,
    verdict: verdict.judge(answer.number, expected, @ties),
    carried: working.substitutions.filter(substitution => @excused.has(substitution)),
    early: working.substitutions.filter(substitution => not @excused.has(substitution)),
  }
}

// Whether the answer is just what a working gives, in its value and its figures.
spec fn is_right_by(answer: Written, result: Quantity, ties: Ties) -> Bool {
  result.doubt is none and verdict.judge(answer.number, result, ties) == verdict.Verdict {}
}

fn Marker.try_all(self, answer: Written, take workings: List<Working>) -> Trial {
  // An answer that's right by the student's own values gets full marks.
  claim every working in old workings {
    if working.is_excused(@excused) and is_right_by(answer, working.result, @ties) {
      result.judgement.marks() == marks_per_step
    }
  }

  // Early rounding is only put forward if it gives the student's value.
  claim result.judgement.early.is_empty() or result.judgement.has_right_value()
  claim every rounding in result.judgement.early { not @excused.has(rounding) }

  judgements = workings
    .map(working => @judge(answer, working))
    .filter(judgement => judgement.early.is_empty() or judgement.has_right_value())

  Trial { judgement: marks.kindest(judgements), workings, judgements }
}

// Makes sure that what cost a mark in this step can't cost another.
fn Marker.excuse(edit self, step: Step, trial: Trial) {
  claim @excused.has_all(old @excused) and @ties == old @ties
  claim if trial.judgement.marks() < marks_per_step {
    @excused.has(Substitution.written(step.name, trial.judgement.answer.number))
  }

  judgement = trial.judgement
  if judgement.marks() == marks_per_step { return }
  @excused.add(Substitution.written(step.name, judgement.answer.number))

  // If other roundings explain the answer as well, we can't tell which was made, so all are
  // excused.
  for other in trial.judgements {
    if other.verdict.fault is none or not judgement.early.is_empty() {
      @excused.extend(other.early)
    }
  }
}

fn Marker.mark(edit self, step: Step, entry: Entry) -> Outcome {
  // An answer that's right by the key gets full marks, whatever was written before it.
  claim if entry is :number(found) and is_right_by(found, step.key, old @ties) {
    result.marks() == marks_per_step
  }

  // An answer that loses a mark is excused from then on, and what's excused is never charged.
  claim @excused.has_all(old @excused)
  claim if result is :judged(judgement, _) {
    (judgement.marks() == marks_per_step
        or @excused.has(Substitution.written(step.name, judgement.answer.number)))
      and every rounding in judgement.early { not (old @excused).has(rounding) }
  }

  inputs = step.formula.inputs.map(input => @results[input])

  workings =
    working.candidates(step.formula, inputs, @excused, @ties) + [Working { result: step.key }]
  likeliest = workings.first_where(working => working.is_excused(@excused))
    else panic("the key needs no excuse")

  :number(answer) = entry else {
    @results.push(carrying.unseen_forms(workings, @excused))
    return if entry is :unreadable(reason) { :unreadable(reason) } else { :blank }
  }

  spec key = workings[workings.size - 1]
  prove key.result == step.key and key.is_excused(@excused)
  trial = @try_all(answer, workings)
  @excuse(step, trial)
  @results.push(carrying.forms_after(step.name, trial, @excused))
  if trial.judgement.has_right_value() or working.is_workable(step.formula, inputs, @ties) {
    :judged(trial.judgement, likeliest.result)
  } else {
    :unworkable
  }
}

pub fn mark(problem: Problem, paper: Paper) -> MarkedPaper {
  require paper.answers.size == problem.steps.size

  var marker = Marker { ties: problem.ties }, steps = List<MarkedStep>()
  for index, answer in paper.answers {
    outcome = marker.mark(problem.steps[index], answer.entry)
    steps.push(MarkedStep { answer: answer.text, outcome })
  }

  MarkedPaper { student: paper.student, steps }
}
