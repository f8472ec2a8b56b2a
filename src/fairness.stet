// What a fairly marked step is. marking.stet proves this of every step of every paper, and none of
// it runs. `earlier` has the outcomes of the steps before the one in question.
import ./answers { Entry }
import ./calculator
import ./marks { Outcome, marks_per_step }
import ./number { Number, Ties }
import ./own_key { Standing }
import ./problem { OwnValue, Step }
import ./quantity { Quantity }
import ./verdict { Verdict }
import ./working { Substitution }
import ./written { Written }

// Whether a number gets both marks against this result. verdict.stet proves what that takes.
pub spec fn passes(answer: Written, result: Quantity, ties: Ties) -> Bool {
  verdict.judge_written(answer, result, ties) == Verdict {}
}

// Whether a step's number was faulted. A blank isn't a mistake that could be carried.
pub spec fn is_mistake(outcome: Outcome) -> Bool {
  outcome is :unworkable
    or (outcome is :judged(judgement, _) and judgement.marks() < marks_per_step)
}

// The student's own number is judged, against the result that their comment quotes.
pub spec fn judges_what_is_written(entry: Entry, outcome: Outcome, ties: Ties) -> Bool {
  :number(answer) = entry else return outcome is :blank | :unreadable(_) | :excused_blank
  :judged(judgement, _) = outcome else return outcome is :unworkable
  judgement.answer == answer
    and (judgement.verdict == verdict.judge_written(answer, judgement.expected, ties)
      or (judgement.verdict == Verdict { fault: :too_few_figures }
        and verdict.is_rounding_at_end(answer.number, judgement.expected.value, ties)))
    and (judgement.early.is_empty() or judgement.verdict.slip is none)
}

// A right answer gets full marks, whatever came before it. Up to the first mistake, no other does.
pub spec fn follows_key(
  step: Step,
  earlier: [Outcome],
  entry: Entry,
  outcome: Outcome,
  ties: Ties,
) -> Bool {
  :number(answer) = entry else return true
  if passes(answer, step.key, ties) {
    outcome is :judged(judgement, _) and judgement.marks() == marks_per_step
  } else {
    earlier.any(is_mistake)
      or (outcome is :judged(judgement, _) and judgement.marks() < marks_per_step)
  }
}

// A blank or unreadable answer is excused if its step uses one that was. Otherwise it can only be
// excused after a mistake. The teacher is told whenever it earns anything.
pub spec fn excuses_blanks(step: Step, earlier: [Outcome], entry: Entry, outcome: Outcome) -> Bool {
  if entry is :number(_) { return true }
  if step.formula.inputs.any(input => earlier.get(input) is some(:excused_blank)) {
    outcome is :excused_blank and outcome.marks() == marks_per_step and outcome.needs_checking()
  } else {
    outcome.marks() == 0 or (earlier.any(is_mistake) and outcome.needs_checking())
  }
}

// A number with the key's figures, or its place, has at most one thing wrong with it.
pub spec fn credits_figures(step: Step, entry: Entry, outcome: Outcome) -> Bool {
  :number(answer) = entry else return true
  if step.key.precision.is_kept_by(answer.number) { outcome.marks() >= 1 }
}

// A number that has cost a mark is never charged again as early rounding, and nor is a rounding.
pub spec fn charges_once(steps: [Step], earlier: [Outcome], outcome: Outcome) -> Bool {
  :judged(judgement, _) = outcome else return true
  every at in 0..min(earlier.size, steps.size) {
    if earlier[at] is :judged(past, _) and past.marks() < marks_per_step {
      not judgement.early.has(Substitution.written(steps[at].name, past.answer.number))
        and every rounding in past.early { not judgement.early.has(rounding) }
    }
  }
}

// A number as it stands on the paper. A count stays exact, even if it's wrong.
spec fn as_written(step: Step, number: Number) -> Quantity {
  if step.key.precision == :exact { Quantity.exact(number) } else { Quantity.measured(number) }
}

// What a student goes on from after the step at `at`: an answer that lost a mark as they wrote it,
// and a right one before it was rounded, unless they retype every answer. It's none if that step
// has no number that was judged.
pub spec fn carried_value(steps: [Step], earlier: [Outcome], at: Int, retypes: Bool) -> Quantity? {
  step = try steps.get(at)
  some(:judged(judgement, _)) = earlier.get(at) else return none
  if retypes or judgement.marks() < marks_per_step {
    return as_written(step, judgement.answer.number)
  }

  Quantity { ..judgement.expected, doubt: none }
}

// The next step's result on the student's own values, or none if they don't give one.
pub spec fn own_result(steps: [Step], earlier: [Outcome], retypes: Bool, ties: Ties) -> Quantity? {
  formula = (try steps.get(earlier.size)).formula
  inputs = formula.inputs.filter_map(at => carried_value(steps, earlier, at, retypes))
  if inputs.size == formula.inputs.size and formula.evaluate(inputs, ties) returns own {
    own
  } else {
    none
  }
}

// After a mistake, an answer that's right by the student's own values gets full marks.
pub spec fn follows_own_results(
  steps: [Step],
  earlier: [Outcome],
  entry: Entry,
  outcome: Outcome,
  ties: Ties,
) -> Bool {
  :number(answer) = entry else return true
  own = own_result(steps, earlier, retypes: false, ties) else return true
  if earlier.any(is_mistake) and passes(answer, own, ties) {
    outcome is :judged(judgement, _) and judgement.marks() == marks_per_step
  }
}

// An answer with the key's value, or the student's own after a mistake, is never called wrong.
pub spec fn credits_value(
  steps: [Step],
  earlier: [Outcome],
  entry: Entry,
  outcome: Outcome,
  ties: Ties,
) -> Bool {
  :number(answer) = entry else return true
  if verdict.judge_written(answer, steps[earlier.size].key, ties).slip is none
      or (earlier.any(is_mistake)
        and own_result(steps, earlier, retypes: false, ties) is some(own)
        and verdict.judge_written(answer, own, ties).slip is none) {
    outcome is :judged(judgement, _) and judgement.verdict.slip is none
  }
}

// An answer that's the key's result, or the student's own after a mistake, loses one mark at most
// for where it's rounded, so long as it isn't zero.
pub spec fn spares_rounding(
  steps: [Step],
  earlier: [Outcome],
  entry: Entry,
  outcome: Outcome,
  ties: Ties,
) -> Bool {
  :number(answer) = entry else return true
  if verdict.is_rounding_at_end(answer.number, steps[earlier.size].key.value, ties)
      or (earlier.any(is_mistake)
        and own_result(steps, earlier, retypes: false, ties) is some(own)
        and verdict.is_rounding_at_end(answer.number, own.value, ties)) {
    outcome.marks() >= 1
  }
}

// Early rounding is only named if it leads to another value than the one that's quoted as
// unrounded.
pub spec fn names_only_changes(outcome: Outcome) -> Bool {
  :judged(judgement, unrounded) = outcome else return true
  judgement.early.is_empty() or not unrounded.value.has_value_of(judgement.expected.value)
}

// Whether the student's own values give this value too, when nothing is retyped.
pub spec fn agrees_with_own_result(
  result: Quantity,
  steps: [Step],
  earlier: [Outcome],
  ties: Ties,
) -> Bool {
  own_result(steps, earlier, retypes: false, ties) is some(own)
    and calculator.agree(own.value, result.value)
}

// An answer that follows from earlier ones, as they stand on the paper, may have been rounded too
// soon. But it's never called a wrong value, unless retyping them leaves the value as it was. Then
// the rules above apply, since there's no rounding to name.
pub spec fn spares_retyping(
  steps: [Step],
  earlier: [Outcome],
  entry: Entry,
  outcome: Outcome,
  ties: Ties,
) -> Bool {
  :number(answer) = entry else return true
  own = own_result(steps, earlier, retypes: true, ties) else return true
  :judged(judgement, unrounded) = outcome else return true
  if steps[earlier.size].formula.inputs.size > 0
      and verdict.judge_written(answer, own, ties).slip is none
      and not agrees_with_own_result(own, steps, earlier, ties)
      and not calculator.agree(unrounded.value, own.value) {
    judgement.verdict.slip is none
  }
}

pub spec fn is_fair(
  steps: [Step],
  earlier: [Outcome],
  entry: Entry,
  outcome: Outcome,
  ties: Ties,
) -> Bool {
  earlier.size < steps.size
    and judges_what_is_written(entry, outcome, ties)
    and follows_key(steps[earlier.size], earlier, entry, outcome, ties)
    and excuses_blanks(steps[earlier.size], earlier, entry, outcome)
    and credits_figures(steps[earlier.size], entry, outcome)
    and charges_once(steps, earlier, outcome)
    and follows_own_results(steps, earlier, entry, outcome, ties)
    and credits_value(steps, earlier, entry, outcome, ties)
    and names_only_changes(outcome)
    and spares_rounding(steps, earlier, entry, outcome, ties)
    and spares_retyping(steps, earlier, entry, outcome, ties)
}

// A reading gets its mark just if it stops where the instrument does, whatever its value.
pub spec fn is_fair_reading(own: OwnValue, entry: Entry, outcome: Outcome) -> Bool {
  is_well_recorded = entry is :number(found)
    and (found.number.place == own.sample.place
      or (found.number.is_zero() and found.number.place == 0 and own.sample.place >= 1)
      or (found.number.is_zero()
        and found.number.place == found.shift
        and own.sample.place - found.shift >= 1))
  outcome.marks() == (if is_well_recorded { 1 } else { 0 })
    and outcome.needs_checking() == (entry is :unreadable(_))
}

// In a lab, all the rules for a step hold against the student's own key, whose `steps` had the
// outcomes in `keyed`. Where that key has no result, the teacher is told of all that earns marks.
pub spec fn is_fair_in_lab(
  steps: [Step],
  keyed: [Outcome],
  standing: Standing,
  entry: Entry,
  outcome: Outcome,
  ties: Ties,
) -> Bool {
  is_left_to_teacher = outcome.marks() == marks_per_step and outcome.needs_checking()
  match standing {
    :keyed(at) => keyed.get(at) == outcome and is_fair(steps, keyed[..at], entry, outcome, ties)
    :lacking(_) => if entry is :number(_) { is_left_to_teacher } else { outcome.marks() == 0 }
    :impossible => is_left_to_teacher
  }
}
