// Finds the steps that a student's own mistakes leave with no result, as by dividing by zero.
import ./formula { Formula }
import ./ledger { Ledger }
import ./marks { Outcome }
import ./number { Ties }
import ./problem { Step }
import ./quantity { Quantity }
import ./readings
import ./search { Carryover }
import ./stand_ins
import ./verdict { Verdict }
import ./working { Working, is_workable }

// A reading is its own key, so one with too few figures seems only to have lost its zeros. And 1.0
// for 0.993 has been rounded too far, even if it's put down to early rounding.
fn has_too_few_figures(step: Step, outcome: Outcome, ties: Ties) -> Bool {
  :judged(judgement, unrounded) = outcome else return false
  found = if judgement.verdict == Verdict {} and not judgement.early.is_empty() {
    verdict.judge_written(judgement.answer, unrounded, ties)
  } else {
    judgement.verdict
  }

  found.slip is none
    and (found.fault == :too_few_figures or (step.is_reading and found.fault == :lost_zeros))
}

// What the steps come to for a student who goes on from the answers that they rounded too far. It
// only has the steps that such a rounding reaches.
type RoughWork { by_step: Map<Size, Quantity> = Map() }

// A formula's inputs, if a rounding reaches any of them.
fn RoughWork.inputs_of(self, formula: Formula, earlier: [Carryover]) -> List<Quantity>? {
  if not formula.inputs.any(input => @by_step.has(input)) { return none }
  formula.inputs.map(input => @by_step.get(input) else earlier[input].forms.held().result)
}

// An answer that was rounded too far is followed through blanks, and through answers that it gives.
fn RoughWork.result_of(
  self,
  step: Step,
  outcome: Outcome,
  earlier: [Carryover],
  ties: Ties,
) -> Quantity? {
  if outcome is :judged(judgement, _) and has_too_few_figures(step, outcome, ties) {
    return step.quantity_for(judgement.answer.number)
  }

  rough = step.formula.evaluate(try @inputs_of(step.formula, earlier), ties) catch _ { return none }
  if outcome is :blank | :unreadable(_) { return rough }
  :judged(judged, _) = outcome else return none
  answer = judged.answer.number
  if not rough.value.rounded_at(answer.place, ties).equals(answer) { return none }

  // The answer shows whether the student went by their own figures or the right ones.
  step.quantity_for(answer).pinned_at(rough.value)
}

fn RoughWork.follow(edit self, step: Step, outcome: Outcome, earlier: [Carryover], ties: Ties) {
  @by_step[earlier.size] = @result_of(step, outcome, earlier, ties) else return
}

fn RoughWork.is_stuck_at(self, formula: Formula, earlier: [Carryover], ties: Ties) -> Bool {
  @inputs_of(formula, earlier) is some(inputs) and not is_workable(formula, inputs, ties)
}

// Whether the unconverted values that have been paid for leave the formula with no result.
fn is_stuck_unconverted(
  formula: Formula,
  earlier: [Carryover],
  ledger: Ledger,
  ties: Ties,
) -> Bool {
  cells = ledger.unconverted.intersection(ledger.paid)
  if cells.is_empty() { return false }
  inputs: List<Working> = formula.inputs.map(at => {
    (earlier[at].forms.list + earlier[at].suspected).last_where(
      form => form.is_free(ledger.paid) and not form.among(cells).is_empty()
    ) else earlier[at].forms.held()
  })

  not stand_ins.have_result(cells.keys(), formula, inputs, ledger, ties)
}

// Either way of treating the readings that have too many digits may lead to a dead end.
pub type DeadEnds { keeping_long_readings: RoughWork, rounding_off_long_readings: RoughWork }

pub fn DeadEnds.new() -> DeadEnds {
  DeadEnds { keeping_long_readings: RoughWork {}, rounding_off_long_readings: RoughWork {} }
}

// Takes in the step that comes after the `earlier` ones, once it's been marked.
pub fn DeadEnds.follow(edit self, step: Step, outcome: Outcome, earlier: [Carryover], ties: Ties) {
  @keeping_long_readings.follow(step, outcome, earlier, ties)
  @rounding_off_long_readings.follow(step, outcome, earlier, ties)
  if outcome is :judged(judgement, _)
      and readings.rounded_off(step, judgement, ties) is some(rounded) {
    @rounding_off_long_readings.by_step[earlier.size] = rounded
  }
}

// Whether a wrong value, a rounding or an unconverted value leaves the next formula with no result.
pub fn DeadEnds.is_stuck_at(
  self,
  formula: Formula,
  earlier: [Carryover],
  ledger: Ledger,
  ties: Ties,
) -> Bool {
  held = formula.inputs.map(input => earlier[input].forms.held().result)
  not is_workable(formula, held, ties)
    or @keeping_long_readings.is_stuck_at(formula, earlier, ties)
    or @rounding_off_long_readings.is_stuck_at(formula, earlier, ties)
    or is_stuck_unconverted(formula, earlier, ledger, ties)
}
