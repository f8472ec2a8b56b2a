// Marks the steps of one paper in order, judging each from the student's own earlier results. For
// each step it finds the workings (search.stet), chooses a judgement (judging.stet), notes what
// that has paid for (ledger.stet), and keeps what later steps may go on from (carrying.stet).
import ./answers { Entry }
import ./carrying
import ./dead_ends { DeadEnds }
import ./fairness
import ./judging
import ./ledger { Ledger }
import ./marks { Outcome, marks_per_step }
import ./number { Ties }
import ./problem { Step }
import ./readings
import ./search { Carryover, Found }
import ./traces { Traces }
import ./verdict
import ./working { Substitution, Working }

// What's known of a student's work so far.
type Marker {
  steps: [Step],
  ties: Ties,
  ledger: Ledger,
  outcomes: List<Outcome> = [],
  carryovers: List<Carryover> = [],  // one for each outcome
  dead_ends: DeadEnds = DeadEnds(),
}
  claim @outcomes.size <= @steps.size
    and every at, outcome in @outcomes { is_paid_for(@steps[at], outcome, @ledger.paid) }

// Whether all the mistakes that went into a step's answer are paid for, along with its own.
spec fn is_paid_for(step: Step, outcome: Outcome, paid: Set<Substitution>) -> Bool {
  :judged(judgement, _) = outcome else return true
  (every mistake in judgement.carried { paid.has(mistake) })
    and (every rounding in judgement.early { paid.has(rounding) })
    and (judgement.marks() == marks_per_step
      or paid.has(Substitution.written(step.name, judgement.answer.number)))
}

// Whether no number on the paper has been faulted yet.
fn Marker.is_spotless(self) -> Bool {
  claim result == not @outcomes.any(fairness.is_mistake)

  not @outcomes.any(
    outcome => outcome is :unworkable
      or (outcome is :judged(judgement, _) and judgement.marks() < marks_per_step)
  )
}

// Whether the student's own mistakes leave the step with no result.
fn Marker.is_stuck_at(self, step: Step) -> Bool {
  not @is_spotless() and @dead_ends.is_stuck_at(step.formula, @carryovers, @ledger, @ties)
}

// An unreadable answer counts as a blank.
fn Marker.outcome_of_blank(self, step: Step, entry: Entry) -> Outcome {
  if step.formula.inputs.any(input => @outcomes[input] is :excused_blank) or @is_stuck_at(step) {
    return :excused_blank
  }

  if entry is :unreadable(reason) { :unreadable(reason) } else { :blank }
}

// The plainest form of an earlier result. A right answer goes on unrounded, unless the student
// retypes it, and any other goes on as it was written.
fn Marker.own_form(self, at: Size, retypes: Bool) -> Working? {
  claim result?.result == fairness.carried_value(@steps, @outcomes, at, retypes)
  claim if result is some(form) {
    form.result.doubt is none
      and if retypes { form.substitutions.size > 0 } else { form.is_free(@ledger.paid) }
  }

  some(:judged(judgement, _)) = @outcomes.get(at) else return none
  if judgement.marks() == marks_per_step and not retypes {
    return Working {
      result: judgement.expected.pinned_at(judgement.expected.value),
      substitutions: judgement.carried,
    }
  }

  (step, number) = (@steps[at], judgement.answer.number)
  Working {
    result: step.quantity_for(number),
    substitutions: judgement.carried + judgement.early + [Substitution.written(step.name, number)],
  }
}

// The working from the plainest form of each input. The search for others is bounded, so these
// are tried apart from it.
fn Marker.own_working(self, step: Step, retypes: Bool) -> Working? {
  proved require @steps.get(@outcomes.size) == step
  claim result?.result == fairness.own_result(@steps, @outcomes, retypes, @ties)
  claim if result is some(own) { own.result.doubt is none }
  claim if result is some(own) and not retypes { own.is_free(@ledger.paid) }
  claim if result is some(own) and retypes and step.formula.inputs.size > 0 {
    own.substitutions.size > 0
  }

  inputs = step.formula.inputs.filter_map(at => @own_form(at, retypes))
  if inputs.size != step.formula.inputs.size { return none }
  working.worked_straight(step.formula, inputs, @ties)
}

spec fn Marker.has_paid_only_for_mistakes(self) -> Bool {
  @outcomes.any(fairness.is_mistake) or @ledger.paid.is_empty()
}

spec fn Marker.is_ready_for(self, step: Step) -> Bool {
  @steps.get(@outcomes.size) == step and @has_paid_only_for_mistakes()
}

// Lists the ways in which the student may have worked a step, with the likeliest first. It adds
// the key and their own workings to those that the searches found.
fn Marker.workings(
  self,
  step: Step,
  take searched: List<Working>,
  repeated: [Working],
) -> List<Working> {
  proved require @is_ready_for(step)
  claim result.has(Working { result: step.key })

  // The workings from the student's own values are among them.
  claim if not @is_spotless()
      and fairness.own_result(@steps, @outcomes, false, @ties) is some(own) {
    own.doubt is none
      and any working in result { working.result == own and working.is_free(@ledger.paid) }
  }

  claim if step.formula.inputs.size > 0
      and fairness.own_result(@steps, @outcomes, true, @ties) is some(own)
      and not fairness.agrees_with_own_result(own, @steps, @outcomes, @ties) {
    own.doubt is none and any working in result { working.result == own }
  }

  claim if @is_spotless() {
    every working in result {
      if working.is_free(@ledger.paid) { working.result == step.key }
    }
  }

  key: List<Working> = [Working { result: step.key }]
  plain = @own_working(step, retypes: false)
  var found = searched
  if plain is some(own) { found.push(own) }
  if @own_working(step, retypes: true) is some(retyped)
      and (plain.map(own => retyped.changes(own.result)) else true) {
    found.push(retyped)
  }

  // A retyped answer isn't free before any mistake, so the filter below keeps it.
  spec retyping = @own_working(step, retypes: true)
  prove if retyping is some(form) and @is_spotless() and step.formula.inputs.size > 0 {
    not @ledger.paid.has(form.substitutions[0]) and not form.is_free(@ledger.paid)
  }

  // Until a mistake has been made, a working that costs nothing can only be the key's.
  if @is_spotless() {
    key + found.filter(working => not working.is_free(@ledger.paid))
  } else {
    found + key + repeated
  }
}

// Each step has more traces than the last, so those that no later step needs are let go.
fn Marker.drop_spent_traces(edit self, at: Size) {
  (step, later) = (@steps[at], @steps[at + 1..])
  for input in step.formula.inputs {
    if not later.any(other => other.formula.inputs.has(input)) {
      @carryovers[input].traces = Traces()
    }
  }
}

data MarkedStep { outcome: Outcome, carryover: Carryover }

fn Marker.mark(edit self, step: Step, entry: Entry) -> MarkedStep {
  proved require @is_ready_for(step)
  claim if not fairness.is_mistake(result.outcome) { identical(@ledger.paid, old @ledger.paid) }
  claim @outcomes == old @outcomes and @steps == old @steps and @ties == old @ties
  claim is_paid_for(step, result.outcome, @ledger.paid)
  claim fairness.judges_what_is_written(entry, result.outcome, @ties)
  claim fairness.follows_key(step, @outcomes, entry, result.outcome, @ties)
  claim fairness.excuses_blanks(step, @outcomes, entry, result.outcome)
  claim fairness.credits_figures(step, entry, result.outcome)
  claim fairness.credits_value(@steps, @outcomes, entry, result.outcome, @ties)
  claim fairness.names_only_changes(result.outcome)
  claim fairness.spares_rounding(@steps, @outcomes, entry, result.outcome, @ties)
  claim fairness.charges_once(@steps, @outcomes, result.outcome)
  claim fairness.follows_own_results(@steps, @outcomes, entry, result.outcome, @ties)
  claim fairness.spares_retyping(@steps, @outcomes, entry, result.outcome, @ties)

  // An answer that loses a mark is paid for, and what's paid for is never charged.
  claim @ledger.paid.has_all(old @ledger.paid)
  claim if result.outcome is :judged(judgement, _) {
    (judgement.marks() == marks_per_step
        or @ledger.paid.has(Substitution.written(step.name, judgement.answer.number)))
      and every rounding in judgement.early { not (old @ledger.paid).has(rounding) }
  }

  habits = readings.habits(step.formula, @steps, @outcomes, @carryovers, @ledger)
  Found { workings: searched, repeated, traces: traced, suspected } =
    search.run(step.formula, @carryovers, habits, @ledger, @ties)
  workings = @workings(step, searched, repeated)
  likeliest = workings.first_where(working => working.is_free(@ledger.paid))
    else panic("the key's working is free")

  :number(answer) = entry else return MarkedStep {
    outcome: @outcome_of_blank(step, entry),
    carryover: carrying.after_blank(workings, traced, suspected, @ledger),
  }

  prove Working { result: step.key }.is_free(@ledger.paid)
  var trial = judging.try_all(answer, workings, likeliest.result, @ledger.paid, @ties)
  prove trial.judgement.answer == answer
    and trial.judgement.verdict == verdict.judge_written(answer, trial.judgement.expected, @ties)
  prove every mistake in trial.judgement.carried { @ledger.paid.has(mistake) }
  spec had_right_value = trial.judgement.has_right_value()
  is_unworkable = not trial.judgement.has_right_value() and @is_stuck_at(step)
  if not is_unworkable and judging.needs_second_look(trial, @ledger.paid, @ties) {
    trial = judging.look_again(trial, @ledger.paid, @ties)
  }

  prove if had_right_value { trial.judgement.has_right_value() }
  prove trial.judgement.answer == answer and trial.judgements.has(trial.judgement)
  prove every rounding in trial.judgement.early { not @ledger.paid.has(rounding) }
  @ledger.pay_for(step.name, trial, suspected, @ties)
  carryover = carrying.after_answer(step.name, trial, traced, suspected, @ledger, @ties)
  if is_unworkable { return MarkedStep { outcome: :unworkable, carryover } }
  judgement = judging.with_real_roundings(trial.judgement, @steps, @outcomes)
  MarkedStep { outcome: :judged(judgement, likeliest.result), carryover }
}

fn Marker.mark_next(edit self, entry: Entry) {
  require @outcomes.size < @steps.size
  proved require @has_paid_only_for_mistakes()
  claim @has_paid_only_for_mistakes()
  claim @steps == old @steps and @ties == old @ties
  claim @outcomes.size == (old @outcomes).size + 1
    and @outcomes[..@outcomes.size - 1] == old @outcomes
  claim fairness.is_fair(@steps, old @outcomes, entry, @outcomes[@outcomes.size - 1], @ties)

  steps = @steps
  at = @outcomes.size
  MarkedStep { outcome, carryover } = @mark(steps[at], entry)
  @dead_ends.follow(steps[at], outcome, @carryovers, @ties)
  @outcomes.push(outcome)
  @carryovers.push(carryover)
  @drop_spent_traces(at)

  // A reading is only a step if it was badly recorded.
  if steps[at].is_reading and not @is_spotless() and @outcomes[at] is :judged(judgement, _) {
    readings.allow_for(steps[at], judgement, edit @carryovers[at], edit @ledger, @ties)
  }
}

pub fn mark_steps(
  steps: [Step],
  entries: [Entry],
  ties: Ties,
  unconverted: Set<Substitution> = Set(),
) -> List<Outcome> {
  require entries.size == steps.size
  claim result.size == steps.size
  claim every at, entry in entries {
    fairness.is_fair(steps, result[..at], entry, result[at], ties)
  }

  var marker = Marker { steps, ties, ledger: Ledger(unconverted) }
  for index, entry in entries {
    invariant marker.outcomes.size == index and marker.steps == steps and marker.ties == ties
    invariant every at in 0..index {
      fairness.is_fair(steps, marker.outcomes[..at], entries[at], marker.outcomes[at], ties)
    }

    marker.mark_next(entry)
  }

  marker.outcomes
}
