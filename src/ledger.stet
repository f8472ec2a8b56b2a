// Records which of a student's mistakes have been paid for, so that none costs a second mark.
import ./judging { Trial }
import ./marks { Judgement, marks_per_step }
import ./number { Ties }
import ./working { Substitution, Working }

pub type Ledger {
  // mistakes that have cost their mark, and are free from now on
  pub readonly paid: Set<Substitution> = Set(),
  // those of them that take a reading with too many digits to its instrument's place
  pub readonly rounded_off: Set<Substitution> = Set(),
  // the student's own values as they stand in converted cells, whether or not they're paid for
  pub readonly unconverted: Set<Substitution>,
}

pub fn Ledger.new(take unconverted: Set<Substitution>) -> Ledger { Ledger { unconverted } }

// How many readings a working rounds off.
pub fn Ledger.rounded_off_in(self, working: Working) -> Int {
  working.substitutions.count(substitution => @rounded_off.has(substitution))
}

// The suspected mistakes that would explain why an answer lost a mark. Only the fewest that do so
// are taken, since any others haven't shown.
fn Ledger.hidden_mistakes(
  self,
  faulted: Judgement,
  suspected: [Working],
  ties: Ties,
) -> List<Substitution> {
  accounts = suspected
    .filter(working => not working.is_free(@paid))
    .map(working => judging.against(faulted.answer, working, @paid, ties))
    .filter(
      other => other.has_right_value()
        and (other.verdict.fault is none or not faulted.has_right_value())
    )
  fewest = accounts.map(other => other.early.size).min()
  accounts.filter(other => other.early.size == fewest).flat_map(other => {
    // An unconverted value makes the answer wrong by itself, so a rounding beside it hasn't paid.
    cells = other.early.filter(mistake => @unconverted.has(mistake))
    if cells.is_empty() { other.early } else { cells }
  })
}

// The early roundings that would give the answer's digits, though not its power of ten.
fn Ledger.hidden_by_misplaced_point(self, trial: Trial, ties: Ties) -> List<Substitution> {
  trial.workings.flat_map(working => {
    other = judging.against(trial.judgement.answer, working, @paid, ties)
    if other.verdict.slip is some(:power_of_ten(_)) { other.early } else { [] }
  })
}

// Makes sure that what cost a mark in this step can't cost another.
pub fn Ledger.pay_for(edit self, step: Str, trial: Trial, suspected: [Working], ties: Ties) {
  claim @paid.has_all(old @paid)
  claim if trial.judgement.marks() == marks_per_step { identical(@paid, old @paid) }
  claim if trial.judgements.has(trial.judgement) {
    every rounding in trial.judgement.early { @paid.has(rounding) }
  }

  claim if trial.judgement.marks() < marks_per_step {
    @paid.has(Substitution.written(step, trial.judgement.answer.number))
  }

  judgement = trial.judgement
  if judgement.marks() == marks_per_step { return }
  @paid.extend(@hidden_mistakes(judgement, suspected, ties))
  @paid.add(Substitution.written(step, judgement.answer.number))

  // If other roundings explain the answer as well, we can't tell which was made, so all are paid
  // for.
  for other in trial.judgements {
    if other.verdict.fault is none or not judgement.early.is_empty() { @paid.extend(other.early) }
  }

  // A misplaced point hides an early rounding. If the two cost both marks, both have been paid for.
  if judgement.marks() == 0 { @paid.extend(@hidden_by_misplaced_point(trial, ties)) }
}

// Makes a mistake free, because it follows from one that has been paid for.
pub fn Ledger.allow(edit self, take mistake: Substitution) { @paid.add(mistake) }

pub fn Ledger.allow_rounding_off(edit self, reading: Substitution) {
  @allow(reading)
  @rounded_off.add(reading)
}
