// Judges an answer against each way in which its step may have been worked, and chooses the
// judgement that stands. `paid` has the mistakes that have already cost their mark.
import ./advice
import ./calculator
import ./marks { Judgement, Outcome, marks_per_step }
import ./number { Number, Ties }
import ./problem { Step }
import ./quantity { Quantity }
import ./verdict { Verdict }
import ./working { Substitution, Working }
import ./written { Written }

// All that was tried in marking a step. `judgement` is the one that stands.
pub data Trial { workings: List<Working>, judgements: List<Judgement>, judgement: Judgement }

// Settles any doubt about a result in the student's favor. If no value that it may have makes the
// answer right, one may still show that only its sign or its power of ten is wrong.
fn best_fit(expected: Quantity, answer: Number, ties: Ties) -> Quantity {
  doubt = expected.doubt else return expected

  // The two ends may begin at different places, as 9.9 and 10.1 do.
  restored = [expected.value, doubt.span.low, doubt.span.high].map(
    value => answer.shifted(-verdict.places_off(answer, expected.pinned_at(value), ties))
  )
  for meant in Set.of([answer, answer.negated()] + restored) {
    closest = expected.closest_to(meant, ties)
    if not verdict.has_right_value(meant, closest, ties) { continue }

    // A misplaced point is told by the value that has just the answer's digits.
    return if meant.place == answer.place {
      advice.for_right_value(meant, closest, ties)
    } else {
      closest
    }
  }

  expected
}

// The result, with any doubt settled in the student's favor, if the answer is that rounded too far.
fn rounded_too_far(expected: Quantity, answer: Number, ties: Ties) -> Quantity? {
  claim if result is some(closest) { verdict.is_rounding_at_end(answer, closest.value, ties) }
  claim if expected.doubt is none
      and verdict.is_rounding_at_end(answer, expected.value, ties)
      and not expected.precision.is_kept_by(answer) {
    result is not none
  }

  quoted = advice.for_rounding_too_far(answer, expected.closest_to(answer, ties), ties)
  if verdict.is_rounded_too_far(answer, quoted, ties) { quoted } else { none }
}

// Returns none if the working doesn't give the answer's value. The answer narrows any doubt in it.
pub fn fitted(found: Working, answer: Number, ties: Ties) -> Working? {
  closest = best_fit(found.result, answer, ties)
  result = if verdict.has_right_value(answer, closest, ties) {
    closest
  } else {
    try rounded_too_far(found.result, answer, ties)
  }

  Working { ..found, result }
}

pub fn against(
  answer: Written,
  working: Working,
  paid: Set<Substitution>,
  ties: Ties,
) -> Judgement {
  // What has cost a mark once is never charged as early rounding.
  claim every rounding in result.early { not paid.has(rounding) }
  claim every mistake in result.carried { paid.has(mistake) }
  claim working.is_free(paid) == result.early.is_empty()
  claim result.answer == answer
    and result.verdict == verdict.judge_written(answer, result.expected, ties)
  claim if working.result.doubt is none { result.expected == working.result }

  expected = best_fit(working.result, answer.number, ties)
  Judgement {
    answer,
    expected,
    verdict: verdict.judge_written(answer, expected, ties),
    carried: working.among(paid),
    early: working.unpaid(paid),
  }
}

// The student gets the benefit of the doubt about how they worked.
fn kindest(judgements: [Judgement]) -> Judgement {
  require judgements.size > 0
  claim judgements.has(result)
  claim every judgement in judgements { judgement.marks() <= result.marks() }
  claim if judgements.any(judgement => judgement.has_right_value()) { result.has_right_value() }

  most = judgements.map(judgement => judgement.marks()).max() else panic("the list isn't empty")
  advice.clearest(judgements.filter(judgement => judgement.marks() == most))
}

// Whether the answer is just what a working gives, in its value and its figures.
spec fn is_right_by(answer: Written, result: Quantity, ties: Ties) -> Bool {
  result.doubt is none and verdict.judge_written(answer, result, ties) == Verdict {}
}

// `unrounded` is the likeliest result, which a comment on early rounding starts from.
pub fn try_all(
  answer: Written,
  take workings: List<Working>,
  unrounded: Quantity,
  paid: Set<Substitution>,
  ties: Ties,
) -> Trial {
  // An answer that's right by the student's own values gets full marks.
  claim every working in old workings {
    if working.is_free(paid) and is_right_by(answer, working.result, ties) {
      result.judgement.marks() == marks_per_step
    }
  }

  // One that has their figures gets at least one.
  claim every working in old workings {
    if working.is_free(paid)
        and working.result.doubt is none
        and working.result.precision.is_kept_by(answer.number) {
      result.judgement.marks() >= 1
    }
  }

  // One that has the value of any working isn't called wrong, unless its rounding changes nothing.
  claim every working in old workings {
    if working.result.doubt is none
        and (working.is_free(paid) or working.changes(unrounded))
        and verdict.judge_written(answer, working.result, ties).slip is none {
      result.judgement.has_right_value()
    }
  }

  // Early rounding is only put forward if it gives the student's value, in place of another.
  claim result.judgement.early.is_empty()
    or (result.judgement.has_right_value()
      and not unrounded.value.has_value_of(result.judgement.expected.value))
  claim every rounding in result.judgement.early { not paid.has(rounding) }

  // The judgement that stands is one of those that were made.
  claim result.judgements.has(result.judgement) and result.workings == old workings
  claim any working in old workings { result.judgement == against(answer, working, paid, ties) }

  judgements = workings
    .map(working => against(answer, working, paid, ties))
    .filter(
      judgement => judgement.early.is_empty()
        or (judgement.has_right_value()
          and not calculator.agree(unrounded.value, judgement.expected.value))
    )

  Trial { judgement: kindest(judgements), workings, judgements }
}

pub fn needs_second_look(trial: Trial, paid: Set<Substitution>, ties: Ties) -> Bool {
  claim if trial.judgement.marks() == 0 { result }
  claim if result { trial.judgement.marks() <= 1 }

  trial.judgement.marks() == 0
    or advice.misses_literal_result(trial.judgement, trial.workings, paid, ties)
}

// An answer keeps one mark if it's only a result that was rounded too far.
pub fn look_again(take trial: Trial, paid: Set<Substitution>, ties: Ties) -> Trial {
  spec before = (old trial).judgement
  spec after = result.judgement
  claim (after == before and result.judgements == (old trial).judgements)
    or (result.judgements.has(after)
      and after.answer == before.answer
      and after.verdict == Verdict { fault: :too_few_figures }
      and verdict.is_rounding_at_end(after.answer.number, after.expected.value, ties)
      and after.early.is_empty()
      and every mistake in after.carried { paid.has(mistake) })
  claim every working in (old trial).workings {
    if working.is_free(paid)
        and working.result.doubt is none
        and verdict.is_rounding_at_end(before.answer.number, working.result.value, ties)
        and not working.result.precision.is_kept_by(before.answer.number) {
      after.marks() == 1
    }
  }

  answer = trial.judgement.answer
  rough = trial.workings.filter_map(working => {
    if not working.is_free(paid) { return none }
    Judgement {
      answer,
      expected: try rounded_too_far(working.result, answer.number, ties),
      verdict: Verdict { fault: :too_few_figures },
      carried: working.substitutions,
      early: [],
    }
  })

  if rough.is_empty() { return trial }
  Trial { ..trial, judgement: kindest(rough), judgements: rough + trial.judgements }
}

// Whether it's an earlier answer that had nothing to round off.
fn is_whole_result(rounding: Substitution, steps: [Step], earlier: [Outcome]) -> Bool {
  at = steps.find_where(step => step.name == rounding.name) else return false
  some(:judged(past, _)) = earlier.get(at) else return false
  rounding.is_written and past.expected.doubt is none and past.expected.value.equals(rounding.value)
}

// Such an answer may have been retyped along with a real rounding, but it mustn't share the blame.
pub fn with_real_roundings(
  take judgement: Judgement,
  steps: [Step],
  earlier: [Outcome],
) -> Judgement {
  claim result == Judgement { ..old judgement, early: result.early }
  claim result.marks() == (old judgement).marks()
  claim result.early.is_empty() == (old judgement).early.is_empty()
  claim every rounding in result.early { (old judgement).early.has(rounding) }

  real = judgement.early.filter(rounding => not is_whole_result(rounding, steps, earlier))
  if real.is_empty() { judgement } else { Judgement { ..judgement, early: real } }
}
