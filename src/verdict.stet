// Compares one written answer with one expected result. Its value and its figures are judged apart,
// so that a mistake in one isn't counted against the other.
part proofs/verdict

import ./number { Number, Ties }
import ./quantity { Quantity, display_figures }
import ./written { Written }

// An exact result that's too long for a calculator's display may be rounded to this many figures.
pub const fewest_figures_when_exact = 3

// How a value is wrong, as far as that can be told.
pub type Slip =
  | sign
  | power_of_ten(Int)  // how many places too large it is
  | last_digit         // it was rounded the wrong way
  | other

pub type FigureFault = false_precision | lost_zeros | too_few_figures

pub data Verdict { slip: Slip? = none, fault: FigureFault? = none }

// Whether `answer` is the unrounded result, rounded wherever the answer stops, or else rounds to
// `target`, which is the result as it should be reported.
spec fn is_right_in_value(answer: Number, expected: Quantity, target: Number, ties: Ties) -> Bool {
  answer.is_rounded_from(expected.value, ties)
    or (expected.precision != :exact and target.is_rounded_from(answer, ties))
}

// Whether `answer` isn't zero, and is `value` rounded at the place where the answer stops.
pub spec fn is_rounding_at_end(answer: Number, value: Number, ties: Ties) -> Bool {
  not answer.is_zero() and value.rounded_at(answer.place, ties).has_value_of(answer)
}

// Whether `answer` is `value`, rounded at some place that leaves at least one of its figures.
fn is_rounding_of(answer: Number, value: Number, ties: Ties) -> Bool {
  claim if result { answer.is_rounded_from(value, ties) }

  rounded = value.rounded_at(min(answer.place, value.first_place()), ties)
  prove if answer.has_value_of(rounded) { answer.is_rounded_from(value, ties) } by {
    number.coarser_rounding(value, rounded, answer, ties)
  }

  rounded.equals(answer)
}

// Whether `answer` is right in all the significant digits. Any that follow them can't make it
// wrong.
fn rounds_to_result(answer: Number, expected: Quantity, ties: Ties) -> Bool {
  claim if answer == expected.rounded(ties) { result }
  claim if result {
    is_right_in_value(answer, expected, expected.rounded(ties), ties)
  }

  rounded = expected.precision.round(answer, ties)
  target = expected.rounded(ties)
  prove if rounded.has_value_of(target) { is_right_in_value(answer, expected, target, ties) } by {
    rounding_alike(answer, rounded, expected, target, ties)
  }

  rounded.equals(target)
}

pub fn has_right_value(answer: Number, expected: Quantity, ties: Ties) -> Bool {
  claim if result
      and answer.place == expected.rounded(ties).place
      and expected.precision != :exact {
    answer == expected.rounded(ties)
  }

  proof answer.digits.equals_by_value(expected.rounded(ties).digits)
  rounds_to_result(answer, expected, ties) or is_rounding_of(answer, expected.value, ties)
}

// Judges where a number stops, against the place that's `due`. A zero that's known to the tens or
// coarser has no better way to be written than a bare 0, in the teacher's unit or the student's.
// Converting moved the student's ones to the place `shift`, so that 0 mg is read as 0.000 g.
fn fault_in_place(given: Number, due: Int, shift: Int) -> FigureFault? {
  if given.place == due { return none }
  if given.place > due { return :too_few_figures }
  is_bare_zero = given.is_zero() and (given.place == 0 or given.place == shift)
  if is_bare_zero { none } else { :false_precision }
}

// Judges the figures of an answer whose value is right.
pub fn fault_in_right_value(
  answer: Number,
  expected: Quantity,
  ties: Ties,
  shift: Int = 0,
) -> FigureFault? {
  target = expected.rounded(ties)
  if expected.precision == :exact {
    is_long = target.figures() > display_figures or expected.may_be_long()
    may_be_rounded = is_long and answer.figures() >= fewest_figures_when_exact
    return if answer.equals(target) or may_be_rounded { none } else { :too_few_figures }
  }

  fault = fault_in_place(answer, target.place, shift)
  if fault == :too_few_figures and answer.equals(target) { :lost_zeros } else { fault }
}

// A wrong value has the right figures if it follows the rule for the step's last operation.
fn fault_in_wrong_value(answer: Number, expected: Quantity) -> FigureFault? {
  claim (result is none) == expected.precision.is_kept_by(answer)

  if expected.precision is :figures(due) {
    proof number.digit_count_is_unique(answer.digits.value(), answer.figures(), due)
  }

  excess = match expected.precision {
    :exact => 0
    :figures(figures) => answer.figures() - figures
    :place(place) => place - answer.place
  }

  if excess > 0 { :false_precision } else if excess < 0 { :too_few_figures } else { none }
}

// Judges the figures of an answer that would be right in value as `meant`. That may only be chance,
// so it's enough if they're right either as it's written or as it was meant.
fn fault_in_slip(answer: Number, meant: Number, expected: Quantity, ties: Ties) -> FigureFault? {
  claim if expected.precision.is_kept_by(answer) { result is none }

  if fault_in_wrong_value(answer, expected) is none { return none }
  fault_in_right_value(meant, expected, ties)
}

// How many places too large the answer is, going by its first digit.
pub fn places_off(answer: Number, expected: Quantity, ties: Ties) -> Int {
  answer.first_place() - expected.rounded(ties).first_place()
}

// `judge` only takes a rounding that leaves one of the result's figures, so it gives nothing for
// 0.01 in place of 0.0086. This says whether such a rounding is all that's wrong with an answer.
pub fn is_rounded_too_far(answer: Number, expected: Quantity, ties: Ties) -> Bool {
  claim result
    == (is_rounding_at_end(answer, expected.value, ties)
      and not expected.precision.is_kept_by(answer))

  not answer.is_zero()
    and fault_in_wrong_value(answer, expected) is not none
    and expected.value.rounded_at(answer.place, ties).equals(answer)
}

// `shift` is the power of ten that converted the answer to the teacher's unit.
pub fn judge(answer: Number, expected: Quantity, ties: Ties, shift: Int = 0) -> Verdict {
  // Unless the result is exact, an answer with a digit too many or too few never passes,
  // apart from a bare 0.
  claim if expected.precision != :exact and result == Verdict {} {
    place = expected.rounded(ties).place
    answer.place == place
      or (answer.is_zero()
        and (answer.place == 0 or answer.place == shift)
        and place > answer.place)
  }

  // The key's own answer passes, and no other that stops at the same place does.
  claim if answer == expected.rounded(ties) { result == Verdict {} }
  claim if result.slip is none
      and answer.place == expected.rounded(ties).place
      and expected.precision != :exact {
    answer == expected.rounded(ties)
  }

  // A wrong value always loses its mark.
  claim if result.slip is none {
    is_right_in_value(answer, expected, expected.rounded(ties), ties)
  }

  // It doesn't lose the other as well, if it has the figures or the place that's due.
  claim if result.slip is not none and expected.precision.is_kept_by(answer) {
    result.fault is none
  }

  // An exact result has to be given exactly, unless it's too long for a calculator, or is built on
  // a wrong value that may have been.
  claim if expected.precision == :exact and result == Verdict {} {
    answer.has_value_of(expected.rounded(ties))
      or (expected.rounded(ties).figures() > 10 and answer.figures() >= 3)
      or (expected.doubt is some(doubt) and doubt.may_be_long and answer.figures() >= 3)
  }

  // Beside a right value, false precision and lost zeros are only named when they're there.
  claim if result == Verdict { fault: :false_precision } {
    answer.place < expected.rounded(ties).place
  }

  claim if result == Verdict { fault: :lost_zeros } {
    answer.place > expected.rounded(ties).place and answer.has_value_of(expected.rounded(ties))
  }

  if has_right_value(answer, expected, ties) {
    return Verdict { fault: fault_in_right_value(answer, expected, ties, shift) }
  }

  if has_right_value(answer.negated(), expected, ties) {
    return Verdict { slip: :sign, fault: fault_in_slip(answer, answer.negated(), expected, ties) }
  }

  // A misplaced point moves the last digit too.
  places = places_off(answer, expected, ties)
  restored = answer.shifted(-places)
  if not answer.is_zero() and rounds_to_result(restored, expected, ties) {
    return Verdict {
      slip: :power_of_ten(places),
      fault: fault_in_slip(answer, restored, expected, ties),
    }
  }

  is_neighbor = answer.place == expected.rounded(ties).place
    and expected.precision != :exact
    and answer.minus(expected.value).abs().is_below(Number(1, answer.place))
  Verdict {
    slip: if is_neighbor { :last_digit } else { :other },
    fault: fault_in_wrong_value(answer, expected),
  }
}

pub fn judge_written(answer: Written, expected: Quantity, ties: Ties) -> Verdict {
  // Any other number is judged alike, whether or not it was converted.
  claim if answer.shift == 0 or not answer.number.is_zero() or answer.number.place != answer.shift {
    result == judge(answer.number, expected, ties)
  }

  // A bare 0 is only ever let off a digit too many.
  claim result == judge(answer.number, expected, ties)
    or (result == Verdict {}
      and judge(answer.number, expected, ties) == Verdict { fault: :false_precision })

  judge(answer.number, expected, ties, answer.shift)
}

// A reading may have any value, but has to stop at the `place` that its instrument reads to.
pub fn fault_in_reading(found: Written, place: Int) -> FigureFault? {
  fault_in_place(found.number, place, found.shift)
}
