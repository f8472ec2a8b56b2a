// Decides which result a comment quotes, where several would give an answer the same marks.
//
// It should be the one that the student's calculator showed. After a wrong value, that's taken to
// be the literal result, which the value gives just as it was written, so long as that leads to the
// answer. Otherwise it's the closest result that the unseen digits allow, by the simplest account.
// The rule is applied first to the values that one working may have, and then among the workings.
import ./marks { Judgement }
import ./number { Number, Ties }
import ./quantity { Quantity }
import ./verdict { Verdict }
import ./working { Substitution, Working }

fn literal_or_closest(take closest: Quantity, leads_to_answer: fn(Quantity) -> Bool) -> Quantity {
  if closest.taken_literally() is some(literal) and leads_to_answer(literal) { return literal }
  closest
}

// The result to quote for an answer that has the value of `closest`. If the answer has all the
// digits that are due, they show that the calculator held that one.
pub fn for_right_value(answer: Number, take closest: Quantity, ties: Ties) -> Quantity {
  is_rough = verdict.fault_in_right_value(answer, closest, ties) is not none
    or (closest.precision == :exact and closest.may_be_long() and not closest.value.equals(answer))
  if not is_rough { return closest }
  literal_or_closest(closest, literal => verdict.has_right_value(answer, literal, ties))
}

// The result to quote for an answer that may have been rounded too far.
pub fn for_rounding_too_far(answer: Number, take closest: Quantity, ties: Ties) -> Quantity {
  literal_or_closest(closest, literal => verdict.is_rounded_too_far(answer, literal, ties))
}

// Judgements are compared by these fields in turn, and the one with the lowest rank is simplest.
data Rank {
  has_wrong_value: Bool = false,
  needs_early_rounding: Bool = false,
  has_fault_beside_rounding: Bool = false,
  guessed_roundings: Int = 0,
  early_roundings: Int = 0,
  carried_mistakes: Int = 0,
}

Rank is Ordered

// Those that find the value wrong all rank alike, so that the likeliest working is quoted.
fn rank(judgement: Judgement) -> Rank {
  if not judgement.has_right_value() { return Rank { has_wrong_value: true } }
  Rank {
    needs_early_rounding: not judgement.early.is_empty(),
    has_fault_beside_rounding: not judgement.early.is_empty()
      and judgement.verdict.fault is not none,
    guessed_roundings: working.guesses(judgement.early),
    early_roundings: judgement.early.size,
    carried_mistakes: judgement.carried.size,
  }
}

// Whether the answer is said to have too few figures, though it has as many as are due. 1.0 is
// 0.993 rounded too far, but has the two figures of 0.99.
fn miscounts_figures(judgement: Judgement) -> Bool {
  judgement.verdict == Verdict { fault: :too_few_figures }
    and judgement.expected.precision is :figures(due)
    and judgement.answer.number.figures() == due
}

// Whether the comment says what to write.
pub fn is_given(judgement: Judgement) -> Bool {
  judgement.has_right_value() and judgement.verdict.fault is not none and judgement.early.is_empty()
}

fn is_literal(judgement: Judgement) -> Bool {
  is_given(judgement) and judgement.expected.doubt?.literal_value == judgement.expected.value
}

// Whether the student would make more sense of `other` than of the simplest account.
fn is_clearer(other: Judgement, simplest: Judgement) -> Bool {
  if miscounts_figures(simplest) and other.verdict == Verdict {} { return true }
  is_literal(other)
    and not is_literal(simplest)
    and not other.expected.rounded(:up).equals(simplest.expected.rounded(:up))
}

// The judgement to quote, of some that give the same marks.
pub fn clearest(judgements: [Judgement]) -> Judgement {
  require judgements.size > 0
  claim judgements.has(result)
  claim if judgements.any(judgement => judgement.has_right_value()) { result.has_right_value() }

  simplest = judgements.min_by(rank) else panic("the list isn't empty")
  judgements.filter(other => is_clearer(other, simplest)).min_by(rank) else simplest
}

// Whether a literal result leads to the answer, but wasn't among the judgements that `chosen` was
// the clearest of. That's so if it was rounded before its first figure, as 0.92 is to 1.
pub fn misses_literal_result(
  chosen: Judgement,
  workings: [Working],
  paid: Set<Substitution>,
  ties: Ties,
) -> Bool {
  if not is_given(chosen) or is_literal(chosen) { return false }
  answer = chosen.answer.number
  workings.any(
    working => working.is_free(paid)
      and working.result.taken_literally() is some(literal)
      and answer.place > literal.value.first_place()
      and verdict.is_rounded_too_far(answer, literal, ties)
  )
}
