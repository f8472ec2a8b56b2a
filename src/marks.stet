// What a step's answer earns: a mark for its value, and a mark for its figures. A reading only
// earns the second.
import ./quantity { Quantity }
import ./verdict { FigureFault, Verdict }
import ./working { Substitution }
import ./written { Unreadable, Written }

pub const marks_per_step = 2
pub const marks_per_reading = 1

// How an answer fares against one way of working its step.
pub data Judgement {
  answer: Written,
  expected: Quantity,
  verdict: Verdict,
  carried: List<Substitution>,  // the earlier mistakes that `expected` is built on
  early: List<Substitution>,    // the early roundings that it needs, which haven't cost a mark yet
}

pub type Outcome =
  | blank
  | unreadable(Unreadable)
  | unworkable  // an earlier mistake leaves the step with no result, as by dividing by zero
  | excused_blank  // no number is given at such a step, or at one that uses an excused blank
  | lacking(List<Text>)  // a number can't be judged without these values of the student's own
  | impossible  // the student's own values leave their key with no result
  | judged(judgement: Judgement, unrounded: Quantity)  // the result if nothing is rounded early
  | recorded(reading: Written, place: Int, fault: FigureFault?)  // `place` is the instrument's

pub fn Judgement.has_right_value(self) -> Bool { @verdict.slip is none }

pub fn Judgement.marks(self) -> Int {
  claim 0 <= result <= marks_per_step
  claim (result == marks_per_step) == (@verdict == Verdict {} and @early.is_empty())

  // It takes two separate mistakes to lose both marks.
  claim if @verdict.slip is none or (@verdict.fault is none and @early.is_empty()) { result >= 1 }

  value_mark = if @has_right_value() { 1 } else { 0 }
  figures_mark = if @verdict.fault is none and @early.is_empty() { 1 } else { 0 }
  value_mark + figures_mark
}

pub fn Outcome.marks(self) -> Int {
  match self {
    :blank | :unreadable(_) => 0
    // The earlier mistake has already cost its mark.
    :unworkable | :excused_blank => marks_per_step
    // There's no key to mark against.
    :lacking(_) | :impossible => marks_per_step
    :judged(judgement, _) => judgement.marks()
    :recorded(_, _, fault) => if fault is none { marks_per_reading } else { 0 }
  }
}

// Whether the teacher should look at the paper, since the marks may not be what it deserves.
pub fn Outcome.needs_checking(self) -> Bool {
  self is :unreadable(_) | :unworkable | :excused_blank | :lacking(_) | :impossible
}

// Among judgements that give the same marks, the simplest account of the answer has the lowest
// rank. Those that find it wrong all rank alike, so that the likeliest working is the one that's
// quoted.
fn Judgement.rank(self) -> (Int, Int, Int, Int) {
  if not @has_right_value() { return (3, 0, 0, 0) }
  kind = if @early.is_empty() { 0 } else if @verdict.fault is none { 1 } else { 2 }
  (kind, working.guesses(@early), @early.size, @carried.size)
}

// Whether the answer is said to have too few figures, though it has as many as are due. 1.0 is
// 0.993 rounded too far, but has the two figures of 0.99.
fn Judgement.miscounts_figures(self) -> Bool {
  @verdict == Verdict { fault: :too_few_figures }
    and @expected.precision is :figures(due)
    and @answer.number.figures() == due
}

// Whether its comment says what to write.
pub fn Judgement.advises_on_figures(self) -> Bool {
  @has_right_value() and @verdict.fault is not none and @early.is_empty()
}

// Whether that comes from the student's wrong values, as they were written.
pub fn Judgement.advises_literally(self) -> Bool {
  @advises_on_figures() and @expected.doubt?.literal_value == @expected.value
}

// Whether the student would make more sense of this than of a simpler account for the same marks.
fn Judgement.is_clearer_than(self, simplest: Judgement) -> Bool {
  if simplest.miscounts_figures() and @verdict == Verdict {} { return true }
  @advises_literally()
    and not simplest.advises_literally()
    and not @expected.rounded(:up).equals(simplest.expected.rounded(:up))
}

// The student gets the benefit of the doubt about how they worked.
pub fn kindest(judgements: [Judgement]) -> Judgement {
  require judgements.size > 0
  claim judgements.has(result)
  claim every judgement in judgements { judgement.marks() <= result.marks() }
  claim if judgements.any(judgement => judgement.has_right_value()) { result.has_right_value() }

  most = judgements.map(judgement => judgement.marks()).max() else panic("the list isn't empty")
  best = judgements.filter(judgement => judgement.marks() == most)
  simplest = best.min_by(judgement => judgement.rank()) else panic("one of them has the most marks")
  best
      .filter(judgement => judgement.is_clearer_than(simplest))
      .min_by(judgement => judgement.rank())
    else simplest
}
