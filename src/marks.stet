// What a step's answer earns: a mark for its value, and a mark for its figures. A reading only
// earns the second.
import ./quantity { Quantity }
import ./verdict { FigureFault, Verdict }
import ./working { Substitution }
import ./written { Unreadable, Written }

pub const marks_per_step = 2
pub const marks_per_reading = 1

// How an answer fares against one way of working its step.
pub data Judgement {
  answer: Written,
  expected: Quantity,
  verdict: Verdict,
  carried: List<Substitution>,  // the earlier mistakes that `expected` is built on
  early: List<Substitution>,    // the early roundings that it needs, which haven't cost a mark yet
}

pub type Outcome =
  | blank
  | unreadable(Unreadable)
  | unworkable  // an earlier mistake leaves the step with no result, as by dividing by zero
  | excused_blank  // no number is given at such a step, or at one that uses an excused blank
  | lacking(List<Text>)  // a number can't be judged without these values of the student's own
  | impossible  // the student's own values leave their key with no result
  | judged(judgement: Judgement, unrounded: Quantity)  // the result if nothing is rounded early
  | recorded(reading: Written, place: Int, fault: FigureFault?)  // `place` is the instrument's

pub fn Judgement.has_right_value(self) -> Bool { @verdict.slip is none }

pub fn Judgement.marks(self) -> Int {
  claim 0 <= result <= marks_per_step
  claim (result == marks_per_step) == (@verdict == Verdict {} and @early.is_empty())

  // It takes two separate mistakes to lose both marks.
  claim if @verdict.slip is none or (@verdict.fault is none and @early.is_empty()) { result >= 1 }

  value_mark = if @has_right_value() { 1 } else { 0 }
  figures_mark = if @verdict.fault is none and @early.is_empty() { 1 } else { 0 }
  value_mark + figures_mark
}

pub fn Outcome.marks(self) -> Int {
  match self {
    :blank | :unreadable(_) => 0
    // The earlier mistake has already cost its mark.
    :unworkable | :excused_blank => marks_per_step
    // There's no key to mark against.
    :lacking(_) | :impossible => marks_per_step
    :judged(judgement, _) => judgement.marks()
    :recorded(_, _, fault) => if fault is none { marks_per_reading } else { 0 }
  }
}

// Whether the teacher should look at the paper, since the marks may not be what it deserves.
pub fn Outcome.needs_checking(self) -> Bool {
  self is :unreadable(_) | :unworkable | :excused_blank | :lacking(_) | :impossible
}
