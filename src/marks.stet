// What a step's answer earns: a mark for its value, and a mark for its figures.
import ./quantity { Quantity }
import ./verdict { Verdict }
import ./written { Unreadable, Written }

pub const marks_per_step = 2

pub data Judgement { answer: Written, expected: Quantity, verdict: Verdict }

pub type Outcome = blank | unreadable(Unreadable) | judged(Judgement)

pub fn Judgement.marks(self) -> Int {
  value_mark = if @verdict.slip is none { 1 } else { 0 }
  figures_mark = if @verdict.fault is none { 1 } else { 0 }
  value_mark + figures_mark
}

pub fn Outcome.marks(self) -> Int {
  match self {
    :blank | :unreadable(_) => 0
    :judged(judgement) => judgement.marks()
  }
}

// Whether the teacher should look at the paper, since the marks may not be what it deserves.
pub fn Outcome.needs_checking(self) -> Bool { self is :unreadable(_) }
