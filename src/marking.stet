// Marks a student's whole paper: their readings, and their steps against the teacher's key or in a
// lab their own.
import ./answers { Answer, Entry, Paper }
import ./fairness
import ./marker
import ./marks { Outcome, marks_per_reading, marks_per_step }
import ./own_key { OwnKey, Standing }
import ./problem { Problem }
import ./verdict

pub data MarkedAnswer { name: Text, answer: Answer, outcome: Outcome, out_of: Int }

pub data MarkedPaper { student: Text, readings: List<MarkedAnswer>, steps: List<MarkedAnswer> }

// All that earns marks, in the order of the reports.
pub fn MarkedPaper.answers(self) -> List<MarkedAnswer> { @readings + @steps }

pub fn MarkedPaper.total(self) -> Int { @answers().sum(answer => answer.outcome.marks()) }

// `keyed` has the outcomes of the steps that the student's key has a result for.
fn outcome_in_lab(standing: Standing, entry: Entry, keyed: [Outcome]) -> Outcome {
  match (standing, entry) {
    (:keyed(at), _) => keyed[at]
    (:impossible, _) => :impossible
    (:lacking(names), :number(_)) => :lacking(names)
    (:lacking(_), :unreadable(reason)) => :unreadable(reason)
    (:lacking(_), :blank) => :blank
  }
}

fn mark_lab_steps(problem: Problem, paper: Paper) -> List<Outcome> {
  key = OwnKey(problem, paper)
  keyed = marker.mark_steps(key.steps, key.entries, problem.ties, key.unconverted)
  List.filled_by(
    paper.answers.size,
    at => outcome_in_lab(key.standings[at], paper.answers[at].entry, keyed),
  )
}

fn reading_outcome(entry: Entry, place: Int) -> Outcome {
  match entry {
    :blank => :blank
    :unreadable(reason) => :unreadable(reason)
    :number(reading) => :recorded(reading, place, verdict.fault_in_reading(reading, place))
  }
}

fn mark_readings(problem: Problem, paper: Paper) -> List<MarkedAnswer> {
  require paper.own_values.size == problem.own_values.size
  claim result.size == problem.own_values.count(own => own.kind == :reading)
  claim every at, own in problem.own_values {
    if own.kind == :reading {
      any marked in result {
        marked.name == own.name
          and fairness.is_fair_reading(own, paper.own_values[at].entry, marked.outcome)
      }
    }
  }

  var readings = List<MarkedAnswer>()
  for at, own in problem.own_values {
    if own.kind != :reading { continue }
    readings.push(MarkedAnswer {
      name: own.name,
      answer: paper.own_values[at],
      outcome: reading_outcome(paper.own_values[at].entry, own.sample.place),
      out_of: marks_per_reading,
    })
  }

  readings
}

pub fn mark(problem: Problem, paper: Paper) -> MarkedPaper {
  require paper.own_values.size == problem.own_values.size
  require paper.answers.size == problem.steps.size
  claim result.student == paper.student and result.steps.size == problem.steps.size
  claim if problem.own_values.is_empty() {
    every at, answer in paper.answers {
      outcomes = result.steps.map(step => step.outcome)
      fairness.is_fair(problem.steps, outcomes[..at], answer.entry, outcomes[at], problem.ties)
    }
  }

  claim if not problem.own_values.is_empty() {
    key = OwnKey(problem, paper)
    keyed = marker.mark_steps(key.steps, key.entries, problem.ties, key.unconverted)
    every at, answer in paper.answers {
      (standing, outcome) = (key.standings[at], result.steps[at].outcome)
      fairness.is_fair_in_lab(key.steps, keyed, standing, answer.entry, outcome, problem.ties)
    }
  }

  claim result.readings == mark_readings(problem, paper)

  found = if problem.own_values.is_empty() {
    marker.mark_steps(problem.steps, paper.answers.map(answer => answer.entry), problem.ties)
  } else {
    mark_lab_steps(problem, paper)
  }

  steps = List.filled_by(paper.answers.size, at => MarkedAnswer {
    name: problem.steps[at].name,
    answer: paper.answers[at],
    outcome: found[at],
    out_of: marks_per_step,
  })

  prove steps.map(step => step.outcome) == found
  MarkedPaper { student: paper.student, readings: mark_readings(problem, paper), steps }
}
