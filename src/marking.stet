// Marks a student's paper, a step at a time.
import ./answers { Answer, Paper }
import ./marks { Judgement, Outcome }
import ./problem { Problem, Step }
import ./verdict

pub data MarkedStep { answer: Text, outcome: Outcome }

pub data MarkedPaper { student: Text, steps: List<MarkedStep> }

pub fn MarkedPaper.total(self) -> Int { @steps.sum(step => step.outcome.marks()) }

fn outcome_of(problem: Problem, step: Step, answer: Answer) -> Outcome {
  match answer.entry {
    :blank => :blank
    :unreadable(reason) => :unreadable(reason)
    :number(found) => :judged(Judgement {
      answer: found,
      expected: step.key,
      verdict: verdict.judge(found.number, step.key, problem.ties),
    })
  }
}

pub fn mark(problem: Problem, paper: Paper) -> MarkedPaper {
  require paper.answers.size == problem.steps.size

  var steps = List<MarkedStep>()
  for index, answer in paper.answers {
    outcome = outcome_of(problem, problem.steps[index], answer)
    steps.push(MarkedStep { answer: answer.text, outcome })
  }

  MarkedPaper { student: paper.student, steps }
}
