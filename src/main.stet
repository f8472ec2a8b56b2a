// The command line and the files. The other modules use no ports.
import cli
import io
import system
import ./answers
import ./marking { MarkedPaper }
import ./problem { BadInput }
import ./report

// Marks students' calculations for significant figures.
type Command =
  | key(problem: cli.File)                              // print the answer to each step
  | mark(problem: cli.File, answers: cli.File, Layout)  // mark each student's answers

data Layout {
  csv: Bool,  // print a row of CSV for each student
}

Command is cli.Cli
Layout is cli.Cli

table Trouble    | exit_code: u8 {
  needs_checking | 1
  bad_input      | 2
  output_lost    | 3
}

data Stop { trouble: Trouble, message: Text }

// Reads a file and parses it, naming the file and the line of whatever is wrong.
fn load<T: Owned>(file: cli.File, parse: fn(Str) -> T fails BadInput) -> T {
  text = io.read_text(file.path()) catch e {
    fail Stop { trouble: :bad_input, message: "{e.unquoted()}" }
  }

  parse(text) catch e {
    place = if e.line is some(line) { "{file}:{line}" } else { "{file}" }
    fail Stop { trouble: :bad_input, message: "{place}: {e.message}" }
  }
}

fn print(text: Str) {
  io.with_stdout(add => add(text)) catch e {
    fail Stop { trouble: :output_lost, message: "the output is incomplete: {e.text()}" }
  }
}

fn complain(trouble: Trouble, message: Str) -> u8 {
  io.report(trouble.exit_code, "sigfig: {system.unquoted_line(message)}")
}

// Lists the answers that the teacher has to check, which a long report would bury.
fn list_answers_to_check(papers: [MarkedPaper]) -> u8 {
  var exit_code: u8 = 0
  for paper in papers {
    for answer in paper.answers() {
      if not answer.outcome.needs_checking() { continue }
      exit_code = complain(:needs_checking, "check {paper.student}'s {answer.name} by hand")
    }
  }

  exit_code
}

fn run(command: Command) -> u8 {
  match command {
    :key(problem_file) => {
      print(report.answer_key(load(problem_file, problem.parse)))
      0
    }
    :mark(problem_file, answers_file, layout) => {
      task = load(problem_file, problem.parse)
      papers = load(answers_file, text => answers.parse(text, task))
      marked = papers.map(paper => marking.mark(task, paper))
      print(if layout.csv { report.gradebook(marked, task) } else { report.feedback(marked, task) })
      list_answers_to_check(marked)
    }
  }
}

fn main() -> u8 {
  command = cli.read<Command>("sigfig") catch e { return cli.report(e) }
  run(command) catch stop { complain(stop.trouble, stop.message) }
}
