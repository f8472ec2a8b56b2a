// The command line and the files. The other modules use no ports.
import cli
import io
import system
import ./problem { BadInput, Problem }
import ./report

// Marks students' calculations for significant figures.
type Command =
  | key(problem: cli.File)  // print the answer to each step

Command is cli.Cli

table Failure | exit_code: u8 {
  bad_input   | 2
  output_lost | 3
}

data Stop { failure: Failure, message: Text }

// Reads a file and parses it, naming the file and the line of whatever is wrong.
fn load<T: Owned>(file: cli.File, parse: fn(Str) -> T fails BadInput) -> T {
  text = io.read_text(file.path()) catch e {
    fail Stop { failure: :bad_input, message: "{e.unquoted()}" }
  }

  parse(text) catch e {
    place = if e.line is some(line) { "{file}:{line}" } else { "{file}" }
    fail Stop { failure: :bad_input, message: "{place}: {e.message}" }
  }
}

fn print(text: Str) {
  io.with_stdout(add => add(text)) catch e {
    fail Stop { failure: :output_lost, message: "the output is incomplete: {e.text()}" }
  }
}

fn run(command: Command) -> u8 {
  match command {
    :key(file) => print(report.answer_key(load(file, problem.parse)))
  }

  0
}

fn main() -> u8 {
  command = cli.read<Command>("sigfig") catch e { return cli.report(e) }
  run(command) catch stop {
    io.report(stop.failure.exit_code, "sigfig: {system.unquoted_line(stop.message)}")
  }
}
