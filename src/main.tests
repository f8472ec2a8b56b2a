// These tests run the real main on a simulated machine.
import server/scenarios { CommandResult, run_command, write_file }

const density: [u8] = embed "../examples/density.txt"

fn with_tool(scene: fn()) {
  scenarios.run(main, autostart: false, () => {
    write_file("problem", density)
    scene()
  })
}

fn refusal(message: Str) -> CommandResult {
  CommandResult { exit_code: 2, stderr: "sigfig: {message}\n" }
}

test "the key gives each step's answer" with scenarios {
  key = """
    step     answer      figures  unrounded
    mass     25.0 g      3        24.97
    volume   2.8 cm^3    2        2.8239...
    density  8.8 g/cm^3  2        8.8423...

    """
  with_tool(() => {
    expect run_command("key problem") == CommandResult { stdout: key }
  })
}

test "a bad problem file is refused, with its name and line" with scenarios {
  with_tool(() => {
    write_file("bad", "trailing zeros: significant\nstep a = b\n")
    write_file("empty", "trailing zeros: significant\n")
    expect run_command("key bad") == refusal("bad:2: `b` isn't defined above this line")
    expect run_command("key empty") == refusal("empty: the problem has no steps")
    expect run_command("key absent") == refusal("absent: no such file or folder")
    expect run_command("key").exit_code == 2
  })
}

test "each student gets marks and comments" with scenarios {
  feedback = """
    Ana: 6/6
      mass     25.0 g  2/2
      volume   2.8     2/2
      density  8.8     2/2

    Ben: 3/6
      mass     25   1/2  Lost zeros: the result is known to the nearest 0.1, so write 25.0.
      volume        0/2  No answer.
      density  8.8  2/2

    """
  with_tool(() => {
    write_file("answers", "name,mass,volume,density\nAna,25.0 g,2.8,8.8\nBen,25,,8.8\n")
    expect run_command("mark problem answers") == CommandResult { stdout: feedback }
  })
}

test "an unreadable answer is pointed out, and the rest are still marked" with scenarios {
  with_tool(() => {
    write_file("answers", "name,mass,volume,density\nAna,25.0,2..8,8.8\n")
    run = run_command("mark problem answers")
    expect (run.exit_code, run.stderr) == (1, "sigfig: check Ana's volume by hand\n")
    expect run.stdout.starts_with("Ana: 4/6\n")
    expect run.stdout.contains("2..8  0/2  Check by hand: this isn't a number.\n")
  })
}

test "a bad answers file is refused before anything is marked" with scenarios {
  with_tool(() => {
    write_file("answers", "name,mass,volume,density\nAna,25.0,2.8,8.8\nBen,25.0\n")
    expect run_command("mark problem answers")
      == refusal("answers:3: the header has 4 cells, but this row has 2")
  })
}

test "the gradebook has a row for each student, and no name can run as a formula" with scenarios {
  gradebook = """
    student,mass,volume,density,total,out of,comments
    "Ng, Ana",2,2,2,6,6,
    "'=1+1","0","1","2","3","6","[mass] No answer. [volume] Wrong value: expected 2.8. [density] Judged from your own volume."

    """
  with_tool(() => {
    write_file("answers", "name,mass,volume,density\n\"Ng, Ana\",25.0,2.8,8.8\n=1+1,,11,2.3\n")
    expect run_command("mark problem answers --csv") == CommandResult { stdout: gradebook }
  })
}
