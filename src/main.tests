// These tests run the real main on a simulated machine.
import server/scenarios { CommandResult, run_command, write_file }

const density: [u8] = embed "../examples/density.txt"

fn with_tool(scene: fn()) {
  scenarios.run(main, autostart: false, () => {
    write_file("problem", density)
    scene()
  })
}

fn refusal(message: Str) -> CommandResult {
  CommandResult { exit_code: 2, stderr: "sigfig: {message}\n" }
}

test "the key gives each step's answer" with scenarios {
  key = """
    step     answer      figures  unrounded
    mass     25.0 g      3        24.97
    volume   2.8 cm^3    2        2.8239...
    density  8.8 g/cm^3  2        8.8423...

    """
  with_tool(() => {
    expect run_command("key problem") == CommandResult { stdout: key }
  })
}

test "a bad problem file is refused, with its name and line" with scenarios {
  with_tool(() => {
    write_file("bad", "trailing zeros: significant\nstep a = b\n")
    write_file("empty", "trailing zeros: significant\n")
    expect run_command("key bad") == refusal("bad:2: `b` isn't defined above this line")
    expect run_command("key empty") == refusal("empty: the problem has no steps")
    expect run_command("key absent") == refusal("absent: no such file or folder")
    expect run_command("key").exit_code == 2
  })
}
