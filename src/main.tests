// These tests run the real main on a simulated machine.
import server/scenarios { CommandResult, run_command, write_file }

const density: Str = embed "../examples/density.txt"
const titration: Str = embed "../examples/titration.txt"
const readme: Str = embed "../README.md"
const density_answers: Str = embed "../examples/answers.csv"
const titration_answers: Str = embed "../examples/titration.csv"

const no_result = "Check by hand: your earlier results leave this step with no answer."

fn with_tool(scene: fn()) {
  scenarios.run(main, autostart: false, () => {
    write_file("problem", density)
    scene()
  })
}

fn refusal(message: Str) -> CommandResult {
  CommandResult { exit_code: 2, stderr: "sigfig: {message}\n" }
}

fn marked(lines: Str, rows: Str, options: Str = "") -> CommandResult {
  write_file("problem", lines)
  write_file("answers", rows)
  run_command("mark problem answers {options}")
}

// The result of a run that lists these answers for the teacher to check.
fn with_checks(stdout: Str, answers: [Str]) -> CommandResult {
  stderr = answers.map(answer => "sigfig: check {answer} by hand\n").join("")
  CommandResult { exit_code: 1, stdout, stderr }
}

// The answer key.

test "the key gives each step's answer" with scenarios {
  key = """
    step     answer      figures  unrounded
    mass     25.0 g      3        24.97
    volume   2.8 cm^3    2        2.8239...
    density  8.8 g/cm^3  2        8.8423...

    """
  with_tool(() => {
    expect run_command("key problem") == CommandResult { stdout: key }
  })
}

test "the key follows the settings, and shows exact results and zeros" with scenarios {
  lines = """
    trailing zeros: significant
    ties: even
    measured a = 2.5 g
    measured b = 1200 m
    measured c = 16.0 cm^2
    exact n = 3
    step half = a / 2 [g]
    step back = half * 4 [g]
    step each = b / n [m]
    step side = sqrt(c) [cm]
    step third = 1 / n
    step gap = a - 2.46 [g]
    """
  key = """
    step   answer        figures  unrounded
    half   1.2 g         2        1.25
    back   5.0 g         2        5
    each   400.0 m       4        400
    side   4.00 cm       3        4
    third  0.3333333333  exact    0.3333333333...
    gap    0.0 g         0        0.04

    """
  with_tool(() => {
    write_file("problem", lines)
    expect run_command("key problem") == CommandResult { stdout: key }
  })
}

test "a lab's key uses the samples, and has only the steps" with scenarios {
  key = """
    step   answer         figures  unrounded
    used   24.35 mL       4        24.35
    moles  0.002496 mol   4        0.002495875
    acid   0.09984 mol/L  4        0.099835

    """
  with_tool(() => {
    write_file("problem", titration)
    expect run_command("key problem") == CommandResult { stdout: key }
  })
}

// Files that are refused.

test "a bad problem file is refused, with its name and line" with scenarios {
  with_tool(() => {
    write_file("bad", "trailing zeros: significant\nstep a = b\n")
    write_file("empty", "trailing zeros: significant\n")
    expect run_command("key bad") == refusal("bad:2: `b` isn't defined above this line")
    expect run_command("key empty") == refusal("empty: the problem has no steps")
    expect run_command("key absent") == refusal("absent: no such file or folder")
    expect run_command("key").exit_code == 2
  })
}

test "a measured exponent is refused" with scenarios {
  with_tool(() => {
    write_file(
      "bad",
      "trailing zeros: significant\nmeasured a = 2.5\nmeasured p = 2.0\nstep x = a^p\n",
    )
    expect run_command("key bad")
      == refusal("bad:4: `x` can't be worked out: an exponent must be exact")
  })
}

test "a bad answers file is refused before anything is marked" with scenarios {
  with_tool(() => {
    write_file("answers", "name,mass,volume,density\nAna,25.0,2.8,8.8\nBen,25.0\n")
    expect run_command("mark problem answers")
      == refusal("answers:3: the header has 4 cells, but this row has 2")
  })
}

test "a lab's answers are refused if a value has no column" with scenarios {
  rows = "name,start,end,used,moles,acid\nAna,0.50,24.85,24.35,0.002496,0.09984\n"
  with_tool(() => {
    expect marked(titration, rows) == refusal("answers:1: no column is headed `base`")
  })
}

// The reports.

test "README.md shows its examples' files and their output in full" with scenarios {
  (lines, rows) = each((density, density_answers), (titration, titration_answers))
  with_tool(() => {
    run = marked(lines, rows)
    expect (run.exit_code, run.stderr) == (0, "")
    for shown in [lines, rows, run.stdout[..]] { expect readme.contains("```\n{shown}```") }
  })
}

test "each student gets marks and comments" with scenarios {
  feedback = """
    Ana: 6/6
      mass     25.0 g  2/2
      volume   2.8     2/2
      density  8.8     2/2

    Ben: 3/6
      mass     25   1/2  Lost zeros: the result is known to the nearest 0.1, so write 25.0.
      volume        0/2  No answer.
      density  8.8  2/2

    """
  with_tool(() => {
    write_file("answers", "name,mass,volume,density\nAna,25.0 g,2.8,8.8\nBen,25,,8.8\n")
    expect run_command("mark problem answers") == CommandResult { stdout: feedback }
  })
}

test "the gradebook has a row for each student, and no name can run as a formula" with scenarios {
  gradebook = """
    student,mass,volume,density,total,out of,comments
    "Ng, Ana",2,2,2,6,6,
    "'=1+1","0","1","2","3","6","[mass] No answer. [volume] Wrong value: expected 2.8. [density] Judged from your own volume."

    """
  with_tool(() => {
    write_file("answers", "name,mass,volume,density\n\"Ng, Ana\",25.0,2.8,8.8\n=1+1,,11,2.3\n")
    expect run_command("mark problem answers --csv") == CommandResult { stdout: gradebook }
  })
}

test "an unreadable answer is pointed out, and the rest are still marked" with scenarios {
  with_tool(() => {
    write_file("answers", "name,mass,volume,density\nAna,25.0,2..8,8.8\n")
    run = run_command("mark problem answers")
    expect (run.exit_code, run.stderr) == (1, "sigfig: check Ana's volume by hand\n")
    expect run.stdout.starts_with("Ana: 4/6\n")
    expect run.stdout.contains("2..8  0/2  Check by hand: this isn't a number.\n")
  })
}

test "an answer may be spelled in the usual ways, but not with a decimal comma" with scenarios {
  lines = """
    trailing zeros: not significant
    measured a = 1.25e3 J
    step heat = a * 2 [J]
    """
  rows = """
    name,mail,heat
    "Ng, Ana",a,2.50 × 10³
    Ben,b,2.50 x 10^3 J
    Cy,c,"2,500"
    Di,d,"2,50"
    """
  gradebook = """
    student,heat,total,out of,comments
    "Ng, Ana",2,2,2,
    Ben,2,2,2,
    Cy,1,1,2,"[heat] Lost zeros: the result has 3 significant figures, so write 2.50e3. Trailing zeros with no decimal point aren't significant here."
    Di,0,0,2,"[heat] Check by hand: this isn't a number."

    """
  with_tool(() => {
    expect marked(lines, rows, "--csv") == with_checks(gradebook, ["Di's heat"])
  })
}

// Rounding too far, and advice on figures.

test "a right value that's rounded too far loses one mark, unless it's gone" with scenarios {
  lines = """
    trailing zeros: not significant
    measured mass = 0.50 g
    measured molar = 58.44 g/mol
    measured volume = 0.250 L
    step moles = mass / molar [mol]
    step strength = moles / volume [mol/L]
    """
  rows = "name,moles,strength\nIda,0.01,0.04\nJon,0.01,0.034\nLee,0.00,0\nMo,0.0086,0.1\n"
  gradebook = """
    student,moles,strength,total,out of,comments
    Ida,1,2,3,4,"[moles] Too few figures: the result has 2 significant figures, so write 0.0086. [strength] Judged from your own moles."
    Jon,1,2,3,4,"[moles] Too few figures: the result has 2 significant figures, so write 0.0086."
    Lee,0,2,2,4,"[moles] Wrong value: expected 0.0086. Too few figures: the result has 2 significant figures. [strength] Judged from your own moles."
    Mo,2,0,2,4,"[strength] Wrong value: expected 0.034. Too few figures: the result has 2 significant figures."

    """
  with_tool(() => {
    expect marked(lines, rows, "--csv") == CommandResult { stdout: gradebook }
  })
}

test "a student's own result that's rounded too far loses one mark" with scenarios {
  lines = """
    trailing zeros: not significant
    measured full = 41.27 g
    measured empty = 32.30 g
    measured volume = 28 mL
    step mass = full - empty [g]
    step density = mass / volume [g/mL]
    """
  rows = "name,mass,density\nKim,22.97,1\nKai,22.97,0.8\n"
  gradebook = """
    student,mass,density,total,out of,comments
    Kim,1,1,2,4,"[mass] Wrong value: expected 8.97. [density] Too few figures: the result has 2 significant figures, so write 0.82. Judged from your own mass."
    Kai,1,1,2,4,"[mass] Wrong value: expected 8.97. [density] Too few figures: the result has 2 significant figures, so write 0.82. Judged from your own mass."

    """
  with_tool(() => {
    expect marked(lines, rows, "--csv") == CommandResult { stdout: gradebook }
  })
}

test "100 is 62 rounded too far, if its zeros aren't significant" with scenarios {
  lines = """
    trailing zeros: not significant
    measured length = 8.6 m
    measured width = 7.2 m
    step area = length * width [m^2]
    """
  rows = "name,area\nNia,100\nOmar,100.\n"
  feedback = """
    Nia: 1/2
      area  100  1/2  Too few figures: the result has 2 significant figures, so write 62. Trailing zeros with no decimal point aren't significant here.

    Omar: 0/2
      area  100.  0/2  Wrong value: expected 62. False precision: the result has 2 significant figures.

    """
  with_tool(() => {
    expect marked(lines, rows) == CommandResult { stdout: feedback }
  })
}

test "100 isn't 62 rounded too far, if its zeros are significant" with scenarios {
  lines = """
    trailing zeros: significant
    measured length = 8.6 m
    measured width = 7.2 m
    step area = length * width [m^2]
    """
  rows = "name,area\nNia,100\nPia,1e2\n"
  feedback = """
    Nia: 0/2
      area  100  0/2  Wrong value: expected 62. False precision: the result has 2 significant figures. Trailing zeros with no decimal point are significant here.

    Pia: 1/2
      area  1e2  1/2  Too few figures: the result has 2 significant figures, so write 62.

    """
  with_tool(() => {
    expect marked(lines, rows) == CommandResult { stdout: feedback }
  })
}

test "three figures will do at an exact step that's built on a wrong value" with scenarios {
  lines = """
    trailing zeros: not significant
    exact a = 1
    exact b = 3
    exact r = 2
    step x = a / b
    step y = x * 2
    step area = pi * r^2
    step more = area + 100
    """
  rows = """
    name,x,y,area,more
    Kim,0.667,1.33,12.6,112.6
    Lee,0.333,0.667,6.28,106.3
    Mo,0.667,1.3,12.6,112.6
    """
  gradebook = """
    student,x,y,area,more,total,out of,comments
    Kim,1,2,2,2,7,8,"[x] Wrong value: expected 0.3333333333. [y] Judged from your own x."
    Lee,2,2,1,2,7,8,"[area] Wrong value: expected 12.56637061. [more] Judged from your own area."
    Mo,1,1,2,2,6,8,"[x] Wrong value: expected 0.3333333333. [y] Too few figures: the result is exact, so write 1.334. Judged from your own x."

    """
  with_tool(() => {
    expect marked(lines, rows, "--csv") == CommandResult { stdout: gradebook }
  })
}

test "advice on figures goes by what the student's calculator showed" with scenarios {
  lines = """
    trailing zeros: not significant
    measured a = 2.0
    measured b = 3.0
    measured c = 1.49
    measured mass = 0.50
    measured molar = 58.44
    measured volume = 0.250
    step x = a / b
    step y = x * c
    step moles = mass / molar
    step strength = moles / volume
    """
  rows = """
    name,x,y,moles,strength
    Nia,0.67,1.0,0.0086,0.034
    Omar,0.67,0.99,0.0021,0.008
    Pia,0.67,1,0.0086,0.034
    """
  gradebook = """
    student,x,y,moles,strength,total,out of,comments
    Nia,2,1,2,2,7,8,"[y] Rounded too soon: 0.99333... became 0.9983 by using x = 0.67."
    Omar,2,2,1,1,6,8,"[moles] Wrong value: expected 0.0086. [strength] Too few figures: the result has 2 significant figures, so write 0.0084. Judged from your own moles."
    Pia,2,1,2,2,7,8,"[y] Too few figures: the result has 2 significant figures, so write 0.99."

    """
  with_tool(() => {
    expect marked(lines, rows, "--csv") == CommandResult { stdout: gradebook }
  })
}

test "advice is from a wrong value, even where the key rounds to the answer too" with scenarios {
  lines = """
    trailing zeros: not significant
    measured a = 0.24
    step x = a * 1
    step y = x / 0.245
    """
  rows = """
    name,x,y
    Ana,0.23,1
    Ben,0.24,1
    Cy,0.23,0.9
    """
  gradebook = """
    student,x,y,total,out of,comments
    Ana,1,1,2,4,"[x] Wrong value: expected 0.24. [y] Too few figures: the result has 2 significant figures, so write 0.94. Judged from your own x."
    Ben,2,1,3,4,"[y] Too few figures: the result has 2 significant figures, so write 0.98."
    Cy,1,1,2,4,"[x] Wrong value: expected 0.24. [y] Too few figures: the result has 2 significant figures, so write 0.94. Judged from your own x."

    """
  with_tool(() => {
    expect marked(lines, rows, "--csv") == CommandResult { stdout: gradebook }
  })
}

// Early rounding.

test "early rounding is named where it first shows, and is free after that" with scenarios {
  lines = """
    trailing zeros: not significant
    measured d = 3.4
    step x = d / 3
    step y = x * 7
    step z = x * 8
    """
  rows = """
    name,x,y,z
    Ana,1.1,7.7,8.8
    Ben,1.1,7.9,9.0
    Cy,1.2,8.4,9.6
    Di,1.1,,8.8
    """
  gradebook = """
    student,x,y,z,total,out of,comments
    Ana,2,1,2,5,6,"[y] Rounded too soon: 7.9333... became 7.7 by using x = 1.1. [z] Judged from your own x."
    Ben,2,2,1,5,6,"[z] Rounded too soon: 9.0666... became 9.04 by using d / 3 = 1.13."
    Cy,1,2,2,5,6,"[x] Wrong last digit: 1.1333... rounds to 1.1. [y] Judged from your own x. [z] Judged from your own x."
    Di,2,0,1,3,6,"[y] No answer. [z] Rounded too soon: 9.0666... became 8.8 by using x = 1.1."

    """
  with_tool(() => {
    expect marked(lines, rows, "--csv") == CommandResult { stdout: gradebook }
  })
}

test "a rounding that leaves zero as it was isn't blamed" with scenarios {
  lines = """
    trailing zeros: significant
    measured found = 1.20
    measured accepted = 1.2
    measured before = 1.40 g
    measured after = 1.40 g
    measured time = 0.012 h
    step error = (found - accepted) / accepted * 100 [%]
    step change = after - before [g]
    step rate = change / time [g/h]
    """
  rows = "name,error,change,rate\nRaj,3,0.00,0.1\nSue,0,0.00,0.0\n"
  feedback = """
    Raj: 4/6
      error   3     1/2  Wrong value: expected 0.
      change  0.00  2/2
      rate    0.1   1/2  Wrong value: expected 0.0.

    Sue: 6/6
      error   0     2/2
      change  0.00  2/2
      rate    0.0   2/2

    """
  with_tool(() => {
    expect marked(lines, rows) == CommandResult { stdout: feedback }
  })
}

test "a rounding costs one mark, however its part is spaced" with scenarios {
  lines = """
    trailing zeros: not significant
    measured d = 2.5
    measured h = 3.0
    step area = pi * (d / 2)^2
    step vol = pi * (d/2)^2 * h
    """
  rows = """
    name,area,vol
    Cy,5.3,16
    """
  gradebook = """
    student,area,vol,total,out of,comments
    Cy,1,2,3,4,"[area] Rounded too soon: 4.9087... became 5.3092... by using d / 2 = 1.3. [vol] Judged from your own d/2."

    """
  with_tool(() => {
    expect marked(lines, rows, "--csv") == CommandResult { stdout: gradebook }
  })
}

test "3.14 for pi and a short reading cost one mark each" with scenarios {
  lines = """
    trailing zeros: not significant
    reading d = 12.06 cm
    reading h = 78.27 cm
    step r = d / 2
    step rim = pi * d
    step vol = pi * r^2 * h
    """
  rows = """
    name,d,h,r,rim,vol
    Ana,12.06,78.4,6.030,37.87,8.95e3
    Di,12.06,78.40,6.030,37.87,8.95e3
    """
  gradebook = """
    student,d,h,r,rim,vol,total,out of,comments
    Ana,1,0,2,1,2,6,8,"[h] Too few figures: the instrument reads to the nearest 0.01. [rim] Rounded too soon: 37.88760... became 37.8684 by using pi = 3.14. [vol] Judged from your own h, pi."
    Di,1,1,2,1,1,6,8,"[rim] Rounded too soon: 37.88760... became 37.8684 by using pi = 3.14. [vol] Too few figures: the result has 4 significant figures, so write 8951. Judged from your own pi."

    """
  with_tool(() => {
    expect marked(lines, rows, "--csv") == CommandResult { stdout: gradebook }
  })
}

test "3.14 for pi and a miscopied answer cost one mark each" with scenarios {
  lines = """
    trailing zeros: not significant
    measured d = 46.37
    step r = d / 2
    step rim = pi * d
    step area = pi * r^2
    """
  rows = """
    name,r,rim,area
    Ben,32.19,145.6,1688
    Eli,32.19,145.6,1868
    """
  gradebook = """
    student,r,rim,area,total,out of,comments
    Ben,1,1,2,4,6,"[r] Wrong value: expected 23.19. [rim] Rounded too soon: 145.6756... became 145.6018 by using pi = 3.14. [area] Judged from your own pi."
    Eli,1,1,1,3,6,"[r] Wrong value: expected 23.19. [rim] Rounded too soon: 145.6756... became 145.6018 by using pi = 3.14. [area] Wrong value: expected 3255. Judged from your own r."

    """
  with_tool(() => {
    expect marked(lines, rows, "--csv") == CommandResult { stdout: gradebook }
  })
}

// Steps with no result.

const fall = """
  trailing zeros: not significant
  measured top = 12.5 m
  measured bottom = 3.2 m
  measured g = 9.81 m/s^2
  measured mass = 2.00 kg
  step drop = top - bottom [m]
  step speed = sqrt(2 * g * drop) [m/s]
  step momentum = mass * speed [kg m/s]
  """

test "blanks that a mistake made impossible keep their marks, and are pointed out" with scenarios {
  feedback = """
    Ana: 6/6
      drop      9.3  2/2
      speed     14   2/2
      momentum  27   2/2

    Ben: 5/6
      drop      -9.3  1/2  Wrong sign: expected 9.3.
      speed           2/2  {no_result}
      momentum        2/2  {no_result}

    """
  with_tool(() => {
    expect marked(fall, "name,drop,speed,momentum\nAna,9.3,14,27\nBen,-9.3,,\n")
      == with_checks(feedback, ["Ben's speed", "Ben's momentum"])
  })
}

test "other blanks get nothing, and a number after an excused one is marked" with scenarios {
  rows = "name,drop,speed,momentum\nEli,8.3,,\nFay,,,\nGus,-9.3,5,\nHal,-9.3,,99\n"
  gradebook = """
    student,drop,speed,momentum,total,out of,comments
    Eli,1,0,0,1,6,"[drop] Wrong value: expected 9.3. [speed] No answer. [momentum] No answer."
    Fay,0,0,0,0,6,"[drop] No answer. [speed] No answer. [momentum] No answer."
    Gus,1,2,0,3,6,"[drop] Wrong sign: expected 9.3. [speed] {no_result} [momentum] No answer."
    Hal,1,2,1,4,6,"[drop] Wrong sign: expected 9.3. [speed] {no_result} [momentum] Wrong value: expected 27."

    """
  with_tool(() => {
    expect marked(fall, rows, "--csv") == with_checks(gradebook, ["Gus's speed", "Hal's speed"])
  })
}

test "an unreadable answer is excused as a blank is, as far as the chain goes" with scenarios {
  lines = """
    trailing zeros: significant
    measured before = 20.0 mL
    measured after = 22.5 mL
    measured mass = 19.7 g
    measured g = 9.81 N/kg
    measured water = 0.998 g/mL
    step volume = after - before [mL]
    step density = mass / volume [g/mL]
    step weight = mass / 1000 * g [N]
    step relative = density / water
    step percent = relative * 100 [%]
    """
  rows = "name,volume,density,weight,relative,percent\n"
    + "Cai,0.0,undefined,,,none\nDara,0.0,,0.193,7.9,\n"
  gradebook = """
    student,volume,density,weight,relative,percent,total,out of,comments
    Cai,1,2,0,2,2,7,10,"[volume] Wrong value: expected 2.5. [density] {no_result} [weight] No answer. [relative] {no_result} [percent] {no_result}"
    Dara,1,2,2,2,0,7,10,"[volume] Wrong value: expected 2.5. [density] {no_result} [percent] No answer."

    """
  listed = ["Cai's density", "Cai's relative", "Cai's percent", "Dara's density"]
  with_tool(() => {
    expect marked(lines, rows, "--csv") == with_checks(gradebook, listed)
  })
}

test "rounding too far can leave a step with no result" with scenarios {
  lines = """
    trailing zeros: not significant
    measured a = 1.27
    step x = a * 2
    step y = 1 / (x - 2.5)
    step z = y * 3
    """
  too_few = "Too few figures: the result has 3 significant figures, so write 2.54."
  feedback = """
    Pia: 5/6
      x  2.5  1/2  {too_few}
      y       2/2  {no_result}
      z       2/2  {no_result}

    Raj: 3/6
      x  2.5  1/2  {too_few}
      y  7    2/2  {no_result}
      z       0/2  No answer.

    Sue: 5/6
      x  2.5  1/2  {too_few}
      y  30   2/2
      z  80   2/2

    """
  with_tool(() => {
    expect marked(lines, "name,x,y,z\nPia,2.5,,\nRaj,2.5,7,\nSue,2.5,30,80\n")
      == with_checks(feedback, ["Pia's y", "Pia's z", "Raj's y"])
  })
}

test "a blank is excused only if the student rounded their readings' difference away"
    with scenarios {
  lines = """
    trailing zeros: not significant
    reading start = 0.50 mL
    reading end = 24.85 mL
    measured mass = 1.25 g
    step used = end - start [mL]
    step density = mass / used [g/mL]
    """
  rows = """
    name,start,end,used,density
    Ana,24.846,24.854,0.00,
    Ben,24.846,24.854,0.01,
    """
  feedback = """
    Ana: 4/6
      start    24.846  0/1  False precision: the instrument reads to the nearest 0.01.
      end      24.854  0/1  False precision: the instrument reads to the nearest 0.01.
      used     0.00    2/2  Judged from your own end.
      density          2/2  Check by hand: your earlier results leave this step with no answer.

    Ben: 2/6
      start    24.846  0/1  False precision: the instrument reads to the nearest 0.01.
      end      24.854  0/1  False precision: the instrument reads to the nearest 0.01.
      used     0.01    2/2
      density          0/2  No answer.

    """
  with_tool(() => {
    expect marked(lines, rows) == with_checks(feedback, ["Ana's density"])
  })
}

// Labs.

test "each student in a lab is marked from their own values" with scenarios {
  rows = """
    name,base,end,start,used,moles,acid
    Ana,0.098,31.15 mL,0.00 mL,31.15,0.0031,0.12
    Ben,0.1025,25.40,1.20,24.20,0.002481,0.09924
    Cai,0.1025,26.75,2.10,28.85,0.002957,0.1183
    """
  feedback = """
    Ana: 8/8
      start  0.00 mL   1/1
      end    31.15 mL  1/1
      used   31.15     2/2
      moles  0.0031    2/2
      acid   0.12      2/2

    Ben: 7/8
      start  1.20      1/1
      end    25.40     1/1
      used   24.20     2/2
      moles  0.002481  2/2
      acid   0.09924   1/2  Rounded too soon: 0.09922 became 0.09924 by using moles = 0.002481.

    Cai: 7/8
      start  2.10      1/1
      end    26.75     1/1
      used   28.85     1/2  Wrong value: expected 24.65.
      moles  0.002957  2/2  Judged from your own used.
      acid   0.1183    2/2  Judged from your own used.

    """
  with_tool(() => {
    expect marked(titration, rows) == CommandResult { stdout: feedback }
  })
}

test "the policy applies to a student's readings and measurements, but not counts" with scenarios {
  lines = """
    own exact coins = 5
    own measured mass = 124.6 g
    step each = mass / coins [g]
    reading volume = 14 mL
    step density = mass / volume [g/mL]
    """
  rows = """
    name,coins,mass,volume,each,density
    Hal,8,181.3,21,22.66,8.6
    Ida,20,1040,120,52.0,8.67
    Jon,20,1040.,120.,52.00,8.67
    """
  without_zeros = """
    student,volume,each,density,total,out of,comments
    Hal,1,2,2,5,5,
    Ida,0,2,2,4,5,"[volume] Too few figures: the instrument reads to the nearest 1. Trailing zeros with no decimal point aren't significant here."
    Jon,1,2,2,5,5,

    """
  with_zeros = """
    student,volume,each,density,total,out of,comments
    Hal,1,2,2,5,5,
    Ida,1,1,2,4,5,"[each] Lost zeros: the result has 4 significant figures, so write 52.00."
    Jon,1,2,2,5,5,

    """
  with_tool(() => {
    expect marked("trailing zeros: not significant\n{lines}", rows, "--csv")
      == CommandResult { stdout: without_zeros }
    expect marked("trailing zeros: significant\n{lines}", rows, "--csv")
      == CommandResult { stdout: with_zeros }
  })
}

test "missing and impossible values are pointed out, and the class is still marked" with scenarios {
  lines = """
    trailing zeros: significant
    reading before = 20.0 mL
    reading after = 22.5 mL
    own measured mass = 19.7 g
    measured water = 0.998 g/mL
    step volume = after - before [mL]
    step density = mass / volume [g/mL]
    step relative = density / water
    step kilos = mass / 1000 [kg]
    """
  rows = """
    name,before,after,mass,volume,density,relative,kilos
    Kim,,smudged,21.4,2.7,7.9,,0.021
    Lee,30.0,32.7,,2.7,7.9,7.9,0.0214
    Mo,,,,,,,
    Nia,25.0,25.0,21.4,0.0,7.9,,0.0214
    Omar,30.0,32.7,21.4,2.7,7.9,7.9,0.0214
    """
  gradebook = """
    student,before,after,volume,density,relative,kilos,total,out of,comments
    Kim,0,0,2,2,0,1,5,10,"[before] No answer. [after] Check by hand: this isn't a number. [volume] Check by hand: this needs your before, after. [density] Check by hand: this needs your before, after. [relative] No answer. [kilos] Too few figures: the result has 3 significant figures, so write 0.0214."
    Lee,1,1,2,2,2,2,10,10,"[density] Check by hand: this needs your mass. [relative] Check by hand: this needs your mass. [kilos] Check by hand: this needs your mass."
    Mo,0,0,0,0,0,0,0,10,"[before] No answer. [after] No answer. [volume] No answer. [density] No answer. [relative] No answer. [kilos] No answer."
    Nia,1,1,2,2,2,2,10,10,"[density] Check by hand: your own values leave this step with no answer. [relative] Check by hand: your own values leave this step with no answer."
    Omar,1,1,2,2,2,2,10,10,

    """
  listed = [
    "Kim's after", "Kim's volume", "Kim's density", "Lee's density", "Lee's relative",
    "Lee's kilos", "Nia's density", "Nia's relative",
  ]
  with_tool(() => {
    expect marked(lines, rows, "--csv") == with_checks(gradebook, listed)
  })
}

test "after a badly recorded reading, its own figures or the instrument's will do" with scenarios {
  rows = """
    name,start,end,base,used,moles,acid
    Dara,0.50,24.8,0.1025,24.30,0.002491,0.09963
    Eli,0.50,24.8,0.1025,24.3,0.00249,0.0996
    Fay,0.50,24.853,0.1025,24.35,0.002496,0.09985
    Gus,0,24.55,0.1025,24.55,0.002516,0.1007
    """
  gradebook = """
    student,start,end,used,moles,acid,total,out of,comments
    Dara,1,0,2,2,2,7,8,"[end] Too few figures: the instrument reads to the nearest 0.01."
    Eli,1,0,2,2,2,7,8,"[end] Too few figures: the instrument reads to the nearest 0.01. [used] Judged from your own end. [moles] Judged from your own end. [acid] Judged from your own end."
    Fay,1,0,2,2,2,7,8,"[end] False precision: the instrument reads to the nearest 0.01."
    Gus,0,1,2,2,2,7,8,"[start] Too few figures: the instrument reads to the nearest 0.01."

    """
  with_tool(() => {
    expect marked(titration, rows, "--csv") == CommandResult { stdout: gradebook }
  })
}

test "a reading with too many digits may be rounded off for free" with scenarios {
  lines = """
    trailing zeros: not significant
    reading side = 2.12 cm
    step volume = side^3 [cm^3]
    """
  rows = """
    name,side,volume
    Ana,2.124,9.53
    Ben,2.124,9.58
    Cy,2.124,9.26
    """
  gradebook = """
    student,side,volume,total,out of,comments
    Ana,0,2,2,3,"[side] False precision: the instrument reads to the nearest 0.01. [volume] Judged from your own side."
    Ben,0,2,2,3,"[side] False precision: the instrument reads to the nearest 0.01."
    Cy,0,1,1,3,"[side] False precision: the instrument reads to the nearest 0.01. [volume] Wrong value: expected 9.58."

    """
  with_tool(() => {
    expect marked(lines, rows, "--csv") == CommandResult { stdout: gradebook }
  })
}

// Metric prefixes.

const worked_titration = """
  trailing zeros: not significant
  measured start = 0.50 mL
  measured end = 24.85 mL
  measured base = 0.1025 mol/L
  measured sample = 25.00 mL
  step used = end - start [mL]
  step moles = base * used / 1000 [mol]
  step acid = moles / sample * 1000 [mol/L]
  """

test "a converted cell is shown as it was written, with what it was read as" with scenarios {
  rows = """
    name,used,moles,acid
    Ana,0.02435 L,2.496 mmol,99.84 mmol/L
    Ben,24.35 mL,0.002496,0.09984 mol/L
    """
  feedback = """
    Ana: 6/6
      used   0.02435 L     2/2  Read as 24.35 mL.
      moles  2.496 mmol    2/2  Read as 0.002496 mol.
      acid   99.84 mmol/L  2/2  Read as 0.09984 mol/L.

    Ben: 6/6
      used   24.35 mL       2/2
      moles  0.002496       2/2
      acid   0.09984 mol/L  2/2

    """
  with_tool(() => {
    expect marked(worked_titration, rows) == CommandResult { stdout: feedback }
  })
}

test "a converted number is marked as any other is" with scenarios {
  rows = """
    name,used,moles,acid
    Cy,24.35,2.4959 mmol,0.09984
    Di,0.02535 l,2.598 mmol,0.1039
    """
  gradebook = """
    student,used,moles,acid,total,out of,comments
    Cy,2,1,2,5,6,"[moles] Read as 0.0024959 mol. False precision: the result has 4 significant figures, so write 0.002496."
    Di,1,2,2,5,6,"[used] Read as 25.35 mL. Wrong value: expected 24.35. [moles] Read as 0.002598 mol. Judged from your own used. [acid] Judged from your own used."

    """
  with_tool(() => {
    expect marked(worked_titration, rows, "--csv") == CommandResult { stdout: gradebook }
  })
}

test "a prefix can make a value right or wrong, and its case matters" with scenarios {
  lines = """
    trailing zeros: not significant
    measured water = 100.0 g
    measured c = 4.184
    measured rise = 3.4
    step heat = water * c * rise [J]
    """
  rows = """
    name,heat
    Ana,1.4 kJ
    Ben,1.4e3 kJ
    Cy,1.4
    Di,1.4 KJ
    """
  gradebook = """
    student,heat,total,out of,comments
    Ana,2,2,2,"[heat] Read as 1.4e3 J."
    Ben,1,1,2,"[heat] Read as 1.4e6 J. Wrong value: 1000 times too large, expected 1.4e3."
    Cy,1,1,2,"[heat] Wrong value: 1000 times too small, expected 1.4e3."
    Di,1,1,2,"[heat] Wrong value: 1000 times too small, expected 1.4e3."

    """
  with_tool(() => {
    expect marked(lines, rows, "--csv") == CommandResult { stdout: gradebook }
  })
}

test "any other unit is ignored" with scenarios {
  lines = """
    trailing zeros: not significant
    measured side = 2.12 cm
    measured mass = 25.7 g
    step edges = 12 * side
    step volume = side^3 [cm^3]
    step water = volume [mL]
    step density = mass / volume [g/mL]
    """
  rows = """
    name,edges,volume,water,density
    Ana,25.4 mm,9.53 mm^3,9.53 kg,2.70 kg/L
    Ben,25.4 cm,9.53 cm^3,9.53 ml,2.70 g/ml
    """
  gradebook = """
    student,edges,volume,water,density,total,out of,comments
    Ana,2,2,2,2,8,8,
    Ben,2,2,2,2,8,8,

    """
  with_tool(() => {
    expect marked(lines, rows, "--csv") == CommandResult { stdout: gradebook }
  })
}

test "a unit is converted though the substance is named after it" with scenarios {
  lines = """
    trailing zeros: not significant
    measured n = 0.002496 mol
    measured v = 0.02500 L
    measured h = 57.3 kJ mol-1
    measured r = 1.20 g cm-3
    step moles = n * 1 [mol]
    step acid = n / v [mol/L]
    step heat = h * 1 [kJ mol-1]
    step density = r * 1 [g cm-3]
    """
  rows = """
    name,moles,acid,heat,density
    Ana,2.496 mmol NaOH,99.84 mmol/L HCl,5.73e4 J mol-1,1.20 kg dm-3
    Ben,0.002496 mmol NaOH,0.09984 mol/L HCl,57.3 kJ mol-1,1.20 g cm-3
    Cy,2.496 mmol.,99.84 mmol NaOH/L,57.3,1.20
    Di,2.496 mmol of H2SO4,0.09984,57.3,1.20
    """
  gradebook = """
    student,moles,acid,heat,density,total,out of,comments
    Ana,2,2,2,2,8,8,"[moles] Read as 0.002496 mol. [acid] Read as 0.09984 mol/L. [heat] Read as 57.3 kJ mol-1."
    Ben,1,2,2,2,7,8,"[moles] Read as 2.496e-6 mol. Wrong value: 1000 times too small, expected 0.002496."
    Cy,2,1,2,2,7,8,"[moles] Read as 0.002496 mol. [acid] Wrong value: 1000 times too large, expected 0.09984."
    Di,2,2,2,2,8,8,"[moles] Read as 0.002496 mol."

    """
  with_tool(() => {
    expect marked(lines, rows, "--csv") == CommandResult { stdout: gradebook }
  })
}

test "small prefixes convert, but not past the limits on a number" with scenarios {
  lines = """
    trailing zeros: not significant
    measured speed = 3.00e8 m/s
    measured frequency = 5.09e14 Hz
    step length = speed / frequency [m]
    """
  rows = """
    name,length
    Ana,589 nm
    Ben,0.589 µm
    Cy,0.589 μm
    Di,0.589um
    Eli,5.89 x 10^-5 cm
    Flo,5.89e-995 nm
    """
  gradebook = """
    student,length,total,out of,comments
    Ana,2,2,2,"[length] Read as 5.89e-7 m."
    Ben,2,2,2,"[length] Read as 5.89e-7 m."
    Cy,2,2,2,"[length] Read as 5.89e-7 m."
    Di,2,2,2,"[length] Read as 5.89e-7 m."
    Eli,2,2,2,"[length] Read as 5.89e-7 m."
    Flo,0,0,2,"[length] Check by hand: this has a power of ten beyond 999 either way."

    """
  with_tool(() => {
    expect marked(lines, rows, "--csv") == with_checks(gradebook, ["Flo's length"])
  })
}

test "a student's own values are converted to the samples' units" with scenarios {
  rows = """
    name,start,end,base,used,moles,acid
    Ana,0.00 mL,0.03115 L,98 mmol/L,31.15,3.1 mmol,0.12
    """
  gradebook = """
    student,start,end,used,moles,acid,total,out of,comments
    Ana,1,1,2,2,2,8,8,"[end] Read as 31.15 mL. [moles] Read as 0.0031 mol."

    """
  with_tool(() => {
    expect marked(titration, rows, "--csv") == CommandResult { stdout: gradebook }
  })
}

test "a converted number that can't be judged still says what it was read as" with scenarios {
  lines = "trailing zeros: significant\nown exact n = 2 g\nstep x = 1 / n [m]"
  gradebook = """
    student,x,total,out of,comments
    Al,2,2,2,"[x] Read as 0.005 m. Check by hand: this needs your n."
    Bo,2,2,2,"[x] Read as 0.005 m. Check by hand: your own values leave this step with no answer."
    Cy,2,2,2,"[x] Read as 0.005 m."

    """
  with_tool(() => {
    expect marked(lines, "name,n,x\nAl,1e999 kg,5 mm\nBo,0 kg,5 mm\nCy,0.2 kg,5 mm", "--csv")
      == with_checks(gradebook, ["Al's x", "Bo's x"])
  })
}

test "a reading may be a bare 0 if it's read to the tens in the student's unit" with scenarios {
  lines = "trailing zeros: significant\nreading a = 0.25 g\nstep x = a + 1"
  gradebook = """
    student,a,x,total,out of,comments
    Al,1,2,3,3,"[a] Read as 0.000 g."
    Bo,0,2,2,3,"[a] Read as 0.0000 g. False precision: the instrument reads to the nearest 0.01."
    Cy,0,2,2,3,"[a] Read as 0e3 g. Too few figures: the instrument reads to the nearest 0.01."

    """
  with_tool(() => {
    expect marked(lines, "name,a,x\nAl,0 mg,1.00\nBo,0.0 mg,1.00\nCy,0 kg,1.00", "--csv")
      == CommandResult { stdout: gradebook }
  })
}

test "a bare 0 is let off alike in a reading and in a step" with scenarios {
  lines = """
    trailing zeros: significant
    reading tare = 0.25 g
    measured before = 1.40 g
    measured after = 1.40 g
    step change = after - before [g]
    """
  rows = """
    name,tare,change
    Ana,0 mg,0 mg
    Ben,0.00 g,0.0 mg
    Cy,0 g,0 g
    """
  gradebook = """
    student,tare,change,total,out of,comments
    Ana,1,2,3,3,"[tare] Read as 0.000 g. [change] Read as 0.000 g."
    Ben,1,1,2,3,"[change] Read as 0.0000 g. False precision: the result is known to the nearest 0.01, so write 0.00."
    Cy,0,1,1,3,"[tare] Too few figures: the instrument reads to the nearest 0.01. [change] Lost zeros: the result is known to the nearest 0.01, so write 0.00."

    """
  with_tool(() => {
    expect marked(lines, rows, "--csv") == CommandResult { stdout: gradebook }
  })
}

// Values that go on unconverted.

test "going on from an unconverted reading that lost its mark is free" with scenarios {
  lines = """
    trailing zeros: not significant
    reading start = 0.50 mL
    reading end = 24.85 mL
    own measured base = 0.1025 mol/L
    measured sample = 25.00 mL
    step used = end - start [mL]
    step moles = base * used / 1000 [mol]
    step acid = moles / sample * 1000 [mol/L]
    """
  rows = """
    name,start,end,base,used,moles,acid
    Fay,0.50 mL,24.85 L,0.1025,24.35,0.002496,0.09984
    Gus,0.50 mL,24.85 L,0.1025,24849.50,2.547,101.9
    """
  gradebook = """
    student,start,end,used,moles,acid,total,out of,comments
    Fay,1,0,2,2,2,7,8,"[end] Read as 2.485e4 mL. Too few figures: the instrument reads to the nearest 0.01. [used] Judged from your own end. [moles] Judged from your own end. [acid] Judged from your own end."
    Gus,1,0,2,2,2,7,8,"[end] Read as 2.485e4 mL. Too few figures: the instrument reads to the nearest 0.01."

    """
  with_tool(() => {
    expect marked(lines, rows, "--csv") == CommandResult { stdout: gradebook }
  })
}

test "going on from an unconverted value of the student's own costs one mark" with scenarios {
  lines = """
    trailing zeros: not significant
    own measured mass = 2.50 g
    measured molar = 58.44 g/mol
    measured volume = 0.250 L
    step moles = mass / molar [mol]
    step strength = mass / volume [g/L]
    """
  rows = """
    name,mass,moles,strength
    Hal,2.50 mg,0.0428,10.0
    Ida,2.50 mg,4.28e-5,0.0100
    Jon,2.50 mg,4.28e-5,10.0
    """
  gradebook = """
    student,moles,strength,total,out of,comments
    Hal,1,2,3,4,"[moles] Wrong value: 1000 times too large, expected 0.0000428. [strength] Judged from your own mass."
    Ida,2,2,4,4,
    Jon,2,1,3,4,"[strength] Wrong value: 1000 times too large, expected 0.0100."

    """
  with_tool(() => {
    expect marked(lines, rows, "--csv") == CommandResult { stdout: gradebook }
  })
}

test "an unconverted value is paid for only by an answer that it explains" with scenarios {
  lines = """
    trailing zeros: not significant
    own measured mass = 2.50 g
    reading water = 24.85 mL
    measured molar = 58.44 g/mol
    step moles = mass / molar [mol]
    step share = mass / water [g/mL]
    step strength = moles / water [mol/mL]
    """
  rows = """
    name,mass,water,moles,share,strength
    Ana,2.50 mg,24.85 L,0.0428,0.101,0.00172
    Ben,2.50 mg,24.85 L,0.0428,0.201,0.00172
    Cy,2.50 mg,24.85,0.0528,0.101,0.00212
    """
  gradebook = """
    student,water,moles,share,strength,total,out of,comments
    Ana,0,1,2,2,5,7,"[water] Read as 2.485e4 mL. Too few figures: the instrument reads to the nearest 0.01. [moles] Wrong value: 1000 times too large, expected 0.0000428. [share] Judged from your own water, mass. [strength] Judged from your own moles, water."
    Ben,0,1,1,2,4,7,"[water] Read as 2.485e4 mL. Too few figures: the instrument reads to the nearest 0.01. [moles] Wrong value: 1000 times too large, expected 0.0000428. [share] Wrong value: expected 1.01e-7. [strength] Judged from your own moles, water."
    Cy,1,1,1,2,5,7,"[moles] Wrong value: expected 0.0000428. [share] Wrong value: 1000 times too large, expected 0.000101. [strength] Judged from your own moles."

    """
  with_tool(() => {
    expect marked(lines, rows, "--csv") == CommandResult { stdout: gradebook }
  })
}
