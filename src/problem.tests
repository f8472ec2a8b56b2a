const policy = "trailing zeros: not significant\n"

fn keys(text: Str) -> List<Text> {
  problem = parse(text)
  problem.steps.map(step => "{step.key.rounded(problem.ties)}")
}

// The message for a file whose second line is this one.
fn complaint(line: Str) -> Text {
  _ = parse("{policy}{line}\nstep last = 1") catch e { return "{e.line else 0}: {e.message}" }
  "none"
}

test "the key goes on from unrounded results" {
  expect keys(policy + "measured a = 1.5 m\nstep b = a * a [m^2]\nstep c = b * 4") == ["2.3", "9.0"]
}

test "the policy applies to measurements, and not to exact counts" {
  steps = "measured a = 1200\nexact n = 100\nstep b = a * 1.01\nstep c = n * 1.01"
  expect keys("trailing zeros: significant\n{steps}") == ["1212", "101"]
  expect keys("trailing zeros: not significant\n{steps}") == ["1.2e3", "101"]
}

test "ties go up unless the teacher says otherwise" {
  steps = "measured a = 2.5\nstep b = a / 2\n"
  expect keys(policy + steps) == ["1.3"]
  expect keys(policy + steps + "ties: even") == ["1.2"]
}

test "comments, blank lines and a Windows editor's marks are skipped" {
  text = "\u{feff}# Title\r\n\r\ntrailing zeros: significant # as in class\r\nstep a = 2 [ g ]\r\n"
  expect parse(text).steps.map(step => (step.name, step.unit)) == [("a", "g")]
}

test "a policy has to be stated, and only once" {
  expect parse("measured a = 1200\n{policy}") fails BadInput { line: 1, message: missing_policy }
  expect parse("step a = 1") fails BadInput { line: none, message: missing_policy }
  expect complaint("trailing zeros: significant") == "2: `trailing zeros` is stated twice"
}

test "a bad line is named" {
  expect complaint("ties: down") == "2: ties go `up` or `even`"
  expect complaint("marks: 3") == "2: the settings are `trailing zeros` and `ties`"
  expect complaint("exact n = 1/3") == "2: `1/3` isn't a number"
  expect complaint("exact pi = 3") == "2: `pi` is already defined"
  expect complaint("exact last = 3") == "3: `last` is already defined"
  expect complaint("exact 2a = 3").starts_with("2: a name is a letter")
  expect complaint("mass = 3").starts_with("2: expected `measured NAME =`")
  expect complaint("step a = a + 1") == "2: `a` isn't defined above this line"
  expect complaint("step a = 1 [g") == "2: expected `]` after the unit"
  expect complaint("step a = 1 / 0").starts_with("2: `a` can't be worked out: it divides by zero")
  expect parse(policy) fails BadInput { line: none, message: "the problem has no steps" }
}

test "a damaged file is read or refused" (position: u8, new_byte: u8?) {
  var bytes = concat([policy, "measured a = 1.20e3 m\nexact n = 3\nstep b = (a - n)^2 / n [m]\n"])
  index = Int(position) % bytes.size
  if new_byte is some(byte) { bytes[index] = byte } else { bytes.truncate(index) }
  _ = parse(bytes.utf8_lossy()) catch _ { return }
}

test "a tie that goes to zero has no figures, wherever the rule for ties is stated" {
  steps = "measured a = 1.05\nmeasured b = 1.0\nstep c = a - b\nstep d = c * 12\n"
  expect keys(policy + steps) == ["0.1", "0.6"]
  expect keys(policy + each("ties: even\n{steps}", "{steps}ties: even")) == ["0.0", "1"]
  expect parse(policy + steps + "step e = 1 / c\nties: even") fails BadInput { line: 6, .. }
}

test "it makes no difference how an exact count or a number in a formula is spelled" {
  (count, number) = (each("20", "20.", "2e1", "20.000"), each("300", "3e2", "300.0"))
  steps =
    "step b = n * a^2 / {number} + n\nstep c = sqrt(b - n) * {number}\nstep d = n / {number}^-1"
  stated = each("significant", "not significant")
  expect keys("trailing zeros: {stated}\nmeasured a = 1.2345\nexact n = {count}\n{steps}")
    == ["20.10160", "95.624", "6e3"]
}

test "the key uses the samples of the students' own values" {
  lines = "own exact n = 20\nreading a = 120 mL\nstep x = a / n\n"
    + "own  measured b = 1.234\nstep y = b * n"
  expect keys(policy + lines) == ["6.0", "24.68"]
  expect keys("trailing zeros: significant\n{lines}") == ["6.00", "24.68"]
  expect parse(policy + lines).own_values == [
    OwnValue { name: "n", kind: :exact, sample: Number(2, 1) },
    OwnValue { name: "a", kind: :reading, sample: Number(12, 1), unit: "mL" },
    OwnValue { name: "b", kind: :measured, sample: Number(1234, -3) },
  ]
}

test "a sample follows the rules of a measurement" {
  kind = each("reading", "own measured", "own exact")
  expect parse("{kind} a = 1\n{policy}") fails BadInput { line: 1, message: missing_policy }
  expect complaint("{kind} a = 1/3") == "2: `1/3` isn't a number"
  expect complaint("{kind} last = 3") == "3: `last` is already defined"
  expect complaint(each("own a = 3", "own reading a = 3")).contains("`{kind} NAME =`")
}
