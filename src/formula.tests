fn parsed(text: Str) -> Formula {
  var names = Map<Text, Meaning>()
  names["r"] = :given(Quantity.measured(Number(250, -2)))
  names["first"] = :step(0)
  names["second"] = :step(1)
  parse(text, names)
}

fn value_of(text: Str) -> Text { "{parsed(text).evaluate([], :up).rounded(:up)}" }

test "operators bind as they do in algebra" {
  expect value_of("1 + 2 * 3") == "7"
  expect value_of("(1 + 2) * 3") == "9"
  expect value_of("8 - 2 - 1") == "5"
  expect value_of("8 / 2 * 4") == "16"
  expect value_of("-3^2") == "-9"
  expect value_of("2^3^2") == "512"
  expect value_of("2^-1 - -1") == "1.5"
  expect value_of("27^(1/3)") == "3"
}

test "constants are exact, and so is pi" {
  expect value_of("4/3 * pi * r^3") == "65.4"
  expect value_of("r * 1e-3") == "0.00250"
  expect value_of("sqrt(r * 10)") == "5.00"
}

test "an earlier step is one input, however often it's used" {
  formula = parsed("second * second - first")
  expect formula.inputs == [1, 0]
  expect formula.evaluate([Quantity.exact(Number(3)), Quantity.exact(Number(1))], :up).value
    == Number(8)
}

test "a part is replaced alike, whether a formula starts from its inputs or its parts" {
  formula = parsed("(first + r) * -second")
  results = [Quantity.exact(Number(3)), Quantity.exact(Number(2))]
  values = formula.values(results, :up)
  replaced = Map.of_pairs([(each(0..values.size), Quantity.exact(Number(7)))])
  from_inputs = formula.rework(:inputs(results), :up, (part, _) => replaced.get(part))
  from_parts = formula.rework(:parts(values), :up, (part, _) => replaced.get(part))
  expect from_inputs == from_parts and from_parts != formula.evaluate(results, :up)
}

test "a bad formula says what's wrong" {
  expect parsed("r +") fails BadFormula { message: "expected a name or a number at the end" }
  expect parsed("2 r") fails BadFormula { message: "expected an operator before `r`" }
  expect parsed("(r") fails BadFormula { message: "expected an operator or `)` at the end" }
  expect parsed("sqrt r") fails BadFormula { message: "expected `(` before `r`" }
  expect parsed("1.2.3") fails BadFormula { message: "`1.2.3` isn't a number" }
  expect parsed("R") fails BadFormula { message: "`R` isn't defined above this line" }
  expect parsed("(".repeat(5000)) fails BadFormula { message: "it's nested too deeply" }
}

type Token = Int where 0 <= it < 14

test "any run of tokens is worked out or refused" (tokens: List<Token>) {
  spellings = ["r", "pi", "sqrt(", "0", "2", ".5", "9e99", "+", "-", "*", "/", "^", "(", ")"]
  _ = value_of(tokens.map(token => spellings[token]).join(" ")) catch _ { return }
}
