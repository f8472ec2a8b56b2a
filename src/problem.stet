// The teacher's problem file. README.md describes its lines.
import unicode
import ./formula { Formula, Meaning }
import ./number { Ties }
import ./quantity { Quantity }
import ./written { ZeroPolicy }

pub data Step {
  name: Text,
  unit: Text,
  formula: Formula,
  key: Quantity,  // the result when no mistake is made
}

pub data Problem { zeros: ZeroPolicy, ties: Ties, steps: List<Step> }

// `line` is none if the fault is something that the file lacks.
pub data BadInput { line: Int?, message: Text }

data BadLine { message: Text }

// A step that has no key yet, since the rule for ties may be stated below it.
data DraftStep { line: Int, name: Text, unit: Text, formula: Formula }

// A problem that's partly read.
type Draft {
  zeros: ZeroPolicy? = none,
  ties: Ties? = none,
  names: Map<Text, Meaning> = Map(),
  steps: List<DraftStep> = [],
}

const missing_policy = "state a policy first, with `trailing zeros: significant`"
  + " or `trailing zeros: not significant`"

fn Draft.set(edit self, setting: Str, choice: Str) {
  if (setting == "trailing zeros" and @zeros is not none)
      or (setting == "ties" and @ties is not none) {
    fail BadLine { message: "`{setting}` is stated twice" }
  }

  match (setting, choice) {
    ("trailing zeros", "significant") => @zeros = :significant
    ("trailing zeros", "not significant") => @zeros = :not_significant
    ("trailing zeros", _) => fail BadLine {
      message: "trailing zeros are `significant` or `not significant`",
    }
    ("ties", _) => @ties = Ties.from_name(choice)
      else fail BadLine { message: "ties go `up` or `even`" }
    else => fail BadLine { message: "the settings are `trailing zeros` and `ties`" }
  }
}

fn Draft.define(edit self, name: Str, take meaning: Meaning) {
  if not formula.is_name(name) {
    fail BadLine { message: "a name is a letter and then letters, digits or _, unlike `{name}`" }
  }

  if @names.has(name) or formula.is_built_in(name) {
    fail BadLine { message: "`{name}` is already defined" }
  }

  @names[name] = meaning
}

fn Draft.add_given(edit self, name: Str, text: Str, is_exact: Bool) {
  zeros = @zeros else fail BadLine { message: missing_policy }
  found = written.read(text, zeros) catch reason { fail BadLine { message: "`{text}` {reason}" } }
  value = if is_exact { Quantity.exact(found.number) } else { Quantity.measured(found.number) }
  @define(name, :given(value))
}

fn Draft.add_step(edit self, line: Int, name: Str, text: Str) {
  (formula_text, bracketed) = text.cut('[')
  unit = (bracketed else "]").strip_suffix("]")
    else fail BadLine { message: "expected `]` after the unit" }
  parsed = formula.parse(formula_text.trim(), @names) catch e {
    fail BadLine { message: e.message }
  }

  @define(name, :step(@steps.size))
  @steps.push(DraftStep { line, name, unit: unit.trim(), formula: parsed })
}

fn Draft.add_line(edit self, line_number: Int, line: Str) {
  if line.cut('=') is (head, some(value)) {
    match head.words().list() {
      ["measured", name] => return @add_given(name, value.trim(), is_exact: false)
      ["exact", name] => return @add_given(name, value.trim(), is_exact: true)
      ["step", name] => return @add_step(line_number, name, value.trim())
      else => {}
    }
  } else if line.cut(':') is (setting, some(choice)) {
    return @set(setting.trim(), choice.trim())
  }

  fail BadLine { message: "expected `measured NAME =`, `exact NAME =`, `step NAME =` or a setting" }
}

fn with_keys(drafts: [DraftStep], ties: Ties) -> List<Step> {
  var steps = List<Step>()
  for draft in drafts {
    inputs = draft.formula.inputs.map(input => steps[input].key)
    key = draft.formula.evaluate(inputs, ties) catch reason {
      fail BadInput { line: draft.line, message: "`{draft.name}` can't be worked out: {reason}" }
    }

    steps.push(Step { name: draft.name, unit: draft.unit, formula: draft.formula, key })
  }

  steps
}

pub fn parse(text: Str) -> Problem {
  var draft = Draft {}
  for index, line in text.trim_prefix("\u{feff}").lines() {
    content = unicode.trim(line.cut('#').0)
    if content.is_empty() { continue }
    draft.add_line(index + 1, content) catch e {
      fail BadInput { line: index + 1, message: e.message }
    }
  }

  zeros = draft.zeros else fail BadInput { line: none, message: missing_policy }
  if draft.steps.is_empty() {
    fail BadInput { line: none, message: "the problem has no steps" }
  }

  ties = draft.ties else :up
  Problem { zeros, ties, steps: with_keys(draft.steps, ties) }
}
