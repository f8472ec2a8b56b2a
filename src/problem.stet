// The teacher's problem file. README.md describes its lines.
import unicode
import ./formula { Formula, Meaning }
import ./number { Number, Ties }
import ./quantity { Certain, Quantity }
import ./written { Written, ZeroPolicy }

pub data Step {
  name: Text,
  unit: Text,
  formula: Formula,
  key: Certain,              // the result when no mistake is made
  is_reading: Bool = false,  // it stands for a badly recorded reading, in a student's own key
}

// A number as it stands on the paper, as this step's answer. A count stays exact, even if it's
// wrong.
pub fn Step.quantity_for(self, number: Number) -> Quantity {
  if @key.precision == :exact { Quantity.exact(number) } else { Quantity.measured(number) }
}

pub type OwnKind = reading | measured | exact

// A value that each student gives. A reading's instrument reads to the place where `sample` stops.
pub data OwnValue { name: Text, kind: OwnKind, sample: Number, unit: Text = "" }

// The steps' formulas and keys have the samples in place of the students' own values.
pub data Problem { zeros: ZeroPolicy, ties: Ties, own_values: List<OwnValue>, steps: List<Step> }

// How a step spells the part of a formula with this name. If it only builds on that part, it takes
// the spelling from the step that it got it from.
pub fn Problem.spelling_in(self, step: Str, name: Str) -> Text {
  if formula.is_name(name) { return name }
  var waiting: List<Size> = [
    @steps.find_where(other => other.name == step) else panic("it's a step"),
  ]
  var seen = Set<Size>()
  while waiting.pop() is some(at) {
    if not seen.add(at) { continue }
    if @steps[at].formula.spelling_of(name) is some(spelling) { return spelling }
    waiting.extend(@steps[at].formula.inputs.reversed())
  }

  panic("a step's result only rests on its own formula and those of its inputs")
}

// `line` is none if the fault is something that the file lacks.
pub data BadInput { line: Int?, message: Text }

data BadLine { message: Text }

// A step that has no key yet, since the rule for ties may be stated below it.
data DraftStep { line: Int, name: Text, unit: Text, formula: Formula }

// A problem that's partly read.
type Draft {
  zeros: ZeroPolicy? = none,
  ties: Ties? = none,
  names: Map<Text, Meaning> = Map(),
  own_values: List<OwnValue> = [],
  steps: List<DraftStep> = [],
}

const missing_policy = "state a policy first, with `trailing zeros: significant`"
  + " or `trailing zeros: not significant`"

fn Draft.set(edit self, setting: Str, choice: Str) {
  if (setting == "trailing zeros" and @zeros is not none)
      or (setting == "ties" and @ties is not none) {
    fail BadLine { message: "`{setting}` is stated twice" }
  }

  match (setting, choice) {
    ("trailing zeros", "significant") => @zeros = :significant
    ("trailing zeros", "not significant") => @zeros = :not_significant
    ("trailing zeros", _) => fail BadLine {
      message: "trailing zeros are `significant` or `not significant`",
    }
    ("ties", _) => @ties = Ties.from_name(choice)
      else fail BadLine { message: "ties go `up` or `even`" }
    else => fail BadLine { message: "the settings are `trailing zeros` and `ties`" }
  }
}

fn Draft.define(edit self, name: Str, take meaning: Meaning) {
  if not formula.is_name(name) {
    fail BadLine { message: "a name is a letter and then letters, digits or _, unlike `{name}`" }
  }

  if @names.has(name) or formula.is_built_in(name) {
    fail BadLine { message: "`{name}` is already defined" }
  }

  @names[name] = meaning
}

fn Draft.read(self, text: Str) -> Written {
  zeros = @zeros else fail BadLine { message: missing_policy }
  written.read(text, zeros) catch reason { fail BadLine { message: "`{text}` {reason}" } }
}

fn Draft.add_given(edit self, name: Str, text: Str, is_exact: Bool) {
  given = @read(text).number
  @define(name, :given(if is_exact { Quantity.exact(given) } else { Quantity.measured(given) }))
}

fn Draft.add_own_value(edit self, kind: OwnKind, name: Str, text: Str) {
  @add_given(name, text, is_exact: kind == :exact)
  found = @read(text)
  @own_values.push(OwnValue { name, kind, sample: found.number, unit: found.unit_as_spelled(text) })
}

fn Draft.add_step(edit self, line: Int, name: Str, text: Str) {
  (formula_text, bracketed) = text.cut('[')
  unit = (bracketed else "]").strip_suffix("]")
    else fail BadLine { message: "expected `]` after the unit" }
  parsed = formula.parse(formula_text.trim(), @names) catch e {
    fail BadLine { message: e.message }
  }

  @define(name, :step(@steps.size))
  @steps.push(DraftStep { line, name, unit: unit.trim(), formula: parsed })
}

// A line of the file, cut into its pieces.
type Line =
  | blank
  | setting(name: Text, choice: Text)
  | measured(name: Text, value: Text)
  | exact(name: Text, value: Text)
  | own(kind: OwnKind, name: Text, sample: Text)
  | step(name: Text, formula: Text)
  | unknown

fn line_in(text: Str) -> Line {
  content = unicode.trim(text.cut('#').0)
  if content.is_empty() { return :blank }
  if content.cut('=') is (head, some(value)) {
    return match head.words().list() {
      ["measured", name] => :measured(name, value.trim())
      ["exact", name] => :exact(name, value.trim())
      ["reading", name] => :own(:reading, name, value.trim())
      ["own", "measured", name] => :own(:measured, name, value.trim())
      ["own", "exact", name] => :own(:exact, name, value.trim())
      ["step", name] => :step(name, value.trim())
      else => :unknown
    }
  }

  (setting, some(choice)) = content.cut(':') else return :unknown
  :setting(setting.trim(), choice.trim())
}

spec fn policy_stated_by(line: Line) -> ZeroPolicy? {
  match line {
    :setting("trailing zeros", "significant") => :significant
    :setting("trailing zeros", "not significant") => :not_significant
    else => none
  }
}

// Whether `name` stands for the number that `text` comes to under the draft's policy.
spec fn Draft.gives(self, name: Text, text: Text, is_exact: Bool) -> Bool {
  @zeros is some(zeros)
    and written.read(text, zeros) returns found
    and @names.get(name) is some(:given(given))
    and given.value == found.number
    and given.doubt is none
    and given.precision == if is_exact { :exact } else { :place(found.number.place) }
}

// Whether the draft has the policy or the value that a line states.
spec fn Draft.obeys(self, line: Line) -> Bool {
  match line {
    :measured(name, text) => @gives(name, text, is_exact: false)
    :exact(name, text) => @gives(name, text, is_exact: true)
    :own(kind, name, text) => @gives(name, text, is_exact: kind == :exact)
    else => policy_stated_by(line) is none or @zeros == policy_stated_by(line)
  }
}

fn Draft.add_line(edit self, line_number: Int, line: Line) {
  claim if succeeds { @obeys(line) }
  claim if succeeds {
    every other: Line {
      if (old self).obeys(other) { @obeys(other) }
    }
  }

  claim @zeros == old @zeros or @zeros == policy_stated_by(line)

  match line {
    :blank => {}
    :setting(setting, choice) => @set(setting, choice)
    :measured(name, text) => @add_given(name, text, is_exact: false)
    :exact(name, text) => @add_given(name, text, is_exact: true)
    :own(kind, name, text) => @add_own_value(kind, name, text)
    :step(name, text) => @add_step(line_number, name, text)
    :unknown => fail BadLine {
      message: "expected `measured NAME =`, `exact NAME =`, `step NAME =`, `reading NAME =`,"
        + " `own measured NAME =`, `own exact NAME =` or a setting",
    }
  }
}

fn lines_in(text: Str) -> List<Line> { text.trim_prefix("\u{feff}").lines().map(line_in) }

fn draft_of(lines: [Line]) -> Draft {
  // Each measurement is read under the one policy that's stated, and each exact count is exact.
  claim if succeeds {
    every line in lines { result.obeys(line) }
  }

  claim if succeeds and result.zeros is not none {
    any line in lines { policy_stated_by(line) == result.zeros }
  }

  var draft = Draft {}
  for index, line in lines {
    draft.add_line(index + 1, line) catch e {
      fail BadInput { line: index + 1, message: e.message }
    }
  }

  draft
}

pub spec fn has_key(step: Step, earlier: [Step], ties: Ties) -> Bool {
  step.formula.inputs.all(input => input < earlier.size)
    and step.formula.evaluate(
      step.formula.inputs.map(input => earlier[input].key),
      ties,
    ) returns key
    and key == step.key
}

fn with_keys(drafts: [DraftStep], ties: Ties) -> List<Step> {
  // The key goes on from its own unrounded results.
  claim if succeeds {
    every at in 0..result.size { has_key(result[at], result[..at], ties) }
  }

  var steps = List<Step>()
  for draft in drafts {
    inputs = draft.formula.inputs.map(input => steps[input].key)
    key = draft.formula.evaluate(inputs, ties) catch reason {
      fail BadInput { line: draft.line, message: "`{draft.name}` can't be worked out: {reason}" }
    }

    steps.push(Step { name: draft.name, unit: draft.unit, formula: draft.formula, key })
  }

  steps
}

pub fn parse(text: Str) -> Problem {
  // The answers will be read under the same policy as the measurements were.
  claim if succeeds { draft_of(lines_in(text)).zeros == result.zeros }

  draft = draft_of(lines_in(text))
  zeros = draft.zeros else fail BadInput { line: none, message: missing_policy }
  if draft.steps.is_empty() {
    fail BadInput { line: none, message: "the problem has no steps" }
  }

  ties = draft.ties else :up
  Problem { zeros, ties, own_values: draft.own_values, steps: with_keys(draft.steps, ties) }
}
