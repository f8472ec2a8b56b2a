// The key that one student's own values give: their problem, as if the teacher had written it out.
import ./answers { Entry, Paper }
import ./formula { Formula, Meaning }
import ./number { Number, Ties }
import ./problem { OwnValue, Problem, Step, has_key }
import ./quantity { Certain, Quantity }
import ./verdict
import ./working { Substitution }

fn quantity_of(own: OwnValue, given: Number) -> Certain {
  match own.kind {
    :reading => Quantity { value: given, precision: :place(own.sample.place) }
    :measured => Quantity.measured(given)
    :exact => Quantity.exact(given)
  }
}

// What the student's values make of one of the problem's steps.
pub type Standing =
  | keyed(Size)          // its position among the key's `steps`
  | lacking(List<Text>)  // the missing values that it needs, in the problem's order
  | impossible           // it has no result, or is built on a step that has none

pub type OwnKey {
  pub readonly steps: List<Step> = [],          // bad readings, and then steps with a result
  pub readonly entries: List<Entry> = [],       // what the student wrote for each of them
  pub readonly standings: List<Standing> = [],  // one for each of the problem's steps
  pub readonly ties: Ties,
  // the values that were converted, as they stand in their cells
  pub readonly unconverted: Set<Substitution> = Set(),
  meanings: Map<Text, Meaning> = Map(),
  missing: List<Text> = [],  // the values that are blank or unreadable
}
  claim @entries.size == @steps.size

  // The key goes on from its own unrounded results.
  claim every at, step in @steps { step.is_reading or has_key(step, @steps[..at], @ties) }

fn OwnKey.add_keyed(edit self, take step: Step, entry: Entry) {
  proved require step.is_reading or has_key(step, @steps, @ties)

  @meanings[step.name] = :step(@steps.size)
  @steps.push(step)
  @entries.push(entry)
}

fn OwnKey.add_value(edit self, own: OwnValue, entry: Entry) {
  :number(found) = entry else {
    @missing.push(own.name)
    return
  }

  if found.unconverted() is some(number) {
    @unconverted.add(Substitution.written(own.name, number))
  }

  value = quantity_of(own, found.number)
  if own.kind != :reading or verdict.fault_in_reading(found, own.sample.place) is none {
    @meanings[own.name] = :given(value)
    return
  }

  // A badly recorded reading becomes a step, so that its fault is carried as an answer's would be.
  copied = Formula.of_given(own.name, value)
  @add_keyed(
    Step { name: own.name, unit: "", formula: copied, key: value, is_reading: true },
    entry,
  )
}

// The missing values that a step needs, directly or through other steps.
fn OwnKey.missing_from(self, step: Step) -> List<Text> {
  var needed = step.formula.operands()
  for input in step.formula.inputs {
    if @standings[input] is :lacking(names) { needed.extend(names) }
  }

  @missing.filter(name => needed.has(name))
}

fn OwnKey.work_out(edit self, step: Step, entry: Entry) -> Standing {
  if step.formula.inputs.any(input => @standings[input] is :impossible) { return :impossible }
  missing = @missing_from(step)
  if not missing.is_empty() { return :lacking(missing) }

  own_formula = step.formula.with_meanings(@meanings)
  inputs = own_formula.inputs.map(input => @steps[input].key)
  key = own_formula.evaluate(inputs, @ties) catch _ { return :impossible }
  @add_keyed(Step { ..step, formula: own_formula, key }, entry)
  :keyed(@steps.size - 1)
}

// Whether the step at `at` keeps its own answer, and has no result if one that it uses has none.
pub spec fn OwnKey.accounts_for(self, at: Int, step: Step, entry: Entry) -> Bool {
  standing = @standings.get(at) else return false
  if step.formula.inputs.any(input => input < at and @standings[input] is :impossible) {
    return standing is :impossible
  }

  :keyed(position) = standing else return true
  @steps.get(position)?.name == step.name and @entries.get(position) == entry
}

pub fn OwnKey.new(problem: Problem, paper: Paper) -> OwnKey {
  require paper.own_values.size == problem.own_values.size
  require paper.answers.size == problem.steps.size
  claim result.standings.size == problem.steps.size and result.ties == problem.ties
  claim every at, step in problem.steps { result.accounts_for(at, step, paper.answers[at].entry) }

  var key = OwnKey { ties: problem.ties }
  for at, own in problem.own_values { key.add_value(own, paper.own_values[at].entry) }
  for at, step in problem.steps {
    standing = key.work_out(step, paper.answers[at].entry)
    key.standings.push(standing)
  }

  key
}
