// Follows each rounding that a student may have made and not written, for as long as it fits their
// answers. It may first show many steps later, so none is dropped to save time.
import ./forms { Forms }
import ./formula { Formula }
import ./judging
import ./number { Number, Ties }
import ./shortcuts { Habit }
import ./working { Working }

type Cause =
  | once(step: Size, shortcut: Size)  // a position among that step's likely shortcuts
  | always(Habit)

// What one step comes to under each rounding that changes it.
pub type Traces { by_cause: Map<Cause, Working> }

pub fn Traces.new() -> Traces { Traces { by_cause: Map() } }

pub fn Traces.workings(self) -> List<Working> { @by_cause.values() }

// Those in which a given value is rounded wherever it's used.
pub fn Traces.with_rounded_givens(self) -> List<Working> {
  @by_cause.filter_map((cause, found) => if cause is :always(:given(_, _)) { found } else { none })
}

// Leaves out the roundings that don't give the answer's value.
pub fn Traces.fitting(self, answer: Number, ties: Ties) -> Traces {
  var by_cause = Map<Cause, Working>()
  for cause, found in @by_cause {
    by_cause[cause] = judging.fitted(found, answer, ties) else continue
  }

  Traces { by_cause }
}

// Works the next step under one rounding, which may have reached any of its inputs.
fn worked_under(
  cause: Cause,
  formula: Formula,
  held: [Working],
  earlier: [read Traces],
  ties: Ties,
) -> Working? {
  inputs = List.filled_by(held.size, input => earlier[input].by_cause.get(cause) else held[input])
  :always(habit) = cause else return working.worked_straight(formula, inputs, ties)
  values = formula.values(inputs.map(input => input.result), ties) catch _ { return none }
  habit.shortcut_in(formula, values).working(formula, inputs, values, ties)
}

// The traces of the step at `at`, given the `earlier` ones of each of its inputs.
pub fn search(
  at: Size,
  formula: Formula,
  inputs: [Forms],
  earlier: [read Traces],
  ties: Ties,
) -> Traces {
  held = inputs.map(forms => copy forms.held())
  values = formula.values(held.map(input => input.result), ties) catch _ { return Traces() }

  var by_cause = Map<Cause, Working>(), ongoing = Set<Cause>()
  if not inputs.is_empty() { ongoing.add(:always(:guard_digit)) }
  for input in earlier { ongoing.extend(input.by_cause.keys()) }
  for index, shortcut in shortcuts.likely(formula, values, ties) {
    if shortcut.as_habit(formula, values, ties) is some(habit) { ongoing.add(:always(habit)) }
    found = shortcut.working(formula, held, values, ties) else continue
    if found.changes(values[values.size - 1]) { by_cause[:once(at, index)] = found }
  }

  for cause in ongoing {
    found = worked_under(cause, formula, held, earlier, ties) else continue
    if working.guesses(found.substitutions) > 0 { by_cause[cause] = found }
  }

  Traces { by_cause }
}
