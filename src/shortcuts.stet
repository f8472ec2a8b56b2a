// The ways in which students round partway through a formula.
import ./formula { Formula }
import ./number { Number, Ties }
import ./quantity { Doubt, Precision, Quantity }
import ./span { Span }
import ./working { Replacement, Substitution, Working }

// Exact values with no more figures than this, such as counts and exponents, aren't rounded. Longer
// ones are rounded to it, as pi is to 3.14.
const short_exact_figures = 3

const max_guard_digits = 1

// A part is rounded as its own figures call for, or else as the step's result will be.
type Target = own | result(Precision)

data Rounding { target: Target, guard_digits: Size }

// Parts are named by their positions in the formula.
pub type Shortcut { parts: Set<Size>, rounding: Rounding }

fn Rounding.precision_for(self, value: Quantity) -> Precision {
  precision = if @target is :result(wanted) { wanted } else { value.precision }
  match precision {
    :exact => :figures(short_exact_figures + @guard_digits)
    :figures(figures) => :figures(figures + @guard_digits)
    :place(place) => :place(place - @guard_digits)
  }
}

fn Rounding.apply(self, value: Quantity, ties: Ties) -> Quantity? {
  precision = @precision_for(value)
  rounded = precision.round(value.value, ties)

  // To round a part away altogether is to leave it out, which makes a wrong value.
  if rounded.equals(value.value) or rounded.is_zero() { return none }
  if value.precision == :exact and value.value.trimmed().figures() <= short_exact_figures {
    return none
  }

  // Once it's rounded, a value is neither what was written nor one that may never end.
  doubt = value.doubt.map(doubt => Doubt {
    span: Span {
      low: precision.round(doubt.span.low, ties),
      high: precision.round(doubt.span.high, ties),
    },
  })

  Quantity { ..value, value: rounded, doubt }
}

// Whether a student may have got `rounded` by rounding a part that has this value.
pub fn can_give(rounded: Number, value: Quantity, ties: Ties) -> Bool {
  rounding = Rounding { target: :result(:place(rounded.place)), guard_digits: 0 }
  rounding.apply(value, ties)?.value == rounded
}

// Returns none if the shortcut leaves this part as it is.
fn Shortcut.apply(self, part: Size, value: Quantity, ties: Ties) -> Quantity? {
  if @parts.has(part) { @rounding.apply(value, ties) } else { none }
}

// The working that takes this shortcut, or none if that leaves the formula with no result.
// `unrounded` has the value that the `inputs` give each part.
pub fn Shortcut.working(
  self,
  formula: Formula,
  inputs: [Working],
  unrounded: [Quantity],
  ties: Ties,
) -> Working? {
  working.with_replacements(formula, inputs, :parts(unrounded), ties, (part, value) => {
    rounded = try @apply(part, value, ties)
    Replacement {
      substitution: Substitution { name: formula.name_of(part), value: rounded.value },
      value: rounded,
    }
  })
}

// A way of rounding that a student keeps up all down the paper.
pub type Habit =
  | given(name: Text, place: Int)  // it's rounded alike wherever it's used, as pi is to 3.14
  | input(name: Text, place: Int)  // so is an earlier result
  | guard_digit                    // each earlier result goes on with one extra digit

// The habit that a shortcut may be a case of, if it rounds just one operand.
pub fn Shortcut.as_habit(self, formula: Formula, values: [Quantity], ties: Ties) -> Habit? {
  [part] = @parts.keys() else return none
  if not formula.is_operand(part) { return none }
  rounded = try @apply(part, values[part], ties)
  (name, place) = (formula.name_of(part), rounded.value.place)
  if formula.is_input(part) { :input(name, place) } else { :given(name, place) }
}

pub fn Habit.shortcut_in(self, formula: Formula, values: [Quantity]) -> Shortcut {
  parts = List.filled_by(values.size, part => Size(part))
  match self {
    :given(name, place) | :input(name, place) => Shortcut {
      parts: Set.of(formula.parts_named(name)),
      rounding: Rounding { target: :result(:place(place)), guard_digits: 0 },
    }
    :guard_digit => Shortcut {
      parts: Set.of(parts.filter(part => formula.is_input(part))),
      rounding: Rounding { target: :own, guard_digits: 1 },
    }
  }
}

// A student with a habit rounds every operand, or every partial result, or both.
fn habitual_parts(formula: Formula, last: Size) -> List<Set<Size>> {
  parts = List.filled_by(last, part => Size(part))
  [
    Set.of(parts.filter(part => formula.is_operand(part))),
    Set.of(parts.filter(part => not formula.is_operand(part))),
    Set.of(parts),
  ]
}

// Lists the shortcuts that are worth trying, given the unrounded value of each part.
pub fn likely(formula: Formula, values: [Quantity], ties: Ties) -> List<Shortcut> {
  require values.size > 0

  last = values.size - 1
  targets: List<Target> = [:own, :result(values[last].precision)]
  var shortcuts = List<Shortcut>(), tried = Set<(Size, Number)>()
  for guard_digits in 0..=max_guard_digits {
    for target in targets {
      rounding = Rounding { target, guard_digits }
      for part, value in values {
        // The result itself has to be rounded. That's only too soon if it's then rounded again.
        if part == last and guard_digits == 0 { continue }
        rounded = rounding.apply(value, ties) else continue
        if tried.add((part, rounded.value)) {
          shortcuts.push(Shortcut { parts: Set.of([part]), rounding })
        }
      }

      for parts in habitual_parts(formula, last) { shortcuts.push(Shortcut { parts, rounding }) }
    }
  }

  shortcuts
}
