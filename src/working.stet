// One way in which a student may have worked a step: what it comes to, and where they went on from
// another value than the key's.
import ./calculator
import ./formula { Formula, Start }
import ./number { Number, Ties }
import ./quantity { Quantity }
import ./span { Span }

// A value that the student used where the key has another. `name` is a step's, or a part's with
// no spaces.
pub data Substitution {
  name: Text,
  value: Number,
  is_written: Bool = false,  // it's on the student's paper, and isn't just our guess
}

pub fn Substitution.written(step: Str, answer: Number) -> Substitution {
  Substitution { name: step, value: answer, is_written: true }
}

pub fn guesses(substitutions: [Substitution]) -> Int {
  substitutions.count(substitution => not substitution.is_written)
}

// `substitutions` has all that went into the result, in this step or in those before it.
pub data Working { result: Quantity, substitutions: List<Substitution> = [] }

// Whether a working rests only on mistakes that have already cost their mark.
pub fn Working.is_free(self, paid: Set<Substitution>) -> Bool {
  @substitutions.all(substitution => paid.has(substitution))
}

pub fn Working.unpaid(self, paid: Set<Substitution>) -> List<Substitution> {
  @substitutions.filter(substitution => not paid.has(substitution))
}

// Those of the `wanted` substitutions that went into it.
pub fn Working.among(self, wanted: Set<Substitution>) -> List<Substitution> {
  @substitutions.filter(substitution => wanted.has(substitution))
}

// Whether it comes to another value than `unrounded`. A rounding can also move a result's
// precision, but that alone explains nothing.
pub fn Working.changes(self, unrounded: Quantity) -> Bool {
  not calculator.agree(unrounded.value, @result.value)
}

// What the student put in place of a part's value, and how that's recorded.
pub data Replacement { value: Quantity, substitution: Substitution }

// Works a formula out from `inputs`, asking `replacement_for` about each part's position and value.
// Returns none if that leaves it with no result.
pub fn with_replacements(
  formula: Formula,
  inputs: [Working],
  start: Start,
  ties: Ties,
  replacement_for: fn(Size, Quantity) -> Replacement?,
) -> Working? {
  var substitutions = Set<Substitution>()
  for input in inputs { substitutions.extend(input.substitutions) }
  result = formula.rework(start, ties, (part, value) => {
    replacement = try replacement_for(part, value)
    substitutions.add(replacement.substitution)
    replacement.value
  }) catch _ {
    return none
  }

  Working { result, substitutions: substitutions.keys() }
}

// The working in which nothing is rounded partway, or none if these values give no result.
pub fn worked_straight(formula: Formula, inputs: [Working], ties: Ties) -> Working? {
  claim if formula.evaluate(inputs.map(input => input.result), ties) returns value {
    result?.result == value
  } else {
    result is none
  }

  claim if result is some(working) and inputs.all(input => input.result.doubt is none) {
    working.result.doubt is none
  }

  claim if result is some(working) {
    every substitution in working.substitutions {
      any input in inputs { input.substitutions.has(substitution) }
    }
  }

  claim if result is some(working) and inputs.size > 0 and inputs[0].substitutions.size > 0 {
    working.substitutions.size > 0
  }

  value = formula.evaluate(inputs.map(input => input.result), ties) catch _ { return none }
  Working {
    result: value,
    substitutions: Set.of(inputs.flat_map(input => input.substitutions)).keys(),
  }
}

// Spans overstate the doubt in a formula such as x / (x + b), by letting x differ between its uses.
// So this narrows it to what's reached with x held at each of several values.
fn with_each_input_alike(
  formula: Formula,
  inputs: [Working],
  working: Working,
  ties: Ties,
) -> Working {
  var doubt = working.result.doubt else return working
  for index, input in inputs {
    if input.result.doubt is none or not formula.uses_again(index) { continue }

    var results = inputs.map(other => other.result), reached = Span.only(working.result.value)
    for value in input.result.span().samples() {
      results[index] = input.result.pinned_at(value)
      result = formula.evaluate(results, ties) catch _ { return working }
      reached = reached.joined(result.span())
    }

    doubt = doubt.narrowed_to(reached)
  }

  Working { ..working, result: Quantity { ..working.result, doubt } }
}

// Unseen digits can change a result's precision as well as its value: 2.5 times 4 stops at the
// ones, but 2.46 times 4 goes to tenths. So this tries the inputs at both ends of their doubt.
fn with_other_precisions(
  formula: Formula,
  inputs: [Working],
  working: Working,
  ties: Ties,
) -> List<Working> {
  if working.result.doubt is none { return [] }
  lows = inputs.map(input => input.result.pinned_at(input.result.span().low))
  highs = inputs.map(input => input.result.pinned_at(input.result.span().high))
  [lows, highs].filter_map(ends => {
    result = formula.evaluate(ends, ties) catch _ { return none }
    if result.precision == working.result.precision { return none }
    Working { ..working, result: Quantity { ..result, doubt: working.result.doubt } }
  })
}

// The working, with just the values and all the precisions that its inputs' unseen digits can give.
pub fn with_unseen_digits(
  formula: Formula,
  inputs: [Working],
  working: Working,
  ties: Ties,
) -> List<Working> {
  narrowed = with_each_input_alike(formula, inputs, working, ties)
  [narrowed] + with_other_precisions(formula, inputs, narrowed, ties)
}

// Whether the student's own values give the formula any result.
pub fn is_workable(formula: Formula, inputs: [Quantity], ties: Ties) -> Bool {
  _ = formula.evaluate(inputs, ties) catch _ { return false }
  true
}
