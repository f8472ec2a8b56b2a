// The ways in which a student may have worked a step. We only see what they wrote, so an earlier
// result may have gone on as it was written, or as it stood in their calculator.
import ./calculator
import ./formula { Formula, Start }
import ./number { Number, Ties }
import ./quantity { Precision, Quantity }
import ./shortcuts
import ./span { Span }

// A value that the student used where the key has another. `name` is a step's, or a part's with
// no spaces.
pub data Substitution {
  name: Text,
  value: Number,
  is_written: Bool = false,  // it's on the student's paper, and isn't just our guess
}

pub fn Substitution.written(step: Str, answer: Number) -> Substitution {
  Substitution { name: step, value: answer, is_written: true }
}

pub fn guesses(substitutions: [Substitution]) -> Int {
  substitutions.count(substitution => not substitution.is_written)
}

// `substitutions` has all that went into the result, in this step or in those before it.
pub data Working { result: Quantity, substitutions: List<Substitution> = [] }

// Whether a working rests only on mistakes that have already cost their mark.
pub fn Working.is_free(self, paid: Set<Substitution>) -> Bool {
  @substitutions.all(substitution => paid.has(substitution))
}

pub fn Working.unpaid(self, paid: Set<Substitution>) -> List<Substitution> {
  @substitutions.filter(substitution => not paid.has(substitution))
}

// Those of the `wanted` substitutions that went into it.
pub fn Working.among(self, wanted: Set<Substitution>) -> List<Substitution> {
  @substitutions.filter(substitution => wanted.has(substitution))
}

// Whether it comes to another value than `unrounded`. A rounding can also move a result's
// precision, but that alone explains nothing.
pub fn Working.changes(self, unrounded: Quantity) -> Bool {
  not calculator.agree(unrounded.value, @result.value)
}

// The forms in which one step's result may have gone on to later steps. The first is for a student
// who relies on their calculator's memory, and the last for one who types in what they wrote.
pub type Forms = List<Working> where it.size > 0

// Which form each of a formula's inputs takes.
pub type Choice = List<Size>

// The ways in which a student may have treated all their badly recorded readings.
pub data ReadingHabits {
  finest: Choice,
  all_rounded: List<Choice>,  // empty if no reading that can be rounded off reaches the step
  rounded_off: read Set<Substitution>,  // the readings, as they're rounded off
}

fn ReadingHabits.is_rounded_off_in(self, form: Working) -> Bool {
  not form.among(@rounded_off).is_empty()
}

pub const max_mixtures = 256

// To miss one of these would charge a student twice, so more of them are tried.
pub const max_free_mixtures = 1024

fn habits(inputs: [Forms], readings: ReadingHabits) -> List<Choice> {
  var found: List<Choice> = [inputs.map(_ => 0), inputs.map(forms => forms.size - 1)]
  for habit in [readings.finest] + readings.all_rounded { _ = found.push_unique(habit) }
  found
}

// The habits, each kept up for every input or for all but one.
fn habitual_choices(inputs: [Forms], readings: ReadingHabits) -> List<Choice> {
  var choices = habits(inputs, readings)
  for habit in habits(inputs, readings) {
    for input, forms in inputs {
      for form in 0..forms.size {
        var choice = copy habit
        choice[input] = form
        choices.push(choice)
      }
    }
  }

  choices
}

// Whatever went into one input may have gone into the others too.
fn consistent_choices(inputs: [Forms]) -> List<Choice> {
  inputs.flat_map(forms => forms.map(form => {
    inputs.map(
      others => others.find_where(other => other.substitutions == form.substitutions) else 0
    )
  }))
}

// Every mixture of the allowed forms, or none if there are too many to try.
fn mixtures(inputs: [Forms], most: Int, is_allowed: fn(Working) -> Bool) -> List<Choice>? {
  var choices: List<Choice> = [[]]
  for forms in inputs {
    var longer = List<Choice>()
    for choice in choices {
      for index, form in forms {
        if is_allowed(form) { longer.push(choice + [index]) }
      }
    }

    if longer.size > most { return none }
    choices = longer
  }

  choices
}

// If we can't try them all, those that cost the student nothing matter most, and then those that
// only reuse what's on the paper.
fn mixed_choices(
  inputs: [Forms],
  paid: Set<Substitution>,
  is_allowed: fn(Working) -> Bool,
) -> List<Choice> {
  mixtures(inputs, max_mixtures, is_allowed)
    else mixtures(
      inputs,
      max_mixtures,
      form => is_allowed(form) and (form.is_free(paid) or guesses(form.substitutions) == 0),
    )
    else mixtures(inputs, max_free_mixtures, form => is_allowed(form) and form.is_free(paid))
    else []
}

// The mixtures that cost nothing, or just the habitual ones if there are more than `most`.
pub fn free_choices(
  inputs: [Forms],
  readings: ReadingHabits,
  paid: Set<Substitution>,
  most: Int,
) -> List<Choice> {
  if mixtures(inputs, most, form => form.is_free(paid)) is some(choices) { return choices }
  are_free = inputs.map(forms => forms.map(form => form.is_free(paid)))
  habitual_choices(inputs, readings)
    .filter(choice => every input in 0..choice.size { are_free[input][choice[input]] })
}

fn likely_choices(
  inputs: [Forms],
  readings: ReadingHabits,
  paid: Set<Substitution>,
) -> Set<Choice> {
  var choices = Set.of(habitual_choices(inputs, readings))

  // Rounded readings add to the mixtures, and mustn't take the others past the bounds.
  choices.extend(mixed_choices(inputs, paid, form => not readings.is_rounded_off_in(form)))
  if inputs.any(forms => forms.any(form => readings.is_rounded_off_in(form))) {
    choices.extend(mixed_choices(inputs, paid, _ => true))
  }

  choices.extend(consistent_choices(inputs))
  choices
}

// What the student put in place of a part's value, and how that's recorded.
pub data Replacement { value: Quantity, substitution: Substitution }

// Works a formula out from `inputs`, asking `replacement_for` about each part's position and value.
// Returns none if that leaves it with no result.
pub fn with_replacements(
  formula: Formula,
  inputs: [Working],
  start: Start,
  ties: Ties,
  replacement_for: fn(Size, Quantity) -> Replacement?,
) -> Working? {
  var substitutions = Set<Substitution>()
  for input in inputs { substitutions.extend(input.substitutions) }
  result = formula.rework(start, ties, (part, value) => {
    replacement = replacement_for(part, value) else return value
    substitutions.add(replacement.substitution)
    replacement.value
  }) catch _ {
    return none
  }

  Working { result, substitutions: substitutions.keys() }
}

// The working in which nothing is rounded partway, or none if these values give no result.
pub fn worked_straight(formula: Formula, inputs: [Working], ties: Ties) -> Working? {
  claim if formula.evaluate(inputs.map(input => input.result), ties) returns value {
    result?.result == value
  } else {
    result is none
  }

  claim if result is some(working) and inputs.all(input => input.result.doubt is none) {
    working.result.doubt is none
  }

  claim if result is some(working) {
    every substitution in working.substitutions {
      any input in inputs { input.substitutions.has(substitution) }
    }
  }

  claim if result is some(working) and inputs.size > 0 and inputs[0].substitutions.size > 0 {
    working.substitutions.size > 0
  }

  value = formula.evaluate(inputs.map(input => input.result), ties) catch _ { return none }
  Working {
    result: value,
    substitutions: Set.of(inputs.flat_map(input => input.substitutions)).keys(),
  }
}

// The workings in which something is rounded partway through the formula, and changes its result.
fn with_shortcuts(formula: Formula, inputs: [Working], ties: Ties) -> List<Working> {
  values = formula.values(inputs.map(input => input.result), ties) catch _ { return [] }

  shortcuts.likely(formula, values, ties)
    .filter_map(shortcut => shortcut.working(formula, inputs, values, ties))
    .filter(working => working.changes(values[values.size - 1]))
}

// Spans overstate the doubt in a formula such as x / (x + b), by letting x differ between its uses.
// So this narrows it to what's reached with x held at each of several values.
fn with_each_input_alike(
  formula: Formula,
  inputs: [Working],
  working: Working,
  ties: Ties,
) -> Working {
  var doubt = working.result.doubt else return working
  for index, input in inputs {
    if input.result.doubt is none or not formula.uses_again(index) { continue }

    var results = inputs.map(other => other.result), reached = Span.only(working.result.value)
    for value in input.result.span().samples() {
      results[index] = input.result.pinned_at(value)
      result = formula.evaluate(results, ties) catch _ { return working }
      reached = reached.joined(result.span())
    }

    doubt = doubt.narrowed_to(reached)
  }

  Working { ..working, result: Quantity { ..working.result, doubt } }
}

// Unseen digits can change a result's precision as well as its value: 2.5 times 4 stops at the
// ones, but 2.46 times 4 goes to tenths. So this tries the inputs at both ends of their doubt.
fn with_other_precisions(
  formula: Formula,
  inputs: [Working],
  working: Working,
  ties: Ties,
) -> List<Working> {
  if working.result.doubt is none { return [] }
  lows = inputs.map(input => input.result.pinned_at(input.result.span().low))
  highs = inputs.map(input => input.result.pinned_at(input.result.span().high))
  [lows, highs].filter_map(ends => {
    result = formula.evaluate(ends, ties) catch _ { return none }
    if result.precision == working.result.precision { return none }
    Working { ..working, result: Quantity { ..result, doubt: working.result.doubt } }
  })
}

// The working, with just the values and all the precisions that its inputs' unseen digits can give.
pub fn with_unseen_digits(
  formula: Formula,
  inputs: [Working],
  working: Working,
  ties: Ties,
) -> List<Working> {
  narrowed = with_each_input_alike(formula, inputs, working, ties)
  [narrowed] + with_other_precisions(formula, inputs, narrowed, ties)
}

pub fn chosen(inputs: [Forms], choice: Choice) -> List<Working> {
  List.filled_by(inputs.size, input => inputs[input][choice[input]])
}

// Whether the student's own values give the formula any result.
pub fn is_workable(formula: Formula, inputs: [Quantity], ties: Ties) -> Bool {
  _ = formula.evaluate(inputs, ties) catch _ { return false }
  true
}

// Leaves out the workings whose roundings only lead to a value that the student could have anyway.
fn without_idle_roundings(workings: [Working], paid: Set<Substitution>) -> List<Working> {
  free = Set.of(
    workings
      .filter(working => working.is_free(paid))
      .map(working => calculator.trusted_part(working.result.value))
  )
  workings.filter(
    working => working.is_free(paid) or not free.has(calculator.trusted_part(working.result.value))
  )
}

// The form with all the values that rounding off readings, or not, could have given it.
fn either_way(take form: Working, plain: Working, rounded: [Working]) -> Working {
  for other in rounded {
    form.result.take_in(plain.result)
    form.result.take_in(other.result)
    form.substitutions = Set.of(form.substitutions + other.substitutions).keys()
  }

  form
}

// Stands in for every way of rounding off some readings and not others, when there are too many to
// try. It gives a working for each precision that a habitual choice leads to.
fn partly_rounded_off(
  formula: Formula,
  inputs: [Forms],
  readings: ReadingHabits,
  paid: Set<Substitution>,
  ties: Ties,
) -> List<Working> {
  if mixtures(inputs, max_free_mixtures, form => form.is_free(paid)) is not none { return [] }
  rounded = inputs.map(
    forms => forms.filter(form => form.is_free(paid) and readings.is_rounded_off_in(form))
  )

  var workings = List<Working>(), tried = Set<Precision>()
  for choice in habitual_choices(inputs, readings) {
    forms = chosen(inputs, choice)
    if not forms.all(form => form.is_free(paid)) { continue }
    plain = formula.evaluate(forms.map(form => form.result), ties) catch _ { continue }
    if not tried.add(plain.precision) { continue }

    widened = List.filled_by(forms.size, at => either_way(forms[at], inputs[at][0], rounded[at]))
    if worked_straight(formula, widened, ties) is some(working) { workings.push(working) }
  }

  workings
}

// Lists the workings to try, with the likeliest first.
pub fn candidates(
  formula: Formula,
  inputs: [Forms],
  readings: ReadingHabits,
  paid: Set<Substitution>,
  ties: Ties,
) -> List<Working> {
  var workings = List<Working>()
  for choice in likely_choices(inputs, readings, paid) {
    // If a choice has no result, the student didn't get their answer that way.
    forms = chosen(inputs, choice)
    working = worked_straight(formula, forms, ties) else continue
    if working.is_free(paid) {
      workings.append(with_unseen_digits(formula, forms, working, ties))
    } else {
      workings.push(working)
    }
  }

  if not readings.all_rounded.is_empty() {
    workings.append(partly_rounded_off(formula, inputs, readings, paid, ties))
  }

  // traces.stet tries the same shortcuts on the calculator's results.
  if inputs.any(forms => forms.size > 1) {
    workings.append(with_shortcuts(formula, inputs.map(forms => forms[forms.size - 1]), ties))
  }

  for habit in readings.all_rounded {
    workings.append(with_shortcuts(formula, chosen(inputs, habit), ties))
  }

  without_idle_roundings(workings, paid)
}
