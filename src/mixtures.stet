// Searches the ways of choosing one form for each of a step's inputs.
import ./calculator
import ./forms { Choice, Forms, chosen }
import ./formula { Formula }
import ./ledger { Ledger }
import ./number { Ties }
import ./quantity { Precision }
import ./shortcuts
import ./working { Substitution, Working, guesses, with_unseen_digits, worked_straight }

// The ways in which a student may have treated all their badly recorded readings.
pub data ReadingHabits {
  finest: Choice,
  all_rounded: List<Choice>,  // empty if no reading that can be rounded off reaches the step
}

pub const max_mixtures = 256

// To miss one of these would charge a student twice, so more of them are tried.
pub const max_free_mixtures = 1024

fn habits(inputs: [Forms], readings: ReadingHabits) -> List<Choice> {
  var found: List<Choice> = [
    inputs.map(forms => forms.held_at()),
    inputs.map(forms => forms.retyped_at()),
  ]
  for habit in [readings.finest] + readings.all_rounded { _ = found.push_unique(habit) }
  found
}

// The habits, each kept up for every input or for all but one.
fn habitual_choices(inputs: [Forms], readings: ReadingHabits) -> List<Choice> {
  var choices = habits(inputs, readings)
  for habit in habits(inputs, readings) {
    for input, forms in inputs {
      for form in 0..forms.list.size {
        var choice = copy habit
        choice[input] = form
        choices.push(choice)
      }
    }
  }

  choices
}

// Whatever went into one input may have gone into the others too.
fn consistent_choices(inputs: [Forms]) -> List<Choice> {
  inputs.flat_map(forms => forms.list.map(form => {
    inputs.map(
      others => others.list.find_where(other => other.substitutions == form.substitutions)
        else others.held_at()
    )
  }))
}

// Every mixture of the allowed forms, or none if there are too many to try.
fn every_choice(inputs: [Forms], most: Int, is_allowed: fn(Working) -> Bool) -> List<Choice>? {
  var choices: List<Choice> = [[]]
  for forms in inputs {
    var longer = List<Choice>()
    for choice in choices {
      for index, form in forms.list {
        if is_allowed(form) { longer.push(choice + [index]) }
      }
    }

    if longer.size > most { return none }
    choices = longer
  }

  choices
}

// If we can't try them all, those that cost the student nothing matter most, and then those that
// only reuse what's on the paper.
fn mixed_choices(
  inputs: [Forms],
  paid: Set<Substitution>,
  is_allowed: fn(Working) -> Bool,
) -> List<Choice> {
  every_choice(inputs, max_mixtures, is_allowed)
    else every_choice(
      inputs,
      max_mixtures,
      form => is_allowed(form) and (form.is_free(paid) or guesses(form.substitutions) == 0),
    )
    else every_choice(inputs, max_free_mixtures, form => is_allowed(form) and form.is_free(paid))
    else []
}

// The mixtures that cost nothing, or just the habitual ones if there are more than `most`.
pub fn free_choices(
  inputs: [Forms],
  readings: ReadingHabits,
  paid: Set<Substitution>,
  most: Int,
) -> List<Choice> {
  if every_choice(inputs, most, form => form.is_free(paid)) is some(choices) { return choices }
  are_free = inputs.map(forms => forms.list.map(form => form.is_free(paid)))
  habitual_choices(inputs, readings)
    .filter(choice => every input in 0..choice.size { are_free[input][choice[input]] })
}

fn likely_choices(inputs: [Forms], readings: ReadingHabits, ledger: Ledger) -> Set<Choice> {
  var choices = Set.of(habitual_choices(inputs, readings))

  // Rounded readings add to the mixtures, and mustn't take the others past the bounds.
  choices.extend(mixed_choices(inputs, ledger.paid, form => ledger.rounded_off_in(form) == 0))
  if inputs.any(forms => forms.list.any(form => ledger.rounded_off_in(form) > 0)) {
    choices.extend(mixed_choices(inputs, ledger.paid, _ => true))
  }

  choices.extend(consistent_choices(inputs))
  choices
}

// The workings in which something is rounded partway through the formula, and changes its result.
fn with_shortcuts(formula: Formula, inputs: [Working], ties: Ties) -> List<Working> {
  values = formula.values(inputs.map(input => input.result), ties) catch _ { return [] }

  shortcuts.likely(formula, values, ties)
    .filter_map(shortcut => shortcut.working(formula, inputs, values, ties))
    .filter(working => working.changes(values[values.size - 1]))
}

// Leaves out the workings whose roundings only lead to a value that the student could have anyway.
fn without_idle_roundings(workings: [Working], paid: Set<Substitution>) -> List<Working> {
  free = Set.of(
    workings
      .filter(working => working.is_free(paid))
      .map(working => calculator.trusted_part(working.result.value))
  )
  workings.filter(
    working => working.is_free(paid) or not free.has(calculator.trusted_part(working.result.value))
  )
}

// The form with all the values that rounding off readings, or not, could have given it.
fn either_way(take form: Working, held: Working, rounded: [Working]) -> Working {
  for other in rounded {
    form.result.take_in(held.result)
    form.result.take_in(other.result)
    form.substitutions = Set.of(form.substitutions + other.substitutions).keys()
  }

  form
}

// Stands in for every way of rounding off some readings and not others, when there are too many to
// try. It gives a working for each precision that a habitual choice leads to.
fn partly_rounded_off(
  formula: Formula,
  inputs: [Forms],
  readings: ReadingHabits,
  ledger: Ledger,
  ties: Ties,
) -> List<Working> {
  if every_choice(inputs, max_free_mixtures, form => form.is_free(ledger.paid)) is not none {
    return []
  }

  rounded = inputs.map(
    forms => forms.list.filter(
      form => form.is_free(ledger.paid) and ledger.rounded_off_in(form) > 0
    )
  )

  var workings = List<Working>(), tried = Set<Precision>()
  for choice in habitual_choices(inputs, readings) {
    forms = chosen(inputs, choice)
    if not forms.all(form => form.is_free(ledger.paid)) { continue }
    plain = formula.evaluate(forms.map(form => form.result), ties) catch _ { continue }
    if not tried.add(plain.precision) { continue }

    widened =
      List.filled_by(forms.size, at => either_way(forms[at], inputs[at].held(), rounded[at]))
    if worked_straight(formula, widened, ties) is some(working) { workings.push(working) }
  }

  workings
}

// Lists the workings to try, with the likeliest first.
pub fn search(
  formula: Formula,
  inputs: [Forms],
  readings: ReadingHabits,
  ledger: Ledger,
  ties: Ties,
) -> List<Working> {
  var workings = List<Working>()
  for choice in likely_choices(inputs, readings, ledger) {
    // If a choice has no result, the student didn't get their answer that way.
    forms = chosen(inputs, choice)
    working = worked_straight(formula, forms, ties) else continue
    if working.is_free(ledger.paid) {
      workings.append(with_unseen_digits(formula, forms, working, ties))
    } else {
      workings.push(working)
    }
  }

  if not readings.all_rounded.is_empty() {
    workings.append(partly_rounded_off(formula, inputs, readings, ledger, ties))
  }

  if inputs.any(forms => forms.list.size > 1) {
    workings.append(with_shortcuts(formula, inputs.map(forms => forms.retyped()), ties))
  }

  for habit in readings.all_rounded {
    workings.append(with_shortcuts(formula, chosen(inputs, habit), ties))
  }

  without_idle_roundings(workings, ledger.paid)
}
