// Follows a student's badly recorded readings, each of which is a step in their own key. Such a
// reading has cost its mark, so all the ways of going on from it are free.
import ./forms { Choice, Forms }
import ./formula { Formula }
import ./ledger { Ledger }
import ./marks { Judgement, Outcome }
import ./mixtures { ReadingHabits }
import ./number { Number, Ties }
import ./problem { Step }
import ./quantity { Quantity }
import ./search { Carryover }
import ./working { Substitution, Working }

// Whether a step stands for a reading with too many digits.
fn is_long(step: Step, judgement: Judgement) -> Bool {
  step.is_reading and judgement.verdict.fault == :false_precision
}

// A long reading at its instrument's place. It's none if the step isn't one, or if it only has
// zeros to lose.
pub fn rounded_off(step: Step, judgement: Judgement, ties: Ties) -> Quantity? {
  if not is_long(step, judgement) { return none }
  value = step.key.rounded(ties)
  if value.equals(step.key.value) { none } else { step.key.pinned_at(value) }
}

// What a student may go on from who doesn't convert the `number` in a reading's cell. That may go
// by the instrument's place in either unit, or by their own figures.
fn unconverted_results(step: Step, number: Number, shift: Int, ties: Ties) -> List<Quantity> {
  place = step.key.last_place() else panic("a reading is known to a place")
  own = Quantity.measured(number)
  var results = List<Quantity>()
  for due in [place, place - shift] {
    result = Quantity { ..own, precision: :place(due) }
    rounded = result.rounded(ties)
    if due == number.place or (rounded.is_zero() and not number.is_zero()) { continue }
    if number.place < due { results.push(result.pinned_at(rounded)) }
    results.push(result)
  }

  results + [own]
}

// Lets later steps round a reading off, or leave it unconverted, once it has lost its mark.
pub fn allow_for(
  step: Step,
  judgement: Judgement,
  edit carryover: Carryover,
  edit ledger: Ledger,
  ties: Ties,
) {
  claim ledger.paid.has_all(old ledger.paid)

  if rounded_off(step, judgement, ties) is some(result) {
    rounding = Substitution { name: step.name, value: result.value }
    ledger.allow_rounding_off(rounding)
    carryover.forms.add(Working { result, substitutions: [rounding] })
  }

  if judgement.answer.unconverted() is some(number) {
    cell = Substitution.written(step.name, number)
    ledger.allow(cell)
    results = unconverted_results(step, number, judgement.answer.shift, ties)
    carryover.suspected.extend(results.map(result => Working { result, substitutions: [cell] }))
  }
}

// An earlier step that a formula uses.
data Input { step: read Step, outcome: read Outcome, forms: read Forms }

// Takes a badly recorded reading by its own figures or the instrument's, whichever are more. A
// result's precision is set by its weakest input, so this choice, with one exception at a time,
// stands in for all their mixtures when there are too many to try.
fn Input.finest_form(self) -> Size {
  if @outcome is :judged(judgement, _) and is_long(@step, judgement) {
    @forms.retyped_at()
  } else {
    @forms.held_at()
  }
}

// The free form that has the most readings rounded off, if any has one.
fn Input.rounded_form(self, ledger: Ledger) -> Size? {
  // A student with a wrong value is likelier to go on from that.
  if @outcome is :judged(judgement, _) and not judgement.has_right_value() { return none }
  counts =
    @forms.list.map(form => if form.is_free(ledger.paid) { ledger.rounded_off_in(form) } else { 0 })
  most = try counts.max()
  if most == 0 { none } else { counts.find(most) }
}

// A student who rounds off every long reading may take their other inputs from the calculator, or
// as they were written.
fn all_rounded(inputs: [Input], ledger: Ledger) -> List<Choice> {
  if ledger.rounded_off.is_empty() or inputs.all(input => input.rounded_form(ledger) is none) {
    return []
  }

  held: Choice = inputs.map(input => input.rounded_form(ledger) else input.forms.held_at())
  retyped: Choice = inputs.map(
    input => if input.step.is_reading and input.rounded_form(ledger) is some(form) {
      form
    } else {
      input.forms.retyped_at()
    }
  )
  if held == retyped { [held] } else { [held, retyped] }
}

// The `outcomes` and `carryovers` are those of the `steps` that come before the formula.
pub fn habits(
  formula: Formula,
  steps: [Step],
  outcomes: [Outcome],
  carryovers: [Carryover],
  ledger: Ledger,
) -> ReadingHabits {
  inputs = formula.inputs.map(at => Input {
    step: steps[at],
    outcome: outcomes[at],
    forms: carryovers[at].forms,
  })

  ReadingHabits {
    finest: inputs.map(input => input.finest_form()),
    all_rounded: all_rounded(inputs, ledger),
  }
}
