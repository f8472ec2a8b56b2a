// Decides what later steps may be built on, once a step has been marked.
import ./forms { Forms }
import ./judging { Trial }
import ./ledger { Ledger }
import ./marks { Judgement, marks_per_step }
import ./number { Number, Ties }
import ./quantity { Doubt, Precision, Quantity }
import ./search { Carryover }
import ./span { Span }
import ./traces { Traces }
import ./verdict { fewest_figures_when_exact }
import ./working { Substitution, Working, guesses }

// This keeps the number of forms from multiplying with each step.
const max_likeliest = 32

// The first few workings that have different results.
fn first_few(workings: [Working]) -> List<Working> {
  var forms = List<Working>()
  for working in workings {
    if forms.size == max_likeliest { break }
    if not forms.any(form => form.result == working.result) { forms.push(working) }
  }

  forms
}

// A few workings, starting with those that need the least guessing. Those that round off readings
// are counted apart, so as not to crowd out the others. A student likely rounds all or none.
fn likeliest(workings: [Working], ledger: Ledger) -> List<Working> {
  sorted = workings.sorted_by(working => {
    readings = ledger.rounded_off_in(working)
    (readings > 0, guesses(working.substitutions) - readings, -readings)
  })

  plain = sorted.partition_point(working => ledger.rounded_off_in(working) == 0)
  first_few(sorted[..plain]) + first_few(sorted[plain..])
}

// The results that the student may have had, if what they wrote doesn't tell us.
fn unseen(workings: [Working], ledger: Ledger) -> List<Working> {
  likeliest(workings.filter(working => working.is_free(ledger.paid)), ledger)
    + likeliest(workings.filter(working => not working.is_free(ledger.paid)), ledger)
}

fn working_of(judgement: Judgement) -> Working {
  Working { result: judgement.expected, substitutions: judgement.carried + judgement.early }
}

fn has_same_digits(first: Quantity, second: Quantity) -> Bool {
  first.precision == second.precision and first.last_place() == second.last_place()
}

// Joins the workings that justify the same digits into one form. They all round to the same answer,
// so little is let in between them, and none is left out however many there are. While there's
// room, those that round off different readings stay apart, so that a later step can name them.
fn merged(workings: [Working], ledger: Ledger) -> List<Working> {
  var forms = List<Working>()
  for working in workings {
    result = working.result
    (readings, is_full) = (working.among(ledger.rounded_off), forms.size >= max_likeliest)
    alike = forms.find_last_where(
      form => has_same_digits(form.result, result)
        and (is_full or form.among(ledger.rounded_off) == readings)
    )
    if alike is some(at) {
      edit form = forms[at]
      if form.result != result { form.result.take_in(result) }
    } else {
      forms.push(working)
    }
  }

  forms
}

// A zero has no figures to count, so it can only be known to a place.
fn with_precision(quantity: Quantity, precision: Precision) -> Quantity {
  if quantity.value.is_zero() and precision is :figures(_) { return quantity }
  Quantity { ..quantity, precision }
}

// The answer without the zeros that may only pad it, as in 8890 for 8886 to three figures. Where
// the policy counts them they cost a mark, but they say nothing of what the student holds.
fn unpadded(judgement: Judgement) -> Number {
  answer = judgement.answer.number
  is_in_doubt = not judgement.has_right_value() or not judgement.early.is_empty()
  if not is_in_doubt or not judgement.answer.has_ambiguous_zeros { return answer }

  due = Quantity { value: answer, precision: judgement.expected.precision }.last_place()
    else (answer.first_place() - fewest_figures_when_exact + 1)
  answer.rounded_at(due.clamp(answer.place, answer.trimmed().place), :up)
}

// The answer with the precision that it was written to, and any digits that may be unseen behind
// it.
fn answer_with_doubt(judgement: Judgement) -> Quantity {
  answer = judgement.answer.number
  is_count = judgement.expected.is_written_in_full() and answer.place >= 0

  // If a working gives all the digits that were written, then it has the ones that weren't, too.
  // But one that needs an early rounding may only fit a wrong value by chance.
  is_explained = judgement.has_right_value()
    and judgement.verdict.fault != :false_precision
    and judgement.early.is_empty()
  if is_explained or is_count { return Quantity.measured(answer) }

  var doubt = Doubt { span: Span.behind(unpadded(judgement)) }
  if not judgement.has_right_value() {
    doubt.literal_value = answer
    doubt.may_be_long = judgement.expected.precision == :exact and answer.place < 0
  }

  Quantity { ..Quantity.measured(answer), doubt }
}

// The results that give the answer's value. Those that need an early rounding stay apart, so that
// a later step can name the one that changes its answer.
fn fitting_forms(trial: Trial, ledger: Ledger) -> List<Working> {
  // An answer with full marks is taken at face value, so its figures have to fit too.
  is_faulted = trial.judgement.marks() < marks_per_step
  fitting = trial.judgements
    .filter(other => other.has_right_value() and (is_faulted or other.verdict.fault is none))
    .map(working_of)
  merged(fitting.filter(working => working.is_free(ledger.paid)), ledger)
    + likeliest(fitting.filter(working => not working.is_free(ledger.paid)), ledger)
}

// The precision that an answer should have had. A right value keeps its place, even if it was
// rounded up to a power of ten, while a wrong one follows the rule for the step's last operation.
fn due_precision(judgement: Judgement) -> Precision {
  if judgement.has_right_value() and judgement.expected.last_place() is some(place) {
    return :place(place)
  }

  judgement.expected.precision
}

fn forms_after(name: Str, trial: Trial, ledger: Ledger) -> Forms {
  judgement = trial.judgement
  own = answer_with_doubt(judgement)
  substitutions = working_of(judgement).substitutions + [Substitution.written(name, own.value)]
  with_due_figures = Working {
    result: with_precision(own, due_precision(judgement)),
    substitutions,
  }

  held = if judgement.has_right_value() { fitting_forms(trial, ledger) } else { [with_due_figures] }

  var forms = copy held

  if judgement.marks() < marks_per_step {
    // Whatever the fault looks like, the answer may only have been miscopied from the calculator.
    forms.append(unseen(trial.workings, ledger))

    // After an earlier fault in the figures, more than one precision may have been due.
    var precisions = Set.of(trial.judgements.map(due_precision))

    // 10 for 9.6 has three figures at the place that was due, but the student may keep to two.
    if judgement.verdict.fault == :too_few_figures
        and own.value.first_place() > judgement.expected.value.first_place() {
      precisions.add(judgement.expected.precision)
    }

    for precision in precisions {
      if precision == with_due_figures.result.precision { continue }
      forms.push(Working { result: with_precision(own, precision), substitutions })
    }
  }

  // After a fault in this step's figures, the student may go by the ones that they wrote. So may
  // one who misplaced the point, since that moves the last digit too.
  var retyped = with_due_figures
  if judgement.verdict.fault is not none or judgement.verdict.slip is some(:power_of_ten(_)) {
    forms.push(retyped)
    for form in held.filter(form => form.is_free(ledger.paid)) {
      forms.push(Working { result: with_precision(form.result, own.precision), substitutions })
    }

    retyped = Working { result: own, substitutions }
  }

  // A form that's listed twice would be tried twice in every mixture.
  Forms.of_answer(Set.of(forms).keys(), retyped)
}

// What a step may have come to by the stand-ins that are being followed, now that it's been marked.
fn suspected_after(
  name: Str,
  judgement: Judgement,
  suspected: [Working],
  traced: Traces,
  ties: Ties,
) -> List<Working> {
  answer = judgement.answer.number
  if judgement.marks() == marks_per_step {
    return suspected.filter_map(form => judging.fitted(form, answer, ties))
  }

  // An answer that lost a mark rules nothing out, and may go on with its own figures, as above.
  var forms = suspected + traced.with_rounded_givens()
  if judgement.verdict.fault is none { return forms }
  for form in forms.filter_map(form => judging.fitted(form, answer, ties)) {
    forms.push(Working {
      result: with_precision(form.result, :place(answer.place)),
      substitutions: form.substitutions + [Substitution.written(name, answer)],
    })
  }

  forms
}

// `ledger` has to have what this answer has paid for.
pub fn after_answer(
  name: Str,
  trial: Trial,
  traced: Traces,
  suspected: [Working],
  ledger: Ledger,
  ties: Ties,
) -> Carryover {
  judgement = trial.judgement
  Carryover {
    forms: forms_after(name, trial, ledger),
    traces: traced.fitting(judgement.answer.number, ties),
    suspected: suspected_after(name, judgement, suspected, traced, ties),
  }
}

// A blank rules nothing out.
pub fn after_blank(
  workings: [Working],
  take traced: Traces,
  take suspected: List<Working>,
  ledger: Ledger,
) -> Carryover {
  Carryover { forms: Forms.of_blank(unseen(workings, ledger)), traces: traced, suspected }
}
