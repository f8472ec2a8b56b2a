// Decides what later steps may be built on, once a step has been marked.
import ./marks { Judgement }
import ./quantity { Precision, Quantity }
import ./span { Span }
import ./working { Forms, Substitution, Working }

// This keeps the number of forms from multiplying with each step.
const max_unseen_forms = 8

// The likeliest few of the results that the student may have had, but didn't write down.
fn unseen_forms(workings: [Working]) -> List<Working> {
  var forms = List<Working>()
  for working in workings {
    if forms.size == max_unseen_forms { break }
    if not forms.any(form => form.result == working.result) { forms.push(working) }
  }

  forms
}

// With nothing written, the student may have had the result of any working.
pub fn forms_after_blank(workings: [Working], excused: Set<Substitution>) -> Forms {
  unseen_forms(workings.filter(working => working.is_excused(excused)))
    + unseen_forms(workings.filter(working => not working.is_excused(excused)))
}

fn working_of(judgement: Judgement) -> Working {
  Working { result: judgement.expected, substitutions: judgement.carried + judgement.early }
}

// Joins the workings that have one precision into one form. They all round to the same answer, so
// little is let in between them, and none is left out however many there are.
fn merged(workings: [Working]) -> List<Working> {
  var forms = List<Working>()
  for working in workings {
    result = working.result
    if edit forms.first_where(form => form.result.precision == result.precision) is some(form) {
      if form.result == result { continue }
      form.result.doubt =
        form.result.span().including(result.span().low).including(result.span().high)
    } else {
      forms.push(working)
    }
  }

  forms
}

// A zero has no figures to count, so it can only be known to a place.
fn with_precision(quantity: Quantity, precision: Precision) -> Quantity {
  if quantity.value.is_zero() and precision is :figures(_) { return quantity }
  Quantity { ..quantity, precision }
}

// The answer as the student's own value, with the precision that it was written to.
fn own_value(judgement: Judgement) -> Quantity {
  answer = judgement.answer.number
  is_count = judgement.expected.precision == :exact and answer.place >= 0

  // If a working gives all the digits that were written, then it has the ones that weren't, too.
  is_explained = judgement.has_right_value() and judgement.verdict.fault != :false_precision
  doubt = if is_explained or is_count { none } else { Span.behind(answer) }
  Quantity { ..Quantity.measured(answer), doubt }
}

// The results that give the answer's value. Those that need an early rounding stay apart, so that
// a later step can name the one that changes its answer.
fn fitting_forms(judgements: [Judgement], excused: Set<Substitution>) -> List<Working> {
  fitting = judgements.filter(judgement => judgement.has_right_value()).map(working_of)
  merged(fitting.filter(working => working.is_excused(excused)))
    + unseen_forms(fitting.filter(working => not working.is_excused(excused)))
}

// `judgement` is the one that stands, out of all the `judgements` that were tried.
pub fn forms_after(
  name: Str,
  judgement: Judgement,
  judgements: [Judgement],
  excused: Set<Substitution>,
) -> Forms {
  own = own_value(judgement)
  substitutions = working_of(judgement).substitutions + [Substitution { name, value: own.value }]
  as_written = Working { result: with_precision(own, judgement.expected.precision), substitutions }

  var forms = if judgement.has_right_value() {
    fitting_forms(judgements, excused) + [as_written]
  } else {
    // A wrong value may only have been miscopied, and the right one used from then on.
    [as_written] + unseen_forms(judgements.map(working_of)) + [as_written]
  }

  // After a fault in the figures, the student may go by the figures that they wrote.
  if judgement.verdict.fault is not none {
    forms.push(Working { result: with_precision(forms[0].result, own.precision), substitutions })
    forms.push(Working { result: own, substitutions })
  }

  forms
}
