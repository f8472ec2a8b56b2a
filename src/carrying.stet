// Decides what later steps may be built on, once a step has been marked.
import ./marks { Judgement }
import ./number { Number }
import ./quantity { Precision, Quantity }
import ./verdict { Verdict }
import ./working { Forms, Substitution, Working }

// This keeps the number of forms from multiplying with each step.
const max_unseen_forms = 8

// The likeliest few of the results that the student may have had, but didn't write down.
pub fn unseen_forms(workings: [Working]) -> List<Working> {
  var forms = List<Working>()
  for working in workings {
    if forms.size == max_unseen_forms { break }
    if not forms.any(form => form.result == working.result) { forms.push(working) }
  }

  forms
}

// A zero has no figures to count, so it can only be known to a place.
fn with_precision(value: Number, precision: Precision) -> Quantity {
  if value.is_zero() and precision is :figures(_) { return Quantity.measured(value) }
  Quantity { value, precision }
}

// `workings` are the ones that give the answer's value, or all of them if none does.
pub fn forms_after(name: Str, judgement: Judgement, workings: [Working]) -> Forms {
  require workings.size > 0

  answer = judgement.answer.number
  substitutions = judgement.carried + [Substitution { name, value: answer }]
  justified = judgement.expected.precision
  as_written = Working { result: with_precision(answer, justified), substitutions }

  // A wrong value may only have been miscopied, and the right one used from then on.
  var forms = match judgement.verdict {
    Verdict { slip: none, fault: none } => unseen_forms(workings)
    Verdict { slip: none, .. } => unseen_forms(workings) + [as_written]
    else => [as_written] + unseen_forms(workings) + [as_written]
  }

  // After a fault in the figures, the student may go by the figures that they wrote.
  if judgement.verdict.fault is not none {
    claimed = Quantity.measured(answer)
    forms.push(Working {
      result: with_precision(forms[0].result.value, claimed.precision),
      substitutions,
    })

    forms.push(Working { result: claimed, substitutions })
  }

  forms
}
