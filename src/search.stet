// Searches for the ways in which a student may have worked a step. Trying everything would take far
// too long, so three searches divide the job:
//
// - mixtures.stet varies the inputs. It mixes the forms that they may have gone on in, up to a
//   bound. It rounds a part of the formula too, but only where every input is retyped or every long
//   reading is rounded off.
// - traces.stet varies the rounding, with every input from the calculator's memory. It follows one
//   unwritten rounding or habit at a time through all the steps, with no bound.
// - stand_ins.stet varies both, for just the values that a student may keep putting in a formula: a
//   rounding that's been paid for, a rounded given value, or an unconverted value of their own.
//   It's bounded too.
//
// The marker adds the key, and the two plainest workings from the student's own answers. Those are
// all that the proofs rely on, so what these searches find is only tested.
import ./forms { Forms }
import ./formula { Formula }
import ./ledger { Ledger }
import ./mixtures { ReadingHabits }
import ./number { Ties }
import ./stand_ins
import ./traces { Traces }
import ./working { Working }

// What a marked step may have come to, for each search to go on from in the later steps.
pub data Carryover {
  forms: Forms,
  traces: Traces,
  suspected: List<Working>,  // by stand-ins, apart from its `forms`
}

pub data Found {
  workings: List<Working>,  // the mixtures with the likeliest first, and then the traces
  repeated: List<Working>,  // those that repeat a stand-in that has been paid for
  traces: Traces,
  suspected: List<Working>,  // these earn nothing, but may show what a lost mark has paid for
}

// Whether there's anything to mix a rounded given value with. If not, the traces have all it can
// do.
fn has_other_mistakes(formula: Formula, earlier: [Carryover], ledger: Ledger) -> Bool {
  ledger.unconverted.any(cell => formula.has_given(cell.name))
    or formula.inputs.any(
      at => not earlier[at].suspected.is_empty()
        or earlier[at].forms.list.count(form => form.is_free(ledger.paid)) > 1
    )
}

// `earlier` has the carryover of each step before this one.
pub fn run(
  formula: Formula,
  earlier: [Carryover],
  readings: ReadingHabits,
  ledger: Ledger,
  ties: Ties,
) -> Found {
  inputs = formula.inputs.map(at => earlier[at].forms)
  mixed = mixtures.search(formula, inputs, readings, ledger, ties)

  var earlier_traces = List<read Traces>()
  for at in formula.inputs { earlier_traces.push(earlier[at].traces) }
  traced = traces.search(earlier.size, formula, inputs, earlier_traces, ties)

  is_mixed = has_other_mistakes(formula, earlier, ledger)
  leads = formula.inputs.map(at => if is_mixed {
    earlier[at].traces.with_rounded_givens() + earlier[at].suspected
  } else {
    []
  })

  rounded_givens: List<Working> = if is_mixed { traced.with_rounded_givens() } else { [] }
  stood_in =
    stand_ins.Search { formula, inputs, leads, rounded_givens, readings, ledger, ties }.run()
  Found {
    workings: mixed + traced.workings(),
    traces: traced,
    repeated: stood_in.free,
    suspected: stood_in.suspected,
  }
}
