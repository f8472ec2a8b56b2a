// A student who puts another value in place of a name or a part of a formula, as 3.14 for pi, may
// do so wherever it comes. This tries such stand-ins beside all else that the student has paid for.
import ./formula { Formula }
import ./number { Ties }
import ./quantity { Certain, Quantity }
import ./shortcuts
import ./working { Forms, ReadingHabits, Substitution, Working }

// More stand-ins than this are only tried each alone, and all together.
const most_to_combine = 4

const max_suspected_workings = 32

pub data Search {
  formula: read Formula,
  inputs: [Forms],
  earlier: [List<Working>],  // the `suspected` workings that each input may have come from
  readings: ReadingHabits,
  excused: read Set<Substitution>,
  ties: Ties,
}

// A suspected working needs a mistake that hasn't cost a mark yet. It never earns or names
// anything, but may show what a lost mark has paid for.
pub data Found { free: List<Working>, suspected: List<Working> }

fn combinations(stand_ins: [Substitution]) -> List<List<Substitution>> {
  var found: List<List<Substitution>> = [[]]
  if stand_ins.size > most_to_combine {
    return found + stand_ins.map(stand_in => [stand_in]) + [copy stand_ins]
  }

  for stand_in in stand_ins { found.append(found.map(others => others + [stand_in])) }
  found
}

// The stand-ins that each part of the formula could take, by its position.
fn Search.by_part(self, stand_ins: [Substitution]) -> Map<Size, List<Substitution>> {
  var found = Map<Size, List<Substitution>>()
  for stand_in in stand_ins {
    for part in @formula.parts_named(stand_in.name) { found.get_or_insert(part, []).push(stand_in) }
  }

  found
}

fn Search.work_out(
  self,
  forms: [Working],
  stand_ins: Map<Size, List<Substitution>>,
) -> List<Working> {
  var substitutions = Set.of(forms.flat_map(form => form.substitutions))
  var replaced = Map<Size, Certain>()
  result = @formula.evaluate_with(forms.map(form => form.result), @ties, (part, value) => {
    for stand_in in stand_ins.get(part) else return value {
      if not shortcuts.is_rounding_of(stand_in.value, value, @ties) { continue }
      substitutions.add(stand_in)
      replaced[part] = value.pinned_at(stand_in.value)
      return value.pinned_at(stand_in.value)
    }

    value
  }) catch _ {
    return []
  }

  found = Working { result, substitutions: substitutions.keys() }
  if result.doubt is none { return [found] }
  working.with_unseen_digits(@formula.with_values(replaced), forms, found, @ties)
}

fn Search.is_stand_in(self, substitution: Substitution) -> Bool {
  // A reading that's rounded off is one of its forms, since that changes its figures too.
  not substitution.is_written
    and not @readings.roundings.has(substitution)
    and @formula.spelling_of(substitution.name) is not none
}

// The workings that need all these `suspects`, and nothing else that hasn't been paid for.
fn Search.assuming(self, suspects: [Substitution], paid: [Substitution]) -> List<Working> {
  allowed = Set.of(@excused.keys() + suspects)
  inputs = List.filled_by(
    @inputs.size,
    at => Forms(@inputs[at] + @earlier[at].filter(form => form.is_excused(allowed))),
  )
  suspected = suspects.filter(suspect => @is_stand_in(suspect))
  if paid.is_empty() and suspected.is_empty() and inputs == @inputs { return [] }

  most = if suspects.is_empty() { working.max_free_mixtures } else { working.max_mixtures }
  choices = working.free_choices(inputs, @readings, allowed, most)
  var found = Set<Working>()
  for combination in combinations(paid).map(others => others + suspected) {
    stand_ins = @by_part(combination)
    for choice in choices {
      // working.stet has tried the rest.
      is_new = not stand_ins.is_empty()
        or any at in 0..choice.size { choice[at] >= @inputs[at].size }
      if is_new {
        found.extend(@work_out(working.chosen(inputs, choice), stand_ins))
      }
    }
  }

  found.keys().filter(other => suspects.all(suspect => other.substitutions.has(suspect)))
}

// `hinted` has other workings whose stand-ins are worth trying.
pub fn Search.run(self, hinted: [Working]) -> Found {
  paid = @excused.filter(substitution => @is_stand_in(substitution)).keys()
  var hints = hinted + @earlier.join([])
  if paid.is_empty() and hints.is_empty() { return Found { free: [], suspected: [] } }

  // An answer may be retyped beside a stand-in, too.
  hints.extend(@inputs.map(forms => forms[forms.size - 1]))
  var suspected = List<Working>()
  for suspects in Set.of(hints.map(hint => hint.unpaid(@excused))) {
    if suspects.is_empty() { continue }

    // The last are those that keep it up in every input.
    by_result = Map.of(@assuming(suspects, paid), found => (found.result, found))
    suspected.extend(by_result.values().last_items(max_suspected_workings))
  }

  Found { free: @assuming([], paid), suspected }
}
