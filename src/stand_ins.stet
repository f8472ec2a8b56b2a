// A student who puts another value in place of a name or a part of a formula, as 3.14 for pi or
// 2.50 g for 2.50 mg, may do so wherever it comes. This tries such stand-ins beside all else that
// the student has paid for.
import ./forms { Forms, chosen }
import ./formula { Formula }
import ./ledger { Ledger }
import ./mixtures { ReadingHabits }
import ./number { Ties }
import ./quantity { Certain, Quantity }
import ./shortcuts
import ./working { Replacement, Substitution, Working }

// More stand-ins than this are only tried each alone, and all together.
const most_to_combine = 4

const max_suspected_workings = 32

pub data Search {
  formula: read Formula,
  inputs: [Forms],
  earlier: [List<Working>],  // the `suspected` workings that each input may have come from
  readings: ReadingHabits,
  ledger: read Ledger,
  ties: Ties,
}

// The `suspected` workings are followed to later steps. Until their mistakes have cost a mark they
// never earn or name anything, but may show what a lost mark has paid for.
pub data Found { free: List<Working>, suspected: List<Working> }

fn combinations(stand_ins: [Substitution]) -> List<List<Substitution>> {
  var found: List<List<Substitution>> = [[]]
  if stand_ins.size > most_to_combine {
    return found + stand_ins.map(stand_in => [stand_in]) + [copy stand_ins]
  }

  for stand_in in stand_ins { found.append(found.map(others => others + [stand_in])) }
  found
}

// The stand-ins that each part of the formula could take, by its position.
fn Search.by_part(self, stand_ins: [Substitution]) -> Map<Size, List<Substitution>> {
  var found = Map<Size, List<Substitution>>()
  for stand_in in stand_ins {
    for part in @formula.parts_named(stand_in.name) { found.get_or_insert(part, []).push(stand_in) }
  }

  found
}

// Returns none for a rounding that this value doesn't come to.
fn Search.in_place_of(self, value: Quantity, stand_in: Substitution) -> Certain? {
  if @ledger.unconverted.has(stand_in) and value.precision != :exact {
    return Quantity.measured(stand_in.value)
  }

  fits = @ledger.unconverted.has(stand_in) or shortcuts.can_give(stand_in.value, value, @ties)
  if fits { value.pinned_at(stand_in.value) } else { none }
}

// The workings with these stand-ins. There are several if unseen digits can move the precision.
fn Search.workings(
  self,
  forms: [Working],
  stand_ins: Map<Size, List<Substitution>>,
) -> List<Working> {
  results = forms.map(form => form.result)
  var replaced = Map<Size, Certain>()
  found = working.with_replacements(@formula, forms, :inputs(results), @ties, (part, value) => {
    for stand_in in try stand_ins.get(part) {
      other = @in_place_of(value, stand_in) else continue
      replaced[part] = other
      return Replacement { value: other, substitution: stand_in }
    }

    none
  }) else return []

  if found.result.doubt is none { return [found] }
  working.with_unseen_digits(@formula.with_values(replaced), forms, found, @ties)
}

fn Search.is_stand_in(self, substitution: Substitution) -> Bool {
  // A badly recorded reading is an input. It's rounded off or left unconverted in one of its forms,
  // since it may go on with several precisions.
  if @ledger.unconverted.has(substitution) { return @formula.has_given(substitution.name) }
  not substitution.is_written
    and not @ledger.rounded_off.has(substitution)
    and @formula.spelling_of(substitution.name) is not none
}

// The workings that need all these `suspects`, and nothing else that hasn't been paid for.
fn Search.assuming(self, suspects: [Substitution], repeated: [Substitution]) -> List<Working> {
  allowed = Set.of(@ledger.paid.keys() + suspects)
  inputs = List.filled_by(
    @inputs.size,
    at => @inputs[at].followed_by(@earlier[at].filter(form => form.is_free(allowed))),
  )
  suspected = suspects.filter(suspect => @is_stand_in(suspect))
  if repeated.is_empty() and suspected.is_empty() and inputs == @inputs { return [] }

  most = if suspects.is_empty() { mixtures.max_free_mixtures } else { mixtures.max_mixtures }
  choices = mixtures.free_choices(inputs, @readings, allowed, most)
  var found = Set<Working>()
  for combination in combinations(repeated).map(others => others + suspected) {
    stand_ins = @by_part(combination)
    for choice in choices {
      // working.stet has tried the rest.
      is_new = not stand_ins.is_empty()
        or any at in 0..choice.size { choice[at] >= @inputs[at].list.size }
      if is_new { found.extend(@workings(chosen(inputs, choice), stand_ins)) }
    }
  }

  found.keys().filter(other => suspects.all(suspect => other.substitutions.has(suspect)))
}

// Whether the student may have gone on from an unconverted value here, or in an input.
fn Search.may_rest_on(self, cell: Substitution) -> Bool {
  @is_stand_in(cell) or @earlier.any(forms => forms.any(form => form.substitutions.has(cell)))
}

// `hinted` has other workings whose stand-ins are worth trying.
pub fn Search.run(self, hinted: [Working]) -> Found {
  repeated = @ledger.paid.filter(substitution => @is_stand_in(substitution)).keys()
  cells =
    @ledger.unconverted.filter(cell => not @ledger.paid.has(cell) and @may_rest_on(cell)).keys()
  var hints = hinted + @earlier.join([])
  if repeated.is_empty() and cells.is_empty() and hints.is_empty() {
    return Found { free: [], suspected: [] }
  }

  // An answer may be retyped beside a stand-in, too.
  hints.extend(@inputs.map(forms => forms.retyped()))
  var roundings = Set.of([List<Substitution>()])
  roundings.extend(
    hints.map(hint => hint.unpaid(@ledger.paid).filter(other => not cells.has(other)))
  )

  // Many cells come with many roundings, and trying each with each would stall the marking.
  alone = combinations(cells)
  beside_rounding = alone.filter(group => cells.size <= most_to_combine or group.size != 1)

  var suspected = List<Working>()
  for rounding in roundings {
    groups = if rounding.is_empty() { alone[..] } else { beside_rounding[..] }
    for suspects in groups.map(others => others + rounding) {
      if suspects.is_empty() { continue }

      // The last are those that keep it up in every input.
      by_result = Map.of(@assuming(suspects, repeated), found => (found.result, found))
      suspected.extend(by_result.values().last_items(max_suspected_workings))
    }
  }

  // Blanks only keep a few free results, so the one that keeps up every stand-in is followed too.
  free = @assuming([], repeated)
  suspected.extend(free.last_items(1))
  Found { free, suspected }
}

// Whether the unconverted values that have been paid for leave the formula with no result.
pub fn Search.is_stuck(self) -> Bool {
  cells = @ledger.unconverted.intersection(@ledger.paid)
  if cells.is_empty() { return false }
  stand_ins = @by_part(cells.keys().filter(cell => @is_stand_in(cell)))
  forms: List<Working> = List.filled_by(@inputs.size, at => {
    (@inputs[at].list + @earlier[at]).last_where(
      form => form.is_free(@ledger.paid) and not form.among(cells).is_empty()
    ) else @inputs[at].held()
  })

  @workings(forms, stand_ins).is_empty()
}
