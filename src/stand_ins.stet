// Searches the workings that use a stand-in. A student who puts another value in place of a name or
// a part of a formula, as 3.14 for pi or 2.50 g for 2.50 mg, may do so wherever it comes, and
// beside all else that they've paid for.
import ./forms { Choice, Forms, chosen }
import ./formula { Formula }
import ./ledger { Ledger }
import ./mixtures { ReadingHabits }
import ./number { Ties }
import ./quantity { Certain, Quantity }
import ./shortcuts
import ./working { Replacement, Substitution, Working }

// More stand-ins than this are only tried each alone, and all together.
const most_to_combine = 4

const max_suspected_workings = 32

// Whether a mistake is one that could be put in place of a part of this formula.
fn is_stand_in(mistake: Substitution, formula: Formula, ledger: Ledger) -> Bool {
  // A badly recorded reading is an input. It's rounded off or left unconverted in one of its forms,
  // since it may go on with several precisions.
  if ledger.unconverted.has(mistake) { return formula.has_given(mistake.name) }
  not mistake.is_written
    and not ledger.rounded_off.has(mistake)
    and formula.spelling_of(mistake.name) is not none
}

// A formula with some stand-ins to put in it.
data Altered {
  formula: read Formula,
  // the stand-ins that each part could take, by its position
  by_part: Map<Size, List<Substitution>>,
  ledger: read Ledger,
  ties: Ties,
}

fn Altered.new(formula: Formula, stand_ins: [Substitution], ledger: Ledger, ties: Ties) -> Altered {
  var by_part = Map<Size, List<Substitution>>()
  for stand_in in stand_ins {
    for part in formula.parts_named(stand_in.name) {
      by_part.get_or_insert(part, []).push(stand_in)
    }
  }

  Altered { formula, by_part, ledger, ties }
}

// Returns none for a rounding that this value doesn't come to.
fn Altered.in_place_of(self, value: Quantity, stand_in: Substitution) -> Certain? {
  if @ledger.unconverted.has(stand_in) and value.precision != :exact {
    return Quantity.measured(stand_in.value)
  }

  fits = @ledger.unconverted.has(stand_in) or shortcuts.can_give(stand_in.value, value, @ties)
  if fits { value.pinned_at(stand_in.value) } else { none }
}

// There are several workings if unseen digits can move the precision, and none if there's no
// result.
fn Altered.workings(self, inputs: [Working]) -> List<Working> {
  results = inputs.map(input => input.result)
  var replaced = Map<Size, Certain>()
  found = working.with_replacements(@formula, inputs, :inputs(results), @ties, (part, value) => {
    for stand_in in try @by_part.get(part) {
      other = @in_place_of(value, stand_in) else continue
      replaced[part] = other
      return Replacement { value: other, substitution: stand_in }
    }

    none
  }) else return []

  if found.result.doubt is none { return [found] }
  working.with_unseen_digits(@formula.with_values(replaced), inputs, found, @ties)
}

// Whether the formula has a result for a student who repeats these mistakes in it.
pub fn have_result(
  mistakes: [Substitution],
  formula: Formula,
  inputs: [Working],
  ledger: Ledger,
  ties: Ties,
) -> Bool {
  stand_ins = mistakes.filter(mistake => is_stand_in(mistake, formula, ledger))
  not Altered(formula, stand_ins, ledger, ties).workings(inputs).is_empty()
}

// The groups of stand-ins to try, starting with the empty one and ending with them all.
fn combinations(stand_ins: [Substitution]) -> List<List<Substitution>> {
  var found: List<List<Substitution>> = [[]]
  if stand_ins.size > most_to_combine {
    return found + stand_ins.map(stand_in => [stand_in]) + [copy stand_ins]
  }

  for stand_in in stand_ins { found.append(found.map(others => others + [stand_in])) }
  found
}

// The groups of unpaid mistakes to suspect: some of the unconverted `cells`, with one group of
// `roundings` or none.
fn suspect_groups(
  cells: [Substitution],
  roundings: [List<Substitution>],
) -> List<List<Substitution>> {
  // Many cells come with many roundings, and trying each with each would stall the marking.
  var groups = combinations(cells)
  beside_rounding = groups.filter(group => cells.size <= most_to_combine or group.size != 1)
  for rounding in roundings {
    groups.append(beside_rounding.map(group => group + rounding))
  }

  groups.filter(group => not group.is_empty())
}

// Workings in the order that they were tried. The later ones keep up more of the stand-ins, in more
// of the inputs.
data Tried { workings: List<Working> }

fn Tried.one_for_each_result(self) -> Tried {
  Tried { workings: Map.of(@workings, found => (found.result, found)).values() }
}

fn Tried.most_persistent(self, count: Size) -> [Working] { @workings.last_items(count) }

pub data Search {
  formula: read Formula,
  inputs: [Forms],
  // for each input, what it may have come to by a stand-in, beside its forms
  leads: [List<Working>],
  rounded_givens: [Working],  // this step's workings in which a given value is rounded throughout
  readings: read ReadingHabits,
  ledger: read Ledger,
  ties: Ties,
}

pub data Found {
  free: List<Working> = [],  // those that only repeat stand-ins that have been paid for
  // These are followed to later steps. Until their mistakes have cost a mark they never earn or
  // name anything, but may show what a lost mark has paid for.
  suspected: List<Working> = [],
}

fn Search.is_stand_in(self, mistake: Substitution) -> Bool {
  is_stand_in(mistake, @formula, @ledger)
}

// Whether any input takes a lead, and not one of its own forms.
fn Search.follows_lead(self, choice: Choice) -> Bool {
  any at in 0..choice.size { choice[at] >= @inputs[at].list.size }
}

// The workings that need all these `suspects`, and nothing else that hasn't been paid for. Each has
// a stand-in in the formula or follows a lead, since any other is a plain mixture.
fn Search.assuming(self, suspects: [Substitution], repeated: [Substitution]) -> Tried {
  allowed = Set.of(@ledger.paid.keys() + suspects)
  inputs = List.filled_by(
    @inputs.size,
    at => @inputs[at].followed_by(@leads[at].filter(lead => lead.is_free(allowed))),
  )
  fresh = suspects.filter(suspect => @is_stand_in(suspect))
  if repeated.is_empty() and fresh.is_empty() and inputs == @inputs {
    return Tried { workings: [] }
  }

  most = if suspects.is_empty() { mixtures.max_free_mixtures } else { mixtures.max_mixtures }
  choices = mixtures.free_choices(inputs, @readings, allowed, most)
  var found = Set<Working>()
  for group in combinations(repeated).map(others => others + fresh) {
    altered = Altered(@formula, group, @ledger, @ties)
    for choice in choices {
      if altered.by_part.is_empty() and not @follows_lead(choice) { continue }
      found.extend(altered.workings(chosen(inputs, choice)))
    }
  }

  Tried {
    workings: found.keys()
      .filter(other => suspects.all(suspect => other.substitutions.has(suspect))),
  }
}

// The unconverted values that haven't been paid for, and that this step or a lead may rest on.
fn Search.unpaid_cells(self) -> List<Substitution> {
  @ledger.unconverted
    .filter(
      cell => not @ledger.paid.has(cell)
        and (@is_stand_in(cell)
          or @leads.any(leads => leads.any(lead => lead.substitutions.has(cell))))
    )
    .keys()
}

// The groups of unpaid roundings that a rounded given value, a lead or a retyped answer needs.
fn Search.unpaid_roundings(self, cells: [Substitution]) -> List<List<Substitution>> {
  hints = @rounded_givens + @leads.join([]) + @inputs.map(forms => copy forms.retyped())
  groups = hints.map(hint => hint.unpaid(@ledger.paid).filter(other => not cells.has(other)))
  Set.of(groups).keys().filter(group => not group.is_empty())
}

pub fn Search.run(self) -> Found {
  repeated = @ledger.paid.filter(mistake => @is_stand_in(mistake)).keys()
  cells = @unpaid_cells()
  has_hints = not @rounded_givens.is_empty() or @leads.any(leads => not leads.is_empty())
  if repeated.is_empty() and cells.is_empty() and not has_hints { return Found {} }

  var suspected = List<Working>()
  for suspects in suspect_groups(cells, @unpaid_roundings(cells)) {
    tried = @assuming(suspects, repeated).one_for_each_result()
    suspected.extend(tried.most_persistent(max_suspected_workings))
  }

  // Blanks only keep a few free results, so the one that keeps up every stand-in is followed too.
  free = @assuming([], repeated)
  suspected.extend(free.most_persistent(1))
  Found { free: free.workings, suspected }
}
