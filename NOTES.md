# Notes

## Rules that must always hold
1. A right answer gets full marks, whatever the student wrote before it, and under any of the metric
   prefixes that are converted. So does a student who records and works their own values rightly,
   however far those are from the teacher's samples.
2. A student loses credit for a mistake once, and later steps are judged from their own value. So a
   badly recorded reading costs its one mark and no more.
3. Exact counts never limit precision.
4. Ambiguous trailing zeros follow the teacher's stated policy every time, in measurements and in
   answers alike.
5. Early rounding is told from a wrong value. It's named only when a rounding changed the value, and
   reproduces the answer.
6. A result is rounded to the nearest value, and has just the figures that its measurements justify.
7. Where a student's own mistake leaves a step with no result, a blank earns as much as an invented
   number, and the teacher is told of both.
8. A right value that's only been rounded too far, and not to zero, loses one mark and no more.
9. One student's values never change another's marks, or stop the class from being marked.
10. Naming the substance after a converted unit never changes a mark.
11. Spaces in the teacher's formulas never change a mark.

## Other rules
In a lab, "the key" is the one that the student's own values give. A mistake is "paid for" once it
has cost its mark, and a "long reading" is one with too many digits.

### Reading the answers
- An answers file is refused if a row has more or fewer cells than the header, or has answers and no
  name. Two rows with the same name are marked separately.
- A unit may only have digits as an exponent or a subscript, or straight after a slash, and can't be
  pi. Anything else, as in `2.5 g x10^3` or `2.5 or -2.5`, makes the number unreadable.
- Two spellings of one unit, such as `ml` and `mL`, `um` and `µm`, or `s²` and `s^2`, are the same
  unit, after a slash too. In units that can be read, spaces around a slash or a number don't
  matter. So `mmol / l` converts to `mol/L`.
- The policy on trailing zeros and the limits on a number apply to a cell as it's written, before
  it's converted. "Read as" shows its figures even on an exact step, so `1.2 kg` is read as 1.2e3 g.

### One answer
- Digits past the significant ones are false precision, and never make the value wrong.
- An answer that isn't zero, and is the key's or the student's own result rightly rounded at the
  place where the answer stops, has the right value. But if that place is before the result's first
  figure, this only saves an answer from losing both marks: 0.01 for a product of one figure, 0.008,
  is a wrong value with the right figures. An early rounding that explains the answer comes first,
  and so does leaving a step with no result for checking.
- A wrong value keeps the mark for figures if it follows the rule for the step's last operation, or
  if only its sign or its power of ten is wrong. On an exact step it always keeps that mark.
- An exact result is written in full. If it has more than ten figures, three or more will do.
- A value that rounds to zero has no figures. A product with it is known to the first place that it
  could reach, so 0.0 times 53 is 0. Dividing by it has no result, and the teacher's problem is
  refused if it does that.
- A bare 0 is right for a zero that's known to the tens or coarser in the student's unit. So `0 mg`
  passes for 0.00 g, though it's read as 0.000 g.

### After a mistake
- A fresh mistake of the same kind, such as a second lost zero in an unrelated step, costs again.
- A student may go on from what they wrote, from any value that rounds to it if it was wrong or
  rounded too soon, or from the right value. They may go by their own figures or the right ones, so
  10 for a product of 9.6 may go on as 1e1, 10. or 10.0. Zeros that pad such an answer, as in 8890
  for 8886, don't narrow what it may have been. A wrong whole number on an exact step is taken as it
  stands, unless that step's result has more than ten figures.
- An answer that honest work could give is taken at face value, even if it was really a miscopy.
- After a blank or unreadable answer, later steps are judged from what the student's earlier work
  gives.
- After a wrong value, advice on figures gives what that value leads to as it was written, with the
  right answers since then unrounded, so long as that rounds to the answer. That holds even if the
  key rounds to the answer too. Otherwise it gives the closest result that the unseen digits allow.

### Steps with no result
- Four things can leave a step with no result: a wrong value, an unconverted value that's been paid
  for, rounding too far, and rounding off all the long readings. After 2.5 for 2.54 has lost a mark,
  `1 / (x - 2.5)` has none, and nor has `1 / (x - 2.46)`, whose divisor is 0.0 by the student's
  figures. Nor has a step that divides by the difference of the readings 25 and 24.80, or 24.846 and
  24.854. A rounded value is followed through blanks, and through answers that it gives.
- A reading with too few figures counts as rounded too far. Lost zeros in a step, false precision
  and a rounding that cost nothing don't.
- At such a step, a wrong number keeps both marks and is listed, as a blank is, but later steps go
  on from it. A number with the key's value is marked against the key, so 10 for 13.5 gets 1/2 and
  isn't listed. A number that follows an excused blank is marked like any other.

### Early rounding
- Early rounding is looked for in reused answers, and in one part, every operand or every partial
  result of a formula, with no guard digit or one. So are two habits: an operand that's rounded
  alike wherever it's used, as pi is to 3.14, and one guard digit on every result that's carried
  forward. Any other rounding counts as a wrong value.
- A rounding that only moves a result's precision, or only leads to a value that the student could
  have had anyway, explains nothing. Roundings that were made together are named together if they
  change the value between them, but never with an answer that had nothing to round off.
- An answer with the figures that are due is put down to early rounding if one gives it, even if
  it's also the result rounded too far, as 1.0 is for 0.993. If none does, it has too few figures.
- A rounding that's been paid for is free wherever a formula has the same part with the same value,
  beside any other mistakes that have been paid for.
- Another mistake can hide a rounding, which is then paid for without being named. A misplaced point
  in the same answer does, if that answer loses both marks. And beside another mistake, a rounded
  given value or a retyped answer may be called a wrong value, but is paid for if it explains why an
  answer lost a mark.
- A comment spells a part of a formula as its own step does. A step that only builds on that part
  takes the spelling from the first of its inputs that has it.

### Labs
- A student may round off any of their long readings to the instrument's place for free, by the
  problem's rule for ties. Such a reading then has the instrument's figures. Rounding it anywhere
  else isn't free.
- One formula may mix the student's figures and the instrument's in any way, among its badly
  recorded readings.
- An unconverted value goes on with the figures in its cell. If it's a reading that lost its mark,
  it may also go by the instrument's place in either unit, or be rounded off there, unless that
  leaves zero.
- Each unconverted value is a mistake of its own, but those that first show in the same step are
  paid for together. An early rounding beside them isn't paid for.
- A step that's built on one with no result in the student's key keeps its marks for that reason,
  even if it needs a missing value too. Any other step that needs a missing value isn't worked out
  at all, so a blank there gets nothing, even if its divisor is zero.
- An unreadable `own measured` or `own exact` value isn't listed for checking itself. The numbers
  that need it are.

### The bounds of the search
- These workings are always tried: every input as it was written, and the same with the right ones
  unrounded; all inputs from the calculator, all as written, and all badly recorded readings with
  whichever figures are more, each with at most one exception; and the same rounding in all the
  inputs that it reaches. Each unwritten rounding or habit is also followed by itself, for as long
  as it fits the answers.
- If a step's inputs could be mixed in more than 256 ways, just the mixtures that need no unwritten
  rounding are tried, or failing that up to 1,024 that cost nothing. With more than that, each long
  reading may count as anything from its written value to its rounded one.
- Of the results that a student may have had and didn't write, 32 that cost nothing are kept, and 32
  that need an early rounding. Results that use a rounded-off reading have 32 of each to themselves.
- A rounding that another mistake hides is looked for in up to 256 mixtures of a step's inputs, and
  32 of its results are kept.
- Up to four roundings that have been paid for may be mixed in any way in one formula, and so may up
  to four unconverted values. More are tried all together, and each alone, but such an unconverted
  value is only tried alone if no fresh rounding goes with it.
