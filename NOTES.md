# Notes

## Open questions about the spec
- **Should a substance whose name doesn't begin with a letter be passed over too?** The rule asks
  for a space and a letter, so a right `2.496 mmol (NH4)2SO4` isn't converted, and is 1000 times too
  large. `mmol of (NH4)2SO4` is converted. `mmol 2-propanol` is unreadable, and listed for checking.
- **Should the first step that shows an unconverted value lose one mark at most?** It's marked as
  any wrong value is, against the converted number. So a sum can lose the mark for figures too:
  after `41.27 kg` for an `own measured` 41.27 g, taking away 16.3 to get 25.0 earns 0/2.
- **May a wrong whole number stand for a long result, where the step's own result is long?** The
  ticket leaves whole numbers as they were. So after 667 for an exact 1000 / 3, twice that may be
  anything from 1333 to 1335, but 1330 has too few figures.

## Rules that must always hold
1. A right answer gets full marks, whatever the student wrote before it.
2. A student loses credit for a mistake once. Later steps are judged from their own value.
3. Exact counts never limit precision.
4. Ambiguous trailing zeros follow the teacher's stated policy every time, in measurements and in
   answers alike.
5. Early rounding is told from a wrong value: it's named only when a rounding reproduces the answer.
6. A result is rounded to the nearest value, and has just the figures that its measurements justify.
7. Where a student's own mistake leaves a step with no result, a blank earns as much as an invented
   number, and the teacher is told of both.
8. A right value that's only been rounded too far, and not to zero, loses one mark and no more.
9. Early rounding is only named when it changed the value.
10. A student who records and works their own values rightly gets full marks, however far those are
    from the teacher's samples.
11. One student's values never change another's marks, or stop the class from being marked.
12. A badly recorded reading costs its one mark and no more.
13. A right answer gets full marks under any of the metric prefixes that are converted.
14. Converting units and rounding off readings change nothing on a paper that has nothing to
    convert, and no reading with too many digits.
15. Naming the substance after a converted unit never changes a mark.
16. Spaces in the teacher's formulas never change a mark.

## Other rules
- A step is worth two marks, one for the value and one for the figures.
- A mistake costs nothing in the steps that build on it. A fresh mistake of the same kind, such as a
  second lost zero in an unrelated step, costs again.
- Going on from a rounded result, with one guard digit or none, is early rounding when it changes a
  later answer.
- If a student's own value leaves a step with no result, as by dividing by zero, a wrong number or a
  blank there keeps both marks and is listed for the teacher to check. So does a blank at a step
  whose formula uses such a blank, however long the chain. Later numbers are marked as usual.
- At such a step, a number with the key's value is still marked against the key. So 10 for 13.5 gets
  1/2 and isn't listed, while a blank gets 2/2.
- Rounding too far can leave a step with no result, as a wrong value can. After 2.5 for 2.54 has
  lost a mark, that holds of `1 / (x - 2.5)`, and of `1 / (x - 2.46)`, whose divisor is 0.0 by the
  student's figures. The 2.5 is followed through blanks, and through answers that it gives. Lost
  zeros, false precision and a rounding that cost nothing don't count as rounding too far.
- Any other blank gets no marks. Later steps are judged from what the student's earlier work gives.
- An unreadable answer is treated as a blank one, and always listed for the teacher to check.
- An answer that isn't zero, and is the key's or the student's own result rightly rounded at the
  place where the answer stops, has the right value. So 0.01 for 0.0086 only has too few figures.
  But if that place is before the result's first figure, this only saves an answer from losing both
  marks: 0.01 for a product of one figure, 0.008, is a wrong value with the right figures. An early
  rounding that explains it is still named, and a step with no result is still left for checking.
- A wrong value keeps the mark for figures if it follows the rule for the step's last operation, or
  if only its sign or its power of ten is wrong. On an exact step it always keeps that mark.
- A misplaced point hides an early rounding in the same answer. If the answer loses both marks, that
  rounding is free from then on.
- Digits past the significant ones are false precision, and never make the value wrong.
- After a mistake, a student may go on from what they wrote, from any value that rounds to it if it
  was wrong or rounded too soon, or from the right value. They may go by their own figures or the
  right ones, so 10 for a product of 9.6 may go on as 1e1, 10. or 10.0. Zeros that pad such an
  answer, as in 8890 for 8886, don't narrow what it may have been. A wrong whole number on an exact
  step is taken as it stands, unless that step's result has more than ten figures.
- A wrong value's unseen digits get the benefit of the doubt, even where they'd have to differ
  between the results that are built on them. README.md has an example.
- An answer that honest work could give is taken at face value, even if it was really a miscopy.
- Early rounding is looked for in reused answers, and in one part, every operand or every partial
  result of a formula, with no guard digit or one. So are two habits: an operand that's rounded
  alike wherever it's used, as pi is to 3.14, and one guard digit on every result that's carried
  forward. Any other rounding counts as a wrong value.
- A rounding that only moves a result's precision, or only leads to a value that the student could
  have had anyway, explains nothing. Roundings that were made together are named together if they
  change the value between them, but never with an answer that had nothing to round off.
- A comment spells a part of a formula as its own step does. A step that only builds on that part
  takes the spelling from the first of its inputs that has it.
- Two workings are always tried: every input as it was written, and the same with the right ones
  unrounded. Each unwritten rounding or habit is also followed by itself, for as long as it fits the
  answers.
- A rounding that has cost its mark is free wherever a formula has the same part with the same
  value, beside any other mistakes that have cost theirs. Up to four such roundings in one formula
  may be mixed in any way. More are tried each alone, and all together.
- Beside another mistake, a rounded given value or a retyped answer may not be named, and may be
  called a wrong value. If it explains why an answer lost a mark, it's free from then on. That's
  looked for in up to 256 mixtures of a step's inputs, and 32 of its results are kept.
- The search for mixtures of these is bounded. If a step's inputs could be mixed in more than 256
  ways, it tries just the mixtures that need no unwritten rounding, or failing that up to 1,024 that
  cost nothing. It always tries all inputs from the calculator and all as written, each with at most
  one exception, and the same rounding in all the inputs that it reaches. Of the results that a
  student may have had and didn't write, it keeps 32 that cost nothing and 32 that need an early
  rounding.
- Badly recorded readings are also always tried with whichever figures are more, their own or the
  instrument's, with at most one exception. So one formula may mix their figures in any way.
- An exact result is written in full. If it has more than ten figures, three or more will do. So
  they will if it's built on a wrong value on an exact step, unless that's written as a whole
  number.
- A value that rounds to zero has no figures. A product with it is known to the first place that it
  could reach, so 0.0 times 53 is 0. Dividing by it has no result, and in the key that's refused.
- A number has at most 50 significant figures, and a power of ten from -999 to 999. The arithmetic
  keeps 100 figures. An exponent's denominator is at most 1,000.
- A comma in a number only groups thousands. A decimal comma isn't understood.
- A unit may only have digits as an exponent or a subscript, or after a slash, and can't be pi.
  Anything else, as in `2.5 g x10^3` or `2.5 or -2.5`, makes the number unreadable.
- An answers file is refused if a row has more or fewer cells than the header, or has answers and no
  name. Two rows with the same name are marked separately.
- In a lab, "the key" in these rules is the one that the student's own values give.
- A reading with too few figures counts as rounded too far. After 25 and 24.80, a step that divides
  by their difference has no result by the student's figures, so a blank there is excused.
- A step that's built on one with no result in the student's key is excused for that reason, even if
  it needs a missing value too. Any other step that needs a missing value isn't worked out at all,
  so a blank there gets nothing, even if its divisor is zero.
- An unreadable `own measured` or `own exact` value isn't listed for checking itself. The numbers
  that need it are.
- A reading with too many digits may go on rounded to the instrument's place, by the problem's rule
  for ties, for free. It then has the instrument's figures. Rounding it anywhere else isn't free.
- Rounding off all such readings can leave a step with no result, as rounding too far can. After
  24.846 and 24.854, a blank at a step that divides by their difference is excused.
- Two spellings of one unit, such as `ml` and `mL` or `um` and `µm`, are the same unit, after a
  slash too. So `mmol/l` converts to `mol/L`. Spaces around a slash or a number don't matter, and
  `s²` is `s^2`.
- The policy on trailing zeros applies to a cell as it's written, and converting keeps its figures.
  "Read as" shows them, even on an exact step: `1.2 kg` is read as 1.2e3 g.
- A number has to be within the limits both as it's written and once it's converted.
- A bare 0 is right for a zero that's known to the tens or coarser in the student's unit. So `0 mg`
  passes for 0.00 g, though it's read as 0.000 g.
- A student may round off some long readings and not others. If a step has too many free mixtures to
  try, as with five such readings, each may count as anything from its written value to its rounded
  one. The limits of 32 apply separately to results that use a rounded reading.
- An unconverted value goes on with the figures in its cell. If it's a reading that lost its mark,
  it may also go by the instrument's place in either unit, or be rounded off there, unless that
  leaves zero.
- Each unconverted value is a mistake of its own, but those that first show in the same step are
  paid for together. An early rounding beside them isn't paid for. Up to four in a step may be mixed
  with converted ones in any way. More are tried all together, and each alone if no fresh rounding
  goes with it.
- Once it's been paid for, an unconverted value can leave a step with no result, as a wrong value
  can.
- An answer with the figures that are due is put down to early rounding if one gives it, even if
  it's also the result rounded too far, as 1.0 is for 0.993. If none does, it has too few figures.
- After a wrong value, advice on figures gives what that value leads to as it was written, with the
  right answers since then unrounded, so long as that rounds to the answer. That holds even if the
  key rounds to the answer too. Otherwise it gives the closest result that the unseen digits allow.
