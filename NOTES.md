# Notes

## Open questions about the spec
- **Is a repeated habit one mistake?** We read "loses credit for a mistake once" as: a mistake costs
  nothing in the steps that build on it. A fresh mistake of the same kind, such as a second lost
  zero in an unrelated step, costs again.
- **Is it early rounding to go on from a correctly rounded result?** We say yes, but only when it
  changes the later answer. Some teachers allow it.
- **What is a step worth?** The spec doesn't say. We give two marks, for the value and the figures.

## Rules that must always hold
1. A right answer gets full marks, whatever the student wrote before it.
2. A student loses credit for a mistake once. Later steps are judged from their own value.
3. Exact counts never limit precision.
4. Ambiguous trailing zeros follow the teacher's stated policy every time, in measurements and in
   answers alike.
5. Early rounding is told from a wrong value: it's named only when a rounding reproduces the answer.
6. A result is rounded to the nearest value, and has just the figures that its measurements justify.

## Other rules
- A blank answer gets no marks. Later steps are judged from what the student's earlier work gives.
- An unreadable answer is treated as a blank one, and listed for the teacher to check.
- If a student's own value leaves a step with no result, as by dividing by zero, any number there
  keeps both marks and is listed for the teacher to check.
- A wrong value keeps the mark for figures if it follows the rule for the step's last operation, or
  if only its sign or its power of ten is wrong.
- A misplaced point hides an early rounding in the same answer. If the answer loses both marks, that
  rounding is free from then on.
- Digits past the significant ones are false precision, and never make the value wrong.
- After a mistake, a student may go on from what they wrote, from any value that rounds to it if it
  was wrong or rounded too soon, or from the right value. They may go by their own figures or the
  right ones.
- An answer that honest work could give is taken at face value, even if it was really a miscopy.
- Early rounding is looked for in reused answers, and in one part, every operand or every partial
  result of a formula, with no guard digit or one. Any other rounding counts as a wrong value.
- Two workings are always tried: every input as it was written, and the same with the right ones
  unrounded. The search for others is bounded. If a step's inputs could be mixed in more than 256
  ways, it tries just the mixtures that need no unwritten rounding, or failing that up to 1,024 that
  cost nothing. It always tries all inputs from the calculator and all as written, each with at most
  one exception, and the same rounding in all the inputs that it reaches. Of the results that a
  student may have had and didn't write, it keeps 32 that cost nothing and 32 that need an early
  rounding.
- An exact result is written in full. If it has more than ten figures, three or more will do.
- A value that rounds to zero has no figures. A product with it is known to the first place that it
  could reach, so 0.0 times 53 is 0. Dividing by it has no result, and in the key that's refused.
- A number has at most 50 significant figures, and a power of ten from -999 to 999. The arithmetic
  keeps 100 figures. An exponent's denominator is at most 1,000.
- A comma in a number only groups thousands. A decimal comma isn't understood.
- An answers file is refused if a row has more or fewer cells than the header, or has answers and no
  name. Two rows with the same name are marked separately.
