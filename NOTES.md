# Notes

## Open questions about the spec
- **Is a repeated habit one mistake?** We read "loses credit for a mistake once" as: a mistake costs
  nothing in the steps that build on it. A fresh mistake of the same kind, such as a second lost
  zero in an unrelated step, costs again.
- **Is it early rounding to go on from a correctly rounded result?** We say yes, but only when it
  changes the later answer. Some teachers allow it.
- **What is a step worth?** The spec doesn't say. We give two marks, for the value and the figures.

## Rules that must always hold
1. A right answer gets full marks, whatever the student wrote before it.
2. A student loses credit for a mistake once. Later steps are judged from their own value.
3. Exact counts never limit precision.
4. Ambiguous trailing zeros follow the teacher's stated policy every time, in measurements and in
   answers alike.
5. Early rounding is told from a wrong value: it's named only when a rounding reproduces the answer.
6. A result is rounded to the nearest value, and has just the figures that its measurements justify.
