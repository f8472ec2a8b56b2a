# Notes

## Open questions about the spec
- **Is a repeated habit one mistake?** We read "loses credit for a mistake once" as: a mistake costs
  nothing in the steps that build on it. A fresh mistake of the same kind, such as a second lost
  zero in an unrelated step, costs again.
- **Is it early rounding to go on from a correctly rounded result?** We say yes, but only when it
  changes the later answer. Some teachers allow it. We say the same of keeping one guard digit,
  which many textbooks advise.
- **What if a student's own value leaves a step with no result, and they leave it blank?** They get
  no marks for it, and aren't listed for checking, while one who writes any number keeps both. So a
  wrong sign before a root can cost an honest student more than once. The blank could be excused.
- **Is 0.01 for 0.0086 one mistake or two?** It's rounded rightly, but at a place before its first
  figure. We call that a wrong value with too few figures, which loses both marks. It could lose
  one.
- **How much benefit of the doubt do a wrong value's unseen digits get?** They may differ between
  the results that are built on them. After a wrong x = 51 and total = x + 0.50, x / total can only
  be 0.98 or 0.99, but 0.97 and 1.0 get full marks too. To judge from the written 51 alone would
  stop that, but charge a student who went on from their calculator twice.
- **What is a step worth?** The spec doesn't say. We give two marks, for the value and the figures.

## Rules that must always hold
1. A right answer gets full marks, whatever the student wrote before it.
2. A student loses credit for a mistake once. Later steps are judged from their own value.
3. Exact counts never limit precision.
4. Ambiguous trailing zeros follow the teacher's stated policy every time, in measurements and in
   answers alike.
5. Early rounding is told from a wrong value: it's named only when a rounding reproduces the answer.
6. A result is rounded to the nearest value, and has just the figures that its measurements justify.

## Other rules
- A blank answer gets no marks. Later steps are judged from what the student's earlier work gives.
- An unreadable answer is treated as a blank one, and listed for the teacher to check.
- If a student's own value leaves a step with no result, as by dividing by zero, any number there
  keeps both marks and is listed for the teacher to check.
- A wrong value keeps the mark for figures if it follows the rule for the step's last operation, or
  if only its sign or its power of ten is wrong. On an exact step it always keeps that mark.
- A misplaced point hides an early rounding in the same answer. If the answer loses both marks, that
  rounding is free from then on.
- Digits past the significant ones are false precision, and never make the value wrong.
- After a mistake, a student may go on from what they wrote, from any value that rounds to it if it
  was wrong or rounded too soon, or from the right value. They may go by their own figures or the
  right ones. Zeros that pad such an answer, as in 8890 for 8886, don't narrow what it may have
  been. A wrong whole number on an exact step is taken as it stands, unless that step's result has
  more than ten figures.
- An answer that honest work could give is taken at face value, even if it was really a miscopy.
- Early rounding is looked for in reused answers, and in one part, every operand or every partial
  result of a formula, with no guard digit or one. So are two habits: an operand that's rounded
  alike wherever it's used, as pi is to 3.14, and one guard digit on every result that's carried
  forward. Any other rounding counts as a wrong value.
- Two workings are always tried: every input as it was written, and the same with the right ones
  unrounded. Each unwritten rounding or habit is also followed by itself, for as long as it fits the
  answers.
- The search for mixtures of these is bounded. If a step's inputs could be mixed in more than 256
  ways, it tries just the mixtures that need no unwritten rounding, or failing that up to 1,024 that
  cost nothing. It always tries all inputs from the calculator and all as written, each with at most
  one exception, and the same rounding in all the inputs that it reaches. Of the results that a
  student may have had and didn't write, it keeps 32 that cost nothing and 32 that need an early
  rounding.
- An exact result is written in full. If it has more than ten figures, three or more will do.
- A value that rounds to zero has no figures. A product with it is known to the first place that it
  could reach, so 0.0 times 53 is 0. Dividing by it has no result, and in the key that's refused.
- A number has at most 50 significant figures, and a power of ten from -999 to 999. The arithmetic
  keeps 100 figures. An exponent's denominator is at most 1,000.
- A comma in a number only groups thousands. A decimal comma isn't understood.
- A unit may only have digits as an exponent or a subscript, or after a slash, and can't be pi.
  Anything else, as in `2.5 g x10^3` or `2.5 or -2.5`, makes the number unreadable.
- An answers file is refused if a row has more or fewer cells than the header, or has answers and no
  name. Two rows with the same name are marked separately.
