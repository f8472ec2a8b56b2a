# Reviews

## 2027-01-07, at 84805a1

I ran the built program on odd cells, units and files (a BOM, a cut quote, control characters, its
own output), extreme numbers, 100,000 papers (6 s), and labs that take the standard deviation of up
to 20 badly recorded readings (0.6 s a paper at worst). A throwaway model made up about 950,000
papers with known mistakes, blanks, exact steps and bad readings. Nothing panicked or stalled.

Every problem below begins with `trailing zeros: not significant`.

### Bugs

**1. A wrong value on an exact step is charged again at the next exact step.**

```
exact a = 1
exact b = 3
step x = a / b
step y = x * 2
```
```
name,x,y
Ana,0.667,1.33
```

Ana took x as 2/3, so her y is 4/3, and she should get 3/4. A mistake costs once (SPEC.md), she may
go on from any value that rounds to what she wrote, and three figures will do for a long exact
result (NOTES.md). She gets 2/4, with "Too few figures: the result is exact, so write 1.333." at y.

The advice can be a number that nobody had. With `exact r = 2`, `step area = pi * r^2` and
`step total = area + 100`, the answers 6.28 and 106.3 get "so write 106.285". The student's total is
106.28 or 106.283….

**2. Rounding off a long reading isn't free once two answers have been miscopied.**

```
reading side = 2.12 cm
measured w = 3.10 cm
step a = side^3
step b = w^3
step sum = a + b
```
```
name,side,a,b,sum
Ana,2.124,5.93,92.8,39.3
```

Ana rounds side to 2.12, miscopies 9.53 and 29.8, and adds the right values. Her sum should get 2/2:
rounding off is free (TICKET.md), and after a mistake she may go on from the right value (NOTES.md).
It gets 1/2, with "Wrong value: expected 98.7." It does get 2/2 if side is 2.12, if b is 29.8, or if
she doesn't round off and writes 39.4. There's one long reading and no blank, so README.md's limits
don't cover it.

**3. A space after a slash makes a right answer unreadable.** With `measured m = 2.50` and
`step c = m [g/100 mL]`, the cells `2.50 g / 100 mL` and `2.50e3 mg / 100 mL` should get 2/2. NOTES.md
allows digits after a slash, and says that spaces around a slash don't matter. Both get 0/2, with
"Check by hand: this isn't a number.", and are listed. Without the spaces they get 2/2. The line
`measured m = 2.50 g / 100 mL` is refused too.

### For the owner to decide

These give a doubtful mark or comment, and aren't listed for checking unless it says so.

- **A unit that nearly converts is ignored.** For `[mol]`, a right `2.496 mmol NaOH` or `2.496 mmol.`
  is "1000 times too large", and a wrong `0.002496 mmol NaOH` gets 2/2. So it is with `mg/cm3` for
  `[g/cm^3]`, and `J mol-1` for `[kJ mol-1]`. Should such cells be converted, or listed?
- **A rough wrong value frees the next step.** After 1 for n = 0.00625, any of 20.0, 30.1 and 57.7
  gets 2/2 for `n / 0.02500`, since 1 may have been anything from 0.5 to 1.5. README.md's example of
  0.97 and 1.0 happens as it says.
- **A wrong prefix on a reading costs two marks.** A student who records `24.85 L` for 24.85 mL, and
  goes on from 24.85 mL, loses the reading's mark and the next step's value.
- **Early rounding can be named as a fault in the figures,** for the same mark. With x = 2.0 / 3.0
  and y = x * 1.49, the answers 0.67 and 1.0 get "Too few figures: the result has 2 significant
  figures, so write 0.99", though 1.0 has two, and is what 0.67 gives. And a student who keeps to
  their own false precision, and then rounds early, may be told of false precision a second time.
- **The search's limits are real.** Of 200 students who rounded off about half of eight long readings
  and left the steps blank up to their product, 5 lost a mark there. Rounding two of a product's
  four long operands is called a wrong value, while one or all four is early rounding. Five readings
  of 1.504 may add up to 7.513 for full marks.
- **Leaving out a value can pay.** With `own measured base` blank, which costs nothing, any number
  at a step that needs it gets 2/2. That is listed.
