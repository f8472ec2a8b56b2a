# Reviews

Each review describes the program as it was then. Two of their bugs are still open: the first
review's bug 3, and the second's bug 4.

## 2027-01-07, at 84805a1

I ran the built program on odd cells, units and files (a BOM, a cut quote, control characters, its
own output), extreme numbers, 100,000 papers (6 s), and labs that take the standard deviation of up
to 20 badly recorded readings (0.6 s a paper at worst). A throwaway model made up about 950,000
papers with known mistakes, blanks, exact steps and bad readings. Nothing panicked or stalled.

Every problem below begins with `trailing zeros: not significant`.

### Bugs

**1. A wrong value on an exact step is charged again at the next exact step.**

```
exact a = 1
exact b = 3
step x = a / b
step y = x * 2
```
```
name,x,y
Ana,0.667,1.33
```

Ana took x as 2/3, so her y is 4/3, and she should get 3/4. A mistake costs once (SPEC.md), she may
go on from any value that rounds to what she wrote, and three figures will do for a long exact
result (NOTES.md). She gets 2/4, with "Too few figures: the result is exact, so write 1.333." at y.

The advice can be a number that nobody had. With `exact r = 2`, `step area = pi * r^2` and
`step total = area + 100`, the answers 6.28 and 106.3 get "so write 106.285". The student's total is
106.28 or 106.283….

**2. Rounding off a long reading isn't free once two answers have been miscopied.**

```
reading side = 2.12 cm
measured w = 3.10 cm
step a = side^3
step b = w^3
step sum = a + b
```
```
name,side,a,b,sum
Ana,2.124,5.93,92.8,39.3
```

Ana rounds side to 2.12, miscopies 9.53 and 29.8, and adds the right values. Her sum should get 2/2:
rounding off is free (TICKET.md), and after a mistake she may go on from the right value (NOTES.md).
It gets 1/2, with "Wrong value: expected 98.7." It does get 2/2 if side is 2.12, if b is 29.8, or if
she doesn't round off and writes 39.4. There's one long reading and no blank, so README.md's limits
don't cover it.

**3. A space after a slash makes a right answer unreadable.** With `measured m = 2.50` and
`step c = m [g/100 mL]`, the cells `2.50 g / 100 mL` and `2.50e3 mg / 100 mL` should get 2/2. NOTES.md
allows digits after a slash, and says that spaces around a slash don't matter. Both get 0/2, with
"Check by hand: this isn't a number.", and are listed. Without the spaces they get 2/2. The line
`measured m = 2.50 g / 100 mL` is refused too.

### For the owner to decide

These give a doubtful mark or comment, and aren't listed for checking unless it says so.

- **A unit that nearly converts is ignored.** For `[mol]`, a right `2.496 mmol NaOH` or `2.496 mmol.`
  is "1000 times too large", and a wrong `0.002496 mmol NaOH` gets 2/2. So it is with `mg/cm3` for
  `[g/cm^3]`, and `J mol-1` for `[kJ mol-1]`. Should such cells be converted, or listed?
- **A rough wrong value frees the next step.** After 1 for n = 0.00625, any of 20.0, 30.1 and 57.7
  gets 2/2 for `n / 0.02500`, since 1 may have been anything from 0.5 to 1.5. README.md's example of
  0.97 and 1.0 happens as it says.
- **A wrong prefix on a reading costs two marks.** A student who records `24.85 L` for 24.85 mL, and
  goes on from 24.85 mL, loses the reading's mark and the next step's value.
- **Early rounding can be named as a fault in the figures,** for the same mark. With x = 2.0 / 3.0
  and y = x * 1.49, the answers 0.67 and 1.0 get "Too few figures: the result has 2 significant
  figures, so write 0.99", though 1.0 has two, and is what 0.67 gives. And a student who keeps to
  their own false precision, and then rounds early, may be told of false precision a second time.
- **The search's limits are real.** Of 200 students who rounded off about half of eight long readings
  and left the steps blank up to their product, 5 lost a mark there. Rounding two of a product's
  four long operands is called a wrong value, while one or all four is early rounding. Five readings
  of 1.504 may add up to 7.513 for full marks.
- **Leaving out a value can pay.** With `own measured base` blank, which costs nothing, any number
  at a step that needs it gets 2/2. That is listed.

## 2027-01-07, second review, at 9a01d1c

I looked at one habit of rounding beside another mistake, at whether the order or the spelling of
steps changes marks, and at whether comments are true. On about 185,000 made-up papers, writing the
number that a comment asks for always gave 2/2, and an unrelated wrong value never changed another
step's marks. About 850,000 more tried pi as 3.14, bad readings, and marks that came free. I also
tried odd formulas and exponents, the gradebook's cells, other encodings and line endings, links,
pipes, and chains of 200 steps (under 2 s a paper). Nothing panicked or stalled.

Every problem below begins with `trailing zeros: not significant`.

### Bugs

**1. A student who takes pi as 3.14, and makes one other mistake, is charged a third time.**

```
reading d = 12.06 cm
reading h = 78.27 cm
step r = d / 2
step rim = pi * d
step vol = pi * r^2 * h
```
```
name,d,h,r,rim,vol
Ana,12.06,78.4,6.030,37.87,8.95e3
```

Ana pays for her short reading at h, and for 3.14 at rim. Her vol is 3.14 × 6.030² × 78.4 = 8951.2,
to the three figures of her own h, so it should get 2/2, and she 6/8. A badly recorded reading costs
its one mark and no more (NOTES.md), and later steps may go by the student's figures (README.md).
It gets 1/2, with "Too few figures: the result has 4 significant figures, so write 8951. Judged from
your own pi."

Either mistake alone leaves vol with 2/2, and so do both if the formula has `(d / 2)` for `r`. It
happens outside a lab too, where h is a step and 78.4 has lost a zero. She makes just one unwritten
rounding, so README.md's limits don't cover it. It isn't rare: in a like lab of five steps, where
most students took 3.14 and each reading was often short or long, 1,100 of 16,186 lost an extra mark.

**2. So is one who takes pi as 3.14, and miscopies one answer.**

```
measured d = 46.37
step r = d / 2
step rim = pi * d
step area = pi * r^2
```
```
name,r,rim,area
Ana,32.19,145.6,1688
```

Ana miscopies 23.19, and pays for 3.14 at rim. Her area is 3.14 × 23.185² = 1687.9, which should get
2/2, since after a mistake she may go on from the right value (NOTES.md). It gets 1/2, with "Wrong
value: expected 3255." Again either mistake alone leaves area with 2/2. This is like the first
review's bug 2, but has one miscopy and no reading.

**3. The spaces in the teacher's formula decide whether a rounding is charged twice.**

```
measured d = 2.5
measured h = 3.0
step area = pi * (d / 2)^2
step vol = pi * (d/2)^2 * h
```
```
name,area,vol
Ana,5.3,16
```

Ana rounds the radius to 1.3, and uses it in both steps. That's one mistake, so she should get 3/4
(SPEC.md), as she does if both formulas have `d / 2`. She gets 2/4, with "Rounded too soon" at both:
"by using d / 2 = 1.3", and then "by using d/2 = 1.3".

**4. Zero plus a very small value is zero, in the key.**

```
measured a = 3.10e-46
measured b = 3.60e-46
measured c = 3.10e-46
step spread = sqrt((a - c)^2 + (b - c)^2)
```

The answer is 5.0e-47, and the key says so if the two squares change places. As it stands the key
gives 0e-47, without warning, and a right 5.0e-47 gets 0/2. With `measured s = 5.0e-46`, `0 + s^2`
is 0e-92 while `s^2 + 0` is 2.5e-91. Few problems have values this small, though a molecule's moment
of inertia is, and NOTES.md allows powers of ten down to -999.

### For the owner to decide

None of these is listed for checking unless it says so.

- **The order of two unrelated steps can change the total.** With x = 5.93 / 8.3 and
  y = 5.93 * 5.93 / 1.553, all measured, a student writes 0.71 and 22.6, then 23.3 for `x + y` and
  0.50 for `x^2`. With the sum first she gets 7/8: it blames only y, yet the square is then "Judged
  from your own x", which had full marks. With the square first she gets 6/8.
- **A habit that isn't looked for costs a mark at each step that it changes.** With d = 86.37, a
  student who takes pi as 22/7 writes 271.4 for `pi * d` and 5861 for `pi * (d / 2)^2`, and gets 2/4.
  The first comment blames "pi = 3.142". Taking 9.8 for a measured 9.807 can be called a wrong value.
- **An unreadable wrong answer is charged twice.** For x = 6.0 and y = 2x, the answers `"7,5"` and 15
  lose a mark at y, which 7.5 and 15 don't. Only x is listed, so a teacher who mends x's marks by
  hand may miss y.
- **Words after a number in the problem file are taken as its unit.** `measured a = 2.5 million`,
  `41.27 g - tare` and `2.12 cm/2` give a key from 2.5, 41.27 and 2.12.
- **A step named `total` or `comments` gives the gradebook two columns with that heading.** A program
  that imports `total` by name may take the step's marks.
- **Giving up can pay.** With x = 5.0 - 2.0, y = 5.0 / x and two steps after y, a 0 for x and three
  blanks get 6/8. After a wrong 0.7143 for an exact exponent of 2/7, any number at the power gets
  2/2, though a calculator can work it out. Both are listed.
