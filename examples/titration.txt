# The strength of an acid, from each student's own titration
trailing zeros: not significant

reading start = 0.50 mL           # the burette reads to the nearest 0.01
reading end = 24.85 mL
own measured base = 0.1025 mol/L  # from the label on the student's bottle
measured sample = 25.00 mL

step used = end - start            [mL]
step moles = base * used / 1000    [mol]
step acid = moles / sample * 1000  [mol/L]
