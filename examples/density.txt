# The density of a stack of five coins
trailing zeros: not significant

measured full = 41.27 g    # the dish with the coins in it
measured empty = 16.3 g
measured diameter = 2.12 cm
measured thickness = 0.16 cm
exact coins = 5

step mass = full - empty                                 [g]
step volume = coins * pi * (diameter / 2)^2 * thickness  [cm^3]
step density = mass / volume                             [g/cm^3]
