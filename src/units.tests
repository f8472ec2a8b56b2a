const prefixes: List<(Text, Int)> = [
  ("k", 3),
  ("", 0),
  ("c", -2),
  ("m", -3),
  ("\u{b5}", -6),
  ("\u{3bc}", -6),
  ("u", -6),
  ("n", -9),
]

test "each prefix converts to each other, before each unit" {
  unit = each("g", "L", "m", "s", "mol", "J", "Pa")
    + each("", "/L", "/s^2", "/(mol*K)", "/g/K", " mol-1", " m/s", "*m/s", " (mol K)^-1", " NaOH")
  for (from, from_power) in prefixes {
    for (to, to_power) in prefixes {
      expect places_between(from + unit, to + unit) == from_power - to_power
    }
  }
}

test "two spellings of a unit are the same, on either side of a slash" {
  expect places_between("ml", "mL") == 0
  expect places_between("l", "mL") == 3
  expect places_between("mL", "l") == -3
  expect places_between(each("mmol/l", "mmol / L"), "mol/L") == -3
  expect places_between("mg/ul", "g/µL") == -3
  expect places_between("mg/100ml", "g/100 mL") == -3
}

test "any other pair of units has nothing to convert" {
  (first, second) = each(
    ("mm^3", "cm^3"),
    ("mm3", "cm3"),
    ("mm^2/s", "m^2/s"),
    ("kg", "mL"),
    ("mm", ""),
    ("mol", "mL"),
    ("min", "s"),
    ("dL", "L"),
    ("kN", "N"),
    ("mM", "M"),
    ("KJ", "J"),
    ("kj", "J"),
    ("MPa", "Pa"),
    ("mmoL", "mol"),
    ("kg/L", "g/mL"),
    ("g/L", "g/mL"),
    ("km/h", "m/s"),
    ("kJ/mol", "J"),
    ("kJ/moL", "J/mol"),
    ("kg/m s", "g/ms"),
    ("mmol NaOH/L", "mol/L"),
    ("kg dm-3", "g cm-3"),
    ("mmol HCl", "mol NaOH"),
    ("mmol H2O", "mol H2"),
    ("mg/cm33", "g/cm3"),
    ("mmol.L-1", "mol"),
    ("mmol (aq)", "mol"),
    ("mmolNaOH", "mol"),
    ("ms-1", "s-1"),
    ("mm ^2", "m ^2"),
    ("mm**2", "m**2"),
    ("mm^2 Fe", "m^2"),
  )
  expect places_between(first, second) == 0 and places_between(second, first) == 0
}
