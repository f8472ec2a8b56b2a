fn number_in(text: Str, policy: ZeroPolicy = :not_significant) -> Number {
  read(text, policy).number
}

test "zeros after a point count, and zeros in front don't" {
  policy = each(ZeroPolicy.all)
  expect number_in("0.00250", policy) == Number(250, -5)
  expect number_in("1200.", policy) == Number(1200)
  expect number_in("1200.0", policy) == Number(12000, -1)
  expect number_in("007", policy) == Number(7)
  expect number_in("-.50", policy) == Number(-50, -2)
  expect number_in("0", policy) == Number(0)
  expect not read(each("1200.", "1.20e3", "1205", "0"), policy).has_ambiguous_zeros
}

test "the policy settles trailing zeros that have no point" {
  text = each("1200", "1,200", "+1200 g", "120e1")
  expect number_in(text, :not_significant) == Number(12, 2)
  expect number_in(text, :significant).equals(Number(1200))
  expect number_in(text, :significant).figures() == if text == "120e1" { 3 } else { 4 }
  expect read(text, each(ZeroPolicy.all)).has_ambiguous_zeros
}

test "a power of ten may be spelled in the usual ways" {
  text = each("2.50e-3", "2.50 E-3", "2.50x10^-3", "2.50 * 10^-3 m", "2.50 × 10⁻³", "2.50·10^−3")
  expect number_in(text) == Number(250, -5)
}

test "a unit may follow" {
  unit = each("g", "eV", "kg m^2", "°C", "%", "µm", "mol H2O")
  expect read("2.5 {unit}", :significant)
    == Written { number: Number(25, -1), has_ambiguous_zeros: false, unit }
}

test "what might be misread is refused" {
  text = each("", "?", ".", "2,5", "0,250", "1,2000", "1/2", "2.5.1", "2 500", "2.5e", "--2")
  expect read(text, :significant) fails :not_a_number
}

test "a broken power of ten or a second guess isn't taken for a unit" {
  text = each("2.5 x 103", "2.5x10", "2.5 g x 10^3", "2.5 or 2.6", "2.5e1.5", "10³")
  expect read(text, :significant) fails :not_a_number
}

test "numbers have limits" {
  expect number_in("9".repeat(50)).figures() == 50
  expect number_in("9".repeat(each(51, 6000))) fails :too_long
  expect number_in("9.9e999") == Number(99, 998)
  expect number_in(each("1e1000", "0.1e-999", "1e99999999999999999999")) fails :out_of_range
}

test "a printed number reads back the same under either policy" (
  digits: i32,
  place: i8,
  policy: ZeroPolicy,
) {
  expect number_in("{Number(digits, place)}", policy) == Number(digits, place)
}

test "any text is read or refused" (start: u8, rest: Text, policy: ZeroPolicy) {
  _ = read("{start}{rest}", policy) catch _ { return }
}

type Zeros = Size where it <= 6

// What the policy does with a numeral is proved. This adds finding the numeral in the text.
test "a whole number's zeros follow the policy, however it's dressed" (
  start: u16,
  zeros: Zeros,
  policy: ZeroPolicy,
) {
  digits = Int(start) * 10 + 7
  whole = digits * 10.pow(zeros)
  spelling = each("{whole}", whole.with_commas())
  unit = each("", " g", "kg m^2")
  counted = if policy == :significant { Number(whole) } else { Number(digits, zeros) }
  expect number_in("{spelling}{unit}", policy) == counted
  expect number_in("−{spelling} × 10³{unit}", policy) == counted.negated().shifted(3)
  expect number_in("{spelling}.{unit}", policy) == Number(whole)
}

test "more of the number isn't dropped as a unit, though no space comes before its digits" {
  text = each("2.5 g×10³", "2.5 g x10^3", "2.5EE3", "2.5exp3", "2 pi", "2π", "2.5 or -2.5")
  expect read(text, :significant) fails :not_a_number
}

const common_units: List<Text> = [
  "g", "eV", "°C", "%", "cm3", "m s-1", "J mol⁻¹ K⁻¹", "m3.s-1", "Å3", "m^(-2)", "MPa m^0.5",
  "Hz^(1/2)", "g/100 mL", "mol C12H22O11", "g Ca(OH)2", "mol SO4^2-", "g CuSO4·5H2O", "pints",
]

test "a number is read with any of these units" {
  expect number_in("2.50{each("", " ")}{each(common_units)}") == Number(250, -2)
}

test "a power of ten is either read or refused, wherever and however it's written" (power: i8) {
  unit = each(["", "g", "cm3", "m^2"])
  gap = each("", " ")
  marker = each("e", "E", "EE", "exp", "x10^", "X 10^", "×10^", "*10^", "·10^", "times 10^", "х10^")
  written = "{marker}{power}"
  text = each("2.5{gap}{written} {unit}", "2.5 {unit} {written}")
  found = number_in(text) catch _ { return }
  expect found == Number(25, power - 1)
}

test "a second number is never passed over" (digits: i16) {
  link = each(" ", " or ", "or", " to ", "=", "+", "*", "±", " (", ";", " ~")
  second = each("{Number(digits, -1)}", "{digits}", ".{Int(digits).abs()}")
  expect read("2.5 {each("g ", "cm3 ")}{link}{second}", :significant) fails :not_a_number
}
