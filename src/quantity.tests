// A number is a measurement, unless it has the unit "exactly".
fn given(text: Str) -> Quantity {
  found = written.read(text, :not_significant)
  if found.unit == "exactly" {
    Quantity.exact(found.number)
  } else {
    Quantity.measured(found.number)
  }
}

fn combined(operation: Operation, left: Quantity, right: Quantity) -> Quantity {
  combine(operation, left, right, :up)
}

fn reported(left: Str, operation: Operation, right: Str) -> Text {
  "{combined(operation, given(left), given(right)).rounded(:up)}"
}

test "a sum stops at the coarsest place" {
  expect reported("12.11", :add, "18.0") == "30.1"
  expect reported("1200", :add, "34.5") == "1.2e3"
  expect reported("25.34", :subtract, "25.1") == "0.2"
  expect reported("9.96", :add, "0.0") == "10.0"
  expect reported("1.02", :subtract, "1.0") == "0.0"
}

test "a product has the fewest figures" {
  expect reported("4.56", :multiply, "1.4") == "6.4"
  expect reported("5.00", :divide, "2.000") == "2.50"
  expect reported("3.333", :multiply, "3.00") == "10.0"
}

test "a power has the figures of its base" {
  expect reported("2.50", :power, "3 exactly") == "15.6"
  expect reported("16.0", :power, "0.5 exactly") == "4.00"
  expect reported("2.50", :power, "2") fails :measured_exponent
}

test "an exact count limits nothing" {
  expect reported("2.507", :multiply, "3 exactly") == "7.521"
  expect reported("100 exactly", :subtract, "0.125") == "99.875"
  expect combined(:divide, given("1 exactly"), given("8 exactly")).precision == :exact
  expect combined(:multiply, given("0 exactly"), given("8.1")).precision == :exact
}

test "figures lost in a difference stay lost, while its value stays unrounded" {
  difference = combined(:subtract, given("25.34"), given("25.1"))
  expect "{combined(:multiply, difference, given("3.000")).rounded(:up)}" == "0.7"
}

test "a measured zero is known to a place" {
  expect reported("0.0", :multiply, "53") == "0"
  expect reported("0.0", :multiply, "0.53") == "0.00"
  expect reported("0.0", :power, "2 exactly") == "0.00"

  nearly_zero = combined(:subtract, given("1.02"), given("1.0"))
  expect combined(:divide, given(each("1.0", "0 exactly")), nearly_zero) fails :division_by_zero
  expect combined(:power, nearly_zero, given("-1 exactly")) fails :division_by_zero
}

test "figures beyond what the calculator can vouch for are refused" {
  expect reported("1 exactly", :add, "1e-60") fails :too_precise
}

test "an unrounded value shows that it goes on" {
  expect combined(:divide, given("2.0"), given("3.0")).unrounded(:up) == "0.66666..."
  expect combined(:divide, given("2.0"), given("3.0e9")).unrounded(:up) == "6.6666...e-10"
  expect combined(:multiply, given("2.50"), given("480")).unrounded(:up) == "1200"
  expect given("1200 exactly").reported(:up) == "1200"
}

test "a large unrounded value isn't padded with zeros that it doesn't have" {
  expect combined(:divide, given("3.7e6"), given("3.0")).unrounded(:up) == "1.2333...e6"
  expect combined(:divide, given("3.7e4"), given("3.0")).unrounded(:up) == "12333..."
}

type Few = Figures where it <= 6

test "every digit that's shown of an unrounded value is the value's own" (
  digits: Int,
  place: i8,
  figures: Few,
) {
  value = Number(digits, Int(place) % 16)
  text = Quantity { value, precision: :figures(figures) }.unrounded(:up)
  shown = written.read(text.replace("...", ""), :significant).number
  if text.contains("...") {
    expect value.truncated_to(shown.figures()) == shown and not value.equals(shown)
  } else {
    expect value.equals(shown)
  }
}

fn wrong(digits: Int, may_be_long: Bool) -> Quantity {
  value = Number(digits, -1)
  doubt = Doubt { span: Span.behind(value), literal_value: value, may_be_long }
  Quantity { ..Quantity.exact(value), doubt }
}

test "a quantity that takes in another keeps its literal value, and may be long if either may" (
  is_long: [Bool; 2],
) {
  var first = wrong(35, is_long[0])
  first.take_in(wrong(41, is_long[1]))
  expect first.span() == Span { low: Number(345, -2), high: Number(415, -2) }
  expect first.taken_literally()?.value == Number(35, -1)
  expect first.may_be_long() == (is_long[0] or is_long[1])
}
