// Reads a number as a person wrote it, keeping just its significant digits. Measurements and
// students' answers both come through here, so one policy on trailing zeros covers them all.
import big
import scan
import unicode
import ./number { Number }
import ./units

// These keep a stray 1e999999999 from stalling the marking of a whole class.
pub const max_figures = 50
pub const max_place = 999

// Whether the zeros in a number such as 1200, which has no decimal point, are significant.
pub type ZeroPolicy = significant | not_significant

pub data Written {
  number: Number,             // its last digit is the last significant one
  has_ambiguous_zeros: Bool,  // the policy decided that
  unit: Text,
  shift: Int = 0,  // the power of ten that converted it to `unit`
}

// The number as it stands in the cell, if it was converted.
pub fn Written.unconverted(self) -> Number? {
  if @shift == 0 { none } else { @number.shifted(-@shift) }
}

pub type Unreadable = not_a_number | too_long | out_of_range

pub Unreadable is Shown {
  fn text(self) -> Text {
    match self {
      :not_a_number => "isn't a number"
      :too_long => "has more than {max_figures} figures"
      :out_of_range => "has a power of ten beyond {max_place} either way"
    }
  }
}

const digit_set = ascii_set("0123456789")
const digits_and_point = ascii_set("0123456789.")
const digits_and_commas = ascii_set("0123456789,")

// Counts the zeros at the end of `digits` that only hold places, and aren't significant.
fn placeholder_zeros(digits: [u8], has_point: Bool, policy: ZeroPolicy) -> Size {
  // No digit but a trailing zero is ever dropped, and only when the policy says so.
  claim result <= digits.size
    and every at in digits.size - result..digits.size { digits[at] == '0' }
  claim if has_point or policy == :significant { result == 0 }

  // When it does say so, they all are, unless the number is zero.
  claim if not has_point and policy == :not_significant and digits.any(digit => digit != '0') {
    result < digits.size and digits[digits.size - result - 1] != '0'
  }

  if has_point or policy == :significant { return 0 }
  last = digits.find_last_where(digit => digit != '0') else return 0
  digits.size - 1 - last
}

// Commas may only group thousands, so that a decimal comma, as in 2,5, isn't read as 25.
fn without_commas(whole: Str) -> Text {
  if whole.has(',') {
    groups = whole.split(',').list()
    is_grouped = 1 <= groups[0].size <= 3 and groups[1..].all(group => group.size == 3)
    if not is_grouped or whole.starts_with("0") { fail Unreadable.not_a_number }
  }

  whole.replace(",", "")
}

// Consumes a sign if there is one, and returns whether it's a minus.
fn read_sign(edit input: scan.Scanner) -> Bool { not input.eat("+") and input.eat("-") }

// Consumes a power of ten, as in e3 or x 10^3. Returns 0 if none comes next.
fn read_exponent(edit input: scan.Scanner) -> Int {
  var ahead = copy input
  if ahead.eat_token("x") or ahead.eat_token("X") or ahead.eat_token("*") {
    if not (ahead.eat_token("10") and ahead.eat_token("^")) { return 0 }
  } else if not (ahead.eat_token("e") or ahead.eat_token("E")) {
    return 0
  }

  _ = ahead.skip_to_token()
  is_negative = read_sign(edit ahead)
  digits = ahead.eat_while(digit_set)
  if digits.is_empty() { return 0 }

  input = ahead
  size = digits.to_int() else fail Unreadable.out_of_range
  if size > max_place { fail Unreadable.out_of_range }
  if is_negative { -size } else { size }
}

// Turns what a word processor writes, such as 2.5 × 10⁻³, into what a keyboard does.
fn keyboard_form(text: Str) -> Text {
  var plain = "", was_raised = false
  for character in text.chars {
    raised = "⁰¹²³⁴⁵⁶⁷⁸⁹⁺⁻".char_list().find(character)
    if raised is some(index) {
      if not was_raised { plain.push('^') }
      plain.push_char("0123456789+-".char_list()[index])
    } else {
      plain.push_char(match character {
        '−' | '–' => '-'
        '×' | '·' => '*'
        else => if character.is_space() { ' ' } else { character }
      })
    }

    was_raised = raised is not none
  }

  plain
}

// Before digits, these words make a power of ten or a second guess.
const linking_words: List<Text> = ["e", "ee", "exp", "x", "or", "to"]

fn last_letters(text: Str) -> Text {
  var letters = ""
  for character in text.chars {
    if unicode.is_letter(character) { letters.push_char(character) } else { letters.clear() }
  }

  letters
}

// Whether some digits are a part of a unit, as in m^0.5, cm3, s-1, g/100 mL or CuSO4*5H2O.
fn belongs_to_unit(before: Str, digits: Str, after: Str) -> Bool {
  if digits == "10" and after.starts_with("^") { return false }
  if not before.ends_with(" ") and after.starts_with("H2O") { return true }

  unsigned = before.trim_suffix("-")
  if unsigned.trim_suffix("(").ends_with("^") { return true }
  if digits.trim_suffix(".").has('.') { return false }
  if before.ends_with("/") or unsigned.ends_with(")") { return true }

  symbol = last_letters(unsigned)
  not symbol.is_empty() and not linking_words.has(symbol.lower_ascii())
}

fn has_stray_digits(unit: Str) -> Bool {
  var input = scan.new(unit)
  loop {
    before = input.eat_until_one_of(digit_set)
    if input.is_at_end() { return false }
    digits = input.eat_while(digits_and_point)
    if not belongs_to_unit(before, digits, input.rest) { return true }
  }
}

// Anything that could be more of the number, as in "1/2", "2 pi", "2.5 g x10^3" or "2.5 or 2.6",
// isn't a unit.
fn is_unit(text: Str) -> Bool {
  starts_well = match text.char_list() {
    [] => true
    ['e' | 'E' | 'x' | 'X'] | ['p', 'i'] | ['π', ..] => false
    ['e' | 'E' | 'x' | 'X', next, ..] | ['p', 'i', next, ..] => unicode.is_letter(next)
    [first, ..] => unicode.is_letter(first) or first is '°' | '%'
  }

  starts_well and not has_stray_digits(text)
}

// A number as it's spelled, before the policy says which of its digits count.
pub data Numeral {
  is_negative: Bool,
  digits: Text,
  has_point: Bool,
  place: Int,  // of the last digit
  unit: Text,
}

pub fn numeral_in(text: Str) -> Numeral {
  plain = keyboard_form(text)
  var input = scan.new(plain.trim())
  is_negative = read_sign(edit input)
  whole = without_commas(input.eat_while(digits_and_commas))
  has_point = input.eat(".")
  fraction = input.eat_while(digit_set)
  digits = whole + fraction
  if digits.is_empty() { fail Unreadable.not_a_number }

  place = read_exponent(edit input) - fraction.size
  unit = input.rest.trim()
  if not is_unit(unit) { fail Unreadable.not_a_number }
  Numeral { is_negative, digits, has_point, place, unit }
}

// Whether `found` has the value that's spelled, and stops at the last digit that's spelled. The one
// exception is for trailing zeros with no point, which are all dropped if they aren't significant.
pub spec fn follows_policy(found: Written, numeral: Numeral, policy: ZeroPolicy) -> Bool {
  size = value_of_digits(numeral.digits, 10)
  is_ambiguous = not numeral.has_point and size != 0 and size % 10 == 0
  found.number.units(numeral.place) == (if numeral.is_negative { -size } else { size })
    and found.has_ambiguous_zeros == is_ambiguous
    and if is_ambiguous and policy == :not_significant {
      found.number.place > numeral.place and found.number.digits.value() % 10 != 0
    } else {
      found.number.place == numeral.place
    }
}

// The value of some digits, in terms of those that come before its trailing zeros.
proof fn zeros_multiply(digits: [u8], zeros: Int) {
  require 0 <= zeros <= digits.size
  require every at in digits.size - zeros..digits.size { digits[at] == '0' }
  claim value_of_digits(digits, 10)
    == value_of_digits(digits[..digits.size - zeros], 10) * big.power(10, zeros)

  if zeros > 0 { zeros_multiply(digits[..digits.size - 1], zeros - 1) }
}

fn Numeral.under(self, policy: ZeroPolicy) -> Written {
  claim if succeeds { follows_policy(result, self, policy) }

  dropped = placeholder_zeros(@digits, @has_point, policy)
  kept = @digits[..@digits.size - dropped]
  size = big.Nat.parse_decimal(kept) else fail Unreadable.too_long
  proof zeros_multiply(@digits, dropped)
  prove if size.value() != 0 { @digits.bytes.any(digit => digit != '0') } by {
    if not @digits.bytes.any(digit => digit != '0') { zeros_multiply(@digits, @digits.size) }
  }

  number = Number {
    digits: big.Integer.from_sign_and_magnitude(@is_negative, size),
    place: @place + dropped,
  }

  if number.figures() > max_figures { fail Unreadable.too_long }
  if number.first_place().abs() > max_place { fail Unreadable.out_of_range }

  has_ambiguous_zeros = not @has_point and @digits.ends_with("0") and not number.is_zero()
  Written { number, has_ambiguous_zeros, unit: @unit }
}

// Reads a number and the unit after it, if there is one.
pub fn read(text: Str, policy: ZeroPolicy) -> Written {
  claim if succeeds { follows_policy(result, numeral_in(text), policy) }

  numeral_in(text).under(policy)
}

// Converts the number to `unit`, if its own differs from that only in a metric prefix.
pub fn Written.in_unit(take self, unit: Str) -> Written {
  // Converting only moves the point, so it never gains or loses a figure.
  claim if succeeds {
    result.number.digits == (old self).number.digits
      and result.has_ambiguous_zeros == (old self).has_ambiguous_zeros
  }

  // It moves it as the units call for, and only fails if that passes the limits on a number.
  spec places = if (old self).unit.is_empty() or (old self).unit == unit {
    0
  } else {
    units.places_between((old self).unit, keyboard_form(unit))
  }

  claim if places == 0 { succeeds and result == old self }
  claim if places != 0
      and (old self).number.shifted(places) returns moved
      and moved.first_place() returns first {
    fails == (first.abs() > 999)
  }

  claim if places != 0 and succeeds {
    result.number.place == (old self).number.place + places and result.shift == places
  }

  if @unit.is_empty() or @unit == unit { return self }
  shift = units.places_between(@unit, keyboard_form(unit))
  if shift == 0 { return self }

  number = @number.shifted(shift)
  if number.first_place().abs() > max_place { fail Unreadable.out_of_range }
  Written { ..self, number, unit, shift }
}

// The unit as it's spelled in the `text` that was read, which may have s² for s^2.
pub fn Written.unit_as_spelled(self, text: Str) -> Text {
  if @unit.is_empty() { return "" }
  for at, byte in text.bytes {
    if byte == @unit[0] and keyboard_form(text[at..]).trim() == @unit { return text[at..] }
  }

  panic("the text ends with its unit")
}
