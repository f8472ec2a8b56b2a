// Compares two units, to see whether they differ only in a metric prefix.
import unicode

table power_of(prefix: Str) -> Int? {
  "k"               => 3
  ""                => 0
  "c"               => -2
  "m"               => -3
  "µ" or "μ" or "u" => -6
  "n"               => -9
  else              => none
}

const bases: List<Text> = ["g", "L", "l", "m", "s", "mol", "J", "Pa"]

// A word of a unit, or a character between its words. Two spellings of a metric unit are equal.
type Piece = metric(power: Int, base: Text) | other(Text)

fn piece_for(word: Str) -> Piece {
  for base in bases {
    prefix = word.strip_suffix(base) else continue
    power = power_of(prefix) else continue
    return :metric(power, if base == "l" { "L" } else { base })
  }

  :other(word)
}

data Unit {
  pieces: List<Piece> = [],
  spaced_words: Set<Size> = Set(),  // the positions of the words that come after a space
}

fn unit_in(text: Str) -> Unit {
  var unit = Unit {}, word = "", is_after_space = false
  for character in "{text} ".chars {
    if unicode.is_letter(character) {
      if is_after_space { unit.spaced_words.add(unit.pieces.size) }
      word.push_char(character)
      continue
    }

    if not word.is_empty() { unit.pieces.push(piece_for(word)) }
    is_after_space = character == ' '
    if not is_after_space { unit.pieces.push(:other("{character}")) }
    word.clear()
  }

  unit
}

// Whether all that follows this many pieces is a full stop, or words such as a substance's name.
fn Unit.may_end_after(self, count: Size) -> Bool {
  count == @pieces.size or @pieces[count..] == [:other(".")] or @spaced_words.has(count)
}

fn starts_with_exponent(pieces: [Piece]) -> Bool {
  match pieces {
    [:other("^"), ..] | [:other("*"), :other("*"), ..] => true
    [:other("-" | "+"), :other(text), ..] | [:other(text), ..] => text[0].is_digit()
    else => false
  }
}

// The power of ten that takes a number from a student's unit to the teacher's. It's 0 if there's
// nothing to convert.
pub fn places_between(from: Str, to: Str) -> Int {
  (given, wanted) = (unit_in(from), unit_in(to).pieces)
  [:metric(given_power, given_base), ..] = given.pieces else return 0
  [:metric(wanted_power, wanted_base), ..] = wanted else return 0

  // An exponent, as in mm^3, would apply to the prefix too.
  if given_base != wanted_base or starts_with_exponent(wanted[1..]) { return 0 }
  if given.pieces[1..].first_items(wanted.size - 1) != wanted[1..] { return 0 }
  if given.may_end_after(wanted.size) { given_power - wanted_power } else { 0 }
}
