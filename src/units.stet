// Compares two units, to see whether they differ only in a metric prefix.
import unicode

table power_of(prefix: Str) -> Int? {
  "k"               => 3
  ""                => 0
  "c"               => -2
  "m"               => -3
  "µ" or "μ" or "u" => -6
  "n"               => -9
  else              => none
}

const bases: List<Text> = ["g", "L", "l", "m", "s", "mol", "J", "Pa"]

// A word of a unit, or a character between its words. Two spellings of a metric unit are equal.
type Piece = metric(power: Int, base: Text) | other(Text)

fn piece_for(word: Str) -> Piece {
  for base in bases {
    prefix = word.strip_suffix(base) else continue
    power = power_of(prefix) else continue
    return :metric(power, if base == "l" { "L" } else { base })
  }

  :other(word)
}

fn pieces_of(unit: Str) -> List<Piece> {
  var pieces = List<Piece>(), word = ""
  for character in "{unit} ".chars {
    if unicode.is_letter(character) {
      word.push_char(character)
      continue
    }

    if not word.is_empty() { pieces.push(piece_for(word)) }
    if character != ' ' { pieces.push(:other("{character}")) }
    word.clear()
  }

  pieces
}

// The power of ten that takes a number from one unit to the other. It's 0 if there's nothing to
// convert.
pub fn places_between(from: Str, to: Str) -> Int {
  (given, wanted) = (pieces_of(from), pieces_of(to))
  [:metric(given_power, given_base), ..] = given else return 0
  [:metric(wanted_power, wanted_base), ..] = wanted else return 0

  // An exponent, as in mm^3, would apply to the prefix too.
  if given.size > 1 and given[1] != :other("/") { return 0 }
  if given_base != wanted_base or given[1..] != wanted[1..] { return 0 }
  given_power - wanted_power
}
