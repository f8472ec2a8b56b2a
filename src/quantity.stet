// The rules of significant figures. A quantity keeps its unrounded value, and beside it how much
// of that value the measurements justify.
import ./calculator { Operation, Undefined }
import ./number { Number, Ties }
import ./span { Span }
import ./written { max_figures }

// How many figures a school calculator shows.
pub const display_figures = 10

pub type Figures = Int where it >= 1

// A product is limited to a count of figures, and a sum to a decimal place.
pub type Precision = exact | figures(Figures) | place(Int)

// What a student's calculator may hold. Someone who writes a wrong 3.51 may go on from 3.5149, and
// we have no way to work out those last digits.
pub data Doubt {
  span: Span,
  // If it's built on wrong values, this is what they give when they're taken just as they were
  // written. Later answers may have narrowed the span so that it's left out.
  literal_value: Number? = none,
  // it's built on a wrong fraction on an exact step, which may never end
  may_be_long: Bool = false,
}

pub data Quantity {
  value: Number,
  precision: Precision,
  doubt: Doubt? = none,  // what else the value may be, if it's built on a student's unseen digits
}

// A quantity that rests on no unseen digits.
pub type Certain = Quantity where it.doubt is none

pub fn Quantity.exact(take value: Number) -> Quantity { Quantity { value, precision: :exact } }

pub fn Quantity.measured(take value: Number) -> Quantity {
  Quantity { precision: :place(value.place), value }
}

// Whether `rounded` is `value`, rounded to this precision.
pub spec fn Precision.gives(self, rounded: Number, value: Number, ties: Ties) -> Bool {
  match self {
    :exact => rounded.has_value_of(value)
    :figures(figures) => rounded.is_rounded_from(value, ties)
      and if value.digits.value() == 0 {
        rounded.digits.value() == 0
      } else {
        number.has_digits(rounded.digits.value(), figures)
      }
    :place(place) => rounded.is_rounded_from(value, ties) and rounded.place == place
  }
}

// Whether a number is written to this precision, whatever its value.
pub spec fn Precision.is_kept_by(self, written: Number) -> Bool {
  match self {
    :exact => true
    :figures(figures) => number.has_digits(written.digits.value(), figures)
    :place(place) => written.place == place
  }
}

pub fn Precision.round(self, value: Number, ties: Ties) -> Number {
  claim @gives(result, value, ties)

  match self {
    :exact => value.trimmed()
    :figures(figures) => value.rounded_to(figures, ties)
    :place(place) => value.rounded_at(place, ties)
  }
}

// The value as it should be reported.
pub fn Quantity.rounded(self, ties: Ties) -> Number { @precision.round(@value, ties) }

// The place of the last significant digit, or none if the quantity is exact. This and `figures` go
// by the rounded value, so 9.96 known to tenths has the three figures of 10.0. The rule for ties
// can't move the place, since only a 9 carries, and both rules round a 9 up.
pub fn Quantity.last_place(self) -> Int? {
  claim (result is none) == (@precision == :exact)
  claim if result is some(place) and @rounded(:up) returns rounded { place == rounded.place }

  match @precision {
    :exact => none
    :figures(_) => @rounded(:up).place
    :place(place) => place
  }
}

// How many significant figures there are, or none if the quantity is exact.
pub fn Quantity.figures(self, ties: Ties) -> Int? {
  claim (result is none) == (@precision == :exact)
  claim if result is some(count) and not @value.is_zero() and @rounded(ties) returns rounded {
    number.has_digits(rounded.digits.value(), count)
  }

  match @precision {
    :exact => none
    :figures(figures) => figures
    :place(_) => @rounded(ties).figures()
  }
}

fn sum_precision(left: Quantity, right: Quantity) -> Precision {
  match (left.last_place(), right.last_place()) {
    (some(first), some(second)) => :place(max(first, second))
    (some(only), none) | (none, some(only)) => :place(only)
    (none, none) => :exact
  }
}

// A quantity such as 0.0 has no figures to count, but could be as large as one in its last place.
fn Quantity.upper_size(self, ties: Ties) -> Number {
  if @figures(ties) == 0 and @last_place() is some(place) { Number(1, place) } else { @value }
}

// The precision of a product, a quotient or a power that has no figures to go by. It's known to
// the first place that it could reach, so 0.0 times 53 is 0, and 0.0 times 0.53 is 0.00.
fn figureless_precision(
  operation: Operation,
  left: Quantity,
  right: Quantity,
  ties: Ties,
) -> Precision {
  if operation == :power and right.value.is_negative() { fail Undefined.division_by_zero }
  :place(calculator.apply(operation, left.upper_size(ties), right.upper_size(ties)).first_place())
}

fn Quantity.is_exactly_zero(self) -> Bool { @precision == :exact and @value.is_zero() }

fn precision_of(operation: Operation, left: Quantity, right: Quantity, ties: Ties) -> Precision {
  if operation is :add | :subtract { return sum_precision(left, right) }
  if operation == :power and right.precision != :exact { fail Undefined.measured_exponent }
  right_figures = right.figures(ties)
  if operation == :divide and right_figures == 0 { fail Undefined.division_by_zero }
  if left.is_exactly_zero() or right.is_exactly_zero() { return :exact }

  // An exponent is exact, so by this rule a power has the figures of its base.
  match (left.figures(ties), right_figures) {
    (some(0), _) | (_, some(0)) => figureless_precision(operation, left, right, ties)
    (some(first), some(second)) => :figures(min(first, second))
    (some(only), none) | (none, some(only)) => :figures(only)
    (none, none) => :exact
  }
}

// All that the value may be.
pub fn Quantity.span(self) -> Span { @doubt?.span else Span.only(@value) }

pub fn Quantity.may_be_long(self) -> Bool { @doubt is some(doubt) and doubt.may_be_long }

// The quantity with its literal value, unless it has none or the student's answers rule that out.
pub fn Quantity.taken_literally(self) -> Quantity? {
  doubt = try @doubt
  value = try doubt.literal_value
  if doubt.span.closest_to(value) == value { Quantity { ..self, value } } else { none }
}

// Widens the doubt, so that this quantity can stand for `other` too. It may then be long if either
// may. But a comment can only quote one literal value, so it keeps its own, as it does its value.
pub fn Quantity.take_in(edit self, other: Quantity) {
  var doubt = @doubt.take() else Doubt { span: Span.only(@value) }
  doubt.span = doubt.span.joined(other.span())
  doubt.may_be_long = doubt.may_be_long or other.may_be_long()
  @doubt = doubt
}

// The quantity as it would be if it were known to have this value.
pub fn Quantity.pinned_at(self, take value: Number) -> Quantity {
  Quantity { value, precision: @precision }
}

// Whether `combined` has the place or the figures of `measured`, as the operation calls for.
pub spec fn keeps_precision(
  operation: Operation,
  combined: Quantity,
  measured: Quantity,
  exact: Quantity,
  ties: Ties,
) -> Bool {
  if operation is :add | :subtract { return combined.last_place() == measured.last_place() }
  if exact.value.is_zero() { return combined.precision == :exact }
  measured.figures(ties) == 0 or combined.figures(ties) == measured.figures(ties)
}

// `value` is what the operation gives for the two values.
fn combined_literally(
  operation: Operation,
  left: Quantity,
  right: Quantity,
  value: Number,
) -> Number? {
  if left.doubt?.literal_value is none and right.doubt?.literal_value is none { return none }
  first = left.doubt?.literal_value else left.value
  second = right.doubt?.literal_value else right.value
  if first == left.value and second == right.value { return value }
  calculator.apply(operation, first, second) catch _ { return none }
}

fn combined_doubt(operation: Operation, left: Quantity, right: Quantity, value: Number) -> Doubt? {
  Doubt {
    span: try span.combine(operation, left.span(), right.span()),
    literal_value: combined_literally(operation, left, right, value),
    may_be_long: left.may_be_long() or right.may_be_long(),
  }
}

pub fn combine(operation: Operation, left: Quantity, right: Quantity, ties: Ties) -> Quantity {
  // Exact values never limit precision: beside one, a measurement keeps its place or its figures.
  claim if succeeds and left.precision == :exact and right.precision == :exact {
    result.precision == :exact
  }

  claim if succeeds and right.precision == :exact {
    keeps_precision(operation, result, left, right, ties)
  }

  claim if succeeds and left.precision == :exact {
    keeps_precision(operation, result, right, left, ties)
  }

  // Of two measurements, a sum has the coarser place, and a product has the fewer figures.
  claim if succeeds
      and operation is :add | :subtract
      and left.last_place() is some(first)
      and right.last_place() is some(second) {
    result.precision is :place(place) and place == max(first, second)
  }

  claim if succeeds
      and operation is :multiply | :divide
      and left.figures(ties) is some(first)
      and right.figures(ties) is some(second)
      and first > 0
      and second > 0 {
    result.precision is :figures(figures) and figures == min(first, second)
  }

  // Nothing can be divided by a value that rounds to zero.
  claim if operation == :divide and right.figures(ties) == 0 { fails }

  precision = precision_of(operation, left, right, ties)
  value = calculator.apply(operation, left.value, right.value)
  is_known = left.doubt is none and right.doubt is none
  doubt = if is_known { none } else { combined_doubt(operation, left, right, value) }
  combined = Quantity { value, precision, doubt }
  if combined.figures(ties) is some(figures) and figures > max_figures {
    fail Undefined.too_precise
  }

  combined
}

fn Doubt.negated(self) -> Doubt {
  Doubt {
    ..self,
    span: @span.negated(),
    literal_value: @literal_value.map(value => value.negated()),
  }
}

pub fn Doubt.narrowed_to(take self, other: Span) -> Doubt {
  Doubt { ..self, span: @span.narrowed_to(other) }
}

pub fn Quantity.negated(self) -> Quantity {
  Quantity { ..self, value: @value.negated(), doubt: @doubt.map(doubt => doubt.negated()) }
}

// The values that a student may have had when they wrote `answer`. Digits past the significant
// ones may only be padding, as in 8890 for 8886, so they rule nothing out.
fn Precision.span_behind(self, answer: Number, ties: Ties) -> Span {
  by_all_digits = Span.behind(answer)
  if self == :exact { return by_all_digits }
  by_all_digits.joined(Span.behind(@round(answer, ties)))
}

// Settles any doubt about the value in favor of the student's answer.
pub fn Quantity.closest_to(self, answer: Number, ties: Ties) -> Quantity {
  doubt = @doubt else return self
  Quantity {
    ..self,
    value: doubt.span.closest_to(answer),
    doubt: doubt.narrowed_to(@precision.span_behind(answer, ties)),
  }
}

// Whether it's exact, and short enough for a calculator's display.
pub fn Quantity.is_written_in_full(self) -> Bool {
  @precision == :exact and @value.trimmed().figures() <= display_figures
}

// The value as the answer key gives it. An exact one is cut down to fit a calculator's display.
pub fn Quantity.reported(self, ties: Ties) -> Text {
  rounded = @rounded(ties)
  if @precision != :exact { return "{rounded}" }
  if @is_written_in_full() { return rounded.plain_text() }
  "{rounded.rounded_to(display_figures, ties)}"
}

// The value to three figures more than are significant, followed by dots if it goes on.
pub fn Quantity.unrounded(self, ties: Ties) -> Text {
  shown = if @figures(ties) is some(figures) { figures + 3 } else { display_figures }
  value = @value.trimmed()
  if value.figures() <= shown { return value.plain_text() }

  // Zeros that only hold places would look like more of its digits.
  cut = value.truncated_to(shown)
  (digits, exponent) = (if cut.place > 0 { cut.scientific() } else { cut.plain_text() }).cut('e')
  if exponent is some(power) { "{digits}...e{power}" } else { "{digits}..." }
}
