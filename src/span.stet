// A range of values, with both its ends.
import ./calculator { Operation }
import ./number { Number }

pub data Span { low: Number, high: Number }

pub fn Span.only(value: Number) -> Span { Span { low: value, high: value } }

// Everything that rounds to `written`.
pub fn Span.behind(written: Number) -> Span {
  half_unit = Number(5, written.place - 1)
  Span { low: written.minus(half_unit), high: written.plus(half_unit) }
}

pub fn Span.closest_to(self, value: Number) -> Number {
  if value.is_below(@low) { @low } else if @high.is_below(value) { @high } else { value }
}

// The part that's in `other` too, or the closest end if there's none.
pub fn Span.narrowed_to(self, other: Span) -> Span {
  Span { low: @closest_to(other.low), high: @closest_to(other.high) }
}

pub fn Span.including(take self, value: Number) -> Span {
  if value.is_below(@low) { @low = value }
  if @high.is_below(value) { @high = value }
  self
}

pub fn Span.joined(take self, other: Span) -> Span { @including(other.low).including(other.high) }

pub fn Span.negated(self) -> Span { Span { low: @high.negated(), high: @low.negated() } }

// Nine values, evenly spread from one end to the other.
pub fn Span.samples(self) -> List<Number> {
  eighth = @high.minus(@low).times(Number(125, -3))
  List.filled_by(9, n => @low.plus(eighth.times(Number(n))))
}

// Every operation is at its least and greatest at the ends of a span, or else at zero.
fn Span.extremes(self) -> List<Number> {
  if @low == @high { return [@low] }
  if @low.is_negative() and not @high.is_negative() {
    [@low, Number(0), @high]
  } else {
    [@low, @high]
  }
}

// Returns none if the operation has no result for some of the values, as when a divisor may be
// zero.
pub fn combine(operation: Operation, left: Span, right: Span) -> Span? {
  var reached: Span? = none
  for first in left.extremes() {
    for second in right.extremes() {
      value = calculator.apply(operation, first, second) catch _ { return none }
      reached = if reached is some(so_far) { so_far.including(value) } else { Span.only(value) }
    }
  }

  reached
}
