import ./quantity { Figures, Precision }
import ./written

fn number_in(text: Str) -> Number { written.read(text, :not_significant).number }

fn verdict_on(answer: Str, value: Str, precision: Precision) -> Verdict {
  judge(number_in(answer), Quantity { value: number_in(value), precision }, :up)
}

test "the right value with the right figures has no fault" {
  expect verdict_on(each("4.6", "46e-1"), "4.6237", :figures(2)) == Verdict {}
  expect verdict_on("10.0", "9.996", :figures(3)) == Verdict {}
  expect verdict_on("0.0", "0.02", :place(-1)) == Verdict {}
  expect verdict_on("0", "20", :place(2)) == Verdict {}
}

test "extra digits are false precision, even if they're off" {
  expect verdict_on(each("4.62", "4.6237", "4.623", "4.60"), "4.6237", :figures(2))
    == Verdict { fault: :false_precision }
  expect verdict_on("4.65", "4.649", :figures(2)) == Verdict { fault: :false_precision }
}

test "lost zeros are told from rounding too far" {
  expect verdict_on("2.5", "2.503", :figures(3)) == Verdict { fault: :lost_zeros }
  expect verdict_on("1200", "1203", :figures(3)) == Verdict { fault: :lost_zeros }
  expect verdict_on("0", "0.02", :place(-1)) == Verdict { fault: :lost_zeros }
  expect verdict_on("2.5", "2.513", :figures(3)) == Verdict { fault: :too_few_figures }
  expect verdict_on("10.0", "9.96", :figures(3)) == Verdict { fault: :too_few_figures }
}

test "a bare 0 is let off just the same in a reading and in a step's answer" {
  cell = "{each("0", "0.0", "0e1", "0e3")} {each("g", "mg", "kg")}"
  zero = written.read(cell, :significant).in_unit("g")
  place = each(-4..=4)
  in_step = judge_written(zero, Quantity { value: Number(0), precision: :place(place) }, :up)
  expect (in_step == Verdict {}) == (fault_in_reading(zero, place) is none)
}

test "rounding a value away altogether makes it wrong" {
  expect verdict_on("0", "0.0462", :figures(2)).slip == :other
  expect verdict_on("1", "0.62", :figures(2)).slip == :other
}

test "a wrong value can still have the right figures" {
  expect verdict_on("71", "4.6237", :figures(2)) == Verdict { slip: :other }
  expect verdict_on("57.6", "4.6237", :place(-1)) == Verdict { slip: :other }
  expect verdict_on("9.98", "10.02", :figures(3)) == Verdict { slip: :other }
  expect verdict_on("7.13", "4.6237", :figures(2))
    == Verdict { slip: :other, fault: :false_precision }
  expect verdict_on("57", "4.6237", :place(-1)) == Verdict { slip: :other, fault: :too_few_figures }
}

test "common slips are named, and cost nothing in figures" {
  expect verdict_on("-4.6", "4.6237", :figures(2)) == Verdict { slip: :sign }
  expect verdict_on("0.0125", "12.53", :place(-1)) == Verdict { slip: :power_of_ten(-3) }
  expect verdict_on("4.6", "4.67", :figures(2)) == Verdict { slip: :last_digit }
}

test "an exact result is written in full, unless it's too long for a calculator" {
  expect verdict_on(each("144", "144.00"), "144", :exact) == Verdict {}
  expect verdict_on("1200", "1200.", :exact) == Verdict {}
  expect verdict_on("140", "144", :exact) == Verdict { fault: :too_few_figures }
  expect verdict_on("145", "144", :exact) == Verdict { slip: :other }
  expect verdict_on(each("0.667", "0.66667"), "0.666666666667", :exact) == Verdict {}
  expect verdict_on("0.7", "0.666666666667", :exact) == Verdict { fault: :too_few_figures }
}

type Few = Figures where it <= 4

test "of all answers nearby, only the rounded result has no fault" (
  digits: u16,
  figures: Few,
  ties: Ties,
) {
  expected = Quantity { value: Number(Int(digits) + 1, -2), precision: :figures(figures) }
  target = expected.rounded(ties)
  for place in target.place - 2..=target.place + 2 {
    for offset in -2..=2 {
      answer = expected.value.rounded_at(place, ties).plus(Number(offset, place))
      expect (judge(answer, expected, ties) == Verdict {}) == (answer == target)
    }
  }
}

type Kind = exact | figures(Few) | place(i8)

// That the rounded result passes is proved. This adds printing it, and reading it again.
test "the answer that the key prints passes under either policy" (
  digits: Int,
  place: i8,
  kind: Kind,
  ties: Ties,
  policy: written.ZeroPolicy,
) {
  precision: Precision = match kind {
    :exact => :exact
    :figures(figures) => :figures(figures)
    :place(offset) => :place(Int(place) + Int(offset) % 25)
  }

  key = Quantity { value: Number(digits, place), precision }
  expect judge(written.read(key.reported(ties), policy).number, key, ties) == Verdict {}
}
