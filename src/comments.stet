// Puts an outcome into words for the student.
import ./advice
import ./marking { MarkedAnswer }
import ./marks { Judgement }
import ./number { Number }
import ./problem { Problem }
import ./quantity { Precision, Quantity }
import ./verdict { FigureFault, Slip }
import ./working { Substitution }
import ./written { Written }

fn justified(precision: Precision) -> Text {
  match precision {
    :exact => "the result is exact"
    :figures(figures) =>
      "the result has {figures.with_noun("significant figure", "significant figures")}"
    :place(place) => "the result is known to the nearest {Number(1, place).plain_text()}"
  }
}

fn on_slip(slip: Slip, judgement: Judgement, problem: Problem) -> Text {
  expected = judgement.expected.reported(problem.ties)
  match slip {
    :sign => "Wrong sign: expected {expected}."
    :power_of_ten(places) => {
      factor = Number(1, places.abs()).plain_text()
      "Wrong value: {factor} times too {if places > 0 { "large" } else { "small" }}, expected {expected}."
    }
    :last_digit =>
      "Wrong last digit: {judgement.expected.unrounded(problem.ties)} rounds to {expected}."
    :other => "Wrong value: expected {expected}."
  }
}

table title_of(fault: FigureFault) -> Str {
  :false_precision => "False precision"
  :lost_zeros      => "Lost zeros"
  :too_few_figures => "Too few figures"
}

fn on_fault(fault: FigureFault, judgement: Judgement, problem: Problem) -> Text {
  reason = "{title_of(fault)}: {justified(judgement.expected.precision)}"
  if not advice.is_given(judgement) { return "{reason}." }
  "{reason}, so write {judgement.expected.reported(problem.ties)}."
}

fn on_policy(problem: Problem) -> Text {
  ruling = match problem.zeros {
    :significant => "are"
    :not_significant => "aren't"
  }

  "Trailing zeros with no decimal point {ruling} significant here."
}

fn on_early_rounding(
  step: Str,
  judgement: Judgement,
  unrounded: Quantity,
  problem: Problem,
) -> Text {
  used = judgement.early
    .map(rounding => "{problem.spelling_in(step, rounding.name)} = {rounding.value}")
    .join(" and ")
  (reached, right) = (judgement.expected.unrounded(problem.ties), unrounded.unrounded(problem.ties))
  "Rounded too soon: {right} became {reached} by using {used}."
}

fn on_carrying(step: Str, carried: [Substitution], problem: Problem) -> Text {
  names = Set.of(carried.map(substitution => substitution.name)).keys()
  "Judged from your own {names.map(name => problem.spelling_in(step, name)).join(", ")}."
}

fn on_judgement(step: Str, judgement: Judgement, unrounded: Quantity, problem: Problem) -> Text {
  var sentences = List<Text>()
  if judgement.verdict.slip is some(slip) { sentences.push(on_slip(slip, judgement, problem)) }
  if not judgement.early.is_empty() {
    sentences.push(on_early_rounding(step, judgement, unrounded, problem))
  }

  if judgement.verdict.fault is some(fault) {
    sentences.push(on_fault(fault, judgement, problem))
    if judgement.answer.has_ambiguous_zeros and judgement.expected.precision != :exact {
      sentences.push(on_policy(problem))
    }
  }

  if not judgement.carried.is_empty() {
    sentences.push(on_carrying(step, judgement.carried, problem))
  }

  sentences.join(" ")
}

fn on_reading(reading: Written, place: Int, fault: FigureFault, problem: Problem) -> Text {
  nearest = Number(1, place).plain_text()
  reason = "{title_of(fault)}: the instrument reads to the nearest {nearest}."
  if reading.has_ambiguous_zeros { "{reason} {on_policy(problem)}" } else { reason }
}

// This is empty if there's nothing to say.
pub fn comment(marked: MarkedAnswer, problem: Problem) -> Text {
  match marked.outcome {
    :blank => "No answer."
    :unreadable(reason) => "Check by hand: this {reason}."
    :unworkable | :excused_blank =>
      "Check by hand: your earlier results leave this step with no answer."
    :lacking(names) => "Check by hand: this needs your {names.join(", ")}."
    :impossible => "Check by hand: your own values leave this step with no answer."
    :judged(judgement, unrounded) => on_judgement(marked.name, judgement, unrounded, problem)
    :recorded(_, _, none) => ""
    :recorded(reading, place, some(fault)) => on_reading(reading, place, fault, problem)
  }
}

// The comment in a report, which begins with what a converted number was read as.
pub fn on_answer(marked: MarkedAnswer, problem: Problem) -> Text {
  rest = comment(marked, problem)
  :number(found) = marked.answer.entry else return rest
  if found.shift == 0 { return rest }
  read_as = "Read as {found.number} {found.unit}."
  if rest.is_empty() { read_as } else { "{read_as} {rest}" }
}
