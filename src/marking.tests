import ./comments
import ./model
import ./papers { marked, outcomes, problem_in, scores, with_unit }

// Whole papers, from the made-up students of model.tests.

// A mistake can happen to give an answer that honest work would give too. That answer is taken at
// face value, so the steps after it are no test of how a mistake is carried.
fn steps_up_to_unseen_mistake(work: model.Work, found: [Int]) -> Int {
  for index, mistake in work.mistakes {
    if mistake is not none and found[index] == 2 { return index + 1 }
  }

  found.size
}

test "the model's answer to a step gets full marks, whatever came before it" (seed: u64, from: u8) {
  work = model.made_up_work(seed, :both)
  first = Int(from) % work.key.size
  found = scores(work.problem, (work.answers[..first] + work.key[first..]).join(";"))
  expect found[first..].all(score => score == 2)
}

test "a careless student loses a mark for their first mistake, and none where they made none" (
  seed: u64,
) {
  work = model.made_up_work(seed, :careless)
  found = scores(work.problem, work.answers.join(";"))
  for index in 0..steps_up_to_unseen_mistake(work, found) {
    expect found[index] >= if work.mistakes[index] is none { 2 } else { 1 }
  }

  if work.mistakes.find_where(mistake => mistake is not none) is some(first) {
    expect found[first] == 1
  }
}

test "a student's first mistake is named for what it is" (seed: u64) {
  work = model.made_up_work(seed, :careless)
  first = work.mistakes.find_where(mistake => mistake is not none) else return
  :judged(judgement, _) = outcomes(work.problem, work.answers.join(";"))[first]
    else panic("the model's answers can be read and worked out")
  (slip, fault) = (judgement.verdict.slip, judgement.verdict.fault)
  match work.mistakes[first] else panic("it was just found") {
    :extra_figures => expect (slip, fault) == (none, :false_precision)
    :dropped_figure => expect slip is none and fault is some(:lost_zeros | :too_few_figures)
    :ignored_policy => expect slip is none and fault is some(:false_precision | :lost_zeros)

    // Now and then, some early rounding gives the same answer as a wrong value does.
    else => expect if slip is none { not judgement.early.is_empty() } else { fault is none }
  }
}

test "a student loses at most a mark for each mistake or early rounding" (
  seed: u64,
  student: model.Student,
) {
  work = model.made_up_work(seed, student)
  found = scores(work.problem, work.answers.join(";"))
  lost = found[..steps_up_to_unseen_mistake(work, found)].sum(score => 2 - score)
  expect lost <= work.mistakes.count(mistake => mistake is not none) + work.early_roundings
}

test "a hasty student isn't told that a value is wrong" (seed: u64) {
  work = model.made_up_work(seed, :hasty)
  for outcome in outcomes(work.problem, work.answers.join(";")) {
    expect outcome is :judged(judgement, _) and judgement.has_right_value()
  }
}

test "a student who rounds a part of a formula isn't told that a value is wrong" (seed: u64) {
  work = model.made_up_work(seed, :impatient)
  for outcome in outcomes(work.problem, work.answers.join(";")) {
    expect outcome is :judged(judgement, _) and judgement.has_right_value()
  }
}

test "a student who keeps one guard digit isn't told that a value is wrong" (seed: u64) {
  work = model.made_up_work(seed, :guarded, steps: 12)
  for outcome in outcomes(work.problem, work.answers.join(";")) {
    expect outcome is :judged(judgement, _) and judgement.has_right_value()
  }
}

test "one unwritten rounding is never called wrong or charged twice, even on a long paper" (
  seed: u64,
) {
  work = model.made_up_work(seed, each(model.Student.impatient, :old_fashioned), steps: 12)
  found = outcomes(work.problem, work.answers.join(";"))
  expect found.all(outcome => outcome is :judged(judgement, _) and judgement.has_right_value())
  expect found.sum(outcome => 2 - outcome.marks()) <= 1
}

// Answers under another prefix.

const prefixes: List<(Text, Int)> = [("k", 3), ("", 0), ("c", -2), ("m", -3), ("µ", -6), ("n", -9)]

test "a paper gets the same marks under any prefixes" (
  seed: u64,
  student: model.Student,
  teachers: u8,
  students: [u8; 6],
) {
  work = model.made_up_work(seed, student)
  (due, due_power) = prefixes[teachers % 6]
  cells = List.filled_by(6, at => {
    (prefix, power) = prefixes[students[at] % 6]
    (digits, exponent) = work.answers[at].cut('e')
    "{digits}e{(exponent?.to_int() else 0) + due_power - power} {prefix}g"
  })

  expect scores(with_unit(work.problem, "step", "[{due}g]"), cells.join(";"))
    == scores(work.problem, work.answers.join(";"))
}

test "a bare 0 passes for a zero that's known to the tens or coarser in the student's unit" {
  lines = "trailing zeros: significant\nmeasured a = 1.40\nstep x = a [g]\nstep y = x - 1.4 [g]"
  expect scores(lines, "1.40;{each("0 mg", "0e1 mg", "0 cg", "0.00000 kg")}") == [2, 2]
  expect scores(lines, "1.40;{each("0.0 mg", "0.000 g", "0 g", "0 kg")}") == [2, 1]

  // The zero may be the student's own result.
  expect scores(lines.replace("1.40", "2.40"), "1.40;0 mg") == [1, 2]
}

// The mark for a reading.

// The mark and the comment that a reading gets.
fn recorded(reading: Str, sample: Str, policy: Str = "not significant") -> (Int, Text) {
  task = problem_in("trailing zeros: {policy}\nreading a = {sample}\nstep x = 1")
  found = marked(task, reading, "1").readings[0]
  (found.outcome.marks(), comments.comment(found, task))
}

test "a reading gets its mark for stopping where the instrument does, whatever its value" {
  nearest = "the instrument reads to the nearest 0.01."
  expect recorded(each("0.00", "-9999.99 mL", "1.200e1"), "0.50") == (1, "")
  expect recorded(each("0", "0.5", "1.20e1"), "0.50") == (0, "Too few figures: {nearest}")
  expect recorded(each("0.000", "0.500"), "0.50") == (0, "False precision: {nearest}")
}

test "a bare 0 will do for a coarse instrument, and other zeros follow the policy" {
  nearest = "the instrument reads to the nearest 10."
  zeros = "Trailing zeros with no decimal point"
  expect recorded(each("0", "30", "1.0e2"), "120") == (1, "")
  expect recorded(each("0.0", "30.", "7"), "120") == (0, "False precision: {nearest}")
  expect recorded("100", "120")
    == (0, "Too few figures: {nearest} {zeros} aren't significant here.")
  expect recorded("30", "1.2e2", "significant")
    == (0, "False precision: {nearest} {zeros} are significant here.")
}
