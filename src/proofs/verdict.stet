part of verdict

// An answer is right in value if it comes to the same as the result when both are rounded.
proof fn rounding_alike(
  answer: Number,
  rounded: Number,
  expected: Quantity,
  target: Number,
  ties: Ties,
) {
  require expected.precision.gives(rounded, answer, ties),
    expected.precision.gives(target, expected.value, ties)
  require rounded.has_value_of(target)
  claim is_right_in_value(answer, expected, target, ties)

  match expected.precision {
    :exact => {
      number.equal_through(answer, rounded, target)
      number.equal_through(answer, target, expected.value)
    }
    :figures(figures) => if answer.digits.value() != 0 {
      prove rounded.digits.value() != 0
      prove target.digits.value() != 0
      number.same_figures_same_place(rounded, target, figures)
    }
    :place(_) => {}
  }
}
