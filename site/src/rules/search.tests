import ./helpers { Piece, Slip, attempt_at, output_of }

fn found_for(expected: Str, actual: Str) -> List<Allowances> {
  remedies(lines.read(expected, 2), lines.read(actual, 2))
}

expect found_for("a", "a") == [strict]
expect found_for("a", "b").is_empty()

expect found_for("x 1.5\ny", "y\nx  ١٫٥٠")
  == [Allowances([:spacing, :digit_forms, :rounding, :line_order])]

test "of two remedies of one size, the one that's already allowed is preferred" {
  found = found_for("a\nA", "A\na")
  expect found == [Allowances([:letter_case]), Allowances([:line_order])]
  allowed = found[each(0, 1)]
  expect fewest(found, allowed) == allowed
  expect fewest_to_add(found, allowed) == strict
}

test "the smallest addition needn't complete the smallest remedy" {
  found = [Allowances([:spacing, :rounding, :letter_case]), Allowances([:line_order, :digit_forms])]
  allowed = Allowances([:spacing, :rounding])
  expect fewest(found, allowed) == found[1]
  expect fewest_to_add(found, allowed) == Allowances([:letter_case])
}

test "no remedy has an allowance to spare" (
  chosen: List<Piece>,
  slips: List<Slip>,
  is_backward: Bool,
) {
  expected = lines.read(output_of(chosen), 2)
  actual = lines.read(attempt_at(chosen, slips, is_backward), 2)
  for remedy in remedies(expected, actual) {
    expect not remedy.list().any(spare => matches(expected, actual, remedy.minus(spare)))
  }
}
