import ./projection { totals_of }

// Projected, or one storm's Alone, when 1,050 claims have been reported.
fn figure(projected: Int) -> Totals { totals_of(1_050, projected) }

test "the margin is rounded up, unless it's exact" {
  expect margin_for_chance(2_000, 1_000) == 90 and margin_for_chance(200, 100) == 29
  expect margin_for_chance(100, 50) == 20 and margin_for_chance(7, 7) == 0
  expect margin_for_chance(50_000_000_000_000, 1_000_000_000_000) == 98_994_950
}

test "the margin agrees with the formula in floats" (finished: u16, to_come: u16) {
  (f, p) = (F64(finished) + 1.0, F64(finished) + 1.0 + F64(to_come))
  margin = margin_for_chance(Int(finished) + 1 + to_come, Int(finished) + 1)
  expect F64(margin) == (2.0 * (p * (p - f) / f).sqrt()).ceil()
}

test "the range takes in Projected, even if every storm is on one side of it" {
  expect Range.around(figure(2_000), 1_000, [figure(3_000), figure(2_500)])
    == Range { low: 1_910, high: 3_090, has_plus: false }
  expect Range.around(figure(2_000), 1_000, [figure(1_100), figure(1_500)])
    == Range { low: 1_050, high: 2_090, has_plus: false }
}

test "the high end has a plus if any figure has, even the lowest" {
  (on_projected, on_lowest) = (each(false, true), each(false, true))
  alone = [figure(1_500).with_plus(on_lowest), figure(3_000)]
  expect Range.around(figure(2_000).with_plus(on_projected), 1_000, alone)?.has_plus
    == (on_projected or on_lowest)
}

expect Range.around(figure(2_000), 0, [figure(2_000)]) is none
