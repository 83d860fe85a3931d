// For other modules' tests, which can't build a Totals themselves.
pub fn totals_of(reported: Int, projected: Int) -> Totals { Totals { reported, projected } }

// A quarter of the claims are usually in by the start of this day, and 40% by its end.
const usual = Progress { day_start: whole / 4, day_end: whole / 100 * 40 }

fn projected(finished: Count, unfinished: Count) -> Int {
  Unrounded.of(Seen { finished, unfinished }, usual).rounded().projected
}

test "the unfinished day changes nothing until it has brought more than was expected" {
  expect projected(100, each(0, 1, 60)) == 400
  expect projected(100, 61) == 401 and projected(100, 1_000) == 1_340
  expect projected(0, 7) == 7
}

test "it's too early to project from less than 2%" {
  seen = Seen { finished: 10, unfinished: 5 }
  early = Unrounded.of(seen, Progress { day_start: each(0, whole / 50 - 1), day_end: whole / 10 })
  expect early.rounded() == Totals { reported: 15, projected: 15, has_plus: true }

  ready = Unrounded.of(seen, Progress { day_start: whole / 50, day_end: whole / 10 })
  expect ready.rounded() == Totals { reported: 15, projected: 500 }
  expect ready.plus(early).rounded() == Totals { reported: 30, projected: 515, has_plus: true }
}

test "an exact half goes up, even if it's made of thirds" {
  progress = Progress { day_start: whole * 3 / 4, day_end: whole }
  four_thirds = Unrounded.of(Seen { finished: 1, unfinished: 0 }, progress)
  seven_sixths = Unrounded.of(
    Seen { finished: 1, unfinished: 0 },
    Progress { day_start: whole * 6 / 7, day_end: whole },
  )
  expect four_thirds.plus(seven_sixths).rounded().projected == 3
}
