// A quarter of the claims are usually in by the start of this day, and 40% by its end.
const usual = Progress { day_start: whole / 4, day_end: whole / 100 * 40 }

fn projected(finished: Count, unfinished: Count) -> Int {
  Totals.of(Seen { finished, unfinished }, usual).projected
}

test "the unfinished day changes nothing until it has brought more than was expected" {
  expect projected(100, each(0, 1, 60)) == 400
  expect projected(100, 61) == 401 and projected(100, 1_000) == 1_340
  expect projected(0, 7) == 7
}

test "it's too early to project from less than 2%" {
  seen = Seen { finished: 10, unfinished: 5 }
  early = Totals.of(seen, Progress { day_start: each(0, whole / 50 - 1), day_end: whole / 10 })
  expect early == Totals { reported: 15, projected: 15, is_partial: true }

  ready = Totals.of(seen, Progress { day_start: whole / 50, day_end: whole / 10 })
  expect ready == Totals { reported: 15, projected: 500 }
  expect ready.plus(early) == Totals { reported: 30, projected: 515, is_partial: true }
}
