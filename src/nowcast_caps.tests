import random
import ./fixtures { cohort, monday, never_closed, storm, weekends }
import ./past { Cohort }
import ./plain_model
import ./policies { Cap }

test "a cap that's below the reported claims leaves them all, with none to come" {
  live = [cohort("north", monday, [20, 80, 5])]
  nowcast = nowcast_of(live, monday + 2, usual(), weekends(), capping("north", each(1, 104, 105)))
  line = nowcast.line(none, monday, 0, 5)
  expect counts(line) == [20, 80, 5, 0, 0] and line.rest() == 0
  expect nowcast.totals(none).projected == 105 and nowcast.totals("north").projected == 105
}

test "rows that tie share the last claim under a cap, whatever the order of the file" {
  storms = [storm("Ada", monday - 70, [500, 0, 0, 0, 0, 500])]
  live =
    [0, 1, 2].map(at => cohort("north", monday + at, [10])) + [cohort("south", monday + 3, [1])]
  in_order = if each(false, true) { live } else { live.reversed() }
  nowcast = nowcast_of(in_order, monday + 3, storms, never_closed(), capping("north", 31))
  expect [0, 1, 2].map(at => nowcast.line("north", monday + at, 0, 0).totals.projected)
    == [10, 11, 10]
}

test "caps lower the figures as the plain model says, and change nothing else" (seed: u64) {
  var rng = random.new(seed)
  calendar = random_calendar(edit rng)
  storms = List.filled_by(2, _ => {
    Storm.new("Past", [random_cohort(edit rng, places[rng.below(2)], monday - 70, calendar)])
  })

  var live = List<Cohort>()
  for place in places {
    for at in 0..4 {
      live.push(random_cohort(edit rng, place, monday + 2 * at, calendar))
    }
  }

  today = monday + rng.below(21)
  before = nowcast_of(live, today, storms, calendar)
  var policies = Policies {}
  for place in places {
    totals = before.totals(place)
    choices = [
      0,
      rng.below(totals.reported + 1),
      totals.reported + rng.below(totals.to_come() + 1),
      totals.projected - 1 + rng.below(3),
    ]
    if Cap.of(choices[rng.below(4)]) is some(cap) { policies.caps[place] = cap }
  }

  after = nowcast_of(live, today, storms, calendar, policies)
  expect after.stalls == before.stalls
  for place in places {
    expect_capped(after.totals(place), before.totals(place), policies.caps.get(place))
    expect after.is_capped(place) == (after.totals(place) != before.totals(place))
    expect_shrunk_rows(after, before, place)
  }

  expect after.totals(none).projected
    == projection.round(places.sum(place => after.unrounded(place).projected))
  expect after.totals(none).has_plus == before.totals(none).has_plus
  expect after.is_capped(none) == (after.totals(none) != before.totals(none))

  for own in storms.map(each => OwnPattern.learn(each, calendar)) {
    (alone, full) = (after.alone(own), before.alone(own))
    for place in places {
      expect_capped(alone.totals(place), full.totals(place), policies.caps.get(place))
    }

    // Each of the four figures is rounded by half a claim at most.
    sum = places.sum(place => alone.totals(place).projected)
    expect (alone.totals(none).projected - sum).abs() < 2
    expect alone.is_capped(none) == (alone.totals(none) != full.totals(none))
    expect alone.totals(none).has_plus == full.totals(none).has_plus
  }
}

fn expect_capped(after: Totals, before: Totals, cap: Int?) {
  expect F64(after.projected) == plain_model.capped(F64(before.projected), before.reported, cap)
  expect after.reported == before.reported and after.has_plus == before.has_plus
}

fn expect_shrunk_rows(after: Nowcast, before: Nowcast, region: Text) {
  (left, all) = (after.unrounded(region).to_come(), before.unrounded(region).to_come())
  var sum = 0
  for damaged in before.damage_dates(region) {
    (line, full) = (after.line(region, damaged, 0, 25), before.line(region, damaged, 0, 25))
    sum += line.totals.projected
    if left == all {
      expect line == full
      continue
    }

    proportion = F64(left) / F64(all)
    (row, full_row) = (after.figures[region].rows[damaged], before.figures[region].rows[damaged])
    expect row.projected <= full_row.projected
    expect is_within(
      1.0,
      line.totals.to_come(),
      F64(full_row.to_come()) / F64(one_claim) * proportion,
    )
    expect line.totals.reported == full.totals.reported
    expect line.totals.has_plus == full.totals.has_plus and line.rest() >= 0
    for at, cell in line.cells {
      was = full.cells[at]
      if cell.kind is :projected {
        expect (F64(cell.count) - F64(was.count) * proportion).abs() < 2.0
        expect 0 <= cell.count <= was.count + 1 and Cell { ..cell, count: was.count } == was
      } else {
        expect cell == was
      }
    }
  }

  expect sum == after.totals(region).projected
}
