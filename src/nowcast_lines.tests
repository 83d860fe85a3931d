import random
import ./calendar { Closure }
import ./fixtures { cohort, monday, storm, weekends }
import ./past { Cohort }
import ./plain_model { Model }

type Place = north | south

test "the cells add up to their row, and the rows and regions to the total" (
  live: List<(Place, Offset, Delays)>,
  past_delays: Delays,
  past_start: Offset,
  age: Offset,
  takes_no_claims: Bool,
  south_cap: u16?,
) {
  cohorts = live.map(((place, offset, delays)) => {
    cohort(place.name, monday + offset, delays.map(count => Int(count)))
  })

  storms = [storm("Ada", monday - past_start, past_delays.map(count => Int(count)) + [1])]
  closures: List<Closure> = [Closure { day: monday + 2, region: "south", takes_no_claims }]
  calendar = Calendar { ..weekends(), closures }
  policies = if south_cap is some(cap) { capping("south", Int(cap) + 1) } else { Policies {} }
  nowcast = nowcast_of(cohorts, monday + age, storms, calendar, policies)

  all = nowcast.totals(none)
  expect all.reported + nowcast.postdated == cohorts.sum(each => each.counts.values().sum())
  (north, south) = (nowcast.unrounded("north"), nowcast.unrounded("south"))
  expect all.projected == north.plus(south).rounded().projected
  expect nowcast.totals("north").projected == north.rounded().projected
  expect nowcast.totals("south").projected == south.rounded().projected

  lines = nowcast.damage_dates(none).map(damaged => nowcast.line(none, damaged, 0, 40))
  expect all.projected == lines.sum(line => line.totals.projected)
  for damaged in nowcast.damage_dates(none) {
    parts = nowcast.region_keys().map(key => nowcast.line(key, damaged, 0, 14))
    line = nowcast.line(none, damaged, 0, 14)
    expect line.totals.reported == parts.sum(part => part.totals.reported)
    for at, cell in line.cells {
      // Each of the three screens rounds a projected cell by less than a claim.
      difference = cell.count - parts.sum(part => part.cells[at].count)
      expect difference.abs() <= if cell.kind is :projected { 2 } else { 0 }
      kinds = parts.map(part => part.cells[at].kind)
      expect (cell.kind is :projected) == kinds.has(:projected)
      expect (cell.kind is :finished) == kinds.all(kind => kind is :finished)
      expect cell.kind is not :unknown or cell.count == 0
      expect cell.is_closed == parts.any(part => part.cells[at].is_closed)
    }
  }

  regions: List<Text?> = [none, "north", "south"]
  for region in regions {
    for damaged in nowcast.damage_dates(region) {
      line = nowcast.line(region, damaged, 0, 40)
      expect line.cells.all(cell => cell.count >= 0) and line.rest() >= 0

      // During a stall, one region's claims can share a cell with another's projection.
      if region is not none or nowcast.stalls.is_empty() {
        seen = line.cells.filter(cell => cell.kind is :finished | :unfinished)
        expect seen.sum(cell => cell.count) == line.totals.reported
      }
    }
  }
}

// One damage date's figures in the plain model, after any cap, with nothing rounded.
data PlainRow { region: Text, damaged: Day, projected: F64, cells: List<F64> }

const cells_compared = 8

// `own` is one region's claims.
fn plain_rows(model: Model, own: [Cohort], unfinished_day: Day, cap: Int?) -> List<PlainRow> {
  figures = own.map(live => model.projection(live, unfinished_day) else F64(claims_in(live)))
  reported = own.sum(live => claims_in(live))
  to_come = figures.sum() - F64(reported)
  left = plain_model.capped(figures.sum(), reported, cap) - F64(reported)
  proportion = if left < to_come { left / to_come } else { 1.0 }
  List.filled_by(own.size, at => {
    live = own[at]
    cells = List.filled_by(cells_compared, delay => {
      day = live.damaged + delay
      if day <= unfinished_day { return F64(live.counts.get(day) else 0) }
      model.expected_on(live, unfinished_day, day) * proportion
    })

    projected = F64(claims_in(live)) + (figures[at] - F64(claims_in(live))) * proportion
    PlainRow { region: live.region, damaged: live.damaged, projected, cells }
  })
}

// `rows` are those of every region on that screen.
fn expect_rounded_once(nowcast: Nowcast, region: Text?, rows: [PlainRow]) {
  projected = nowcast.totals(region).projected
  expect is_within(0.5, projected, rows.sum(row => row.projected))

  var sum = 0
  for damaged, parts in rows.group_by(row => row.damaged) {
    line = nowcast.line(region, damaged, 0, cells_compared)
    sum += line.totals.projected
    expect is_within(1.0, line.totals.projected, parts.sum(part => part.projected))
    expect is_within(2.0, line.rest(), parts.sum(part => part.projected - part.cells.sum()))
    expect line.rest() >= 0 and nowcast.line(region, damaged, 5, 2).cells == line.cells[5..7]
    for at, cell in line.cells {
      expect cell.count >= 0 and is_within(1.0, cell.count, parts.sum(part => part.cells[at]))
    }
  }

  expect sum == projected
}

test "however many regions and damage dates there are, no rounding adds up" (seed: u64) {
  var rng = random.new(seed)
  calendar = random_calendar(edit rng)
  storms = List.filled_by(2, _ => {
    storm("Past", monday - 70 + rng.below(7), List.filled_by(9, _ => rng.below(60)) + [1])
  })

  // Most regions are small, and some have stalled or have a cap near their claims.
  var live = Map<Text, List<Cohort>>(), policies = Policies {}
  last = rng.below(8)
  for at in 0..[1, 3, 30][rng.below(3)] {
    (key, most) = (places.get(at) else "r{at}", [2, 2, 3, 40][rng.below(4)])
    latest = if rng.below(4) == 0 { rng.below(last + 1) } else { last }
    own = List.filled_by(1 + rng.below(latest + 1), offset => {
      cohort(key, monday + offset, [1] + List.filled_by(latest - offset, _ => rng.below(most)))
    })

    cap = 1 + rng.below(3 * own.sum(each => claims_in(each)))
    if rng.below(3) == 0 { policies.caps[key] = cap }
    live[key] = own
  }

  nowcast = nowcast_of(live.values().join([]), monday + last, storms, calendar, policies)
  model = Model.new(storms.flat_map(each => each.cohorts), calendar)
  var all = List<PlainRow>()
  for key, own in live {
    rows = plain_rows(model, own, nowcast.unfinished_day_in(key), policies.caps.get(key))
    expect_rounded_once(nowcast, key, rows)
    all.extend(rows)
  }

  expect_rounded_once(nowcast, none, all)

  for each in storms {
    (alone, by_itself) =
      (nowcast.alone(OwnPattern.learn(each, calendar)), Model.new(each.cohorts, calendar))
    var sum = 0.0
    for key, own in live {
      figure =
        plain_alone(by_itself, model, own, nowcast.unfinished_day_in(key), policies.caps.get(key))
      expect is_within(0.5, alone.totals(key).projected, figure)
      sum += figure
    }

    expect is_within(0.5, alone.totals(none).projected, sum)
  }
}
