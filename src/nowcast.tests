// The helpers at the top also serve the tests of the nowcast's parts.
import random
import time
import ./calendar { Closure, Weekend, parse_closures }
import ./fixtures { ada_delays, cohort, monday, never_closed, storm, weekends }
import ./past { Cohort }
import ./plain_model { Model, float_error }
import ./policies { Cap }

fn nowcast_of(
  live: [Cohort],
  today: Day,
  storms: [Storm],
  calendar: Calendar,
  policies: Policies = Policies {},
) -> Nowcast {
  var counts = Map<Report, Int>()
  for each in live {
    for day, count in each.counts {
      report = Report { region: each.region, damaged: each.damaged, reported: day }
      counts.get_or_insert(report, 0) += count
    }
  }

  Nowcast.of(counts, today, Pattern.learn(storms, calendar), calendar, policies)
}

fn usual() -> List<Storm> { [storm("Ada", monday - 70, ada_delays)] }

fn capping(region: Str, cap: Cap) -> Policies {
  Policies { caps: Map.of_pairs([(copy region, cap)]) }
}

// Closures that took no claims, from `first` to `last`. A blank region is every office.
fn no_claims_days(first: Day, last: Day, region: Str) -> List<Closure> {
  var text = "date,region,no_claims\n"
  for day in first..=last { text.add("{time.Date.from_day_number(day)},{region},yes\n") }
  parse_closures(text)
}

const places: List<Text> = ["north", "south", "west"]

// Up to five weeks of claims, which may be a handful or thousands, and fall off on closed days.
fn random_cohort(edit rng: random.Rng, region: Str, damaged: Day, calendar: Calendar) -> Cohort {
  most = [3, 12, 400][rng.below(3)]
  by_delay = List.filled_by(rng.below(35), delay => {
    is_closed = plain_model.is_closed(calendar, region, damaged + delay)
    rng.below(most) / if is_closed { 3 } else { 1 }
  })

  cohort(region, damaged, by_delay + [1])
}

// Up to four closures during the past storms, and four during the live one.
fn random_calendar(edit rng: random.Rng) -> Calendar {
  weekdays = Set.of([5, 6].first_items(rng.below(3)))
  closures = List.filled_by(rng.below(9), at => Closure {
    day: monday - 70 * (at % 2) + rng.below(14),
    region: places.get(rng.below(4)).map(name => copy name),
    takes_no_claims: rng.below(3) == 0,
  })

  Calendar { weekend: Weekend { weekdays }, closures }
}

type Offset = Int where 0 <= it <= 9
type Delays = List<u8> where it.size <= 12

fn counts(line: Line) -> List<Int> { line.cells.map(cell => cell.count) }

fn claims_in(live: Cohort) -> Int { live.counts.values().sum() }

// A region's rows added up, after its cap.
fn Nowcast.unrounded(self, key: Text) -> Unrounded {
  var sum = Unrounded.zero()
  if @figures.get(key) is some(figures) {
    for _, row in figures.rows { sum = sum.plus(row) }
  }

  sum
}

fn is_within(claims: F64, actual: Int, expected: F64) -> Bool {
  (F64(actual) - expected).abs() <= claims + float_error
}

fn plain_alone(alone: Model, estimate: Model, own: [Cohort], day: Day, cap: Int?) -> F64 {
  figure = own.sum(live => {
    alone.projection(live, day) else (estimate.projection(live, day) else F64(claims_in(live)))
  })

  plain_model.capped(figure, own.sum(live => claims_in(live)), cap)
}

test "the missing part of a row is filled in from past storms" {
  nowcast = nowcast_of([cohort("north", monday, [20, 80, 5])], monday + 2, usual(), weekends())
  line = nowcast.line(none, monday, 0, 5)
  expect counts(line) == [20, 80, 5, 40, 0] and line.rest() == 55
  expect line.cells.map(cell => cell.kind)
    == [:finished, :finished, :unfinished, :projected, :projected]
  expect (line.totals.reported, line.totals.projected) == (105, 200)
}

test "a file that has stalled doesn't have its last day finished by the clock" {
  today = monday + each(2, 3, 400)
  nowcast = nowcast_of([cohort("north", monday, [20, 80, 5])], today, usual(), weekends())
  expect nowcast.unfinished_day == monday + 2 and nowcast.totals(none).projected == 200
}

test "a report dated in the future isn't counted, and finishes no day" {
  live = [cohort("north", monday, [20, 80, 5, 0, 3])]
  nowcast = nowcast_of(live, monday + 2, usual(), weekends())
  expect nowcast.postdated == 3 and nowcast.unfinished_day == monday + 2
  expect (nowcast.totals(none).reported, nowcast.totals(none).projected) == (105, 200)
}

test "a damage date with no finished day is counted as reported, and marked" {
  live = [cohort("north", monday, [20, 5]), cohort("north", monday + 1, [9])]
  nowcast = nowcast_of(live, monday + 1, usual(), weekends())
  expect nowcast.totals(none).projected == 209 and nowcast.totals(none).has_plus
  expect nowcast.line(none, monday + 1, 0, 2).cells.map(cell => cell.kind)
    == [:unfinished, :unknown]
}

test "a silent weekend doesn't make the storm look small" {
  live = [cohort("north", monday + 4, [20, 0, 0, 1])]
  line = nowcast_of(live, monday + 7, usual(), weekends()).line(none, monday + 4, 0, 6)
  expect counts(line) == [20, 0, 0, 1, 60, 40] and line.totals.projected == 200
  expect line.cells.map(cell => cell.is_closed) == [false, true, true, false, false, false]

  // The same claims with the offices open are from a much smaller storm.
  expect nowcast_of(live, monday + 7, usual(), never_closed()).totals(none).projected == 25
}

test "the rush on reopening doesn't make the storm look large" {
  // Both storms bring 100 claims a day for a week, but a weekend's come on Monday.
  storms = [storm("Ada", monday - 67, [100, 100, 0, 0, 300, 100, 100])]
  live = [cohort("north", monday + 5, [0, 0, 300, 1])]
  expect nowcast_of(live, monday + 8, storms, weekends()).totals(none).projected == 700
}

test "a closure delays only its own region, and its projected claims too" {
  closures = [1, 3].map(delay => Closure { day: monday + delay, region: "south" })
  live = [cohort("north", monday, [20, 80, 1]), cohort("south", monday, [20, 0, 1])]
  nowcast = nowcast_of(live, monday + 2, usual(), Calendar { ..weekends(), closures })
  expect counts(nowcast.line("north", monday, 3, 5)) == [40, 0, 0, 0, 0]
  expect counts(nowcast.line("south", monday, 3, 5)) == [0, 60, 0, 0, 40]
  expect nowcast.totals(none).projected == 400
}

test "a region is projected from its own past delays, if it has enough" {
  // After one day, the north had 80% of its claims, the south 20%, and both together 50%.
  cohorts = [cohort("north", monday - 70, [160, 40]), cohort("south", monday - 70, [40, 160])]
  live = ["north", "south", "west"].map(region => cohort(region, monday, [80, 1]))
  nowcast = nowcast_of(live, monday + 1, [Storm.new("Ada", cohorts)], weekends())
  expect nowcast.region_keys().map(key => nowcast.totals(key).projected) == [100, 400, 160]
}

test "an empty file, and damage in a mistyped year, give plain answers" {
  expect nowcast_of([], monday, usual(), weekends()).totals(none) == Totals.zero()

  ancient = Cohort { region: "north", damaged: -700_000, counts: Map.of_pairs([(Int(monday), 1)]) }
  totals = nowcast_of([ancient], monday, usual(), weekends()).totals(none)
  expect totals.projected == 1 and not totals.has_plus
}

// With the offices always open, the method is the textbook one, worked out here in floats.
test "it agrees with a plain chain ladder" (live: Delays, past_delays: Delays, so_far: u8) {
  past_counts = past_delays.map(count => Int(count)) + [1]
  live_counts = live.map(count => Int(count)) + [Int(so_far) + 1]
  storms = [storm("Ada", monday, past_counts)]
  totals = nowcast_of([cohort("north", monday, live_counts)], monday + 20, storms, never_closed())
    .totals(none)

  in_before = past_counts.first_items(live.size).sum()
  in_on_the_day = past_counts.get(live.size) else 0
  expect totals.has_plus == (in_before * 50 < past_counts.sum())
  if totals.has_plus { return }

  finished = F64(live_counts[..live.size].sum())
  scale = finished / F64(in_before)
  excess = max(F64(so_far) + 1.0 - scale * F64(in_on_the_day), 0.0)
  expected = scale * F64(past_counts.sum()) + excess

  expect is_within(0.5, totals.projected, expected)
}

test "it agrees with the plain model, over regions, damage dates and closures" (seed: u64) {
  var rng = random.new(seed)
  calendar = random_calendar(edit rng)
  storms = List.filled_by(1 + rng.below(2), _ => {
    Storm.new("Past", List.filled_by(1 + rng.below(3), _ => {
      random_cohort(edit rng, places[rng.below(2)], monday - 70 + rng.below(7), calendar)
    }))
  })

  var live = List<Cohort>()
  for place in places {
    for damaged in [monday + rng.below(3), monday + 3 + rng.below(4)] {
      live.push(random_cohort(edit rng, place, damaged, calendar))
    }
  }

  today = monday + rng.below(21)
  nowcast = nowcast_of(live, today, storms, calendar)
  model = Model.new(storms.flat_map(each => each.cohorts), calendar)
  expect Pattern.learn(storms, calendar).pace == model.pace

  last = live.flat_map(each => each.counts.keys()).filter(day => day <= today).max() else today
  expect nowcast.unfinished_day == last
  known = live
    .map(each => Cohort { ..each, counts: each.counts.filter((day, _) => day <= today) })
    .filter(each => not each.counts.is_empty())
  for region, own in known.group_by(each => each.region) {
    latest = own.flat_map(each => each.counts.keys()).max() else today
    own_day = nowcast.unfinished_day_in(region)
    expect own_day == if model.has_stalled(own, latest, last) { latest } else { last }

    has_plus = plain_model.has_plus(calendar, region, last, own_day)
    lines = own.map(each => nowcast.line(region, each.damaged, 0, 25))
    for at, line in lines { expect_plain_line(line, own[at], own_day, has_plus, model) }
    expect nowcast.totals(region).has_plus == lines.any(line => line.totals.has_plus)
    expect nowcast.finished(region)
      == own.sum(each => each.counts.filter((day, _) => day < own_day).values().sum())
    expect nowcast.has_backlog(region) == has_plus
    expect nowcast.is_too_early(region)
      == lines.any(line => line.cells.any(cell => cell.kind is :unknown))

    for each in storms { expect_plain_alone(nowcast, each, own, has_plus, model) }
  }

  for each in storms {
    alone = nowcast.alone(OwnPattern.learn(each, calendar))
    (all, parts) = (alone.totals(none), places.map(place => alone.totals(place)))
    by_itself = Model.new(each.cohorts, calendar)
    figures = known.group_by(own => own.region).map((region, own) => {
      plain_alone(by_itself, model, own, nowcast.unfinished_day_in(region), none)
    })

    expect is_within(0.5, all.projected, figures.sum())
    expect all.reported == parts.sum(part => part.reported)
    expect all.has_plus == (parts.any(part => part.has_plus) or nowcast.has_backlog(none))
    expect alone.is_too_early(none) == places.any(place => alone.is_too_early(place))
  }

  expect nowcast.finished(none) == places.sum(place => nowcast.finished(place))
  expect nowcast.is_too_early(none) == places.any(place => nowcast.is_too_early(place))

  expect nowcast.totals(none).has_plus == places.any(place => {
    nowcast.totals(place).has_plus
      or plain_model.has_plus(calendar, place, last, nowcast.unfinished_day_in(place))
  })
}

// `own` is one region's claims.
fn expect_plain_alone(
  nowcast: Nowcast,
  past_storm: Storm,
  own: [Cohort],
  has_plus: Bool,
  estimate: Model,
) {
  (region, model) = (own[0].region, Model.new(past_storm.cohorts, estimate.calendar))
  day = nowcast.unfinished_day_in(region)
  is_too_early = own.any(live => model.projection(live, day) is none)

  alone = nowcast.alone(OwnPattern.learn(past_storm, estimate.calendar))
  totals = alone.totals(region)
  expect is_within(0.5, totals.projected, plain_alone(model, estimate, own, day, none))
  expect totals.reported == nowcast.totals(region).reported
  expect alone.is_too_early(region) == is_too_early
  expect totals.has_plus == (is_too_early or has_plus)
}

fn expect_plain_line(line: Line, live: Cohort, unfinished_day: Int, has_plus: Bool, model: Model) {
  age = unfinished_day - live.damaged
  seen = List.filled_by(age + 1, delay => live.counts.get(live.damaged + delay) else 0)
  expect counts(line)[..=age] == seen and line.totals.reported == seen.sum()
  for delay, cell in line.cells {
    expect (cell.kind is :finished) == (delay < age)
    expect (cell.kind is :unfinished) == (delay == age)
    expect cell.is_closed
      == plain_model.is_closed(model.calendar, live.region, live.damaged + delay)
  }

  shares = model.shares(live, live.damaged + line.cells.size)
  is_too_early = line.cells[age + 1].kind is :unknown
  expect is_too_early == plain_model.is_too_early(shares[age])
  expect line.totals.has_plus == (is_too_early or has_plus)
  if is_too_early {
    expect line.totals.projected == seen.sum()
    return
  }

  scaled = F64(seen[..age].sum()) / shares[age]
  excess = max(F64(seen[age]) - scaled * (shares[age + 1] - shares[age]), 0.0)
  expect is_within(1.0, line.totals.projected, scaled + excess)
  for delay in age + 1..line.cells.size {
    expect is_within(1.0, line.cells[delay].count, scaled * (shares[delay + 1] - shares[delay]))
  }
}

test "the only storm projects alone just what the estimate does" (seed: u64) {
  var rng = random.new(seed)
  calendar = random_calendar(edit rng)
  only = Storm.new("Past", places[..2].map(place => {
    random_cohort(edit rng, place, monday - 70, calendar)
  }))

  live = places.map(place => random_cohort(edit rng, place, monday + rng.below(7), calendar))
  nowcast = nowcast_of(live, monday + rng.below(21), [only], calendar)
  alone = nowcast.alone(OwnPattern.learn(only, calendar))
  expect alone.totals(none) == nowcast.totals(none)
  for place in places { expect alone.totals(place) == nowcast.totals(place) }
}

test "listing a closure during the storm never makes it look smaller" (seed: u64) {
  var rng = random.new(seed)
  calendar = random_calendar(edit rng)
  storms = [Storm.new("Past", [random_cohort(edit rng, "north", monday - 70, calendar)])]
  live = [random_cohort(edit rng, "north", monday + rng.below(7), calendar)]
  today = live[0].damaged + rng.below(14)
  closures = calendar.closures + [Closure { day: monday + rng.below(14), region: none }]

  open = nowcast_of(live, today, storms, calendar).totals(none)
  closed = nowcast_of(live, today, storms, Calendar { ..calendar, closures }).totals(none)
  expect closed.has_plus or closed.projected >= open.projected
}

type Weekday = Int where 0 <= it <= 4
type Scale = Int where 1 <= it <= 50
type Percent = Int where 10 <= it <= 100

test "wherever a feed stops, its region keeps the figures that it had, and the others theirs" (
  stop: (Weekday, Percent),
  days_later: Offset,
  scale: Scale,
) {
  // Even a tenth of the first day's claims is enough to expect more than ten on the next.
  by_delay = List.filled_by(16, delay => (400 - 20 * delay) * scale)
  storms = [storm("Ada", monday - 70, by_delay)]
  (stopped, today) = (stop.0, stop.0 + 2 + days_later)
  north = cohort("north", monday, by_delay[..=today])
  south = cohort("south", monday, by_delay[..stopped] + [by_delay[stopped] * stop.1 / 100])

  now = nowcast_of([north, south], monday + today, storms, never_closed())
  then = nowcast_of([south], monday + stopped, storms, never_closed())
  north_alone = nowcast_of([north], monday + today, storms, never_closed())
  expect now.line("south", monday, 0, 20) == then.line("south", monday, 0, 20)
  expect now.line("north", monday, 0, 20) == north_alone.line("north", monday, 0, 20)
  expect now.totals(none) == north_alone.unrounded("north").plus(then.unrounded("south")).rounded()
}

test "a region has stalled once exactly ten claims are missing, over all its damage dates" {
  // From Wednesday to Friday, Monday's damage expects 1/3 of its claims, and Tuesday's 2/3.
  storms = [storm("Ada", monday - 70, [200, 200, 200])]
  (from_monday, has_stalled) = each((10, true), (9, false))
  live = [
    cohort("north", monday, [1, 0, 0, 0, 1]),
    cohort("south", monday, [from_monday]),
    cohort("south", monday + 1, [10]),
  ]
  nowcast = nowcast_of(live, monday + 4, storms, weekends())
  expect nowcast.unfinished_day_in("south") == if has_stalled { monday + 1 } else { monday + 4 }
}

test "exactly ten missing claims are a stall even if the share has no exact decimal" {
  // Half the claims come on Monday and a sixth on Tuesday, so Tuesday should bring a quarter of 40.
  storms = [storm("Ada", monday - 70, [300, 100, 200])]
  live = [cohort("north", monday, [3, 1, 1]), cohort("south", monday, [40])]
  expect nowcast_of(live, monday + 2, storms, weekends()).unfinished_day_in("south") == monday
}

test "a claim that's dated in the future doesn't end a stall" {
  live = [cohort("north", monday, [20, 80, 60, 5]), cohort("south", monday, [20, 8, 0, 0, 1])]
  nowcast = nowcast_of(live, monday + 3, usual(), weekends())
  expect nowcast.unfinished_day_in("south") == monday + 1
}

test "a stall leaves unfinished even a damage date that the region has sent nothing for" {
  live = [cohort("north", monday + 1, [20, 80, 5]), cohort("south", monday, [20, 8])]
  line = nowcast_of(live, monday + 3, usual(), weekends()).line(none, monday + 1, 0, 4)
  expect counts(line) == [20, 80, 5, 40]
  expect line.cells.map(cell => cell.kind) == [:unfinished, :unfinished, :unfinished, :projected]
}

test "a day that could take no claims never lowers a projection by being quiet" (seed: u64) {
  var rng = random.new(seed)
  ordinary = random_calendar(edit rng)
  storms = [Storm.new("Past", [random_cohort(edit rng, "south", monday - 70, ordinary)])]
  first = monday + 1 + rng.below(10)
  reopening = first + 1 + rng.below(9)
  closures = ordinary.closures + no_claims_days(first, reopening - 1, ["south", ""][rng.below(2)])
  calendar = Calendar { ..ordinary, closures }

  // The north's claim is only there to finish the days before it.
  var south = random_cohort(edit rng, "south", monday, ordinary)
  south.counts.retain((day, _) => day < first)
  [before, after] = [first, reopening].map(today => {
    nowcast_of([south, cohort("north", today, [1])], today, storms, calendar).totals("south")
  }) else panic("there are two")

  expect after == before
}

type Age = Int where 1 <= it <= 16

test "any no_claims days leave the storm its size, with a plus until their claims are in" (
  ends: (Offset, Offset),
  is_everywhere: Bool,
  age: Age,
) {
  // Weekends bring a quarter of an open day's claims.
  by_delay = List.filled_by(28, delay => if delay % 7 < 5 { 40 } else { 10 })
  (first, last) = (1 + min(ends.0, ends.1), 1 + max(ends.0, ends.1))
  var reopening = last + 1, lulled = copy by_delay
  while reopening % 7 >= 5 { reopening += 1 }
  for delay in first..=last { lulled[reopening] += replace(edit lulled[delay], 0) }

  live = [
    cohort("north", monday, (if is_everywhere { lulled } else { by_delay })[..age] + [1]),
    cohort("south", monday, lulled[..age]),
  ]
  closures = no_claims_days(monday + first, monday + last, if is_everywhere { "" } else { "south" })
  storms = [storm("Ada", monday - 70, by_delay)]
  nowcast = nowcast_of(live, monday + age, storms, Calendar { ..weekends(), closures })

  has_backlog = first <= age <= reopening
  expect nowcast.totals("south").projected == by_delay.sum()
  expect nowcast.totals("south").has_plus == has_backlog
  expect nowcast.totals(none).has_plus == has_backlog
  expect nowcast.totals("north").has_plus == (has_backlog and is_everywhere)
}

test "a region that stalls before it reopens keeps its plus" {
  live = [cohort("north", monday, [20, 80, 60, 40, 1]), cohort("south", monday, [20, 80])]
  calendar = Calendar { ..weekends(), closures: no_claims_days(monday + 2, monday + 2, "south") }
  nowcast = nowcast_of(live, monday + 4, usual(), calendar)
  expect nowcast.unfinished_day_in("south") == monday + 1
  expect nowcast.totals("south").projected == 200 and nowcast.totals("south").has_plus
  expect nowcast.totals(none).has_plus and not nowcast.totals("north").has_plus
}

test "a region with no claims keeps the total's plus through its own ordinary closure" {
  closures =
    no_claims_days(monday + 1, monday + 1, "") + [Closure { day: monday + 2, region: "south" }]
  live = [cohort("north", monday, [20, 0, 140, 1])]
  nowcast = nowcast_of(live, monday + 3, usual(), Calendar { ..weekends(), closures })
  expect nowcast.totals(none).has_plus and not nowcast.totals("north").has_plus
}
