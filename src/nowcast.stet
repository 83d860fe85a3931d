// The triangle of damage dates against days taken to report, with its missing part projected.
// Each region is projected by itself. A `region` of none means their sum.
part nowcast_alone, nowcast_caps, nowcast_lines, nowcast_terms

import ./calendar { Calendar, Offices, Pace }
import ./days { Day }
import ./past { Storm }
import ./pattern { Curve, Pattern }
import ./policies { Policies }
import ./projection { Parts, Progress, Seen, Share, Totals, Unrounded, one_claim }
import ./records { Report }

// One damage date in one region. `counts` is by the day of the report.
data Row { counts: Map<Int, Int> = Map(), seen: Seen = Seen { finished: 0, unfinished: 0 } }

data Region {
  offices: Offices,
  curve: Frozen<Curve>,
  pace: Pace,
  // This is the file's unfinished day, or an earlier one if the region has stalled.
  unfinished_day: Day,
  rows: Map<Day, Row> = Map(),
}

// The share that past storms had reached by the start of `day`.
fn Region.share(self, damaged: Day, day: Int) -> Share {
  @curve.share(@offices.time_between(damaged, day, @pace))
}

fn Region.progress(self, damaged: Day) -> Progress { @progress_by(damaged, @curve, @pace) }

fn Region.progress_by(self, damaged: Day, curve: Curve, pace: Pace) -> Progress {
  Progress {
    day_start: curve.share(@offices.time_between(damaged, @unfinished_day, pace)),
    day_end: curve.share(@offices.time_between(damaged, @unfinished_day + 1, pace)),
  }
}

// A silence that should have brought this many claims isn't chance.
const claims_missed_in_a_stall = 10

fn Region.has_stalled(self, latest_report: Day) -> Bool {
  if latest_report == @unfinished_day { return false }

  var expected: Parts = 0
  for damaged, row in @rows {
    share = @share(damaged, latest_report + 1)
    expected += projection.parts_since(row.seen, @progress(damaged), share)
  }

  expected >= claims_missed_in_a_stall * one_claim
}

// If the region has stalled, the days since haven't finished, so they can't have cleared it.
fn Region.has_backlog(self, file_day: Day) -> Bool {
  @offices.has_backlog(file_day, @unfinished_day)
}

pub type Nowcast {
  // The file's unfinished day. It and all after it are unfinished in every region.
  pub readonly unfinished_day: Day,
  // The regions whose feeds seem to have stopped, each with its latest report date.
  pub readonly stalls: Map<Text, Day>,
  // Claims whose report date is still in the future. They aren't counted.
  pub readonly postdated: Int,
  // These know nothing of the caps, which apply to the figures that come from them.
  regions: Map<Text, Region>,
  policies: Policies,
  // Each region's projection. It's kept, since it's too slow to work out for each frame.
  figures: Map<Text, Figures>,
  // Whether a `no_claims` day is holding claims back anywhere. That region may have none yet.
  has_any_backlog: Bool,
}
  // **The figures add up,** and are never stale.
  claim every key, region in @regions { adds_up(region, @policies.cap(key), @figures.get(key)) }

// A report, and the number of claims that have it.
type Tally = MapEntry<Report, Int>

pub fn Nowcast.of(
  counts: Map<Report, Int>,
  today: Day,
  pattern: Pattern,
  calendar: Calendar,
  policies: Policies,
) -> Nowcast {
  spec all = counts.entry_list()
  spec last = result.unfinished_day

  // The unfinished day is the latest report date that isn't in the future.
  claim last <= today
  claim every tally in all { tally.key.reported <= last or tally.key.reported > today }
  claim all.all(tally => tally.key.reported > today) or all.any(tally => tally.key.reported == last)

  // A region has that day too, unless it has stalled, and then it has its own latest report date.
  claim every key: Text {
    result.unfinished_day_in(key) == (result.stalls.get(key) else last)
  }

  claim every key, day in result.stalls { is_latest_in(known_by(all, today), key, day) }

  // **An unfinished day.** Its claims, and no others, are kept apart from those that get scaled.
  claim is_sorted_from(result.regions, all, last, result.stalls)

  // **Every claim is counted once,** in its own region, unless it's dated in the future.
  claim result.reported(none) == claims_where(all, report => report.reported <= today)
  claim every key: Text {
    result.reported(key)
      == claims_where(all, report => report.region == key and report.reported <= today)
  }

  claim result.postdated == claims_where(all, report => report.reported > today)

  // The figures add up under the caps that were given.
  claim identical(result.policies, policies)

  tallies = counts.entry_list()
  known = tallies.filter(tally => tally.key.reported <= today)
  postdated = tallies.sum(tally => if tally.key.reported > today { tally.value } else { 0 })

  // The clock alone can't finish a day, since the file may be behind it.
  unfinished_day = known.max_by(tally => tally.key.reported)?.key.reported else today
  var regions = sort_into_regions(known, unfinished_day, Map(), pattern, calendar)
  stalls = latest_reports(known).filter((key, latest) => regions[key].has_stalled(latest))
  if not stalls.is_empty() {
    regions = sort_into_regions(known, unfinished_day, stalls, pattern, calendar)
  }

  proof sorting_ignores_the_future(regions, all, today, unfinished_day, stalls)
  prove every key: Text {
    claims_where(known, report => report.region == key)
      == claims_where(all, report => report.region == key and report.reported <= today)
  }

  has_any_backlog = calendar.has_backlog(unfinished_day)
    or regions.any((_, region) => region.has_backlog(unfinished_day))
  figures = project(regions, policies)
  Nowcast { unfinished_day, stalls, postdated, regions, policies, figures, has_any_backlog }
}

// Each region's latest report date.
fn latest_reports(tallies: [Tally]) -> Map<Text, Day> {
  claim every key, day in result { is_latest_in(tallies, key, day) }

  var latest = Map<Text, Day>()
  for tally in tallies {
    edit day = latest.get_or_insert(tally.key.region, tally.key.reported)
    day = max(day, tally.key.reported)
  }

  latest
}

// **Only what was known at the time.** Claims that are dated in the future change nothing in the
// nowcast but the count of them.
pub proof fn future_claims_have_no_effect(
  counts: Map<Report, Int>,
  others: Map<Report, Int>,
  today: Day,
  pattern: Pattern,
  calendar: Calendar,
  policies: Policies,
) {
  require known_by(counts.entry_list(), today) == known_by(others.entry_list(), today)

  claim if Nowcast.of(counts, today, pattern, calendar, policies) returns one
      and Nowcast.of(others, today, pattern, calendar, policies) returns other {
    identical(one, Nowcast { ..other, postdated: one.postdated })
  }
}

fn sort_into_regions(
  tallies: [Tally],
  unfinished_day: Day,
  stalls: Map<Text, Day>,
  pattern: Pattern,
  calendar: Calendar,
) -> Map<Text, Region> {
  proved require every tally in tallies {
    tally.key.reported <= (stalls.get(tally.key.region) else unfinished_day)
  }

  claim is_sorted_from(result, tallies, unfinished_day, stalls) and has_all_of(result, tallies)

  claim every tally in tallies { result.has(tally.key.region) }

  // Each region gets the delays, the closures and the unfinished day that go with its name.
  claim every key, region in result {
    identical(region.curve, pattern.curve(key))
      and identical(region.offices, calendar.offices(key))
      and region.pace == pattern.pace
      and region.unfinished_day == (stalls.get(key) else unfinished_day)
  }

  var regions = Map<Text, Region>()
  for at, tally in tallies {
    invariant is_sorted_from(regions, tallies[..at], unfinished_day, stalls)
    invariant has_all_of(regions, tallies[..at])
    invariant every done in tallies[..at] { regions.has(done.key.region) }
    invariant every key, region in regions {
      region.unfinished_day == (stalls.get(key) else unfinished_day)
    }

    report = tally.key
    edit region = regions.get_or_insert_by(report.region, () => Region {
      offices: calendar.offices(report.region),
      curve: pattern.curve(report.region),
      pace: pattern.pace,
      unfinished_day: stalls.get(report.region) else unfinished_day,
    })

    region.add(report, tally.value)
  }

  regions
}

fn Region.add(edit self, report: Report, count: Int) {
  claim @reported() == (old self).reported() + count

  edit row = @rows.get_or_insert(report.damaged, Row {})
  row.counts[report.reported] = count
  if report.reported < @unfinished_day {
    row.seen.finished += count
  } else {
    row.seen.unfinished += count
  }
}

// The keys of the regions that have claims, sorted.
pub fn Nowcast.region_keys(self) -> List<Text> {
  claim every key: Text { result.has(key) == @has_region(key) }

  @regions.keys().sorted()
}

// All regions together have the file's.
pub fn Nowcast.unfinished_day_in(self, region: Text?) -> Day {
  if region is some(key) and @regions.get(key) is some(only) { return only.unfinished_day }
  @unfinished_day
}

// This is one cause of a plus, and `is_too_early` is the other.
pub fn Nowcast.has_backlog(self, region: Text?) -> Bool {
  key = region else return @has_any_backlog
  @regions.get(key) is some(only) and only.has_backlog(@unfinished_day)
}

pub fn Nowcast.is_too_early(self, region: Text?) -> Bool { @sum(region).capped.is_too_early }

fn Nowcast.each_region(self, region: Text?, use: fn(Text, Region)) {
  key = region else {
    for each_key, each in @regions { use(each_key, each) }
    return
  }

  if @regions.get(key) is some(only) { use(key, only) }
}

pub fn Nowcast.damage_dates(self, region: Text?) -> List<Day> {
  var dates = Set<Day>()
  @each_region(region, (_, each) => dates.extend(each.rows.keys()))
  dates.keys().sorted()
}

// The region's rows added up, before any cap.
fn Region.uncapped(self) -> Unrounded {
  claim result.reported == @reported() and result.projected == @projected()

  var sum = Unrounded.zero()
  for damaged, row in @rows { sum = sum.plus(Unrounded.of(row.seen, @progress(damaged))) }
  sum
}

fn Nowcast.sum(self, region: Text?) -> Sum {
  claim result.capped.reported == @reported(region)
  claim result.capped.projected == @projected(region)

  if region is some(key) {
    return if @regions.has(key) { @figures[key].sum } else { Sum.zero() }
  }

  var sum = Sum.zero()
  for key, _ in @regions { sum = sum.plus(@figures[key].sum) }
  sum
}

pub fn Nowcast.totals(self, region: Text?) -> Totals {
  // **The figures add up:** the rows to their region, and the regions to the total. Projected is
  // rounded once, after that.
  claim result.reported == @reported(region)
  claim projection.is_rounded_from(result.projected, @projected(region))

  // **No claim is projected beyond a region's cap.**
  claim if region is some(key) and @cap(key) is some(cap) {
    result.projected <= cap or result.projected == result.reported
  }

  @sum(region).capped.rounded().with_plus(@has_backlog(region))
}

// The claims from finished days, going by each region's own unfinished day.
pub fn Nowcast.finished(self, region: Text?) -> Int {
  var finished = 0
  @each_region(region, (_, each) => {
    for _, row in each.rows { finished += row.seen.finished }
  })

  finished
}
