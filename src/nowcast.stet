// The triangle of damage dates against days taken to report, with its missing part projected.
// Each region is projected by itself. A `region` of none means their sum.
part nowcast_terms

import ./calendar { Calendar, Offices, Pace }
import ./days { Day }
import ./pattern { Curve, Pattern }
import ./projection { Progress, Seen, Share, Totals }
import ./records { Report }

// One damage date in one region. `counts` is by the day of the report.
data Row { counts: Map<Int, Int> = Map(), seen: Seen = Seen { finished: 0, unfinished: 0 } }

data Region { offices: Offices, curve: Frozen<Curve>, pace: Pace, rows: Map<Day, Row> = Map() }

// The share that past storms had reached by the start of `day`.
fn Region.share(self, damaged: Day, day: Int) -> Share {
  @curve.share(@offices.time_between(damaged, day, @pace))
}

fn Region.progress(self, damaged: Day, day: Day) -> Progress {
  Progress { day_start: @share(damaged, day), day_end: @share(damaged, day + 1) }
}

pub type Nowcast {
  // This day and all after it are unfinished.
  pub readonly unfinished_day: Day,
  // Claims whose report date is still in the future. They aren't counted.
  pub readonly postdated: Int,
  regions: Map<Text, Region>,
}

// A report, and the number of claims that have it.
type Tally = MapEntry<Report, Int>

pub fn Nowcast.of(
  counts: Map<Report, Int>,
  today: Day,
  pattern: Pattern,
  calendar: Calendar,
) -> Nowcast {
  spec all = counts.entry_list()
  spec last = result.unfinished_day

  // The unfinished day is the latest report date that isn't in the future.
  claim last <= today
  claim every tally in all { tally.key.reported <= last or tally.key.reported > today }
  claim all.all(tally => tally.key.reported > today) or all.any(tally => tally.key.reported == last)

  // **An unfinished day.** Its claims, and no others, are kept apart from those that get scaled.
  claim is_sorted_from(result.regions, all, last)

  // **Every claim is counted once,** in its own region, unless it's dated in the future.
  claim result.reported(none) == claims_where(all, report => report.reported <= today)
  claim every key: Text {
    result.reported(key)
      == claims_where(all, report => report.region == key and report.reported <= today)
  }

  claim result.postdated == claims_where(all, report => report.reported > today)

  tallies = counts.entry_list()
  known = tallies.filter(tally => tally.key.reported <= today)
  postdated = tallies.sum(tally => if tally.key.reported > today { tally.value } else { 0 })

  // The clock alone can't finish a day, since the file may be behind it.
  unfinished_day = known.max_by(tally => tally.key.reported)?.key.reported else today
  regions = sort_into_regions(known, unfinished_day, pattern, calendar)
  proof sorting_ignores_the_future(regions, all, today, unfinished_day)
  Nowcast { unfinished_day, postdated, regions }
}

// **Only what was known at the time.** Claims that are dated in the future change nothing in the
// nowcast but the count of them.
pub proof fn future_claims_have_no_effect(
  counts: Map<Report, Int>,
  others: Map<Report, Int>,
  today: Day,
  pattern: Pattern,
  calendar: Calendar,
) {
  require known_by(counts.entry_list(), today) == known_by(others.entry_list(), today)

  claim if Nowcast.of(counts, today, pattern, calendar) returns one
      and Nowcast.of(others, today, pattern, calendar) returns other {
    identical(one, Nowcast { ..other, postdated: one.postdated })
  }
}

fn sort_into_regions(
  tallies: [Tally],
  unfinished_day: Day,
  pattern: Pattern,
  calendar: Calendar,
) -> Map<Text, Region> {
  proved require every tally in tallies { tally.key.reported <= unfinished_day }

  claim is_sorted_from(result, tallies, unfinished_day) and has_all_of(result, tallies)

  // Each region gets the delays and the closures that go with its name.
  claim every key, region in result {
    identical(region.curve, pattern.curve(key))
      and identical(region.offices, calendar.offices(key))
      and region.pace == pattern.pace
  }

  var regions = Map<Text, Region>()
  for at, tally in tallies {
    invariant is_sorted_from(regions, tallies[..at], unfinished_day)
    invariant has_all_of(regions, tallies[..at])

    report = tally.key
    edit region = regions.get_or_insert_by(report.region, () => Region {
      offices: calendar.offices(report.region),
      curve: pattern.curve(report.region),
      pace: pattern.pace,
    })

    region.add(report, tally.value, unfinished_day)
  }

  regions
}

fn Region.add(edit self, report: Report, count: Int, unfinished_day: Day) {
  claim @reported() == (old self).reported() + count

  edit row = @rows.get_or_insert(report.damaged, Row {})
  row.counts[report.reported] = count
  if report.reported < unfinished_day {
    row.seen.finished += count
  } else {
    row.seen.unfinished += count
  }
}

// The keys of the regions that have claims, sorted.
pub fn Nowcast.region_keys(self) -> List<Text> {
  claim every key: Text { result.has(key) == @has_region(key) }

  @regions.keys().sorted()
}

fn Nowcast.each_region(self, region: Text?, use: fn(Region)) {
  key = region else {
    for _, each in @regions { use(each) }
    return
  }

  if @regions.get(key) is some(only) { use(only) }
}

pub fn Nowcast.damage_dates(self, region: Text?) -> List<Day> {
  var dates = Set<Day>()
  @each_region(region, each => dates.extend(each.rows.keys()))
  dates.keys().sorted()
}

fn Region.totals(self, unfinished_day: Day) -> Totals {
  claim result.reported == @reported() and result.projected == @projected(unfinished_day)

  var totals = Totals.zero()
  for damaged, row in @rows {
    totals = totals.plus(Totals.of(row.seen, @progress(damaged, unfinished_day)))
  }

  totals
}

pub fn Nowcast.totals(self, region: Text?) -> Totals {
  // **The figures add up:** the rows to their region, and the regions to the total.
  claim result.reported == @reported(region)
  claim result.projected == sum_over(@regions, region, each => each.projected(@unfinished_day))

  if region is some(key) {
    return @regions.get(key)?.totals(@unfinished_day) else Totals.zero()
  }

  var totals = Totals.zero()
  for _, each in @regions { totals = totals.plus(each.totals(@unfinished_day)) }
  totals
}

// An unfinished cell has the claims so far, and an unknown one is too early to project.
pub type CellKind = finished | unfinished | projected | unknown

// `is_closed` means closed in any of the regions that were added up.
pub data Cell { kind: CellKind, count: Int = 0, is_closed: Bool = false }

pub data Line { cells: List<Cell>, totals: Totals }

// What's projected beyond these cells, including the rest of the unfinished day.
pub fn Line.rest(self) -> Int { @totals.projected - @cells.sum(cell => cell.count) }

// Returns `width` cells of one of the `damage_dates`, from the delay `first_delay` on.
pub fn Nowcast.line(self, region: Text?, damaged: Day, first_delay: Size, width: Size) -> Line {
  first_day = damaged + first_delay
  var totals = Totals.zero()
  var cells = List.filled_by(width, at => Cell { kind: @kind_before_projecting(first_day + at) })
  @each_region(region, each => {
    row = each.rows.get(damaged) else return
    progress = each.progress(damaged, @unfinished_day)
    totals = totals.plus(Totals.of(row.seen, progress))

    for at, edit cell in cells {
      day = first_day + at
      if each.offices.is_closed(day) { cell.is_closed = true }
      if day <= @unfinished_day {
        cell.count += row.counts.get(day) else 0
      } else if not progress.is_too_early() {
        cell.kind = :projected
        cell.count += projection.claims_by(row.seen, progress, each.share(damaged, day + 1))
          - projection.claims_by(row.seen, progress, each.share(damaged, day))
      }
    }
  })

  Line { cells, totals }
}

fn Nowcast.kind_before_projecting(self, day: Int) -> CellKind {
  if day < @unfinished_day {
    :finished
  } else if day == @unfinished_day {
    :unfinished
  } else {
    :unknown
  }
}
