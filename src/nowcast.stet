// The triangle of damage dates against days taken to report, with its missing part projected.
// Each region is projected by itself. A `region` of none means their sum.
import ./calendar { Calendar, Offices, Pace }
import ./days { Day }
import ./pattern { Curve, Pattern }
import ./projection { Progress, Seen, Share, Totals }
import ./records { Report }

// One damage date in one region. `counts` is by the day of the report.
data Row { counts: Map<Int, Int> = Map(), seen: Seen = Seen { finished: 0, unfinished: 0 } }

data Region { offices: Offices, curve: Frozen<Curve>, pace: Pace, rows: Map<Day, Row> = Map() }

// The share that past storms had reached by the start of `day`.
fn Region.share(self, damaged: Day, day: Int) -> Share {
  @curve.share(@offices.time_between(damaged, day, @pace))
}

fn Region.progress(self, damaged: Day, day: Day) -> Progress {
  Progress { day_start: @share(damaged, day), day_end: @share(damaged, day + 1) }
}

pub type Nowcast {
  // This day and all after it are unfinished.
  pub readonly unfinished_day: Day,
  // Claims whose report date is still in the future. They aren't counted.
  pub readonly postdated: Int,
  regions: Map<Text, Region>,
}

// The clock alone can't finish a day, since the file may be behind it. So the unfinished day is the
// last on which a claim was reported, or today if there are none.
fn find_unfinished_day(reports: [Report], today: Day) -> Day {
  claim result <= today
  claim every report in reports { report.reported <= result or report.reported > today }
  claim reports.all(report => report.reported > today)
    or reports.any(report => report.reported == result)

  reports.filter(report => report.reported <= today).max_by(report => report.reported)?.reported
    else today
}

pub fn Nowcast.of(
  counts: Map<Report, Int>,
  today: Day,
  pattern: Pattern,
  calendar: Calendar,
) -> Nowcast {
  unfinished_day = find_unfinished_day(counts.keys(), today)
  var regions = Map<Text, Region>(), postdated = 0
  for report, count in counts {
    if report.reported > today {
      postdated += count
      continue
    }

    edit region = regions.get_or_insert_by(report.region, () => Region {
      offices: calendar.offices(report.region),
      curve: pattern.curve(report.region),
      pace: pattern.pace,
    })

    edit row = region.rows.get_or_insert(report.damaged, Row {})
    row.counts[report.reported] = count
    if report.reported < unfinished_day {
      row.seen.finished += count
    } else {
      row.seen.unfinished += count
    }
  }

  Nowcast { unfinished_day, postdated, regions }
}

// The keys of the regions that have claims, sorted.
pub fn Nowcast.region_keys(self) -> List<Text> { @regions.keys().sorted() }

fn Nowcast.each_region(self, region: Text?, use: fn(Region)) {
  key = region else {
    for _, each in @regions { use(each) }
    return
  }

  if @regions.get(key) is some(only) { use(only) }
}

pub fn Nowcast.damage_dates(self, region: Text?) -> List<Day> {
  var dates = Set<Day>()
  @each_region(region, each => dates.extend(each.rows.keys()))
  dates.keys().sorted()
}

pub fn Nowcast.totals(self, region: Text?) -> Totals {
  var totals = Totals.zero()
  @each_region(
    region,
    each => for damaged, row in each.rows {
      totals = totals.plus(Totals.of(row.seen, each.progress(damaged, @unfinished_day)))
    },
  )

  totals
}

// An unfinished cell has the claims so far, and an unknown one is too early to project.
pub type CellKind = finished | unfinished | projected | unknown

// `is_closed` means closed in any of the regions that were added up.
pub data Cell { kind: CellKind, count: Int = 0, is_closed: Bool = false }

pub data Line { cells: List<Cell>, totals: Totals }

// What's projected beyond these cells, including the rest of the unfinished day.
pub fn Line.rest(self) -> Int { @totals.projected - @cells.sum(cell => cell.count) }

// Returns `width` cells of one of the `damage_dates`, from the delay `first_delay` on.
pub fn Nowcast.line(self, region: Text?, damaged: Day, first_delay: Size, width: Size) -> Line {
  first_day = damaged + first_delay
  var totals = Totals.zero()
  var cells = List.filled_by(width, at => Cell { kind: @kind_before_projecting(first_day + at) })
  @each_region(region, each => {
    row = each.rows.get(damaged) else return
    progress = each.progress(damaged, @unfinished_day)
    totals = totals.plus(Totals.of(row.seen, progress))

    for at, edit cell in cells {
      day = first_day + at
      if each.offices.is_closed(day) { cell.is_closed = true }
      if day <= @unfinished_day {
        cell.count += row.counts.get(day) else 0
      } else if not progress.is_too_early() {
        cell.kind = :projected
        cell.count += projection.claims_by(row.seen, progress, each.share(damaged, day + 1))
          - projection.claims_by(row.seen, progress, each.share(damaged, day))
      }
    }
  })

  Line { cells, totals }
}

fn Nowcast.kind_before_projecting(self, day: Int) -> CellKind {
  if day < @unfinished_day {
    :finished
  } else if day == @unfinished_day {
    :unfinished
  } else {
    :unknown
  }
}
