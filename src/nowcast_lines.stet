// One damage date's line of the triangle, as a screen shows it.
part of nowcast

// An unfinished cell has the claims so far, and an unknown one is too early to project. A sum of
// cells is projected if any of them is, and finished only if its day is finished in every region.
pub type CellKind = finished | unfinished | projected | unknown

// `is_closed` means closed in any of the regions that were added up.
pub data Cell { kind: CellKind, count: Int = 0, is_closed: Bool = false }

pub data Line { cells: List<Cell>, totals: Totals }

// What's projected beyond these cells, including the rest of the unfinished day.
pub fn Line.rest(self) -> Int { @totals.projected - @cells.sum(cell => cell.count) }

// Returns `width` cells of one of the `damage_dates`, from the delay `first_delay` on. It's the
// screen's running total that's rounded, by date and then by day, so the rows and cells add up.
pub fn Nowcast.line(self, region: Text?, damaged: Day, first_delay: Size, width: Size) -> Line {
  first_day = damaged + first_delay
  (rows, above) = (@rows_for(region, damaged), @sum_before(region, damaged))
  first_unfinished = @first_unfinished_day(region)

  // This is the running total of the claims to come at the start of each cell, and after the last.
  running = List.filled_by(width + 1, at => {
    projection.round(above.projected + rows.sum(row => row.to_come_before(first_day + at)))
  })

  cells = List.filled_by(width, at => {
    day = first_day + at
    Cell {
      kind: kind_of_cell(rows, day, first_unfinished),
      count: rows.sum(row => row.reported_on(day)) + running[at + 1] - running[at],
      is_closed: rows.any(row => row.region.offices.is_closed(day)),
    }
  })

  var total = Unrounded.zero()
  for row in rows { total = total.plus(row.sum.capped) }
  Line { cells, totals: total.rounded_after(above).with_plus(@has_backlog(region)) }
}

// One region's part in a line.
data RegionRow { region: read Region, damaged: Day, claims: read Row, progress: Progress, sum: Sum }

// Leaves out the regions that have no claims for that date.
fn Nowcast.rows_for(self, region: Text?, damaged: Day) -> List<RegionRow> {
  var rows = List<RegionRow>()
  for key, each in @regions {
    if region is some(only) and key != only { continue }
    claims = each.rows.get(damaged) else continue
    progress = each.progress(damaged)
    sum = Sum { capped: @figures[key].rows[damaged], uncapped: Unrounded.of(claims.seen, progress) }
    rows.push(RegionRow { region: each, damaged, claims, progress, sum })
  }

  rows
}

// The lines above this date's, added up.
fn Nowcast.sum_before(self, region: Text?, damaged: Day) -> Unrounded {
  var sum = Unrounded.zero()
  @each_region(region, (key, _) => {
    for date, row in @figures[key].rows {
      if date < damaged { sum = sum.plus(row) }
    }
  })

  sum
}

fn Nowcast.first_unfinished_day(self, region: Text?) -> Day {
  var first = @unfinished_day
  @each_region(region, (_, each) => first = min(first, each.unfinished_day))
  first
}

fn kind_of_cell(rows: [RegionRow], day: Int, first_unfinished: Day) -> CellKind {
  if day < first_unfinished { return :finished }
  if rows.any(row => not row.has_begun(day) and not row.progress.is_too_early()) {
    return :projected
  }

  if rows.any(row => row.has_begun(day)) { :unfinished } else { :unknown }
}

fn RegionRow.has_begun(self, day: Int) -> Bool { day <= @region.unfinished_day }

fn RegionRow.reported_on(self, day: Int) -> Int {
  if @has_begun(day) { @claims.counts.get(day) else 0 } else { 0 }
}

// How much of what's to come is expected before `day`, after any cap. The rest of the unfinished
// day is in no cell, so it comes before them all.
fn RegionRow.to_come_before(self, day: Int) -> Parts {
  share = @region.share(@damaged, max(day, @region.unfinished_day + 1))
  by_then = projection.parts_by(@claims.seen, @progress, share) - @sum.capped.reported * one_claim
  projection.shrink(by_then, @sum.uncapped.to_come(), @sum.capped.to_come())
}
