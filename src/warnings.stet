// Words what has been left out of the figures or looks like a mistake, and puts it in order.
import ./app { App }
import ./days
import ./past { Storm }

// A warning that names many regions may wrap, but mustn't crowd out the figures. So its paragraphs
// share `max_lines`.
pub data Warning { paragraphs: List<Text>, max_lines: Size }

fn one_line(take text: Text) -> Warning { Warning { paragraphs: [text], max_lines: 1 } }

// The most serious come first.
pub fn of(app: App) -> List<Warning> {
  var all: List<Warning?> = [
    stalls(app),
    over_cap(app),
    not_up_to_date(app),
    not_saved(app),
    bad_rows(app),
    postdated(app),
    behind_the_clock(app),
    just_closed(app),
  ]
  for storm in app.storms { all.push(too_recent(app, storm)) }
  all.append([
    partial_line(app),
    repeated_rows(app),
    unknown_regions(app, "closures", app.calendar.named_regions()),
    unknown_regions(app, "policies", app.policies.caps.keys()),
    damaged_history(app),
  ])
  all.filter_map(warning => warning)
}

// The regions that stopped on the same day share a paragraph.
fn stalls(app: App) -> Warning? {
  if app.nowcast.stalls.is_empty() { return none }

  by_day = app.nowcast.stalls.entry_list().group_by(stall => stall.value)
  paragraphs = by_day.map((day, stalled) => {
    names = stalled.map(stall => app.region_name(stall.key)).sorted().join(", ")
    "Feed may have stalled on {days.label(day)}: {names}"
  })

  Warning { paragraphs, max_lines: 5 }
}

// Names the regions whose cap can't hold, since they have reported more claims than that.
fn over_cap(app: App) -> Warning? {
  names = app.nowcast.over_cap().map(key => app.region_name(key)).sorted()
  text = match names {
    [] => return none
    [only] => "{only} has more claims than policies"
    else => "{names.size} regions have more claims than policies: {names.join(", ")}"
  }

  Warning { paragraphs: [text], max_lines: 3 }
}

fn not_up_to_date(app: App) -> Warning? {
  app.read_problem.map(problem => one_line("Not up to date: {problem}"))
}

fn not_saved(app: App) -> Warning? {
  app.save_problem.map(problem => one_line("Estimates not saved yet: {problem}"))
}

fn bad_rows(app: App) -> Warning? {
  first = try app.claims.first_bad_row
  rows = app.claims.bad_rows.with_noun("bad row", "bad rows")
  one_line("{rows} not counted, from {first.message()}")
}

fn postdated(app: App) -> Warning? {
  if app.nowcast.postdated == 0 { return none }

  why = if app.written_on < app.today {
    "dated after the file was written"
  } else {
    "with a future report date"
  }

  one_line("{app.nowcast.postdated.with_noun("claim", "claims")} {why} not counted yet")
}

fn behind_the_clock(app: App) -> Warning? {
  last_day = app.nowcast.unfinished_day
  if last_day >= app.today { return none }
  one_line("No claims since {days.label(last_day)}, so the figures are as of that day")
}

// A closure can be far quieter than the past ones were, and only the reopening shows that.
fn just_closed(app: App) -> Warning? {
  closed = app.calendar.closures_just_before(app.nowcast.unfinished_day)
  if closed.is_empty() { return none }

  names = Set.of(closed.map(closure => app.region_name(closure.region))).keys().join(", ")
  one_line("May be too low after a closure, until an open day has finished: {names}")
}

fn too_recent(app: App, storm: Storm) -> Warning? {
  if app.is_excluded(storm) or not storm.may_be_open(app.nowcast.unfinished_day) { return none }
  one_line("Past storm {storm.name} may not be fully reported, since it's so recent")
}

fn partial_line(app: App) -> Warning? {
  if not app.claims.has_partial_line { return none }
  one_line("The last line isn't counted until it has a line break")
}

fn repeated_rows(app: App) -> Warning? {
  if app.claims.repeated_rows == 0 { return none }
  rows = app.claims.repeated_rows.with_noun("row", "rows")
  one_line("{rows} replaced an earlier one with the same claim_id")
}

fn unknown_regions(app: App, file: Str, listed: [Text]) -> Warning? {
  unknown = without_claims(app, listed)
  if unknown.is_empty() { return none }

  regions = if unknown.size == 1 { "a region that has" } else { "{unknown.size} regions with" }
  one_line("The {file} name {regions} no claims, past or present: {unknown.join(", ")}")
}

// Those of these regions that have no claims, past or present. An excluded storm's claims count.
fn without_claims(app: App, regions: [Text]) -> List<Text> {
  var unknown = Set.of(regions.filter(region => not app.claims.region_names.has(region)))
  for storm in app.storms {
    if unknown.is_empty() { break }
    for cohort in storm.cohorts { _ = unknown.swap_remove(cohort.region) }
  }

  regions.filter(region => unknown.has(region))
}

fn damaged_history(app: App) -> Warning? {
  if app.history.damaged_lines == 0 { return none }
  lines = app.history.damaged_lines.with_noun("damaged line", "damaged lines")
  one_line("{lines} in the history skipped")
}
