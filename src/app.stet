// The inputs and the estimates that follow from them. There are no ports here, and nothing about
// the screen, so the caller says what time it is.
import time
import zone { Zone }
import ./calendar { Calendar }
import ./claim_file { ClaimFile }
import ./days { Day }
import ./history { Estimate, History }
import ./nowcast { Nowcast }
import ./past { Storm }
import ./pattern { Pattern }

pub type App {
  pub readonly storms: List<Storm>,
  // The names of the storms that the estimate leaves out, in the order of `storms`.
  pub readonly excluded: List<Text>,
  pub readonly calendar: Calendar,
  pub readonly local: Zone,
  pub readonly claims: ClaimFile,
  today: Day,
  pub readonly pattern: Pattern,
  pub readonly nowcast: Nowcast,
  pub readonly history: History,
  // Why the claim file couldn't be read, or the history saved, at the last try.
  pub read_problem: Text? = none,
  pub save_problem: Text? = none,
}
  // **Earlier estimates stay as they were,** whatever the file, the clock or the user does.
  claim every method {
    history.begins_with(@history.estimates, old @history.estimates)
  }

// The storms that the last estimate excluded stay excluded, unless no others are left.
pub fn App.new(
  take storms: List<Storm>,
  take calendar: Calendar,
  take claims: ClaimFile,
  take earlier: History,
  take local: Zone,
  now: Moment,
) -> App {
  var excluded = storms.map(storm => storm.name)
  excluded.retain(name => {
    earlier.estimates.last() is some(last)
      and last.excluded.any(saved => past.storm_key(saved) == past.storm_key(name))
  })

  if excluded.size == storms.size { excluded.clear() }

  today = days.local_day(now, local)
  pattern = Pattern.learn(storms.filter(storm => not excluded.has(storm.name)), calendar)
  nowcast = Nowcast.of(claims.counts, today, pattern, calendar)
  var app = App {
    storms,
    excluded,
    calendar,
    local,
    claims,
    today,
    pattern,
    nowcast,
    history: earlier,
  }

  app.record(now)
  app
}

pub data LastStorm {}

// Excludes a storm, or brings it back. There has to be one left to project from.
pub fn App.toggle_storm(edit self, name: Str, now: Moment) {
  (excluded, included) = (
    @storms.filter(storm => @is_excluded(storm) != (storm.name == name)),
    @storms.filter(storm => @is_excluded(storm) == (storm.name == name)),
  )
  if included.is_empty() { fail LastStorm {} }

  @excluded = excluded.map(storm => storm.name)
  @pattern = Pattern.learn(included, @calendar)
  @estimate(now)
}

// Takes in all that the claim file now holds.
pub fn App.update_claims(edit self, contents: [u8], now: Moment) {
  @claims.update(contents)
  @estimate(now)
}

// A new day can make claims count that were dated in the future.
pub fn App.check_date(edit self, now: Moment) {
  if days.local_day(now, @local) != @today { @estimate(now) }
}

fn App.estimate(edit self, now: Moment) {
  @today = days.local_day(now, @local)
  @nowcast = Nowcast.of(@claims.counts, @today, @pattern, @calendar)
  @record(now)
}

// Every region is recorded, and not only the one on the screen.
fn App.record(edit self, now: Moment) {
  unfinished_day = time.Date.from_day_number(@nowcast.unfinished_day)
  for region in @regions() {
    totals = @nowcast.totals(region)
    @history.record(Estimate { at: now, region, totals, unfinished_day, excluded: copy @excluded })
  }
}

pub fn App.mark_saved(edit self) {
  @history.mark_saved()
  @save_problem = none
}

// All regions together, as none, and then each one's key.
pub fn App.regions(self) -> List<Text?> {
  var regions: List<Text?> = [none]
  for key in @nowcast.region_keys() { regions.push(key) }
  regions
}

pub fn App.is_excluded(self, storm: Storm) -> Bool { @excluded.has(storm.name) }

pub fn App.region_name(self, region: Text?) -> Text {
  key = region else return "All regions"
  @claims.region_names.get(key) else key
}

// Says what has been left out of the figures or looks like a mistake, the most serious first.
pub fn App.warnings(self) -> List<Text> {
  var warnings = List<Text>()
  if @read_problem is some(problem) { warnings.push("Not up to date: {problem}") }
  if @save_problem is some(problem) { warnings.push("Estimates not saved yet: {problem}") }
  if @claims.first_bad_row is some(bad) {
    warnings.push(
      "{@claims.bad_rows.with_noun("bad row", "bad rows")} not counted, from {bad.message()}"
    )
  }

  if @nowcast.postdated > 0 {
    warnings.push(
      "{@nowcast.postdated.with_noun("claim", "claims")} with a future report date not counted yet"
    )
  }

  if @nowcast.unfinished_day < @today {
    warnings.push(
      "No claims since {days.label(@nowcast.unfinished_day)}, so the figures are as of that day"
    )
  }

  if @claims.has_partial_line {
    warnings.push("The last line isn't counted until it has a line break")
  }

  if @claims.repeated_rows > 0 {
    warnings.push(
      "{@claims.repeated_rows.with_noun("row", "rows")} replaced an earlier one with the same claim_id"
    )
  }

  if @unknown_closed_region() is some(region) {
    warnings.push("The closures name a region that has no claims, past or present: {region}")
  }

  if @history.damaged_lines > 0 {
    warnings.push(
      "{@history.damaged_lines.with_noun("damaged line", "damaged lines")} in the history skipped"
    )
  }

  warnings
}

fn App.unknown_closed_region(self) -> Text? {
  for region in Set.of(@calendar.closures.filter_map(closure => closure.region)) {
    if @claims.region_names.has(region) { continue }
    if not @storms.any(storm => storm.cohorts.any(cohort => cohort.region == region)) {
      return region
    }
  }

  none
}
