// The inputs and the estimate that follows from them. There are no ports here, and nothing about
// the screen.
import ./calendar { Calendar }
import ./claim_file { ClaimFile }
import ./days { Day }
import ./nowcast { Nowcast }
import ./past { Storm }
import ./pattern { Pattern }

pub type App {
  pub readonly storms: List<Storm>,
  // The names of the storms that the estimate leaves out, in the order of `storms`.
  pub readonly excluded: List<Text> = [],
  pub readonly calendar: Calendar,
  pub readonly claims: ClaimFile,
  today: Day,
  pub readonly pattern: Pattern,
  pub readonly nowcast: Nowcast,
  // Why the claim file couldn't be read at the last try.
  pub read_problem: Text? = none,
}

pub fn App.new(
  take storms: List<Storm>,
  take calendar: Calendar,
  take claims: ClaimFile,
  today: Day,
) -> App {
  pattern = Pattern.learn(storms, calendar)
  nowcast = Nowcast.of(claims.counts, today, pattern, calendar)
  App { storms, calendar, claims, today, pattern, nowcast }
}

pub data LastStorm {}

// Excludes a storm, or brings it back. There has to be one left to project from.
pub fn App.toggle_storm(edit self, name: Str) {
  (excluded, included) = (
    @storms.filter(storm => @is_excluded(storm) != (storm.name == name)),
    @storms.filter(storm => @is_excluded(storm) == (storm.name == name)),
  )
  if included.is_empty() { fail LastStorm {} }

  @excluded = excluded.map(storm => storm.name)
  @pattern = Pattern.learn(included, @calendar)
  @estimate()
}

// Takes in all that the claim file now holds.
pub fn App.update_claims(edit self, contents: [u8]) {
  @claims.update(contents)
  @estimate()
}

pub fn App.set_today(edit self, today: Day) {
  if replace(edit @today, today) != today { @estimate() }
}

fn App.estimate(edit self) {
  @nowcast = Nowcast.of(@claims.counts, @today, @pattern, @calendar)
}

pub fn App.is_excluded(self, storm: Storm) -> Bool { @excluded.has(storm.name) }

pub fn App.region_name(self, region: Text?) -> Text {
  key = region else return "All regions"
  @claims.region_names.get(key) else key
}

// Says what in the input files has been left out of the figures, or looks like a mistake.
pub fn App.warnings(self) -> List<Text> {
  var warnings = List<Text>()
  if @read_problem is some(problem) { warnings.push("Not up to date: {problem}") }
  if @claims.first_bad_row is some(bad) {
    warnings.push(
      "{@claims.bad_rows.with_noun("bad row", "bad rows")} not counted, from {bad.message()}"
    )
  }

  if @nowcast.postdated > 0 {
    warnings.push(
      "{@nowcast.postdated.with_noun("claim", "claims")} with a future report date not counted yet"
    )
  }

  if @claims.has_partial_line {
    warnings.push("The last line isn't counted until it has a line break")
  }

  if @claims.repeated_rows > 0 {
    warnings.push(
      "{@claims.repeated_rows.with_noun("row", "rows")} replaced an earlier one with the same claim_id"
    )
  }

  if @unknown_closed_region() is some(region) {
    warnings.push("The closures name a region that has no claims, past or present: {region}")
  }

  warnings
}

fn App.unknown_closed_region(self) -> Text? {
  for region in Set.of(@calendar.closures.filter_map(closure => closure.region)) {
    if @claims.region_names.has(region) { continue }
    if not @storms.any(storm => storm.cohorts.any(cohort => cohort.region == region)) {
      return region
    }
  }

  none
}
