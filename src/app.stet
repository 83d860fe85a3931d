// The inputs and the estimates that follow from them. There are no ports here, and nothing about
// the screen, so the caller says what time it is.
part app_terms

import time
import zone { Zone }
import ./calendar { Calendar }
import ./claim_file { ClaimFile }
import ./days { Day }
import ./history { Estimate, History }
import ./nowcast { Alone, Nowcast, OwnPattern }
import ./past { Storm }
import ./pattern { Pattern }
import ./policies { Policies }
import ./projection { Totals }
import ./range { Range }

pub type App {
  pub readonly storms: List<Storm>,
  // The names of the storms that the estimate leaves out, in the order of `storms`.
  pub readonly excluded: List<Text>,
  pub readonly calendar: Calendar,
  pub readonly policies: Policies,
  pub readonly local: Zone,
  pub readonly claims: ClaimFile,
  pub readonly today: Day,
  // The day on which the claim file was last written. It can't know of any later one.
  pub readonly written_on: Day,
  pub readonly pattern: Pattern,
  pub readonly nowcast: Nowcast,
  // These two are in the order of `storms`, and have the excluded ones too.
  own_patterns: List<OwnPattern>,
  pub readonly alone: List<Alone>,
  pub readonly history: History,
  // Why the claim file couldn't be read, or the history saved, at the last try.
  pub readonly read_problem: Text? = none,
  pub readonly save_problem: Text? = none,
}
  // **Earlier estimates stay as they were,** whatever the file, the clock or the user does.
  claim every method {
    history.begins_with(@history.estimates, old @history.estimates)
  }
  // **An estimate has the figures that are shown as it's made.**
  claim every method {
    every estimate in added(@history, old @history) {
      is_shown(estimate, @nowcast, @alone, @excluded)
    }
  }
  // No figure is shown without being recorded. `App.new` starts this off, and the next two.
  claim every method {
    if old is_recorded(@history, @nowcast, @alone, @excluded) {
      is_recorded(@history, @nowcast, @alone, @excluded)
    }
  }
  // **Only what was known at the time.** The figures are never stale.
  claim every method {
    if old @is_current() { @is_current() }
  }
  // **An unfinished day.** No day is finished unless the file was written after it had ended.
  claim every method {
    if old (@nowcast.unfinished_day <= @written_on) { @nowcast.unfinished_day <= @written_on }
  }
  claim every method except [update_claims] { @written_on == old @written_on }
  // **An excluded storm has no effect,** since the pattern is what the others give by themselves.
  claim pattern_without(@excluded, @storms, @calendar) is some(pattern)
    and identical(@pattern, pattern)
  // Each storm's Alone is never stale, and comes from that storm and the nowcast, and no other.
  claim @own_patterns.size == @storms.size and @alone.size == @storms.size
  claim every at, storm in @storms {
    own_pattern_of(storm, @calendar) is some(own) and identical(@own_patterns[at], own)
  }
  claim every at, own in @own_patterns {
    alone_of(@nowcast, own) is some(alone) and identical(@alone[at], alone)
  }
  claim every at, storm in @storms { @alone[at].storm == storm.name }
  claim every method except [toggle_storm] { @excluded == old @excluded }

// The storms that the last estimate excluded stay excluded, unless no others are left.
pub fn App.new(
  take storms: List<Storm>,
  take calendar: Calendar,
  take claims: ClaimFile,
  written: Moment,
  take earlier: History,
  take local: Zone,
  now: Moment,
  take policies: Policies = Policies {},
) -> App {
  claim result.is_current()
  claim history.begins_with(result.history.estimates, (old earlier).estimates)
  claim every estimate in added(result.history, old earlier) {
    is_shown(estimate, result.nowcast, result.alone, result.excluded)
  }

  claim is_recorded(result.history, result.nowcast, result.alone, result.excluded)
  claim result.is_as_of(now, old earlier)
  claim result.nowcast.unfinished_day <= result.written_on
  claim result.written_on == days.local_day(written, result.local)

  var excluded = storms.map(storm => storm.name)
  excluded.retain(name => {
    earlier.estimates.last() is some(last)
      and last.excluded.any(saved => past.storm_key(saved) == past.storm_key(name))
  })

  if excluded.size == storms.size { excluded.clear() }

  (today, written_on) = (days.local_day(now, local), days.local_day(written, local))
  pattern = Pattern.learn(storms.filter(storm => not excluded.has(storm.name)), calendar)
  last_known = last_known_day(today, written_on)
  nowcast = Nowcast.of(claims.counts, last_known, pattern, calendar, policies)
  own_patterns = storms.map(storm => OwnPattern.learn(storm, calendar))
  alone = own_patterns.map(own => nowcast.alone(own))
  record(edit earlier, nowcast, alone, excluded, now)
  App {
    storms,
    excluded,
    calendar,
    policies,
    local,
    claims,
    today,
    written_on,
    pattern,
    nowcast,
    own_patterns,
    alone,
    history: earlier,
  }
}

// A claim that's reported after either day is in the future, and isn't counted yet.
fn last_known_day(today: Day, written_on: Day) -> Day { min(today, written_on) }

pub data LastStorm {}

// Excludes a storm, or brings it back. There has to be one left to project from.
pub fn App.toggle_storm(edit self, name: Str, now: Moment) {
  claim if succeeds { @is_as_of(now, old @history) }
  claim if succeeds {
    every storm in @storms {
      @excluded.has(storm.name) == ((old @excluded).has(storm.name) != (storm.name == name))
    }
  }

  (excluded, included) = (
    @storms.filter(storm => @is_excluded(storm) != (storm.name == name)),
    @storms.filter(storm => @is_excluded(storm) == (storm.name == name)),
  )
  if included.is_empty() { fail LastStorm {} }

  @excluded = excluded.map(storm => storm.name)

  // The storms whose names aren't in that list are just those in `included`.
  proof filter_same(
    @storms,
    storm => not @excluded.has(storm.name),
    storm => (old @excluded).has(storm.name) == (storm.name == name),
  )
  @pattern = Pattern.learn(included, @calendar)
  @estimate(now)
}

// Takes in all that the claim file now holds.
pub fn App.update_claims(edit self, contents: [u8], written: Moment, now: Moment) {
  claim if succeeds { @is_as_of(now, old @history) }
  claim @written_on == if succeeds { days.local_day(written, @local) } else { old @written_on }

  @claims.update(contents)
  @written_on = days.local_day(written, @local)
  @estimate(now)
}

// A new day changes the figures only if the clock was behind the file's own time.
pub fn App.check_date(edit self, now: Moment) {
  claim @is_as_of(now, old @history)

  if days.local_day(now, @local) != @today { @estimate(now) }
}

fn App.estimate(edit self, now: Moment) {
  claim @is_current()
  claim is_recorded(@history, @nowcast, @alone, @excluded)
  claim @nowcast.unfinished_day <= @written_on
  claim @is_as_of(now, old @history)

  @today = days.local_day(now, @local)
  last_known = last_known_day(@today, @written_on)
  @nowcast = Nowcast.of(@claims.counts, last_known, @pattern, @calendar, @policies)
  @alone = @own_patterns.map(own => @nowcast.alone(own))
  record(edit @history, @nowcast, @alone, @excluded, now)
}

// Every region is recorded, and not only the one on the screen.
fn record(edit made: History, nowcast: Nowcast, alone: [Alone], excluded: [Text], now: Moment) {
  claim history.begins_with(made.estimates, old made.estimates)
    and is_recorded(made, nowcast, alone, excluded)
  claim every estimate in added(made, old made) {
    estimate.at == now and is_shown(estimate, nowcast, alone, excluded)
  }

  regions = regions_of(nowcast)
  for index, region in regions {
    invariant history.begins_with(made.estimates, old made.estimates)
    invariant every estimate in added(made, old made) {
      estimate.at == now and is_shown(estimate, nowcast, alone, excluded)
    }

    invariant every done in regions[..index] {
      history.last_for(made.estimates, done) is some(last)
        and is_shown(last, nowcast, alone, excluded)
    }

    (totals, range) = (nowcast.totals(region), range_of(nowcast, alone, excluded, region))
    unfinished_day = time.Date.from_day_number(nowcast.unfinished_day_in(region))
    made.record(Estimate {
      at: now,
      region,
      totals,
      range,
      unfinished_day,
      excluded: copy excluded,
    })
  }
}

pub fn App.set_read_problem(edit self, take problem: Text?) { @read_problem = problem }

// `mark_saved` clears it.
pub fn App.set_save_problem(edit self, take problem: Text) { @save_problem = problem }

pub fn App.mark_saved(edit self) {
  @history.mark_saved()
  @save_problem = none
}

// All regions together, as none, and then each one's key.
pub fn App.regions(self) -> List<Text?> { regions_of(@nowcast) }

fn regions_of(nowcast: Nowcast) -> List<Text?> {
  claim every region: Text? { result.has(region) == can_show(nowcast, region) }

  var regions: List<Text?> = [none]
  for key in nowcast.region_keys() { regions.push(key) }
  regions
}

pub fn App.range(self, region: Text?) -> Range? {
  // **Reported ≤ low end ≤ Projected ≤ high end,** for the figures that are shown beside it.
  claim if result is some(range) {
    totals = @nowcast.totals(region)
    totals.reported <= range.low <= totals.projected <= range.high
  }

  // **No claim is projected beyond a cap** by the high end either, unless Projected is beyond it.
  claim if result is some(range) and @nowcast.cap(region) is some(cap) {
    range.high <= cap or range.high == @nowcast.totals(region).projected
  }

  range_of(@nowcast, @alone, @excluded, region)
}

// Whether a cap lowers Projected, the high end or any Alone, even an excluded storm's.
pub fn App.is_capped(self, region: Text?) -> Bool {
  if @nowcast.is_capped(region) or @alone.any(each => each.is_capped(region)) { return true }

  @nowcast.cap(region) is not none
    and @range(region) != uncapped_range(@nowcast, @alone, @excluded, region)
}

fn range_of(nowcast: Nowcast, alone: [Alone], excluded: [Text], region: Text?) -> Range? {
  range = try uncapped_range(nowcast, alone, excluded, region)
  range.capped(nowcast.cap(region), nowcast.totals(region))
}

// This comes from the capped figures, but its own high end hasn't been capped yet.
fn uncapped_range(nowcast: Nowcast, alone: [Alone], excluded: [Text], region: Text?) -> Range? {
  included = included_totals(alone, excluded, region)
  Range.around(nowcast.totals(region), nowcast.finished(region), included)
}

fn included_totals(alone: [Alone], excluded: [Text], region: Text?) -> List<Totals> {
  claim result
    == alone.filter(each => not excluded.has(each.storm)).map(each => each.totals(region))

  alone.filter_map(each => if excluded.has(each.storm) { none } else { each.totals(region) })
}

// **An excluded storm has no effect on the range,** whatever it projects, or if it isn't there.
pub proof fn range_ignores_the_excluded(
  nowcast: Nowcast,
  alone: [Alone],
  others: [Alone],
  excluded: [Text],
  region: Text?,
) {
  require identical(
    alone.filter(each => not excluded.has(each.storm)),
    others.filter(each => not excluded.has(each.storm)),
  )

  claim range_of(nowcast, alone, excluded, region) == range_of(nowcast, others, excluded, region)
}

pub fn App.is_excluded(self, storm: Storm) -> Bool { @excluded.has(storm.name) }

pub fn App.region_name(self, region: Text?) -> Text {
  key = region else return "All regions"
  @claims.region_names.get(key) else key
}
