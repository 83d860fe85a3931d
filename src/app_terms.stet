// The terms that the app's claims are stated in. None of this runs.
part of app

import ./records

// The day is worked out again here, so that a slip in `last_known_day` can't change the claim too.
spec fn App.is_current(self) -> Bool {
  last_known = min(@today, @written_on)
  nowcast_of(@claims.counts, last_known, @pattern, @calendar, @policies) is some(fresh)
    and identical(@nowcast, fresh)
}

spec fn can_show(nowcast: Nowcast, region: Text?) -> Bool {
  if region is some(key) { nowcast.has_region(key) } else { true }
}

spec fn is_shown(estimate: Estimate, nowcast: Nowcast, alone: [Alone], excluded: [Text]) -> Bool {
  estimate.totals == totals_of(nowcast, estimate.region)
    and known_range(nowcast, alone, excluded, estimate.region) is some(range)
    and estimate.range == range
    and estimate.unfinished_day
      == time.Date.from_day_number(nowcast.unfinished_day_in(estimate.region))
    and estimate.excluded == excluded
}

// Whichever region is on the screen, its last estimate has the figures that are shown.
spec fn is_recorded(made: History, nowcast: Nowcast, alone: [Alone], excluded: [Text]) -> Bool {
  every region: Text? {
    if can_show(nowcast, region) {
      history.last_for(made.estimates, region) is some(last)
        and is_shown(last, nowcast, alone, excluded)
    }
  }
}

spec fn added(later: History, earlier: History) -> [Estimate] {
  later.estimates[min(earlier.estimates.size, later.estimates.size)..]
}

// The date is that of `now`, which is also the time on each estimate that has been added.
spec fn App.is_as_of(self, now: Moment, earlier: History) -> Bool {
  @today == days.local_day(now, @local)
    and every estimate in added(@history, earlier) { estimate.at == now }
}

// These results are optional so that a proof can read a call that panics as none.
fn pattern_without(excluded: [Text], storms: [Storm], calendar: Calendar) -> Pattern? {
  Pattern.learn(storms.filter(storm => not excluded.has(storm.name)), calendar)
}

fn nowcast_of(
  counts: Map<records.Report, Int>,
  today: Day,
  pattern: Pattern,
  calendar: Calendar,
  policies: Policies,
) -> Nowcast? {
  Nowcast.of(counts, today, pattern, calendar, policies)
}

fn totals_of(nowcast: Nowcast, region: Text?) -> Totals? { nowcast.totals(region) }

fn known_range(nowcast: Nowcast, alone: [Alone], excluded: [Text], region: Text?) -> Range?? {
  some(range_of(nowcast, alone, excluded, region))
}

fn own_pattern_of(storm: Storm, calendar: Calendar) -> OwnPattern? {
  OwnPattern.learn(storm, calendar)
}

fn alone_of(nowcast: Nowcast, own: OwnPattern) -> Alone? { nowcast.alone(own) }
