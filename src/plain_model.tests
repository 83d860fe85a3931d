// The method as README.md and NOTES.md describe it, worked out slowly, a day at a time and in
// floats. It calls none of the program's code and uses none of its constants.
import time
import ./calendar { Calendar, Pace }
import ./past { Cohort }

pub data Model { past: List<Cohort>, calendar: Calendar, pace: Pace }

pub fn Model.new(past: [Cohort], calendar: Calendar) -> Model {
  Model { past, calendar, pace: plain_pace(past, calendar) }
}

fn is_listed(calendar: Calendar, region: Str, day: Int, no_claims: Bool) -> Bool {
  calendar.closures.any(closure => {
    closure.day == day
      and (closure.region else region) == region
      and closure.takes_no_claims == no_claims
  })
}

fn takes_no_claims(calendar: Calendar, region: Str, day: Int) -> Bool {
  is_listed(calendar, region, day, no_claims: true)
}

fn is_closed_anyway(calendar: Calendar, region: Str, day: Int) -> Bool {
  calendar.weekend.weekdays.has(time.Date.from_day_number(day).weekday() - 1)
    or is_listed(calendar, region, day, no_claims: false)
}

pub fn is_closed(calendar: Calendar, region: Str, day: Int) -> Bool {
  takes_no_claims(calendar, region, day) or is_closed_anyway(calendar, region, day)
}

// A day that took no claims brings a plus once the file reaches it, until an open day has finished.
pub fn has_plus(calendar: Calendar, region: Str, file_day: Int, own_day: Int) -> Bool {
  var is_waiting = false
  for day in (calendar.closures.map(closure => closure.day).min() else file_day)..=file_day {
    if takes_no_claims(calendar, region, day) { is_waiting = true }
    if day < own_day and not is_closed(calendar, region, day) { is_waiting = false }
  }

  is_waiting
}

fn claims_on(cohort: Cohort, day: Int) -> F64 { F64(cohort.counts.get(day) else 0) }

// A closure is compared if the four weeks hold the open day before it and two open days after it.
fn plain_pace(past: [Cohort], calendar: Calendar) -> Pace {
  var if_open = 0.0, while_closed = 0.0, extra = 0.0
  for cohort in past {
    var open_days = List<Int>()
    for day in cohort.damaged..cohort.damaged + 4 * 7 {
      if not is_closed(calendar, cohort.region, day) { open_days.push(day) }
    }

    for at in 2..open_days.size {
      (before, reopening, after) = (open_days[at - 2], open_days[at - 1], open_days[at])
      if reopening == before + 1 or after != reopening + 1 { continue }
      run = List.filled_by(reopening - before - 1, offset => before + 1 + offset)
      if run.any(day => takes_no_claims(calendar, cohort.region, day)) { continue }

      ordinary = (claims_on(cohort, before) + claims_on(cohort, after)) / 2.0
      extra += claims_on(cohort, reopening) - ordinary
      for day in run {
        if_open += ordinary
        while_closed += claims_on(cohort, day)
      }
    }
  }

  on_the_day = percent(while_closed, if_open, at_most: 100)
  Pace { on_the_day, on_reopening: percent(extra, if_open, at_most: 100 - on_the_day) }
}

fn percent(part: F64, all: F64, at_most: Int) -> Int {
  if part <= 0.0 { 0 } else { (100.0 * part / all).round().to_int_clamped(0, at_most) }
}

// The office time at the start of each day from the damage on, in hundredths of an open day.
fn Model.day_starts(self, cohort: Cohort, last_day: Int) -> List<Int> {
  var starts: List<Int> = [0], elapsed = 0, backlog = 0
  for day in cohort.damaged..last_day {
    is_ordinary = is_closed_anyway(@calendar, cohort.region, day)
    if takes_no_claims(@calendar, cohort.region, day) {
      backlog += if is_ordinary { @pace.on_the_day + @pace.on_reopening } else { 100 }
    } else if is_ordinary {
      elapsed += @pace.on_the_day
      backlog += @pace.on_reopening
    } else {
      elapsed += 100 + backlog
      backlog = 0
    }

    starts.push(elapsed)
  }

  starts
}

fn size_of(cohorts: [Cohort]) -> Int { cohorts.sum(cohort => cohort.counts.values().sum()) }

// The share of past claims that was in by the start of each day, from the damage to `last_day`.
pub fn Model.shares(self, live: Cohort, last_day: Int) -> List<F64> {
  own = @past.filter(cohort => cohort.region == live.region)
  basis = if size_of(own) >= 200 { own } else { copy @past }
  times = @day_starts(live, last_day)

  var claims = List.filled(times.size, 0.0)
  for cohort in basis {
    starts = @day_starts(cohort, (cohort.counts.keys().max() else cohort.damaged) + 1)
    for day, count in cohort.counts {
      (start, end) = (starts[day - cohort.damaged], starts[day - cohort.damaged + 1])
      for at, now in times {
        if now > start {
          claims[at] += F64(count) * min(F64(now - start) / F64(end - start), 1.0)
        }
      }
    }
  }

  claims.map(count => count / F64(size_of(basis)))
}

// How far off floats may be. The tests' storms are too small to come this near a limit and miss it.
pub const float_error = 0.000_000_001

pub fn is_too_early(share: F64) -> Bool { share < 0.02 * (1.0 - float_error) }

// Whether a region's projection expects ten claims on the days between `after` and the unfinished
// one. A damage date that's too early has no projection.
pub fn Model.has_stalled(self, own: [Cohort], after: Int, unfinished_day: Int) -> Bool {
  var expected = 0.0
  for live in own {
    shares = @shares(live, unfinished_day)
    reached = shares[unfinished_day - live.damaged]
    if is_too_early(reached) { continue }

    finished = live.counts.filter((day, _) => day < unfinished_day).values().sum()
    for day in after + 1..unfinished_day {
      delay = day - live.damaged
      expected += F64(finished) / reached * (shares[delay + 1] - shares[delay])
    }
  }

  expected >= 10.0 - float_error
}

// One damage date's projection, or none if it's too early.
pub fn Model.projection(self, live: Cohort, unfinished_day: Int) -> F64? {
  shares = @shares(live, unfinished_day + 1)
  age = unfinished_day - live.damaged
  if is_too_early(shares[age]) { return none }

  scaled = F64(live.counts.filter((day, _) => day < unfinished_day).values().sum()) / shares[age]
  scaled + max(claims_on(live, unfinished_day) - scaled * (shares[age + 1] - shares[age]), 0.0)
}

// What one damage date's projection expects on a day after the unfinished one.
pub fn Model.expected_on(self, live: Cohort, unfinished_day: Int, day: Int) -> F64 {
  shares = @shares(live, day + 1)
  (reached, delay) = (shares[unfinished_day - live.damaged], day - live.damaged)
  if is_too_early(reached) { return 0.0 }

  finished = live.counts.filter((reported, _) => reported < unfinished_day).values().sum()
  F64(finished) / reached * (shares[delay + 1] - shares[delay])
}

// A region's figure under its cap. Claims that have been reported count, however many they are.
pub fn capped(figure: F64, reported: Int, policies: Int?) -> F64 {
  cap = policies else return figure
  if figure <= F64(cap) { figure } else if reported > cap { F64(reported) } else { F64(cap) }
}
