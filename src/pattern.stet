// What the past storms say about how quickly claims come in.
import ./calendar { Calendar, Offices, Pace, open_day }
import ./past { Cohort, Storm }
import ./projection { Share, whole }

// A region with fewer past claims than this borrows the delays of all regions together.
pub const min_own_claims = 200

// Closed days are compared with open ones for this long after the damage. Later there are too few
// claims on either to say much.
const days_compared = 28

// `weight` is the claims that are in at this office time, and `rate` is how fast it then grows.
data Knot { time: Int, weight: Int, rate: Int }

// The share of claims that have been reported, as a function of office time since the damage.
pub type Curve { knots: List<Knot> } where knots.size >= 2

pub fn Curve.share(self, time: Int) -> Share {
  before = @knots.partition_point(knot => knot.time <= time)
  if before == 0 { return 0 }
  knot = @knots[before - 1]
  weight = knot.weight + knot.rate * (time - knot.time)
  weight.mul_div(whole, @knots[@knots.size - 1].weight, :floor) else panic("a curve has claims")
}

// The claims reported on a day are spread evenly over that day's office time. Each weighs a
// multiple of both lengths of day, so that the rates are exact.
fn Curve.of(cohorts: [Cohort], offices: Map<Text, Offices>, pace: Pace) -> Curve {
  closed_day = max(pace, 1)
  var rate_changes = Map<Int, Int>()
  for cohort in cohorts {
    local = offices[cohort.region]
    for day, count in cohort.counts {
      start = local.time_between(cohort.damaged, day, pace)
      length = if local.is_closed(day) { closed_day } else { open_day }
      rate = count * (open_day * closed_day / length)
      rate_changes.get_or_insert(start, 0) += rate
      rate_changes.get_or_insert(start + length, 0) -= rate
    }
  }

  var knots = List<Knot>(), knot = Knot { time: 0, weight: 0, rate: 0 }
  for time in rate_changes.keys().sorted() {
    weight = knot.weight + knot.rate * (time - knot.time)
    knot = Knot { time, weight, rate: knot.rate + rate_changes[time] }
    knots.push(knot)
  }

  Curve { knots }
}

// Compares the claims on each closed day with the mean of the nearest open day on either side. If
// there's nothing to compare, no time passes on a closed day.
fn measure_pace(cohorts: [Cohort], offices: Map<Text, Offices>) -> Pace {
  var on_closed_days = 0, on_either_side = 0
  for cohort in cohorts {
    local = offices[cohort.region]
    var last_open: Int? = none, closed_run = List<Int>()
    for day in cohort.damaged..cohort.damaged + days_compared {
      count = cohort.counts.get(day) else 0
      if local.is_closed(day) {
        closed_run.push(count)
        continue
      }

      if last_open is some(before) {
        on_closed_days += closed_run.sum()
        on_either_side += closed_run.size * (before + count)
      }

      last_open = count
      closed_run.clear()
    }
  }

  // If closed days were the busier ones, closing evidently holds nobody up.
  if on_closed_days == 0 { return 0 }
  if on_closed_days * 2 >= on_either_side { return open_day }
  (on_closed_days * 2 * open_day + on_either_side / 2) / on_either_side
}

pub type Pattern {
  pub readonly pace: Pace,
  pooled: Frozen<Curve>,
  by_region: Map<Text, Frozen<Curve>>,
}

pub fn Pattern.learn(storms: [Storm], calendar: Calendar) -> Pattern {
  require not storms.is_empty()

  cohorts = storms.flat_map(storm => storm.cohorts)
  regions = cohorts.group_by(cohort => cohort.region)
  offices = Map.of(regions.keys(), region => (copy region, calendar.offices(region)))
  pace = measure_pace(cohorts, offices)

  var by_region = Map<Text, Frozen<Curve>>()
  for region, own in regions {
    if own.sum(cohort => cohort.counts.values().sum()) >= min_own_claims {
      by_region[region] = Frozen.of(Curve.of(own, offices, pace))
    }
  }

  Pattern { pace, pooled: Frozen.of(Curve.of(cohorts, offices, pace)), by_region }
}

pub fn Pattern.has_own_curve(self, region: Str) -> Bool { @by_region.has(region) }

pub fn Pattern.curve(self, region: Str) -> Frozen<Curve> { @by_region.get(region) else @pooled }
