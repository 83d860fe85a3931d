// What the past storms say about how quickly claims come in.
import ./calendar { Calendar, Offices, Pace, PartOfDay, open_day }
import ./past { Cohort, Storm }
import ./projection { Share, whole }

// A region with fewer past claims than this borrows the delays of all regions together.
pub const min_own_claims = 200

// Closed days are compared with open ones for this long after the damage. Later there are too few
// claims on either to say much.
const days_compared = 28

// `weight` is the claims that are in at this office time, and `rate` is how fast it then grows.
data Knot { time: Int, weight: i128, rate: i128 }

// The share of claims that have been reported, as a function of office time since the damage.
pub type Curve { knots: List<Knot>, claims: Int } where knots.size >= 2

// The share is rounded down, so it reaches a limit such as 2% just when the exact one does.
pub fn Curve.share(self, time: Int) -> Share {
  before = @knots.partition_point(knot => knot.time <= time)
  if before == 0 { return 0 }
  knot = @knots[before - 1]
  weight = knot.weight + knot.rate * (time - knot.time)
  Int(min(weight / (i128(@claims) * extra_digits), whole))
}

// A day's rate is rounded up, so a weight can be a little over, but is never short. These digits
// keep that excess out of the share.
const extra_digits = 10_000_000
const claim_weight = i128(whole) * extra_digits

// The claims reported on a day are spread evenly over that day's office time.
fn Curve.of(cohorts: [Cohort], offices: Map<Text, Offices>, pace: Pace) -> Curve {
  var rate_changes = Map<Int, i128>(), claims = 0
  for cohort in cohorts {
    local = offices[cohort.region]
    for day, count in cohort.counts {
      start = local.time_between(cohort.damaged, day, pace)
      length = max(local.time_between(cohort.damaged, day + 1, pace) - start, 1)
      rate = (count * claim_weight + length - 1) / length
      rate_changes.get_or_insert(start, 0) += rate
      rate_changes.get_or_insert(start + length, 0) -= rate
      claims += count
    }
  }

  var knots = List<Knot>(), knot = Knot { time: 0, weight: 0, rate: 0 }
  for time in rate_changes.keys().sorted() {
    weight = knot.weight + knot.rate * (time - knot.time)
    knot = Knot { time, weight, rate: knot.rate + rate_changes[time] }
    knots.push(knot)
  }

  Curve { knots, claims }
}

// Compares each closure, and the day of reopening, with the mean of the ordinary days on either
// side. If there's nothing to compare, closed days are worth nothing. A `no_claims` day says
// nothing of what the others are worth.
fn measure_pace(cohorts: [Cohort], offices: Map<Text, Offices>) -> Pace {
  // These are all doubled, so that a mean is a whole number.
  var if_open = 0, while_closed = 0, extra_on_reopening = 0
  for cohort in cohorts {
    local = offices[cohort.region]
    counts =
      List.filled_by(days_compared, delay => cohort.counts.get(cohort.damaged + delay) else 0)
    closed = List.filled_by(days_compared, delay => local.is_closed(cohort.damaged + delay))
    no_claims =
      List.filled_by(days_compared, delay => local.takes_no_claims(cohort.damaged + delay))
    for before in 0..days_compared - 1 {
      if closed[before] or not closed[before + 1] { continue }
      length = closed[before + 1..].find(false) else break
      (reopening, after) = (before + length + 1, before + length + 2)
      if after == days_compared or closed[after] { continue }
      if no_claims[before + 1..reopening].has(true) { continue }

      ordinary = counts[before] + counts[after]
      if_open += length * ordinary
      while_closed += 2 * counts[before + 1..reopening].sum()
      extra_on_reopening += 2 * counts[reopening] - ordinary
    }
  }

  on_the_day = part_of_day(while_closed, if_open)
  Pace {
    on_the_day,
    on_reopening: min(part_of_day(extra_on_reopening, if_open), open_day - on_the_day),
  }
}

// Chance can put the ratio outside 0 to 1, but a closed day isn't worth more than an open one.
fn part_of_day(claims: Int, if_open: Int) -> PartOfDay {
  if claims <= 0 { return 0 }
  if claims >= if_open { return open_day }
  (claims * open_day + if_open / 2) / if_open
}

pub type Pattern {
  pub readonly pace: Pace,
  pooled: Frozen<Curve>,
  by_region: Map<Text, Frozen<Curve>>,
}

pub fn Pattern.learn(storms: [Storm], calendar: Calendar) -> Pattern {
  require not storms.is_empty()

  cohorts = storms.flat_map(storm => storm.cohorts)
  regions = cohorts.group_by(cohort => cohort.region)
  offices = Map.of(regions.keys(), region => (copy region, calendar.offices(region)))
  pace = measure_pace(cohorts, offices)

  var by_region = Map<Text, Frozen<Curve>>()
  for region, own in regions {
    if own.sum(cohort => cohort.counts.values().sum()) >= min_own_claims {
      by_region[region] = Frozen.of(Curve.of(own, offices, pace))
    }
  }

  Pattern { pace, pooled: Frozen.of(Curve.of(cohorts, offices, pace)), by_region }
}

pub fn Pattern.has_own_curve(self, region: Str) -> Bool { @by_region.has(region) }

pub fn Pattern.curve(self, region: Str) -> Frozen<Curve> { @by_region.get(region) else @pooled }
