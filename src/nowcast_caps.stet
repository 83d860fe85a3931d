// Where a cap lowers a region's projection, and what that leaves for each damage date.
part of nowcast

// A projection for one region or several, with their caps and without them.
data Sum { capped: Unrounded, uncapped: Unrounded }

fn Sum.zero() -> Sum { Sum { capped: Unrounded.zero(), uncapped: Unrounded.zero() } }

fn Sum.of(uncapped: Unrounded, cap: Int?) -> Sum { Sum { capped: uncapped.capped(cap), uncapped } }

fn Sum.plus(self, other: Sum) -> Sum {
  Sum { capped: @capped.plus(other.capped), uncapped: @uncapped.plus(other.uncapped) }
}

// Whether a cap lowers the figure as it's shown.
fn Sum.is_capped(self) -> Bool { @capped.rounded() != @uncapped.rounded() }

// One region's projection. If its cap lowers the sum, the rows have been shrunk to fit.
data Figures { sum: Sum, rows: Map<Day, Unrounded> }

// All regions together have a cap only if each one that has claims does.
pub fn Nowcast.cap(self, region: Text?) -> Int? {
  claim if region is some(key) {
    result == @policies.caps.get(key)
  } else if not @policies.caps.is_empty() and every key, _ in @regions { @policies.caps.has(key) } {
    result is some(total) and total == @policies.caps.values().sum()
  } else {
    result is none
  }

  if region is some(key) { return @policies.cap(key) }
  if @regions.any((key, _) => @policies.cap(key) is none) { none } else { @policies.total() }
}

pub fn Nowcast.is_capped(self, region: Text?) -> Bool { @sum(region).is_capped() }

// The keys of the regions that have reported more claims than they have policies.
pub fn Nowcast.over_cap(self) -> List<Text> {
  claim every key: Text {
    result.has(key) == (@policies.caps.get(key) is some(cap) and @reported(key) > cap)
  }

  @regions.keys().filter(key => @policies.cap(key) is some(cap) and @sum(key).capped.reported > cap)
}

fn project(regions: Map<Text, Region>, policies: Policies) -> Map<Text, Figures> {
  claim every key, region in regions { adds_up(region, policies.cap(key), result.get(key)) }

  var figures = Map<Text, Figures>()
  for key, region in regions {
    invariant every done, each in regions {
      _rest.has(done) or adds_up(each, policies.cap(done), figures.get(done))
    }

    cap = policies.cap(key)
    figures[key] = Figures { sum: Sum.of(region.uncapped(), cap), rows: region.rows_within(cap) }
  }

  figures
}

// The dates are sorted so that the order of the claim file doesn't decide the rounding.
fn Region.rows_within(self, cap: Int?) -> Map<Day, Unrounded> {
  claim result.values().sum(row => row.projected) == @projected_within(cap)

  var rows = @rows.map((damaged, row) => (damaged, Unrounded.of(row.seen, @progress(damaged))))
  prove rows.sum(row => row.1.projected) == @projected()
  prove rows.sum(row => row.1.reported) == @reported()
  prove every i in 0..rows.size, j in 0..i { rows[i].0 != rows[j].0 }
  rows.sort_by(row => row.0)
  prove every i in 0..rows.size, j in 0..i { rows[i].0 != rows[j].0 }
  shrunk = projection.shrink_to(cap, rows.map(row => row.1))
  var by_date = Map<Day, Unrounded>()
  for at, row in shrunk {
    invariant every later in at..rows.size { not by_date.has(rows[later].0) }
    invariant by_date.values().sum(each => each.projected)
      == shrunk[..at].sum(each => each.projected)

    by_date[rows[at].0] = row
  }

  by_date
}

// **A cap changes no other region's figures,** and no stall. Whatever else two files of policies
// say, a region gets the same totals from both if it has the same cap in them, or none.
pub proof fn other_caps_have_no_effect(
  counts: Map<Report, Int>,
  today: Day,
  pattern: Pattern,
  calendar: Calendar,
  policies: Policies,
  others: Policies,
  key: Text,
) {
  require policies.caps.get(key) == others.caps.get(key)

  claim if Nowcast.of(counts, today, pattern, calendar, policies) returns one
      and Nowcast.of(counts, today, pattern, calendar, others) returns other {
    identical(one.stalls, other.stalls)
      and one.reported(key) == other.reported(key)
      and one.projected(key) == other.projected(key)
  }
}
