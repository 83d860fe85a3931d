// Where a cap lowers a region's projection, and what that leaves for each damage date.
part of nowcast

// All regions together have a cap only if each one that has claims does.
pub fn Nowcast.cap(self, region: Text?) -> Int? {
  claim if region is some(key) {
    result == @policies.caps.get(key)
  } else if not @policies.caps.is_empty() and every key, _ in @regions { @policies.caps.has(key) } {
    result is some(total) and total == @policies.caps.values().sum()
  } else {
    result is none
  }

  if region is some(key) { return @policies.cap(key) }
  if @regions.any((key, _) => @policies.cap(key) is none) { none } else { @policies.total() }
}

// Whether a cap lowers Projected, as it's shown.
pub fn Nowcast.is_capped(self, region: Text?) -> Bool {
  if @policies.caps.is_empty() { return false }

  var capped = Unrounded.zero(), uncapped = Unrounded.zero()
  @each_region(region, (key, each) => {
    own = each.uncapped()
    (capped, uncapped) = (capped.plus(own.capped(@policies.cap(key))), uncapped.plus(own))
  })

  capped.rounded() != uncapped.rounded()
}

// The keys of the regions that have reported more claims than they have policies.
pub fn Nowcast.over_cap(self) -> List<Text> {
  claim every key: Text {
    result.has(key) == (@policies.caps.get(key) is some(cap) and @reported(key) > cap)
  }

  @regions.keys().filter(key => @policies.cap(key) is some(cap) and @regions[key].claims() > cap)
}

fn Region.claims(self) -> Int {
  claim result == @reported()

  var claims = 0
  for _, row in @rows { claims += row.seen.finished + row.seen.unfinished }
  claims
}

fn project_rows(regions: Map<Text, Region>, policies: Policies) -> Map<Text, Map<Day, Unrounded>> {
  claim rows_add_up(regions, policies, result)

  var figures = Map<Text, Map<Day, Unrounded>>()
  for key, region in regions {
    invariant every done, each in regions {
      _rest.has(done) or adds_up(each, policies.cap(done), figures.get(done))
    }

    figures[key] = region.rows_within(policies.cap(key))
  }

  figures
}

// The dates are sorted so that the order of the claim file doesn't decide the rounding.
fn Region.rows_within(self, cap: Int?) -> Map<Day, Unrounded> {
  claim result.values().sum(row => row.projected) == @projected_within(cap)

  var rows = @rows.map((damaged, row) => (damaged, Unrounded.of(row.seen, @progress(damaged))))
  prove rows.sum(row => row.1.projected) == @projected()
  prove rows.sum(row => row.1.reported) == @reported()
  prove every i in 0..rows.size, j in 0..i { rows[i].0 != rows[j].0 }
  rows.sort_by(row => row.0)
  prove every i in 0..rows.size, j in 0..i { rows[i].0 != rows[j].0 }
  shrunk = projection.shrink_to(cap, rows.map(row => row.1))
  var by_date = Map<Day, Unrounded>()
  for at, row in shrunk {
    invariant every later in at..rows.size { not by_date.has(rows[later].0) }
    invariant by_date.values().sum(each => each.projected)
      == shrunk[..at].sum(each => each.projected)

    by_date[rows[at].0] = row
  }

  by_date
}

// **A cap changes no other region's figures,** and no stall. Whatever else two files of policies
// say, a region gets the same totals from both if it has the same cap in them, or none.
pub proof fn other_caps_have_no_effect(
  counts: Map<Report, Int>,
  today: Day,
  pattern: Pattern,
  calendar: Calendar,
  policies: Policies,
  others: Policies,
  key: Text,
) {
  require policies.caps.get(key) == others.caps.get(key)

  claim if Nowcast.of(counts, today, pattern, calendar, policies) returns one
      and Nowcast.of(counts, today, pattern, calendar, others) returns other {
    identical(one.stalls, other.stalls)
      and one.reported(key) == other.reported(key)
      and one.projected(key) == other.projected(key)
  }
}
