// Where a cap lowers a region's projection, and what that leaves for each damage date.
part of nowcast

// All regions together have a cap only if each one that has claims does.
pub fn Nowcast.cap(self, region: Text?) -> Int? {
  if region is some(key) { return @policies.cap(key) }
  if @regions.any((key, _) => @policies.cap(key) is none) { none } else { @policies.total() }
}

// Whether a cap lowers Projected.
pub fn Nowcast.is_capped(self, region: Text?) -> Bool {
  if region is some(key) { @capped_rows.has(key) } else { not @capped_rows.is_empty() }
}

// The rows of just those regions whose cap lowers Projected.
fn cap_rows(regions: Map<Text, Region>, policies: Policies) -> Map<Text, Map<Day, Totals>> {
  var capped = Map<Text, Map<Day, Totals>>()
  for key, region in regions {
    if policies.cap(key) is some(cap) and region.totals().is_lowered_by(cap) {
      capped[key] = region.rows_within(cap)
    }
  }

  capped
}

// The dates are sorted so that the order of the claim file doesn't decide the rounding.
fn Region.rows_within(self, cap: Int) -> Map<Day, Totals> {
  dates = @rows.keys().sorted()
  rows = dates.map(damaged => Totals.of(@rows[damaged].seen, @progress(damaged)))
  var by_date = Map<Day, Totals>()
  for at, row in projection.shrink_to(cap, rows) { by_date[dates[at]] = row }
  by_date
}
