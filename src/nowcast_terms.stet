// The terms that the nowcast's claims are stated in, and their lemmas. None of this runs.
part of nowcast

// How many of these claims have a report that passes the test.
pub spec fn claims_where(tallies: [Tally], test: fn(Report) -> Bool) -> Int {
  tallies.sum(tally => if test(tally.key) { tally.value } else { 0 })
}

// How many claims of one region and damage date were reported on a day that passes the test.
spec fn row_claims(tallies: [Tally], key: Text, damaged: Day, test: fn(Day) -> Bool) -> Int {
  claims_where(
    tallies,
    each => each.region == key and each.damaged == damaged and test(each.reported),
  )
}

spec fn seen_in(regions: Map<Text, Region>, key: Text, damaged: Day) -> Seen {
  regions.get(key)?.rows.get(damaged)?.seen else Seen { finished: 0, unfinished: 0 }
}

// In each row, the finished claims are those from before its region's unfinished day, and the
// unfinished ones are those from that day. That's `last`, unless the region has stalled.
spec fn is_sorted_from(
  regions: Map<Text, Region>,
  tallies: [Tally],
  last: Day,
  stalls: Map<Text, Day>,
) -> Bool {
  every key: Text, damaged: Day {
    seen = seen_in(regions, key, damaged)
    own_last = stalls.get(key) else last
    seen.finished == row_claims(tallies, key, damaged, day => day < own_last)
      and seen.unfinished == row_claims(tallies, key, damaged, day => day == own_last)
  }
}

// The region has a claim that was reported on that day, and none after it.
spec fn is_latest_in(tallies: [Tally], key: Text, day: Day) -> Bool {
  tallies.any(tally => tally.key.region == key and tally.key.reported == day)
    and every tally in tallies { tally.key.region != key or tally.key.reported <= day }
}

// One region's figure, or for none, the sum of them all.
spec fn sum_over(regions: Map<Text, Region>, region: Text?, figure: fn(Region) -> Int) -> Int {
  key = region else return regions.values().sum(each => figure(each))
  if regions.get(key) is some(only) { figure(only) } else { 0 }
}

pub spec fn Nowcast.has_region(self, key: Text) -> Bool { @regions.has(key) }

pub spec fn Nowcast.reported(self, region: Text?) -> Int {
  sum_over(@regions, region, each => each.reported())
}

// A region's rows added up and then capped, or for none, the sum of those figures, unrounded.
pub spec fn Nowcast.projected(self, region: Text?) -> Int {
  key = region else return @regions.entry_list()
    .sum(each => { each.value.projected_within(@policies.cap(each.key)) })

  if @regions.get(key) is some(only) { only.projected_within(@policies.cap(key)) } else { 0 }
}

spec fn Region.projected_within(self, cap: Int?) -> Int {
  projection.parts_within(@projected(), @reported(), cap)
}

// The kept sum is the region's capped figure, and so is the sum of its rows, shrunk or not.
spec fn adds_up(region: Region, cap: Int?, figures: Figures?) -> Bool {
  kept = figures else return false
  kept.sum.capped.reported == region.reported()
    and kept.sum.capped.projected == region.projected_within(cap)
    and kept.rows.values().sum(row => row.projected) == region.projected_within(cap)
}

spec fn Region.reported(self) -> Int {
  @rows.values().sum(row => row.seen.finished + row.seen.unfinished)
}

spec fn Region.projected(self) -> Int {
  @rows.entry_list().sum(row => @projected_row(row.key, row.value.seen) else 0)
}

// The result is optional so that a proof can read a call that panics as none.
fn Region.projected_row(self, damaged: Day, seen: Seen) -> Parts? {
  projection.parts_by(seen, @progress(damaged), projection.whole)
}

spec fn has_all_of(regions: Map<Text, Region>, tallies: [Tally]) -> Bool {
  sum_over(regions, none, each => each.reported()) == tallies.sum(tally => tally.value)
    and every key: Text {
      sum_over(regions, key, each => each.reported())
        == claims_where(tallies, each => each.region == key)
    }
}

spec fn known_by(tallies: [Tally], today: Day) -> [Tally] {
  tallies.filter(tally => tally.key.reported <= today)
}

proof fn sorting_ignores_the_future(
  regions: Map<Text, Region>,
  all: [Tally],
  today: Day,
  last: Day,
  stalls: Map<Text, Day>,
) {
  require last <= today and every _, day in stalls { day <= today }
  require is_sorted_from(regions, known_by(all, today), last, stalls)

  claim is_sorted_from(regions, all, last, stalls)
}
