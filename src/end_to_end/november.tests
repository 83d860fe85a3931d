// Helpers that write the files for a storm in November 2026, which most of these tests use.
import time
import server/scenarios { move_clock, read_file, write_file }
import ../days { Day }
import ../fixtures { ada_delays, claims_csv, cohort, past_csv }
import ../main { on_machine }
import ../past { Cohort }

// The past storms were on Monday 2026-08-31, and the live storm is on Monday 2026-11-09.
pub const ada_day: Day = 20_696
pub const storm_day: Day = 20_766

pub const bea_delays = [300, 500, 100, 100]
pub const cy_delays = [50, 150, 300, 500]

// A storm with no claims on its first day.
pub const late_start = [0, 200, 300, 500]

// It's a week after the storm, and Ada is the only past one.
pub fn in_november(north: [Int], south: [Int], story: fn()) {
  on_machine(() => {
    move_clock(time.Date.from_day_number(storm_day + 7).start_of_day() + 12h - Clock.now())
    write_file("claims.csv", november_claims(north, south))
    write_file("past.csv", past_csv([("Ada", ada())]))
    story()
  })
}

// Each list has a region's claims by day, from the Monday on.
fn november_claims(north: [Int], south: [Int]) -> Text {
  claims_csv([cohort("North", storm_day, north), cohort("South", storm_day, south)])
}

pub fn add_claims(north: [Int], south: [Int]) {
  rows = november_claims(north, south).lines()[1..].map(row => "late/{row}\n")
  earlier = read_file("claims.csv") else panic("it has been written")
  write_file("claims.csv", "{earlier}{rows.join("")}")
}

pub fn by_region(north: [Int], south: [Int]) -> List<Cohort> {
  [cohort("north", ada_day, north), cohort("south", ada_day, south)]
}

pub fn ada() -> List<Cohort> { by_region(ada_delays, ada_delays) }

// Bea was quicker than Ada, and Cy was slower.
pub fn write_three_storms(
  bea: List<Cohort> = by_region(bea_delays, bea_delays),
  cy: List<Cohort> = by_region(cy_delays, cy_delays),
) {
  write_file("past.csv", past_csv([("Ada", ada()), ("Bea", bea), ("Cy", cy)]))
}

pub fn close_south(dates: [Str], no_claims: Str) {
  rows = dates.map(date => "{date},south,{no_claims}\n")
  write_file("closed.csv", "date,region,no_claims\n{rows.join("")}")
}

pub fn write_policies(rows: Str) { write_file("policies.csv", "region,policies\n{rows}\n") }
