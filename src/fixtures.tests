// Small storms and calendars for the other tests.
import ./calendar { Calendar, Weekend }
import ./days { Day }
import ./past { Cohort, Storm }

// 6 January 2020.
pub const monday: Day = 18_267

pub fn never_closed() -> Calendar { Calendar { weekend: Weekend { weekdays: Set() } } }

pub fn weekends() -> Calendar { Calendar { weekend: Weekend { weekdays: Set.of([5, 6]) } } }

// `by_delay` has the claims reported on the day of the damage, on the next day and so on.
pub fn cohort(region: Str, damaged: Day, by_delay: [Int]) -> Cohort {
  var counts = Map<Int, Int>()
  for delay, count in by_delay {
    if count > 0 { counts[damaged + delay] = count }
  }

  Cohort { region, damaged, counts }
}

pub fn storm(name: Str, damaged: Day, by_delay: [Int]) -> Storm {
  Storm.new(name, [cohort("north", damaged, by_delay)])
}
