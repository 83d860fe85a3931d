// Small storms, calendars and files for the other tests.
import time
import zone { Zone }
import ./app { App }
import ./claim_file { ClaimFile }
import ./calendar { Calendar, Weekend }
import ./days { Day }
import ./history { History }
import ./past { Cohort, Storm }
import ./policies { Cap, Policies }

// 6 January 2020.
pub const monday: Day = 18_267
pub const wednesday_noon = date(monday + 2).start_of_day() + 12h

pub fn never_closed() -> Calendar { Calendar { weekend: Weekend { weekdays: Set() } } }

pub fn weekends() -> Calendar { Calendar { weekend: Weekend { weekdays: Set.of([5, 6]) } } }

// `by_delay` has the claims reported on the day of the damage, on the next day and so on.
pub fn cohort(region: Str, damaged: Day, by_delay: [Int]) -> Cohort {
  var counts = Map<Int, Int>()
  for delay, count in by_delay {
    if count > 0 { counts[damaged + delay] = count }
  }

  Cohort { region, damaged, counts }
}

pub fn storm(name: Str, damaged: Day, by_delay: [Int]) -> Storm {
  Storm.new(name, [cohort("north", damaged, by_delay)])
}

// A claim file with a row for each claim in these cohorts.
pub fn claims_csv(live: [Cohort]) -> Text {
  var text = "claim_id,region,damage_date,report_date\n"
  for each in live {
    for day, count in each.counts {
      cells = "{each.region},{date(each.damaged)},{date(day)}"
      for number in 0..count {
        text.add("{each.region}/{each.damaged}/{day}/{number},{cells}\n")
      }
    }
  }

  text
}

// A file of past storms, each of which is a name and its claims.
pub fn past_csv(storms: [(Str, List<Cohort>)]) -> Text {
  var text = "storm,region,damage_date,report_date,claims\n"
  for (name, cohorts) in storms {
    for each in cohorts {
      for day, count in each.counts {
        text.add("{name},{each.region},{date(each.damaged)},{date(day)},{count}\n")
      }
    }
  }

  text
}

fn date(day: Day) -> time.Date { time.Date.from_day_number(day) }

// The past storm that most tests use has 10%, 40%, 30% and 20% of its claims on its four days.
pub const ada_delays = [100, 400, 300, 200]

// Ada had 50% of its claims after two days, and Bo had 30%.
pub fn sample_storms() -> List<Storm> {
  [storm("Ada", monday - 70, ada_delays), storm("Bo", monday - 63, [100, 200, 300, 200, 200])]
}

// On a Wednesday, after a storm on Monday. A test passes just what it needs to be different.
pub fn sample_app(
  more_rows: Str = "",
  calendar: Calendar = weekends(),
  earlier: History = History.new(),
  caps: [(Text, Cap)] = [],
  claims: Str = sample_claims(),
  storms: [Storm] = sample_storms(),
  written: Moment = wednesday_noon,
  now: Moment = wednesday_noon,
  local: Zone = Zone.new_utc(),
) -> App {
  var file = ClaimFile.new()
  file.update(claims + more_rows)
  policies = Policies { caps: Map.of_pairs(copy caps) }
  App.new(storms, calendar, file, written, earlier, local, now, policies)
}

pub fn sample_past() -> Text {
  past_csv(sample_storms().map(each => (each.name[..], copy each.cohorts)))
}

pub const late_claim = "late,North,2020-01-06,2020-01-07\n"

pub fn sample_claims() -> Text {
  claims_csv([cohort("North", monday, [20, 60, 5]), cohort("South", monday, [5, 15])])
}

// Whether some line of the screen has these words, whatever the spaces between them.
pub fn has_words(screen: Str, words: Str) -> Bool {
  screen.lines().any(line => line.words().list().join(" ").contains(words))
}
