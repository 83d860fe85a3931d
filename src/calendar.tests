import time
import ./records { BadLine }

expect Weekend.parse("Fri, sat") == Weekend { weekdays: Set.of([4, 5]) }
expect Weekend.parse("none") == Weekend { weekdays: Set() }
expect Weekend.parse("") is none and Weekend.parse("sat,sunny") is none
expect Weekend.parse("mon,tue,wed,thu,fri,sat,sun") is none

test "a closure is for one region, or for all if it names none" {
  expect parse_closures("date,region,why\n1970-01-02,,holiday\n1970-01-05,North,flood\n")
    == [Closure { day: 1, region: none }, Closure { day: 4, region: "north" }]
  expect parse_closures("date,region\n1970-01-02,ÅLAND")[0].region == records.region_key("åland")
  expect parse_closures("date\n1970-01-02") == [Closure { day: 1, region: none }]
}

test "no_claims is yes, no or blank, in any case" {
  (cell, takes_no_claims) = each(("yes", true), (" YES ", true), ("No", false), ("", false))
  start = "date,No_Claims\n1970-01-02"
  expect parse_closures("{start},{cell}") == [Closure { day: 1, region: none, takes_no_claims }]
  expect parse_closures("{start},{each("y", "true", "1", "yes no")}") fails BadLine { line: 2, .. }
}

test "a mistake in the closures is reported with its line" {
  expect parse_closures("") fails BadLine { line: 1, reason: "there's no date column" }
  expect parse_closures("date\n1970-01-02\nsoon\n") fails BadLine { line: 3, .. }
  expect parse_closures("date\n\"1970") fails BadLine { line: 2, reason: "a quote isn't closed" }
}

test "two stray quotes don't hide a closure" {
  expect parse_closures(
    "date,region,why\n1970-01-02,,\"6 inch snow\n1970-01-05,,snow 9\"\n"
  ) fails BadLine { line: 2, reason: "a quote isn't closed" }

  expect parse_closures("date,region,why\n1970-01-02,,\"snow\nice, and wind\"\n").size == 1
}

type NearDay = Int where -20 <= it <= 20
type Weekday = Int where 0 <= it <= 6
type Where = everywhere | here | elsewhere

test "office time is what walking through the days gives" (
  weekdays: List<Weekday>,
  closed: List<(NearDay, Where, Bool)>,
  from: NearDay,
  length: u8,
  pace: Pace,
) {
  closures = closed.map(((day, place, takes_no_claims)) => {
    Closure {
      day,
      region: if place is :everywhere { none } else { copy place.name },
      takes_no_claims,
    }
  })

  offices = Calendar { weekend: Weekend { weekdays: Set.of(weekdays) }, closures }.offices("here")

  var expected = 0, backlog = 0
  for day in from..from + length {
    rows = closed.filter(((listed, place, _)) => listed == day and place is not :elsewhere)
    is_closed = weekdays.has(time.Date.from_day_number(day).weekday() - 1)
      or rows.any(((_, _, no_claims)) => not no_claims)
    takes_no_claims = rows.any(((_, _, no_claims)) => no_claims)
    expect offices.is_closed(day) == (is_closed or takes_no_claims)
    if takes_no_claims {
      backlog += if is_closed { pace.on_the_day + pace.on_reopening } else { 100 }
    } else {
      expected += if is_closed { pace.on_the_day } else { 100 + backlog }
      backlog = if is_closed { backlog + pace.on_reopening } else { 0 }
    }
  }

  expect offices.time_between(from, from + length, pace) == expected
}

test "a range of closed days is refused, and not taken for its first day" {
  expect parse_closures("date\n2026-12-24 to 2026-12-28\n") fails records.BadLine { line: 2, .. }
}

test "a closure's date can be followed by a time, but by nothing that names more days" {
  time = each(
    "",
    "T00:00:00Z",
    "T09:30:00.000+01:00",
    " 0:00",
    " 12:00:00 AM",
    " 00:00:00 UTC",
    " 00:00 -0500",
  )
  start = "date\n2026-12-24{time}"
  expect parse_closures(start) == parse_closures("date\n2026-12-24")

  separator = each(" ", " - ", " – ", " to ", "/", "..", "; ")
  end = each("2026-12-28{time}", "28", "28 Dec", "Monday", "12/28/2026")
  expect parse_closures("{start}{separator}{end}") fails records.BadLine { line: 2, .. }
}

test "a closure is taken for every office only if no column could be its region" {
  region_name = each("", "region,", " Region ,", "office,", "regions,", ",")
  (no_claims_name, note_name) = (each("", ",no_claims"), each("", ",why"))
  header = "{region_name}date{no_claims_name}{note_name}"
  before = if region_name == "" { "" } else { "south," }
  text = "{header}\n{before}1970-01-02{",no".repeat("{no_claims_name}{note_name}".count(","))}\n"

  if region_name is "region," | " Region ," {
    expect parse_closures(text) == [Closure { day: 1, region: "south" }]
  } else if region_name == "" and note_name == "" {
    expect parse_closures(text) == [Closure { day: 1, region: none }]
  } else {
    expect parse_closures(each(text, header)) fails BadLine { line: 1, .. }
  }
}
