// When the offices are closed. Delays are measured in office time, which passes slowly while they
// are, so a storm on a Friday can be compared with one on a Monday.
import ./days { Day }
import ./records { BadRow }

// Office time is counted in hundredths of an open day.
pub const open_day = 100

pub type PartOfDay = Int where 0 <= it <= open_day

// What a closed day is worth. `on_the_day` passes while it lasts, and `on_reopening` is added to
// the next open day, when those who couldn't get through call again.
pub data Pace { on_the_day: PartOfDay, on_reopening: PartOfDay }

// The days of the week on which every office is closed, where 0 is Monday.
pub data Weekend { weekdays: Set<Int> }

const weekday_names = ["mon", "tue", "wed", "thu", "fri", "sat", "sun"]

// Reads a list such as "fri,sat", or "none". Offices have to open on some day.
pub fn Weekend.parse(text: Str) -> Weekend? {
  var weekdays = Set<Int>()
  if text != "none" {
    for word in text.split(',') {
      weekdays.add(try weekday_names.find_where(name => name.equals_no_case_ascii(word.trim())))
    }
  }

  if weekdays.size == 7 { none } else { Weekend { weekdays } }
}

// Day 0 was a Thursday.
fn Weekend.has(self, day: Int) -> Bool { @weekdays.has((day + 3).floor_mod(7)) }

// A closure with no region is for every office.
pub data Closure { day: Day, region: Text? }

pub fn parse_closures(text: Str) -> List<Closure> {
  var closures = List<Closure>()
  records.each_row(text, ["date"], (columns, row) => {
    region = columns.optional(row, "region").map(name => records.region_key(name))
    day = columns.day(row, "date")
    if not days.is_one_day(columns.text(row, "date")) {
      fail BadRow { reason: "only a time can follow the date, so give each closed day a row" }
    }

    closures.push(Closure { day, region })
  })

  closures
}

pub data Calendar { weekend: Weekend, closures: List<Closure> = [] }

// The closures that no open day has followed before `day`.
pub fn Calendar.closures_just_before(self, day: Day) -> List<Closure> {
  var last_weekday = day - 1
  while @weekend.has(last_weekday) { last_weekday -= 1 }
  @closures.filter(closure => last_weekday <= closure.day < day)
}

// One region's calendar. `other_days` is sorted, and has no repeats and no day of a weekend.
pub type Offices { weekend: Weekend, other_days: List<Day> }

pub fn Calendar.offices(self, region: Str) -> Offices {
  var other_days = List<Day>()
  for closure in @closures {
    if closure.region is some(only) and only != region { continue }
    if not @weekend.has(closure.day) { other_days.push(closure.day) }
  }

  other_days.sort()
  other_days.dedup()
  Offices { weekend: @weekend, other_days }
}

pub fn Offices.is_closed(self, day: Int) -> Bool { @closed_days(day, day + 1) == 1 }

// Returns the office time from the start of one day to the start of another.
pub fn Offices.time_between(self, from: Int, to: Int, pace: Pace) -> Int {
  closed = @closed_days(from, to)
  var closed_since = to
  while closed_since > from and @is_closed(closed_since - 1) { closed_since -= 1 }

  reopened = closed - (to - closed_since)
  (to - from - closed) * open_day + closed * pace.on_the_day + reopened * pace.on_reopening
}

// This doesn't visit each day, since a mistyped year can put centuries between the two.
fn Offices.closed_days(self, from: Int, to: Int) -> Int {
  require from <= to

  weeks = (to - from) / 7
  var count = weeks * @weekend.weekdays.size
  for day in from + weeks * 7..to {
    if @weekend.has(day) { count += 1 }
  }

  count
    + @other_days.partition_point(day => day < to)
    - @other_days.partition_point(day => day < from)
}
