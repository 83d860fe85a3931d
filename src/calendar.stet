// When the offices are closed. Delays are measured in office time, which passes slowly while they
// are, so a storm on a Friday can be compared with one on a Monday.
import ./days { Day }
import ./records { BadRow, Columns, Required }

// Office time is counted in hundredths of an open day.
pub const open_day = 100

pub type PartOfDay = Int where 0 <= it <= open_day

// What a closed day is worth. `on_the_day` passes while it lasts, and `on_reopening` is added to
// the next open day, when those who couldn't get through call again.
pub data Pace { on_the_day: PartOfDay, on_reopening: PartOfDay }

// The days of the week on which every office is closed, where 0 is Monday.
pub data Weekend { weekdays: Set<Int> }

const weekday_names = ["mon", "tue", "wed", "thu", "fri", "sat", "sun"]

// Reads a list such as "fri,sat", or "none". Offices have to open on some day.
pub fn Weekend.parse(text: Str) -> Weekend? {
  var weekdays = Set<Int>()
  if text != "none" {
    for word in text.split(',') {
      weekdays.add(try weekday_names.find_where(name => name.equals_no_case_ascii(word.trim())))
    }
  }

  if weekdays.size == 7 { none } else { Weekend { weekdays } }
}

// Day 0 was a Thursday.
fn Weekend.has(self, day: Int) -> Bool { @weekdays.has((day + 3).floor_mod(7)) }

// A closure with no region is for every office. `takes_no_claims` makes it a `no_claims` day, and
// any other closure is called ordinary.
pub data Closure { day: Day, region: Text?, takes_no_claims: Bool = false }

const required_columns = [Required { name: "date", holds: :date }]

fn check_header(columns: Columns) {
  columns.refuse_misnamed("region", known: ["date", "no_claims"])
}

pub fn parse_closures(text: Str) -> List<Closure> {
  var closures = List<Closure>()
  records.each_row(text, required_columns, check_header, (columns, row) => {
    region = columns.optional(row, "region").map(name => records.region_key(name))
    day = columns.day(row, "date")
    if not days.is_one_day(columns.text(row, "date")) {
      fail BadRow { reason: "only a time can follow the date, so give each closed day a row" }
    }

    answer = columns.optional(row, "no_claims") else "no"
    takes_no_claims = match answer.lower_ascii() {
      "yes" => true
      "no" => false
      else => fail BadRow { reason: "no_claims isn't yes, no or blank" }
    }

    closures.push(Closure { day, region, takes_no_claims })
  })

  closures
}

pub data Calendar { weekend: Weekend, closures: List<Closure> = [] }

// Each region that has a closure of its own, once.
pub fn Calendar.named_regions(self) -> List<Text> {
  Set.of(@closures.filter_map(closure => closure.region)).keys()
}

// The closures that no open day has followed before `day`.
pub fn Calendar.closures_just_before(self, day: Day) -> List<Closure> {
  var last_weekday = day - 1
  while @weekend.has(last_weekday) { last_weekday -= 1 }
  @closures.filter(closure => last_weekday <= closure.day < day)
}

// One region's calendar. Both lists are sorted, and have no repeats. `other_days` has the ordinary
// closures that aren't on a weekend. A `no_claims` day can be one of those too, or on a weekend.
pub type Offices { weekend: Weekend, other_days: List<Day>, no_claims_days: List<Day> }

// With no region, only the closures that are for every office apply.
pub fn Calendar.offices(self, region: Str?) -> Offices {
  var other_days = Set<Day>(), no_claims_days = Set<Day>()
  for closure in @closures {
    if closure.region is some(only) and region != only { continue }
    if closure.takes_no_claims {
      no_claims_days.add(closure.day)
    } else if not @weekend.has(closure.day) {
      other_days.add(closure.day)
    }
  }

  Offices {
    weekend: @weekend,
    other_days: other_days.keys().sorted(),
    no_claims_days: no_claims_days.keys().sorted(),
  }
}

// The last one that isn't after `day`.
fn Offices.last_no_claims_day(self, day: Int) -> Day? {
  @no_claims_days[..@no_claims_days.partition_point(each => each <= day)].last()
}

pub fn Offices.takes_no_claims(self, day: Int) -> Bool { @last_no_claims_day(day) == day }

pub fn Offices.is_closed(self, day: Int) -> Bool {
  @takes_no_claims(day) or @ordinary_closed_days(day, day + 1) == 1
}

// Whether a `no_claims` day has begun by `today`, and no open day has followed it before
// `unfinished_day`.
pub fn Offices.has_backlog(self, today: Day, unfinished_day: Day) -> Bool {
  last = @last_no_claims_day(today) else return false
  for day in last + 1..unfinished_day {
    if not @is_closed(day) { return false }
  }

  true
}

// Whether that's so of any region, even one that only the closures name.
pub fn Calendar.has_backlog(self, unfinished_day: Day) -> Bool {
  @closures.any(closure => closure.takes_no_claims)
    and Set.of(@closures.map(closure => closure.region))
      .any(region => @offices(region).has_backlog(unfinished_day, unfinished_day))
}

// Returns the office time from the start of one day to the start of another.
pub fn Offices.time_between(self, from: Int, to: Int, pace: Pace) -> Int {
  var closed_since = to, while_closed = 0
  while closed_since > from and @is_closed(closed_since - 1) {
    closed_since -= 1
    if not @takes_no_claims(closed_since) { while_closed += pace.on_the_day }
  }

  // An open day has followed all the earlier ones, so a `no_claims` day has by now counted for as
  // much as it would have anyway.
  closed = @ordinary_closed_days(from, closed_since)
  open = closed_since - from - closed
  open * open_day + closed * (pace.on_the_day + pace.on_reopening) + while_closed
}

// This doesn't visit each day, since a mistyped year can put centuries between the two.
fn Offices.ordinary_closed_days(self, from: Int, to: Int) -> Int {
  require from <= to

  weeks = (to - from) / 7
  var count = weeks * @weekend.weekdays.size
  for day in from + weeks * 7..to {
    if @weekend.has(day) { count += 1 }
  }

  count
    + @other_days.partition_point(day => day < to)
    - @other_days.partition_point(day => day < from)
}
