import ./calendar { Calendar, Closure }
import ./fixtures { claims_csv, cohort, monday, sample_app, wednesday_noon, weekends }
import ./policies { Cap }

pub fn texts(app: App) -> List<Text> { of(app).flat_map(warning => warning.paragraphs) }

test "whatever isn't counted gets a warning" {
  expect texts(sample_app()).is_empty()

  rows = "x,North\ny,North,2020-01-06,2020-01-09\ny,North,2020-01-06,2020-01-10\nz,No"
  app = sample_app(rows)
  expect app.nowcast.totals(none).reported == 105
  expect texts(app) == [
    "1 bad row not counted, from line 107: it has 2 cells, and not 4",
    "1 claim with a future report date not counted yet",
    "The last line isn't counted until it has a line break",
    "1 row replaced an earlier one with the same claim_id",
  ]
}

test "a file that's behind the clock gets a warning" {
  var app = sample_app()
  app.check_date(wednesday_noon + 12h)
  expect texts(app) == ["No claims since Wed 2020-01-08, so the figures are as of that day"]
}

test "a closure for a misspelled region gets a warning" {
  closures = ["south", "nroth"].map(region => Closure { day: monday, region: copy region })
  expect texts(sample_app(calendar: Calendar { ..weekends(), closures }))
    == ["The closures name a region that has no claims, past or present: nroth"]

  // The north has only past claims here.
  north: List<Closure> = [Closure { day: monday, region: "north" }]
  var app = sample_app(calendar: Calendar { ..weekends(), closures: north })
  app.update_claims("claim_id,region,damage_date,report_date\n", wednesday_noon, wednesday_noon)
  expect texts(app).is_empty()
}

test "a region that's closed and silent gets a warning, since the total has nothing for it" {
  closures = [0, 1].map(delay => Closure { day: monday + delay, region: "south" })
  claims = claims_csv([cohort("North", monday, [20, 60, 5])])
  app = sample_app(calendar: Calendar { ..weekends(), closures }, claims: claims)
  expect app.nowcast.totals(none).projected == 200
  expect texts(app).has("May be too low after a closure, until an open day has finished: south")
}

type Weekday = Int where 0 <= it <= 4
type Age = Int where 1 <= it <= 12

test "a closure's lull never makes the storm look small without a warning" (
  ends: (Weekday, Weekday),
  is_everywhere: Bool,
  age: Age,
) {
  // Weekends bring a quarter of an open day's claims. The closure brings none, until it's over.
  usual = List.filled_by(21, delay => if delay % 7 < 5 { 40 } else { 10 })
  (first, last) = (min(ends.0, ends.1), max(ends.0, ends.1))
  reopening = if last == 4 { 7 } else { last + 1 }
  var lulled = copy usual, closures = List<Closure>()
  for delay in first..=last {
    closures.push(Closure {
      day: monday + delay,
      region: if is_everywhere { none } else { "south" },
    })

    lulled[reopening] += replace(edit lulled[delay], 0)
  }

  north = if is_everywhere { lulled } else { usual }
  now = wednesday_noon + 24h * (age - 2)
  app = sample_app(
    calendar: Calendar { ..weekends(), closures },
    claims: claims_csv([
      cohort("North", monday, north[..age] + [1]),
      cohort("South", monday, lulled[..age]),
    ]),
    storms: [Storm.new("Ada", ["north", "south"].map(key => cohort(key, monday - 70, usual)))],
    written: now,
    now: now,
  )

  is_warned = texts(app).any(warning => warning.starts_with("May be too low after a closure"))
  expect is_warned or texts(app).is_empty()
  expect app.nowcast.totals(none).projected >= 2 * usual.sum() or is_warned
  expect is_warned == (first < age <= reopening)
}

type StormNumber = Int where 0 <= it <= 2
type DaysAgo = Int where -10 <= it <= 120
type Starts = List<DaysAgo> where 1 <= it.size <= 3

test "just the included storms of the last eight weeks are named, whatever the clock says" (
  starts: [Starts; 3],
  left_out: StormNumber?,
  days_later: u8,
) {
  unfinished_day = monday + 2
  storms = List.filled_by(3, at => {
    Storm.new("Storm{at}", starts[at].map(ago => cohort("north", unfinished_day - ago, [5, 5])))
  })

  var app = sample_app(storms: storms)
  now = wednesday_noon + 24h * days_later
  app.check_date(now)
  if left_out is some(at) { app.toggle_storm(storms[at].name, now) }

  for at, each in storms {
    is_named = texts(app).any(warning => warning.contains(each.name))
    expect is_named == (left_out != at and starts[at].all(ago => ago < 8 * 7))
  }
}

// The north has past and present claims, and the south has present ones.
type Listed = north | south | islands | nroth | wset

test "the closures and the policies each have their unknown regions counted and named, once" (
  closed: List<Listed>,
  insured: List<Listed>,
) {
  closures = closed.map(region => Closure { day: monday - 30, region: copy region.name })
  caps = insured.map(region => (copy region.name, Cap(1_000)))
  warnings = texts(sample_app(calendar: Calendar { ..weekends(), closures }, caps: caps))
  for (file, regions) in [("closures", closed), ("policies", insured)] {
    unknown = Set.of(regions.filter(region => region is not :north | :south))
    about_it = warnings.filter(warning => warning.starts_with("The {file} name"))
    expect about_it.size == min(unknown.size, 1)
    for warning in about_it {
      expect warning.contains(
        if unknown.size == 1 { " a region " } else { " {unknown.size} regions " }
      )
      for region in Listed.all {
        expect warning.count(region.name) == if unknown.has(region) { 1 } else { 0 }
      }
    }
  }
}
