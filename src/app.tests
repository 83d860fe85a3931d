import ./fixtures { monday, sample_app, sample_claims, sample_storms, storm, wednesday_noon }
import ./policies { Cap }
import ./warnings

test "an excluded storm might as well not be in the file" (
  by_delay: List<u8>,
  start: u8,
  is_first: Bool,
) {
  usual = storm("Ada", monday - 73, [100, 40, 20, 400, 300, 200])
  odd = storm("Odd", monday - start, by_delay.map(count => Int(count)) + [1])
  var app = sample_app(storms: if is_first { [odd, usual] } else { [usual, odd] })
  app.toggle_storm("Odd", wednesday_noon)

  without = sample_app(storms: [usual])
  expect app.pattern.pace == without.pattern.pace
  for region in ["north", "south"] {
    expect app.nowcast.line(region, monday, 0, 14) == without.nowcast.line(region, monday, 0, 14)
  }

  for region in app.regions() { expect app.range(region) == without.range(region) }
}

fn recorded(app: App, region: Text?) -> List<Int> {
  app.history.estimates.filter(each => each.region == region).map(each => each.totals.projected)
}

test "a backdated claim and an exclusion each add an estimate, in the regions that they touch" {
  var app = sample_app()
  one_pm = wednesday_noon + 1h
  app.update_claims(sample_claims() + "late,South,2020-01-06,2020-01-06\n", one_pm, one_pm)
  app.toggle_storm("Bo", wednesday_noon + 2h)
  app.check_date(wednesday_noon + 24h)
  expect recorded(app, none) == [250, 253, 202]
  expect recorded(app, "north") == [200, 160] and recorded(app, "south") == [50, 53, 42]
  expect app.history.estimates.last()?.at == wednesday_noon + 2h
}

const early_claim = "early,North,2020-01-06,2020-01-09\n"
const midnight = wednesday_noon + 12h

test "a claim that's dated tomorrow reaches no estimate until the file is written on that day" {
  var app = sample_app(early_claim)
  app.update_claims(sample_claims() + early_claim, written: midnight - 1s, now: midnight)
  expect app.history.estimates == sample_app().history.estimates
  expect warnings.texts(app) == [
    "1 claim dated after the file was written not counted yet",
    "No claims since Wed 2020-01-08, so the figures are as of that day",
  ]

  app.update_claims(sample_claims() + early_claim, written: midnight, now: midnight)
  expect recorded(app, none) == [250, 150] and warnings.texts(app).is_empty()
}

test "if the file's time is ahead of the clock, such a claim waits for midnight, which records it" {
  var app = sample_app()
  app.update_claims(sample_claims() + early_claim, written: midnight, now: wednesday_noon)
  app.check_date(midnight - 1s)
  expect app.history.estimates == sample_app().history.estimates

  app.check_date(midnight)
  expect recorded(app, none) == [250, 150] and app.nowcast.totals(none).projected == 150
  expect app.history.estimates.last()?.at == midnight
}

test "an exclusion outlasts a restart, unless that storm is the only one left" {
  var first = sample_app()
  first.toggle_storm("Bo", wednesday_noon)
  second = sample_app(earlier: first.history)
  expect second.excluded == ["Bo"] and recorded(second, none) == [250, 200]
  expect sample_app(earlier: first.history, storms: [storm("Bo", monday, [1])]).excluded.is_empty()
}

test "an exclusion outlasts a restart on a file that has the storm's name in another case" {
  var first = sample_app()
  first.toggle_storm("Bo", wednesday_noon)
  renamed = [first.storms[0], Storm { ..first.storms[1], name: "BO" }]
  second = sample_app(earlier: first.history, storms: renamed)
  expect second.excluded == ["BO"] and second.nowcast.totals(none).projected == 200
}

test "today is the local date, and so is the day that the file was written" {
  (written, now) =
    each((wednesday_noon, wednesday_noon - 3h), (wednesday_noon - 3h, wednesday_noon))
  hawaii = zone.parse_posix("HST10") else panic("that's a zone")
  app = sample_app(storms: [storm("Ada", monday, [1])], written: written, now: now, local: hawaii)
  expect app.nowcast.postdated == 5
}

type Place = north | south
type Few = Int where 0 <= it <= 2
type Delay = Int where 0 <= it <= 5

// A batch of claims that has the number of an earlier one corrects it.
data Batch { number: Few, place: Place, damaged: Few, delay: Delay }

type Event = batch(Batch) | toggle(Few) | half_a_day | clock_set_back | restart
type Events = List<Event> where it.size <= 20

fn batch_file(batches: [Batch]) -> Text {
  var text = "claim_id,region,damage_date,report_date\n"
  for batch in batches {
    damaged = time.Date.from_day_number(monday + batch.damaged)
    reported = time.Date.from_day_number(monday + batch.damaged + batch.delay)
    for at in 0..5 {
      text.add("{batch.number}/{at},{batch.place},{damaged},{reported}\n")
    }
  }

  text
}

fn start(batches: [Batch], written: Moment, storms: [Storm], earlier: History, now: Moment) -> App {
  sample_app(
    earlier: earlier,
    claims: batch_file(batches),
    storms: storms,
    written: written,
    now: now,
  )
}

test "whatever happens, the screen and the history have what a fresh start on the known claims gives" (
  events: Events,
) {
  storms = sample_storms() + [storm("Cy", monday - 18, [50, 20, 5, 5, 90, 10])]
  var now = wednesday_noon, batches = List<Batch>(), included = [true; 3], saved = ""
  var written = now
  var app = start([], written, storms, History.new(), now)
  for event in events {
    before = copy app.history.estimates
    now += 1s
    match event {
      :batch(batch) => {
        batches.push(batch)
        written = now
        app.update_claims(batch_file(batches), written, now)
      }
      :toggle(at) => if included[at] and included.count(is_in => is_in) == 1 {
        expect app.toggle_storm(storms[at].name, now) fails LastStorm {}
      } else {
        included[at] = not included[at]
        app.toggle_storm(storms[at].name, now)
      }
      :half_a_day | :clock_set_back => {
        now += if event is :half_a_day { 12h } else { -12h }
        app.check_date(now)
      }
      :restart => {
        saved += app.history.unsaved_lines()
        app = start(batches, written, storms, History.parse(saved), now)
      }
    }

    last_known_day = time.date(min(now, written)).day_number()
    known = Map
      .of(batches, batch => (batch.number, batch))
      .values()
      .filter(batch => monday + batch.damaged + batch.delay <= last_known_day)
    used = storms.filter(each => included[storms.find(each) else panic("it's one of them")])
    fresh = start(known, written, used, History.new(), now)
    expect app.regions() == fresh.regions() and app.nowcast.totals(none).reported == known.size * 5
    expect app.history.estimates[..before.size] == before

    for region in app.regions() {
      shown = Estimate {
        at: now,
        region,
        totals: fresh.nowcast.totals(region),
        range: fresh.range(region),
        unfinished_day: time.Date.from_day_number(fresh.nowcast.unfinished_day_in(region)),
        excluded: storms.filter(each => not used.has(each)).map(each => each.name),
      }

      is_news = before
          .last_where(each => each.region == region)
          .map(last => Estimate { ..last, at: now })
        != shown
      added = app.history.estimates[before.size..].filter(each => each.region == region)
      expect added == if is_news { [shown] } else { List<Estimate>() }
      expect app.nowcast.totals(region) == shown.totals
      expect app.alone.filter(each => not app.excluded.has(each.storm)) == fresh.alone
      expect app.range(region) == fresh.range(region)
    }
  }
}

test "the total's high end stops at the whole file's policies, if every counted claim has a cap" {
  // The highest figure is 250, or 251 with the west's claim, and the margin is 39.
  (rows, high) = each(
    ("", 255),
    ("x,West,2020-01-06,2020-01-09\n", 255),
    ("x,West,2020-01-08,2020-01-08\n", 290),
  )
  app = sample_app(rows, caps: [("north", 200), ("south", 50), ("east", 5)])
  expect app.range(none)?.high == high
}

type FewPolicies = Int where 1 <= it <= 400

test "whatever the caps, the range holds Projected, is recorded, and leaves other regions alone" (
  north: FewPolicies,
  south: FewPolicies?,
  excludes_bo: Bool,
) {
  var caps: List<(Text, Cap)> = [("north", north)]
  if south is some(cap) { caps.push(("south", cap)) }
  var app = sample_app(caps: caps), without_north = sample_app(caps: caps[1..])
  if excludes_bo {
    app.toggle_storm("Bo", wednesday_noon)
    without_north.toggle_storm("Bo", wednesday_noon)
  }

  for region in app.regions() {
    (totals, range) = (app.nowcast.totals(region), app.range(region) else panic("F isn't 0"))
    expect totals.reported <= range.low <= totals.projected <= range.high
    saved = History.parse(app.history.unsaved_lines()).estimates
    last = saved.last_where(each => each.region == region) else panic("it has been recorded")
    expect last.totals == totals and last.range == range
  }

  // The north has reported 85 claims, and the south 20.
  expect (app.range("north")?.high else 0) <= max(north, 85)
  if south is some(cap) {
    expect (app.range(none)?.high else 0) <= max(north, 85) + max(cap, 20)
  }

  expect app.range("south") == without_north.range("south")
  expect app.nowcast.line("south", monday, 0, 9)
    == without_north.nowcast.line("south", monday, 0, 9)
}
