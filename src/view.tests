// A Session runs the view with no terminal.
import ./calendar { Calendar, Closure }
import ./fixtures {
  claims_csv, cohort, has_words, monday, sample_app, storm, wednesday_noon, weekends,
}
import ./history { History }
import ./keys { down, home, left, page_down, page_up, right }
import ./policies { Cap }

// Returns the text on the screen after these keys are typed.
pub fn screen_after(keys: Str, take app: App = sample_app(), size: (Int, Int) = (80, 24)) -> Text {
  var selection = Selection {}, session = ui.Session.new(size)
  session.send_keys(keys)
  frame = session.render((edit provider) => with ui.View = edit provider {
    show(edit app, edit selection, wednesday_noon)
  })

  frame.text()
}

test "it opens on all regions together" {
  screen = screen_after("")
  expect screen.contains("All regions")
  expect screen.contains("Projected 250   Reported 105   To come 145")
  expect screen.contains("Wed 2020-01-08 is unfinished")
}

test "the arrows go round the regions" {
  north = screen_after(right)
  expect north.contains("North  1 of 2") and north.contains("Projected 200   Reported 85")
  expect not north.contains("Pooled delays")

  south = screen_after(left)
  expect south.contains("Projected 50   Reported 20") and south.contains("Pooled delays")
  expect screen_after(left + right) == screen_after("")
}

test "an estimate that lacks a part says so" {
  screen = screen_after("", sample_app("x,North,2020-01-08,2020-01-08\n"))
  expect screen.contains("Projected 251+   Reported 106   To come 145+   + too early for some")
}

// Wednesday is a `no_claims` day in the south.
fn south_takes_none() -> Calendar {
  closure = Closure { day: monday + 2, region: "south", takes_no_claims: true }
  Calendar { ..weekends(), closures: [closure] }
}

// It's also too early for some of the north's claims.
fn app_with_both_causes() -> App {
  sample_app("x,North,2020-01-08,2020-01-08\n", south_takes_none())
}

test "the caption for a plus gives the region's own causes" {
  (key, ending) =
    each((right, "115+   + too early for some"), (left, "30+   + a closure delays some"))
  expect screen_after(key, app_with_both_causes()).lines()[1].ends_with(ending)
}

test "a caption that would be cut off gets a line of its own" {
  both = "+ too early for some, and a closure delays some"
  expect screen_after("", app_with_both_causes()).lines()[2] == " {both}"
  expect screen_after("", app_with_both_causes(), (100, 24)).lines()[1].ends_with("145+   {both}")
}

fn says_capped(keys: Str, caps: [(Text, Cap)]) -> Bool {
  screen_after(keys, sample_app(caps: caps)).contains("capped by policies")
}

test "the caption for a cap is about the figures on that screen" {
  // The north's highest Alone is Bo's 267, and its high end is 302.
  expect says_capped(right, [("north", 301)]) and not says_capped("", [("north", 301)])
  expect says_capped("", [("north", 265)]) and not says_capped(left, [("north", 265)])

  // This takes Bo's Alone for all regions from 333⅓ to 332⅔, and both are shown as 333.
  expect not says_capped("", [("north", 266)])

  // Without Bo, the high end is 180, but Bo's Alone is still shown.
  expect says_capped("{right}{down} ", [("north", 266)])
  expect not says_capped("{right}{down} ", [("north", 267)])
}

test "the caption for a cap fits beside the longest others, and takes no more lines" {
  claims = claims_csv([cohort("North", monday, [24_000, 0, 1])])
  storms = [
    storm("Ada", monday - 70, [110_000, 0, 4_890_000]),
    storm("Bo", monday - 63, [1, 0, 999]),
  ]
  caps: List<(Text, Cap)> = [("north", 1_000_000)]
  app = sample_app(calendar: south_takes_none(), caps: caps, claims: claims, storms: storms)
  screen = screen_after("", app)
  expect screen.lines()[1..4] == [
    " Projected 1,000,000+   Reported 24,001   To come 975,999+",
    " + too early for a past storm, and a closure delays some   capped by policies",
    " Range 987,245 to 1,000,000+   probably too narrow: under 3 past storms",
  ]
  expect has_words(screen, "[x] Bo 1,000 2d 1,000,000+") and screen.contains("q quit")
}

test "the range and Alone aren't cut off in the millions, even beside long names and captions" {
  claims = claims_csv([cohort("North", monday, [24_000, 0, 1]), cohort("North", monday + 2, [1])])
  storms = [
    storm("A storm with a very long name", monday - 70, [100_000, 0, 4_900_000]),
    storm("Bo", monday - 7, [22, 0, 978]),
  ]
  screen =
    screen_after("", sample_app(calendar: south_takes_none(), claims: claims, storms: storms))
  expect screen.contains("Range 1,075,574 to 1,215,337+   probably too narrow: under 3 past storms")
  expect has_words(screen, "5,000,000 2d 1,200,001+")
    and has_words(screen, "[x] Bo 1,000 2d 1,090,910+")
  expect screen.contains("+ too early for some, and a closure delays some")
}

test "the triangle marks what's unfinished, projected, closed and too early" {
  screen = screen_after("", sample_app("x,North,2020-01-08,2020-01-08\n"))
  expect has_words(screen, "Damaged 0 1 2 3 4 5 6 Rest Reported Projected")
  expect has_words(screen, "Mon 6 Jan 25 75 5* ~50 ~25 ~0° ~0° 70 105 250")
  expect has_words(screen, "Wed 8 Jan 1* ? ? ?° ?° ? ? 0+ 1 1+")
}

test "a region's triangle has only its own claims" {
  expect has_words(screen_after(left), "Mon 6 Jan 5 15 0* ~10 ~5 ~0° ~0° 15 20 50")
}

test "the triangle scrolls sideways, and what has gone off it is in the rest" {
  expect has_words(screen_after("[]]]["), "Mon 6 Jan 5* ~50 ~25 ~0° ~0° ~0 ~0 170 105 250")
  expect screen_after("]]" + home) == screen_after("")
}

test "damage dates that don't fit are a page away" {
  rows = List.filled_by(9, at => "x{at},North,2019-12-1{at},2020-01-06\n").join("")
  expect screen_after("", sample_app(rows)).contains("(1–6 of 10, PgUp PgDn)")

  last = screen_after(page_down.repeat(3), sample_app(rows))
  expect last.contains("(5–10 of 10") and last.contains("Mon  6 Jan")
  expect screen_after(page_down.repeat(3) + page_up, sample_app(rows)).contains("(1–6 of 10")
}

test "Space excludes the selected storm, and brings it back" {
  screen = screen_after(down + " ")
  expect has_words(screen, "[x] Ada 1,000 1d 200") and has_words(screen, "[ ] Bo 1,000 2d 333")
  expect screen.contains("Projected 200 ")
  expect screen_after(" ").contains("Projected 333 ")
  expect screen_after("  ").contains("Projected 250 ")
}

test "the last storm can't be excluded" {
  screen = screen_after(" " + down + " ")
  expect screen.contains("That's the last past storm") and has_words(screen, "[x] Bo")
  expect screen.contains("Projected 333 ")
}

test "the graph shows the region's own estimates, and moves with an exclusion" {
  expect screen_after("").contains("400┤") and screen_after(left).contains("100┤")
  expect screen_after(" ").contains("└▲") and not screen_after("").contains("└▲")
}

test "e lists the region's estimates as they were made" {
  screen = screen_after(right + " e")
  expect screen.contains("Estimates: North")
  expect has_words(screen, "Wed 8 Jan 12:00 85 267 217 to 317 Ada")
    and has_words(screen, "Wed 8 Jan 12:00 85 200 125 to 302 │")
  expect screen_after("e e") == screen_after("")
}

test "any keys can be pressed on a screen of any size" (choices: List<u8>, columns: u8, rows: u8) {
  var app = sample_app("x,North,2020-01-08,2020-01-08\n"), selection = Selection {}
  var session = ui.Session.new((Int(columns), Int(rows)))
  for step, choice in choices.first_items(30) {
    before = copy app.history.estimates
    _ = session.render((edit provider) => with ui.View = edit provider {
      show(edit app, edit selection, wednesday_noon + 1m * step)
    })

    expect app.history.estimates[..before.size] == before and app.excluded.size < app.storms.size

    events = session.active_events()
    session.send_event(events[choice % events.size])
  }
}

test "every warning is on the screen, even when they all come at once" {
  rows = List.filled_by(9, at => "x{at},North,2019-12-1{at},2020-01-06\n").join("")
    + "x,North\ny,North,2020-01-06,2020-02-09\ny,North,2020-01-06,2020-02-10\nz,No"
  calendar = Calendar { ..weekends(), closures: [Closure { day: monday + 1, region: "nroth" }] }
  var app = sample_app(rows, calendar, History.parse(`{"at":`), caps: [("north", 1)])
  app.check_date(wednesday_noon + 24h)
  app.set_read_problem("it's missing")
  app.set_save_problem("the disk is full")
  all = warnings.texts(app)
  expect all.size == 11

  screen = screen_after("", app, size: (80, each(24, 16, 12)))
  for warning in all { expect screen.contains(warning) }
  expect screen.contains("North has more claims than policies")
}

// The north is up to date, and these regions sent nothing after Monday.
fn screen_with_stalls(names: [Text]) -> Text {
  live = names.map(name => cohort(name, monday, [20])) + [cohort("North", monday, [20, 60, 5])]
  screen_after("", sample_app(claims: claims_csv(live)))
}

test "every region that has stalled is named, and the triangle stays on the screen" {
  names = List.filled_by(30, at => "Zone{at + 10}")
  screen = screen_with_stalls(names)
  expect names.all(name => screen.contains(name)) and screen.contains("Mon  6 Jan")
}

test "hundreds of stalls don't push the figures off the screen" {
  screen = screen_with_stalls(List.filled_by(300, at => "Zone{at}"))
  expect screen.contains("Projected 6,200+") and screen.contains("Mon  6 Jan")
  expect screen.contains("Feed may have stalled on Mon 2020-01-06: Zone0, ")
}

test "one day's many stalls leave a line for another day's" {
  tuesday = cohort("Late", monday, [20, 60])
  names = List.filled_by(300, at => "Zone{at}")
  live = names.map(name => cohort(name, monday, [20]))
    + [tuesday, cohort("North", monday, [20, 60, 50, 5])]
  thursday = wednesday_noon + 24h
  screen = screen_after("", sample_app(claims: claims_csv(live), written: thursday, now: thursday))
  expect screen.contains("Feed may have stalled on Mon 2020-01-06: Zone0, ")
  expect screen.contains("Feed may have stalled on Tue 2020-01-07: Late")
}

// Each of these regions has two claims and one policy.
fn screen_over_caps(names: [Text]) -> Text {
  caps = names.map(name => (name.lower_ascii(), Cap(1)))
  live = names.map(name => cohort(name, monday, [1, 1]))
  screen_after("", sample_app(caps: caps, claims: claims_csv(live)))
}

test "regions with more claims than policies share a warning, which counts and names them" {
  names = List.filled_by(each(2, 20), at => "Zone{at + 10}")
  screen = screen_over_caps(names)
  expect screen.count("more claims than policies") == 1 and names.all(name => screen.contains(name))
  expect screen.contains("{names.size} regions have more claims than policies: Zone10, Zone11")
}

test "hundreds of such regions don't push the figures off the screen" {
  screen = screen_over_caps(List.filled_by(300, at => "Zone{at}"))
  expect screen.contains("300 regions have more claims") and screen.contains("Projected 600 ")
  expect screen.contains("Mon  6 Jan") and screen.contains("[x] Bo") and screen.contains("q quit")
}

test "a claim that isn't counted yet doesn't take a region over its policies" {
  app = sample_app("x,North,2020-01-06,2020-01-09\n", caps: [("north", 85)])
  expect not screen_after("", app).contains("more claims than")
}
