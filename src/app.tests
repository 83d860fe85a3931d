import ./calendar { Closure }
import ./fixtures { monday, sample_app, sample_claims, storm, weekends }

test "whatever isn't counted gets a warning" {
  expect sample_app().warnings().is_empty()

  rows = "x,North\ny,North,2020-01-06,2020-01-09\ny,North,2020-01-06,2020-01-10\nz,No"
  app = sample_app(rows)
  expect app.nowcast.totals(none).reported == 105
  expect app.warnings() == [
    "1 bad row not counted, from line 107: it has 2 cells, and not 4",
    "1 claim with a future report date not counted yet",
    "The last line isn't counted until it has a line break",
    "1 row replaced an earlier one with the same claim_id",
  ]
}

test "a closure for a misspelled region gets a warning" {
  closures = ["south", "nroth"].map(region => Closure { day: monday, region: copy region })
  expect sample_app(calendar: Calendar { ..weekends(), closures }).warnings()
    == ["The closures name a region that has no claims, past or present: nroth"]
}

fn app_with(storms: List<Storm>) -> App {
  var claims = ClaimFile.new()
  claims.update(sample_claims())
  App.new(storms, weekends(), claims, monday + 2)
}

test "an excluded storm might as well not be in the file" (
  by_delay: List<u8>,
  start: u8,
  is_first: Bool,
) {
  usual = storm("Ada", monday - 73, [100, 40, 20, 400, 300, 200])
  odd = storm("Odd", monday - start, by_delay.map(count => Int(count)) + [1])
  var app = app_with(if is_first { [odd, usual] } else { [usual, odd] })
  app.toggle_storm("Odd")

  without = app_with([usual])
  expect app.pattern.pace == without.pattern.pace
  for region in ["north", "south"] {
    expect app.nowcast.line(region, monday, 0, 14) == without.nowcast.line(region, monday, 0, 14)
  }
}
