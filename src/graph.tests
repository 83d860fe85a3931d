import time
import ./history { Estimate }
import ./projection { totals_of }

// Twice as many are projected as were reported.
fn estimate(hour: Int, reported: u32, excluded: List<Text> = [], region: Text? = none) -> Estimate {
  Estimate {
    at: Moment.epoch() + 1h * hour,
    region,
    totals: totals_of(reported, 2 * reported),
    unfinished_day: time.Date.from_day_number(0),
    excluded,
  }
}

fn drawing(estimates: [Estimate], size: (Int, Int)) -> Text {
  var history = History.new(), frame = Frame.new(size)
  for each in estimates { history.record(each) }
  draw(edit frame, points_of(history, none), Zone.new_utc())
  frame.text()
}

test "each estimate holds until the next, and a change of storms is marked" {
  estimates = [
    estimate(0, 250),
    estimate(1, 9_999, region: "north"),
    estimate(10, 500),
    estimate(30, 400, ["Bo"]),
  ]
  expect drawing(estimates, (42, 7)).lines() == [
    "1,000┤           ⡏⠉⠉⠉⠉⠉⠉⠉⠉⠉⠉⠉⠉⠉⠉⠉⠉⠉⠉⠉⠉⠉⠉⡇",
    "     │           ⡇                      ⠉⠉",
    "  500┤⠤⠤⠤⠤⠤⠤⠤⠤⠤⠤⠤⠇⠄⠄⠄⠄⠄⠄⠄⠄⠄⠄⠄⠄⠄⠄⠄⠄⠄⠄⠄⠄⠄⠄⡄⡀",
    "     │⠄⠄⠄⠄⠄⠄⠄⠄⠄⠄⠄⠅",
    "    0┤",
    "     └──────────────────────────────────▲─",
    "      Thu  1 Jan 00:00    Fri  2 Jan 06:00",
  ]
}

fn with_range(made: Estimate, low: Int, high: Int) -> Estimate {
  Estimate { ..made, range: Range { low, high, has_plus: false } }
}

test "a range's ends are dashed and within the scale, and only where an estimate had one" {
  estimates = [
    estimate(0, 100),
    with_range(estimate(10, 200), 300, 1_000),
    with_range(estimate(20, 200), 300, 700),
    estimate(30, 200),
    with_range(estimate(40, 200), 300, 900),
  ]
  expect drawing(estimates, (42, 10)).lines() == [
    "1,000┤        ⠈ ⠉ ⠉ ⠉ ⠉⠃                ⣀",
    "     │                 ⠃",
    "     │                 ⠃⠒ ⠒ ⠒ ⠒",
    "     │",
    "  500┤        ⢀⣀⣀⣀⣀⣀⣀⣀⣀⣀⣀⣀⣀⣀⣀⣀⣀⣀⣀⣀⣀⣀⣀⣀⣀⣀⣀⣀",
    "     │        ⢸ ⠤ ⠤ ⠤ ⠤ ⠤ ⠤ ⠤ ⠤         ⠤",
    "     │⠒⠒⠒⠒⠒⠒⠒⠒⠺⠂⠂⠂⠂⠂⠂⠂⠂⠂⠂⠂⠂⠂⠂⠂⠂⠂⠂⠂⠂⠂⠂⠂⠂⠂⠂⠂",
    "    0┤⠁⠁⠁⠁⠁⠁⠁⠁⠉",
    "     └────────────────────────────────────",
    "      Thu  1 Jan 00:00    Fri  2 Jan 16:00",
  ]
}

test "a long quiet spell is cut short, and marked" {
  text = drawing([estimate(0, 250), estimate(48, 500), estimate(9_000, 400, ["Bo"])], (42, 7))
  expect text.lines()[5] == "     └─────────────────────────≈────────▲─"
}

test "any estimates can be drawn at any size" (
  made: List<(i16, u32, Int?)>,
  columns: u8,
  rows: u8,
) {
  estimates = made.map(((hour, reported, high)) => {
    plain = estimate(hour, reported)
    with_range(plain, reported, max(high else return plain, plain.totals.projected))
  })

  _ = drawing(estimates, (Int(columns), Int(rows)))
}

expect [0, 13, 17, 81, 1_000, 1_001, 2_076].map(highest => axis_top(highest))
  == [10, 16, 20, 100, 1_000, 1_200, 2_400]
