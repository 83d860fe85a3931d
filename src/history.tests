import ./projection { totals_of }

// Twice as many are projected as were reported.
fn estimate(second: Int, region: Text?, reported: Int) -> Estimate {
  Estimate {
    at: Moment.from_ms(second * 1000),
    region,
    totals: totals_of(reported, 2 * reported),
    unfinished_day: time.Date.from_day_number(0),
    excluded: ["Ada"],
  }
}

const saved_line = `{"at":"1970-01-01T00:00:01.000Z","region":"north","totals":{"reported":5,"projected":10,"is_partial":false},"unfinished_day":"1970-01-01","excluded":["Ada"]}`

test "an estimate is recorded when it differs from its region's last, and saved once" {
  var history = History.new()
  history.record(estimate(1, "north", 5))
  expect history.unsaved_lines() == "{saved_line}\n"
  history.mark_saved()

  for each in [
    estimate(2, none, 5),
    estimate(3, "north", 5),
    estimate(4, "north", 6),
    estimate(5, "north", 5),
  ] {
    history.record(each)
  }

  expect History.parse(history.unsaved_lines()).estimates.map(each => each.at.seconds())
    == [2, 4, 5]
}

test "a line that's cut off anywhere costs only itself" {
  torn = saved_line.first_bytes(each(1..saved_line.size))
  history = History.parse(
    each("{torn}\n{saved_line}\n", "{saved_line}\n{torn}", "{torn}\x00\x00\n{saved_line}")
  )
  expect history.estimates == [estimate(1, "north", 5)]
  expect history.damaged_lines == 1 and not history.has_unsaved()
}

test "lines that a second try at saving repeated are read once" {
  var history = History.new()
  for second in 1..=3 { history.record(estimate(second, none, second)) }
  lines = history.unsaved_lines()
  expect History.parse("{lines.first_bytes(lines.size - 9)}\n{lines}").estimates
    == history.estimates
}

test "a line that projects fewer than were reported isn't believed" {
  history = History.parse(saved_line.replace(`"projected":10`, `"projected":4`))
  expect history.estimates.is_empty() and history.damaged_lines == 1
}

fn line_with_range(members: Str) -> Text {
  saved_line.replace(`"unfinished_day"`, "\"range\":\{{members}},\"unfinished_day\"")
}

test "a range is saved and read back, and a line without one has none" {
  ranged = Estimate { ..estimate(1, "north", 5), range: Range { low: 6, high: 19, has_plus: true } }

  var history = History.parse("{saved_line}\n")
  history.record(ranged)
  expect history.estimates.map(each => each.range) == [none, ranged.range]
  expect history.unsaved_lines() == line_with_range(`"low":6,"high":19,"is_partial":true`) + "\n"
  expect History.parse(history.unsaved_lines()).estimates == [ranged]
}

test "a line is damaged unless its range is from Reported or more, and takes in Projected" {
  (low, high) = (each(-1, 4, 5, 10, 11), each(4, 9, 10, 11, Int.max_value()))
  history = History.parse(line_with_range("\"low\":{low},\"high\":{high},\"is_partial\":false"))
  is_sound = low is 5 | 10 and high >= 10
  expect (history.estimates.size, history.damaged_lines) == if is_sound { (1, 0) } else { (0, 1) }
}

test "a line with half a range is damaged" {
  half = each(`"low":6,"is_partial":false`, `"high":19,"is_partial":false`)
  expect History.parse(line_with_range(half)).damaged_lines == 1
}

test "a file of another kind is refused" {
  expect History.parse(each("claim_id,region\n", "\nnotes", `{"name":1}`)) fails BadLine { .. }
  expect History.parse("").estimates.is_empty()
}

test "a JSON file isn't taken for a history whose first line was cut off" {
  expect History.parse("\{\n  \"theme\": \"dark\"\n}\n") fails BadLine { .. }
}

test "whatever a file starts with, it's refused if it has something else and no estimate" {
  start = saved_line.first_bytes(each(0..=7)) + each("", "\x00\x00", "\n", "\r\n")
  other =
    each("\x00\x18ftypmp42", "\n  \"a\": 1\n}\n", "\n\{\"at\":\"noon\",\"event\":\"login\"}\n")
  expect History.parse(start + other) fails BadLine { .. }
}

test "a history that has nothing but lines that were cut off is still a history" {
  torn = saved_line.first_bytes(each(0..saved_line.size)) + each("", "\x00\x00")
  expect History.parse(torn).estimates.is_empty()
  expect History.parse("\{\n{torn}").estimates.is_empty()
}
