const header = "storm,region,damage_date,report_date"

test "a row is one claim, unless there's a column for how many" {
  single = parse(
    "{header}\nAda,North,1970-01-01,1970-01-02\nBo,North,1970-01-05,1970-01-05\n"
      + "ADA,north,1970-01-01,1970-01-04\nAda,North,1970-01-01,1970-01-04"
  )
  grouped = parse(
    "{header},claims\nAda,North,1970-01-01,1970-01-02,1\nAda,North,1970-01-01,1970-01-04,2\n"
      + "Bo,North,1970-01-05,1970-01-05,1\nCy,North,1970-01-05,1970-01-05,0\n"
  )
  expect single == grouped
  expect single.map(storm => "{storm.name} {storm.claims} {storm.median_delay}")
    == ["Ada 3 3", "Bo 1 0"]
}

test "a count that can't be right is refused" {
  count = each("", "-1", "1.5", "1000000000000", "99999999999999999999")
  row = "Ada,North,1970-01-01,1970-01-02"
  expect parse("{header},claims\n{row},1\n{row},{count}\n") fails BadLine { line: 3, .. }
}

expect parse("{header}\n") fails BadLine { reason: "there are no claims below the header", .. }
