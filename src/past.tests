import ./fixtures { cohort }

const header = "storm,region,damage_date,report_date"

test "a row is one claim, unless there's a column for how many" {
  single = parse(
    "{header}\nAda,North,1970-01-01,1970-01-02\nBo,North,1970-01-05,1970-01-05\n"
      + "ADA,north,1970-01-01,1970-01-04\nAda,North,1970-01-01,1970-01-04"
  )
  grouped = parse(
    "{header},claims\nAda,North,1970-01-01,1970-01-02,1\nAda,North,1970-01-01,1970-01-04,2\n"
      + "Bo,North,1970-01-05,1970-01-05,1\nCy,North,1970-01-05,1970-01-05,0\n"
  )
  expect single == grouped
  expect single.map(storm => "{storm.name} {storm.claims} {storm.median_delay}")
    == ["Ada 3 3", "Bo 1 0"]
}

test "a storm's claims are kept apart by region and by damage date" {
  storms = parse(
    "{header}\nAda,North,1970-01-01,1970-01-03\nAda,South,1970-01-01,1970-01-03\n"
      + "Ada,North,1970-01-02,1970-01-03\n"
  )
  expect storms[0].cohorts
    == [cohort("north", 0, [0, 0, 1]), cohort("south", 0, [0, 0, 1]), cohort("north", 1, [0, 1])]
}

test "a count that can't be right is refused" {
  count = each("", "-1", "1.5", "1000000000000", "99999999999999999999")
  row = "Ada,North,1970-01-01,1970-01-02"
  expect parse("{header},claims\n{row},1\n{row},{count}\n") fails BadLine { line: 3, .. }
}

expect parse("{header}\n") fails BadLine { reason: "there are no claims below the header", .. }

test "two stray quotes are refused, since they'd hide the rows between them" {
  row = "Ada,North,1970-01-01,1970-01-02,1"
  expect parse(
    "{header},claims,notes\n{row},\n{row},\"6 inch\n{row},\n{row},branch 6\"\n"
  ) fails BadLine { line: 3, reason: "a quote isn't closed" }

  expect parse("{header},claims,\"notes\n{row},branch 6\"\n{row},\n") fails BadLine {
    line: 1,
    reason: "a quote isn't closed",
  }

  expect parse("{header},claims,\"other\nnotes\"\n{row},\"roof,\nfence\"\n")[0].claims == 1
}

test "a row is taken for one claim only if it has an id, or no column could be its count" {
  count_name = each("", ",claims", ", Claims ", ",count", ",claim", ",claims_2026", ",")
  (id_name, note_name) = (each("", ",claim_id"), each("", ",peril"))
  extra = "{id_name}{count_name}{note_name}"
  text = "{header}{extra}\nAda,North,1970-01-01,1970-01-02{",7".repeat(extra.count(","))}\n"

  if count_name is ",claims" | ", Claims " {
    expect parse(text)[0].claims == 7
  } else if id_name != "" or extra == "" {
    expect parse(text)[0].claims == 1
  } else {
    expect parse(text) fails BadLine { line: 1, .. }
  }
}
