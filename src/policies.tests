import ./records { BadLine }

fn listed(text: Str) -> List<Text> { parse(text).caps.map((key, cap) => "{key} {cap}") }

test "names match in any case, and other columns are ignored" {
  expect listed("Policies,agent,REGION\r\n1,Jo, North \r\n1000000000,,SOUTH")
    == ["north 1", "south 1000000000"]
  expect listed("region,policies\n").is_empty()
}

test "a bad row is refused, with its line" {
  row = each(
    "north,0",
    "north,-1",
    "north,12.5",
    "north,",
    "north,1000000001",
    "north,99999999999999999999",
    "north,3,000",
    "north",
    ",3000",
  )
  expect parse("region,policies\nsouth,5\n{row}\nwest,5\n") fails BadLine { line: 3, .. }
}

expect parse("region,policies\nnorth,5\nsouth,5\nNorth,5\n") fails BadLine {
  line: 4,
  reason: "North is listed twice",
}

test "both columns have to be there" {
  expect parse(each("", "region,homes\n", "office,policies\n")) fails BadLine { line: 1, .. }
}

test "a note can have line breaks, but two stray quotes can't hide a region" {
  expect listed("region,policies,\"other\nnotes\"\nnorth,5,\"Office:\nHigh St, Leeds, 12\"\n")
    == ["north 5"]
  expect parse("region,policies,notes\nnorth,5,\"6 inch\nsouth,5,branch 6\"\n") fails BadLine {
    line: 2,
    reason: "a quote isn't closed",
  }
}
