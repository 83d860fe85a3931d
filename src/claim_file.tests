const header = "claim_id,region,damage_date,report_date\n"

fn file_of(contents: [u8]) -> ClaimFile {
  var file = ClaimFile.new()
  file.update(contents)
  file
}

fn total(file: ClaimFile) -> Int { file.counts.values().sum() }

test "columns are found by name, and regions match in any case" {
  file = file_of(
    "\u{feff}Report_Date,notes, region ,damage_date,claim_id\r\n"
      + "1970-01-03 09:30,\"roof,\r\nand fence\",North,1970-01-02,a\r\n"
      + "1970-01-03,, NORTH ,1970-01-02,b\r\n"
  )
  expect file.counts == Map.of_pairs([(Report { region: "north", damaged: 1, reported: 2 }, 2)])
  expect file.region_names.values() == ["North"] and file.bad_rows == 0
}

test "a row that repeats an id replaces the earlier one" {
  file = file_of(header + "a,North,1970-01-02,1970-01-03\na,South,1970-01-01,1970-01-03\n")
  expect file.counts == Map.of_pairs([(Report { region: "south", damaged: 0, reported: 2 }, 1)])
  expect file.repeated_rows == 1
}

test "ids that differ in case are different claims, but such regions are one in any alphabet" {
  file = file_of(header + "a,Åland,1970-01-02,1970-01-03\nA,åLAND,1970-01-02,1970-01-03\n")
  expect file.counts.values() == [2] and file.repeated_rows == 0
}

test "a bad row is reported, and costs only itself" {
  (row, reason) = each(
    ("b,North,1970-01-05,1970-01-04", "it was reported before the damage"),
    ("b,North,5/1/70,1970-01-06", "damage_date isn't a date like 2027-01-05"),
    (",North,1970-01-05,1970-01-06", "claim_id is blank"),
    ("b, ,1970-01-05,1970-01-06", "region is blank"),
    // Two rows that have lost the line break between them.
    ("b,North,1970-01-05,1970-01-06,d,North,1970-01-05,1970-01-06", "it has 8 cells, and not 4"),
    ("b,North", "it has 2 cells, and not 4"),
    ("b,\"North,1970-01-05,1970-01-06", "a quote isn't closed"),
    // The first mistake ends the row, though a quote opens after it.
    ("b,6\",\"7", "{csv.ErrorKind.bare_quote.message()}"[..]),
  )
  file = file_of("{header}a,North,1970-01-02,1970-01-03\n{row}\nc,North,1970-01-02,1970-01-03\n")
  expect total(file) == 2 and file.bad_rows == 1
  expect file.first_bad_row == BadLine { line: 3, reason }
}

test "a line isn't counted until it has ended" {
  var file = file_of(header + "a,North,1970-01-02,1970-01-03")
  expect total(file) == 0 and file.has_partial_line and file.bad_rows == 0
  file.update(header + "a,North,1970-01-02,1970-01-03\n")
  expect total(file) == 1 and not file.has_partial_line
}

test "a file that's rewritten is counted afresh, unless it has lost its header" {
  var file = file_of(header + "a,North,1970-01-02,1970-01-03\n")
  file.update(header + "b,South,1970-01-02,1970-01-03\n")
  expect file.region_names.values() == ["South"] and total(file) == 1
  expect file.update("") fails BadLine { reason: "there's no header yet", .. }
  expect file.update("id,region\n") fails BadLine { reason: "there's no claim_id column", .. }
  expect total(file) == 1
}

table Piece  | text: Str {
  north      | "a,North,1970-01-02,1970-01-03\n"
  corrected  | "a,South,1970-01-02,1970-01-04\r\n"
  two_lines  | "\"b\nb\",North,1970-01-02,1970-01-03\n"
  other      | "c,North,1970-01-02,1970-01-03\n"
  quote      | "\""
  line_break | "\n"
  junk       | "x,"
}

test "the claims are the same however the file arrived" (pieces: List<Piece>, steps: List<u8>) {
  whole = concat([header, pieces.map(piece => piece.text).join("")])
  var grown = file_of(header), size = header.size
  for step in steps {
    size = min(size + step % 40, whole.size)
    grown.update(whole[..size])
  }

  grown.update(whole)
  at_once = file_of(whole)
  expect grown.counts == at_once.counts and total(grown) == grown.by_id.size
  expect (grown.bad_rows, grown.first_bad_row) == (at_once.bad_rows, at_once.first_bad_row)
}

const notes_header = "claim_id,region,damage_date,report_date,notes\n"

fn noted(id: Int, note: Str) -> Text { "{id},North,1970-01-02,1970-01-03,{note}\n" }

test "two stray quotes cost their own rows, and not the rows between them" {
  between = each(0, 1, 105)
  rows = List.filled_by(between, at => noted(at + 1, "roof")).join("")
  file = file_of(notes_header + noted(0, `"6 inch`) + rows + noted(106, `branch 6"`))
  expect total(file) == between and file.bad_rows == 2
  expect file.first_bad_row == BadLine { line: 2, reason: "a quote isn't closed" }
}

test "a stray quote is found on a row whose dates are quoted" {
  first = `0,North,"1970-01-02","1970-01-03","6 inch`
  file = file_of("{notes_header}{first}\n{noted(1, `branch 6"`)}")
  expect total(file) == 0 and file.bad_rows == 2
}

test "a very long note doesn't cost a claim" {
  file = file_of(notes_header + noted(1, "x".repeat(1 << 20)) + noted(2, ""))
  expect total(file) == 2 and file.bad_rows == 0
}

test "a note can still have several lines, with commas and dates in them" {
  note = each(
    "\"roof\nfence, shed, car, gutter, door, gate\"",
    "\"calls:\n1970-01-04 no answer, 1970-01-05 booked\"",
    "\"visits:\n1970-01-04 roof, fence, shed, car, gutter\"",
  )
  file = file_of(
    each(
      notes_header + noted(1, note),
      "claim_id,notes,region,damage_date,report_date\n1,{note},North,1970-01-02,1970-01-03\n",
    )
  )
  expect total(file) == 1 and file.bad_rows == 0
}

table Note    | text: [u8]         | is_valid: Bool {
  plain       | "roof"             | true
  empty       | `""`               | true
  quoted      | `"roof, 6"" hole"` | true
  two_lines   | "\"roof\nfence\""  | true
  opens       | `"6 inch, or so`   | false
  closes      | `branch 6"`        | false
  inside      | `a 6" branch`      | false
  reopens     | `6","7`            | false
  bare_return | "roof\rfence"      | false
  latin_1     | ['c', 0xe9]        | false
}

test "whatever the notes hold, each good row is counted and each other one is reported" (
  notes: List<Note>,
  is_note_last: Bool,
) {
  var contents = concat([
    if is_note_last { notes_header } else { "claim_id,notes,region,damage_date,report_date\n" },
  ])
  cells = "North,1970-01-02,1970-01-03"
  for id, note in notes {
    contents += if is_note_last {
      concat(["{id},{cells},", note.text, "\n"])
    } else {
      concat(["{id},", note.text, ",{cells}\n"])
    }
  }

  file = file_of(contents)
  for id, note in notes { expect file.by_id.has("{id}") == note.is_valid }
  expect total(file) == notes.count(note => note.is_valid)
  expect file.bad_rows == notes.count(note => not note.is_valid)
}

test "a header is refused if it has swallowed a claim, or names a column twice" {
  expect file_of(
    notes_header.replace("notes", `"notes`) + noted(1, `branch 6"`) + noted(2, "")
  ) fails BadLine { line: 1, reason: "a quote isn't closed" }
  expect file_of(notes_header.replace("notes", "Region")) fails BadLine {
    line: 1,
    reason: "there's more than one region column",
  }
}

table Cells  | region: Str | reported: Str {
  good       | "North"     | "1970-01-03"
  no_region  | ""          | "1970-01-03"
  bad_date   | "North"     | "1970-01-3"
  too_soon   | "North"     | "1970-01-01"
  extra_cell | "North,x"   | "1970-01-03"
}

type NotePlace = first | second | last

fn with_note(place: NotePlace, id: Str, rest: Str, note: [u8]) -> List<u8> {
  match place {
    :first => concat([note, ",{id},{rest}\n"])
    :second => concat(["{id},", note, ",{rest}\n"])
    :last => concat(["{id},{rest},", note, "\n"])
  }
}

test "whatever is wrong with the rows around it, a good claim is counted" (
  rows: List<(Cells, Note)>,
  place: NotePlace,
) {
  var contents = with_note(place, "claim_id", "region,damage_date,report_date", "notes")
  var grown = file_of(contents)
  for id, (cells, note) in rows {
    contents += with_note(place, "{id}", "{cells.region},1970-01-02,{cells.reported}", note.text)
    grown.update(contents)
  }

  file = file_of(contents)
  for id, (cells, note) in rows {
    if cells is :good and note.is_valid { expect file.by_id.has("{id}") }
  }

  expect grown.by_id == file.by_id
  expect (grown.bad_rows, grown.first_bad_row) == (file.bad_rows, file.first_bad_row)
}

test "after a bad row that spans lines, the rest is read as if that row had only its first" (
  rows: List<(Cells, Note)>,
) {
  var rest = List<u8>()
  for id, (cells, note) in rows {
    rest += with_note(:last, "{id}", "{cells.region},1970-01-02,{cells.reported}", note.text)
  }

  file = file_of(concat([notes_header, "x,North,1970-01-02,soon,\"big\n", rest]))
  without = file_of(concat([notes_header, rest]))
  expect file.by_id == without.by_id and file.bad_rows == without.bad_rows + 1
  expect file.first_bad_row?.line == 2
}

test "a byte-order mark is dropped only at the top, even after a bad row that spans lines" {
  file = file_of(notes_header + "x,\"6 inch\n\u{feff}" + noted(2, ""))
  expect file.by_id.keys() == ["\u{feff}2"]
}
