// What the input files have in common: CSV with a header, whose columns are found by name.
import csv
import unicode
import ./days { Day }

// Why a row can't be used.
pub data BadRow { reason: Text }

// A bad row and its place in the file.
pub data BadLine { line: Int, reason: Text }

pub fn BadLine.message(self) -> Text { "line {@line}: {@reason}" }

// All that the estimate needs to know of a claim. `region` is a `region_key`.
pub data Report { region: Text, damaged: Day, reported: Day } where damaged <= reported

// The files come from different systems, so "North" in one is "NORTH" in another.
pub fn region_key(name: Str) -> Text { unicode.name_key(name) }

// A column that a file has to have. Those with a date or a number tell its rows from other lines.
pub data Required { name: Text, holds: Contents = :text }
pub type Contents = text | date | number

// `dates` is how many of the required columns hold a date, and `numbers_at` is where the numbers
// are.
pub type Columns { names: List<Text>, dates: Int, numbers_at: List<Size> }

pub fn Columns.read(header: [Text], required: [Required]) -> Columns {
  names = header.map(name => name.trim().lower_ascii())
  var columns = Columns { names, dates: 0, numbers_at: [] }
  for column in required {
    at = columns.position_of(column.name)
    match column.holds {
      :text => {}
      :date => columns.dates += 1
      :number => columns.numbers_at.push(at)
    }
  }

  columns.check_lines(header, is_header: true)
  columns
}

fn Columns.position_of(self, wanted: Str) -> Size {
  if @names.count(name => name == wanted) > 1 {
    fail BadRow { reason: "there's more than one {wanted} column" }
  }

  @names.find_where(name => name == wanted)
    else fail BadRow { reason: "there's no {wanted} column" }
}

// The rule for stray quotes. Two of them make one valid cell of all the lines between them, and
// only this tells that from a note: a line resembles a row, but it's in the header, or one of the
// `earlier` lines of its row resembles one too.
pub fn Columns.is_swallowed(self, line: [u8], earlier: [u8], is_header: Bool = false) -> Bool {
  @resembles_row(line) and (is_header or earlier.split('\n').any(each => @resembles_row(each)))
}

// Applies that rule to each line of a row that has been read whole.
fn Columns.check_lines(self, cells: [Text], is_header: Bool = false) {
  if not cells.any(cell => cell.has('\n')) { return }

  var earlier = ""
  for line in cells.join(",").lines() {
    if @is_swallowed(line, earlier, is_header) {
      fail BadRow { reason: "{csv.ErrorKind.unclosed_quote.message()}" }
    }

    earlier.add("{line}\n")
  }
}

// Whether the line has enough cells, dates and numbers to be a row, if its quotes are ignored.
fn Columns.resembles_row(self, line: [u8]) -> Bool {
  if line.count(byte => byte == ',') + 1 < @names.size { return false }

  cells = line.split(',').list()
  cells.count(cell => days.parse(bare(cell.utf8_lossy())) is not none) >= @dates
    and @numbers_at.all(at => bare(cells[at].utf8_lossy()).to_int() is not none)
}

fn bare(cell: Str) -> Str { unicode.trim(cell.trim().trim_chars("\"")) }

pub fn Columns.has(self, name: Str) -> Bool { @names.any(each => each == name) }

// If the optional column `wanted` is missing, one that isn't `known` may be it under another name.
pub fn Columns.refuse_misnamed(self, wanted: Str, known: [Str]) {
  if @has(wanted) { return }
  if @names.first_where(name => not known.has(name)) is some(unknown) {
    fail BadRow { reason: "there's no {wanted} column, but there's an unknown one, \"{unknown}\"" }
  }
}

// Returns the cell without the spaces around it, or none if it's blank or there's no such column.
pub fn Columns.optional(self, row: [Text], name: Str) -> Text? {
  if row.size != @names.size {
    fail BadRow { reason: "it has {row.size.with_noun("cell", "cells")}, and not {@names.size}" }
  }

  cell = unicode.trim(row[try @names.find_where(each => each == name)])
  if cell.is_empty() { none } else { copy cell }
}

pub fn Columns.text(self, row: [Text], name: Str) -> Text {
  @optional(row, name) else fail BadRow { reason: "{name} is blank" }
}

pub fn Columns.day(self, row: [Text], name: Str) -> Day {
  days.parse(@text(row, name)) else fail BadRow { reason: "{name} isn't a date like 2027-01-05" }
}

// The columns that `report` reads.
pub const report_columns: List<Required> = [
  Required { name: "region" },
  Required { name: "damage_date", holds: :date },
  Required { name: "report_date", holds: :date },
]

pub fn Columns.report(self, row: [Text]) -> Report {
  region = region_key(@text(row, "region"))
  damaged = @day(row, "damage_date")
  reported = @day(row, "report_date")
  if reported < damaged { fail BadRow { reason: "it was reported before the damage" } }
  Report { region, damaged, reported }
}

// Reads a file that's complete, and fails with a BadLine at its first mistake.
pub fn each_row(
  text: Str,
  required: [Required],
  check_header: fn(Columns) fails BadRow,
  use: fn(Columns, [Text]) fails BadRow,
) {
  var reader = csv.reader(text, ',')
  {
    _ = reader.next()
    columns = Columns.read(reader.row, required)
    check_header(columns)
    while reader.next() {
      columns.check_lines(reader.row)
      use(columns, reader.row)
    }
  } catch e {
    fail match e {
      BadRow(bad) => BadLine { line: reader.line, reason: bad.reason }
      csv.ParseError(bad) => BadLine { line: bad.line, reason: "{bad.kind.message()}" }
    }
  }
}

pub fn text_of(bytes: [u8]) -> Str {
  bytes.utf8() else {
    index =
      bytes.split('\n').list().find_where(line => line.utf8() is none) else panic("one isn't UTF-8")
    fail BadLine { line: index + 1, reason: "it isn't UTF-8" }
  }
}

expect text_of(['a', '\n', 0xe9, '\n']) fails BadLine { line: 2, .. }
