// The claim file for the storm that's being estimated. Another program is adding to it, so it may
// end in the middle of a row, and one bad row mustn't stop the rest from being counted.
import csv
import ./records { BadLine, BadRow, Columns, Report, Required }

const required_columns = [Required { name: "claim_id" }] + records.report_columns

pub type ClaimFile {
  // How many claims there are of each region, damage date and report date.
  pub readonly counts: Map<Report, Int> = Map(),
  // Each region's key, and its name as it was first written.
  pub readonly region_names: Map<Text, Text> = Map(),
  pub readonly bad_rows: Int = 0,
  pub readonly first_bad_row: BadLine? = none,
  // Rows that replaced an earlier one with the same claim_id.
  pub readonly repeated_rows: Int = 0,
  // The last line has no line break yet, so it hasn't been counted.
  pub readonly has_partial_line: Bool = false,
  by_id: Map<Text, Report> = Map(),
  columns: Columns? = none,
  reader: csv.LineReader,
  // The whole lines that have been counted.
  counted: List<u8> = [],
  // False if those lines ended inside quotes, since more of the file could change what they mean.
  can_resume: Bool = true,
}
  // **Every claim is counted once,** under its own region and dates.
  claim @counts.values().sum() == @by_id.size
  claim every report: Report {
    (@counts.get(report) else 0) == @by_id.values().count(each => each == report)
  }
  // A claim that has been corrected leaves no trace, which could otherwise finish a day.
  claim every _, count in @counts { count > 0 }

// The rows that are in the counts or in a warning.
spec fn ClaimFile.rows_accounted_for(self) -> Int { @by_id.size + @repeated_rows + @bad_rows }

pub fn ClaimFile.new() -> ClaimFile { ClaimFile { reader: new_reader() } }

// `reread_after_error` is on only because it ends a row at its first misplaced quote. It's
// `count_lines` that goes back after a bad row, since the reader can't tell one by its cells.
fn new_reader() -> csv.LineReader {
  var reader = csv.line_reader(',')
  (reader.reread_after_error, reader.max_row_bytes) = (true, Size.largest())
  reader
}

// Takes in all that the file now holds. If it has only grown, just the new lines are parsed. If it
// has no usable header, this fails and keeps the claims that it had.
pub fn ClaimFile.update(edit self, contents: [u8]) {
  claim if fails { identical(@counts, old @counts) }

  if @columns is not none and @can_resume and contents.starts_with(@counted) {
    return @count_lines(contents[@counted.size..])
  }

  var fresh = ClaimFile.new()
  fresh.count_lines(contents)
  if fresh.columns is none { fail BadLine { line: 1, reason: "there's no header yet" } }
  self = fresh
}

fn ClaimFile.count_lines(edit self, bytes: [u8]) {
  claim if old @columns is not none { succeeds }

  var at = 0
  while bytes[at..].find('\n') is some(first_line_size) {
    (step, size) = @read_row(bytes[at..])
    match @count_step(step) {
      :good => at += size
      // A bad row costs only its first line, since a stray quote may have joined good ones to it.
      :bad => {
        at += first_line_size + 1
        if size > first_line_size + 1 { @start_reading_afresh() }
      }
    }
  }

  @counted.extend(bytes[..at])
  @has_partial_line = at < bytes.size
}

// The blank line stands for those above, since only a file's first may have a byte-order mark.
fn ClaimFile.start_reading_afresh(edit self) {
  @reader = new_reader()
  _ = @reader.add_line("\n")
}

// Reads the row or blank line that `bytes` begins with, and returns how many of them that took.
fn ClaimFile.read_row(edit self, bytes: [u8]) -> (csv.LineResult, Size) {
  var at = 0
  while bytes[at..].find('\n') is some(size) {
    line = bytes[at..at + size + 1]
    if at > 0 and @columns is some(columns) and columns.is_swallowed(line, bytes[..at]) {
      return (@reader.end(), at)
    }

    step = @reader.add_line(line)
    at += line.size
    if step is not :need_input or not @reader.is_mid_row() { return (step, at) }
  }

  // Waiting for the quote to close would let one stray quote hide every later claim.
  @can_resume = false
  (@reader.end(), at)
}

// A blank line is good too.
type Verdict = good | bad

fn ClaimFile.count_step(edit self, step: csv.LineResult) -> Verdict {
  // **Each row after the header is counted, or else reported** as a repeat or a bad row.
  claim if old @columns is not none {
    succeeds
      and @columns is not none
      and @rows_accounted_for()
        == (old self).rows_accounted_for() + if step is :need_input { 0 } else { 1 }
  }

  match step {
    :need_input => {}
    :row => @count_row() catch bad { return @reject(bad.reason) }
    :invalid(kind) => return @reject("{kind.message()}")
  }

  :good
}

fn ClaimFile.count_row(edit self) {
  row = @reader.row
  columns = @columns else {
    @columns = Columns.read(row, required_columns)
    return
  }

  id = columns.text(row, "claim_id")
  report = columns.report(row)
  if not @region_names.has(report.region) {
    @region_names[report.region] = columns.text(row, "region")
  }

  if @by_id.get(id) is some(earlier) {
    @repeated_rows += 1
    edit count = @counts.get(earlier) else panic("every claim has been counted")
    count -= 1
    if count == 0 { _ = @counts.swap_remove(earlier) }
  }

  @counts.increment(report)
  @by_id[id] = report
}

// Nothing can be read without the header, so that's the one row whose rejection is a failure.
fn ClaimFile.reject(edit self, reason: Str) -> Verdict {
  // The reader's line numbers hold only up to the first bad row, after which it may be a new one.
  if @first_bad_row is none {
    bad = BadLine { line: @reader.line, reason }
    if @columns is none { fail bad }
    @first_bad_row = bad
  }

  @bad_rows += 1
  :bad
}
