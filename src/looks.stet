// The colors and number formats that the parts of the screen share.
import unicode
import zone { Zone }
import extra/term_ui as ui
import extra/tui { Frame, Run, Style }
import ./projection { Totals }
import ./range { Range }

pub const projected = Style { color: :cyan }
pub const range_ends = Style { color: :magenta }
pub const reported = Style { color: :green }
pub const unfinished = Style { color: :yellow }
pub const warning = Style { color: :red }
pub const muted = Style { dim: true }

// The columns that term_ui takes for a box, and for a list's scroll bar. It also leaves a gap of
// one between a list's columns.
pub const borders = 2
const scroll_bar = 1

// What a list takes besides the contents of its columns.
pub fn list_trim(column_count: Size) -> Int { scroll_bar + column_count - 1 }

// A plus marks a figure that may lack a part which it's too early to project, or which a closure
// is holding back.
pub fn count(number: Int, has_plus: Bool) -> Text {
  if has_plus { "{number.with_commas()}+" } else { number.with_commas() }
}

pub fn projected_count(totals: Totals) -> Text { count(totals.projected, totals.has_plus) }

pub fn ends(range: Range) -> Text {
  "{range.low.with_commas()} to {count(range.high, range.has_plus)}"
}

// Writes text so that it ends just before the column `end`.
pub fn put_before(edit frame: Frame, end: Int, row: Int, text: Str, style: Style) {
  frame.put(end - tui.display_width(text), row, text, style)
}

// A name that's wider than `columns` loses its middle, since names often differ only at the end.
pub fn shorten(name: Str, columns: Size) -> Text {
  if tui.display_width(name) <= columns { return copy name }

  var end = ""
  for letter in reverse unicode.graphemes(name).list() {
    if tui.display_width(letter + end) > columns / 2 { break }
    end = letter + end
  }

  tui.truncate(name, columns - tui.display_width(end)) + end
}

pub fn one_line(take runs: List<Run>) { ui.styled_text(runs, wraps: false) }

// Puts `second` after `first` and a gap, or on a line of its own if it would be cut off there.
pub fn one_line_or_two(first: List<Run>, gap: Str, second: List<Run>) {
  ui.with_size(height: :fit, (columns, _) => {
    both = first + [Run { text: gap }] + second
    if both.sum(run => tui.display_width(run.text)) <= columns { return one_line(both) }
    one_line(first)
    one_line(second)
  })
}

pub fn moment(at: Moment, local: Zone) -> Text { local.format("%a %e %b %H:%M", at) }
