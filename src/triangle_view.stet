// Draws the triangle, with a row for each damage date and a column for each day taken to report.
import extra/term_ui as ui
import extra/tui { Frame, Run, Style }
import ./days { Day }
import ./looks
import ./nowcast { Cell, Line, Nowcast }

pub data Scroll { first_row: Size = 0, first_delay: Size = 0 }

const date_width = 10
const min_cell_width = 5

// The border, the headings and the legend.
const other_rows = 4

// Takes as many rows as it needs, up to `max_height`.
pub fn show(nowcast: Nowcast, region: Text?, max_height: Size, edit scroll: Scroll) {
  dates = nowcast.damage_dates(region)
  count = min(dates.size, max(max_height - other_rows, 1))
  first = min(scroll.first_row, dates.size - count)
  part = if count < dates.size {
    " ({first + 1}–{first + count} of {dates.size}, PgUp PgDn)"
  } else {
    ""
  }

  ui.panel("Claims by days taken to report{part}", () => {
    ui.canvas(height: :fixed(count + 1), (edit frame) => {
      draw(edit frame, nowcast, region, dates[first..first + count], scroll.first_delay)
    })

    legend()
  })

  if ui.is_pressed(:page_down) { scroll.first_row = first + count }
  if ui.is_pressed(:page_up) { scroll.first_row = max(first - count, 0) }
  if ui.is_pressed(:char(']')) { scroll.first_delay += 1 }
  if ui.is_pressed(:char('[')) { scroll.first_delay = max(scroll.first_delay - 1, 0) }
  if ui.is_pressed(:home) { scroll = Scroll {} }
}

fn legend() {
  runs: List<Run> = [
    Run { text: "* so far, on an unfinished day", style: looks.unfinished },
    Run { text: "  ~ projected", style: looks.projected },
    Run { text: "  ° offices closed  ? too early", style: looks.muted },
  ]
  ui.styled_text(runs, wraps: false)
}

fn draw(edit frame: Frame, nowcast: Nowcast, region: Text?, dates: [Day], first_delay: Size) {
  // The columns' width depends on their contents, so start with the most that could fit.
  most_cells = max(frame.columns - date_width, 0) / min_cell_width
  var lines = dates.map(damaged => nowcast.line(region, damaged, first_delay, most_cells))
  var cell_width = max(min_cell_width, "{first_delay + most_cells}".size + 2)
  var total_width = " Projected".size
  for line in lines {
    total_width = max(total_width, looks.projected_count(line.totals).size + 1)
    for cell in line.cells {
      cell_width = max(cell_width, cell_text(cell).char_count() + 1)
    }
  }

  shown = max(frame.columns - date_width - 3 * total_width, 0) / cell_width
  cell_ends = List.filled_by(shown, at => date_width + (at + 1) * cell_width)
  end = max(frame.columns, date_width + 3 * total_width)
  (rest_end, reported_end) = (end - 2 * total_width, end - total_width)

  heading = Style { bold: true }
  frame.put(0, 0, "Damaged", heading)
  for at, cell_end in cell_ends {
    looks.put_before(edit frame, cell_end, 0, "{first_delay + at} ", heading)
  }

  looks.put_before(edit frame, rest_end, 0, "Rest", heading)
  looks.put_before(edit frame, reported_end, 0, "Reported", heading)
  looks.put_before(edit frame, end, 0, "Projected", heading)

  for index, edit line in lines {
    row = index + 1
    line.cells.truncate(shown)
    frame.put(0, row, days.short_label(dates[index], nowcast.unfinished_day), Style {})
    for at, cell in line.cells {
      looks.put_before(edit frame, cell_ends[at], row, cell_text(cell), cell_style(cell))
    }

    looks.put_before(
      edit frame,
      rest_end,
      row,
      looks.count(line.rest(), line.totals.has_plus),
      looks.muted,
    )
    looks.put_before(
      edit frame,
      reported_end,
      row,
      line.totals.reported.with_commas(),
      looks.reported,
    )
    looks.put_before(edit frame, end, row, looks.projected_count(line.totals), looks.projected)
  }
}

// Each kind of cell has a mark as well as a color, for terminals that have no colors.
fn cell_text(cell: Cell) -> Text {
  closed = if cell.is_closed { "°" } else { " " }
  match cell.kind {
    :finished => "{cell.count}{closed}"
    :unfinished => "{cell.count}*"
    :projected => "~{cell.count}{closed}"
    :unknown => "?{closed}"
  }
}

fn cell_style(cell: Cell) -> Style {
  style = match cell.kind {
    :finished => Style {}
    :unfinished => Style { ..looks.unfinished, bold: true }
    :projected => looks.projected
    :unknown => looks.muted
  }

  if cell.is_closed { Style { ..style, bold: false, dim: true } } else { style }
}
