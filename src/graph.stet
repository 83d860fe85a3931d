// The graph of how the estimate has moved. It's drawn in braille, for eight dots in each cell.
import zone { Zone }
import extra/term_ui as ui
import extra/tui { Frame, Run, Style }
import ./history { History }
import ./looks
import ./projection { Totals }
import ./range { Range }

// `is_new_basis` means that the excluded storms differ from those of the point before.
data Point { at: Moment, totals: Totals, range: Range?, is_new_basis: Bool }

fn points_of(history: History, region: Text?) -> List<Point> {
  var points = List<Point>(), previous: Int? = none
  for index, estimate in history.estimates {
    if estimate.region != region { continue }
    is_new_basis =
      previous is some(before) and history.estimates[before].excluded != estimate.excluded
    points.push(Point {
      at: estimate.at,
      totals: estimate.totals,
      range: estimate.range,
      is_new_basis,
    })

    previous = index
  }

  // They're already in order, unless the clock was set back or two screens shared the file.
  points.sort_by_int(point => point.at.ms())
  points
}

pub fn show(history: History, region: Text?, local: Zone) {
  ui.panel("How the estimate has moved", width: :fill, () => {
    ui.canvas((edit frame) => draw(edit frame, points_of(history, region), local))
    lines: List<Run> = [
      Run { text: "⠒ projected", style: looks.projected },
      Run { text: "  ⠒ partial", style: looks.unfinished },
      Run { text: "  ⠒ ⠒ range", style: looks.range_ends },
    ]
    more: List<Run> = [
      Run { text: "⠂⠂ reported", style: looks.reported },
      Run { text: "  ▲ storms", style: looks.muted },
    ]
    looks.one_line_or_two(lines, "  ", more)
  })
}

// The least round number, from 10 up, that's no smaller than `highest`. Its half is round too.
fn axis_top(highest: Int) -> i128 {
  var unit: i128 = 1
  loop {
    for step in [10, 12, 16, 20, 24, 30, 40, 50, 60, 80] {
      if step * unit >= highest { return step * unit }
    }

    unit *= 10
  }
}

// A longer time with no change is drawn at this length, so that it can't squeeze out the rest.
const longest_gap = 48h

// Spreads the points from 0 to `last_x` by their times.
fn positions(points: [Point], last_x: Int) -> List<Int> {
  var elapsed = 0s, times: List<Int> = [0]
  for at in 1..points.size {
    elapsed += min(points[at].at - points[at - 1].at, longest_gap)
    times.push(elapsed.ms())
  }

  times.map(time => time * last_x / max(elapsed.ms(), 1))
}

fn draw(edit frame: Frame, points: [Point], local: Zone) {
  highest = points.map(point => point.range?.high else point.totals.projected).max() else return
  top = axis_top(highest)
  left = "{top}".with_commas().size + 1
  (columns, rows) = (frame.columns - left, frame.rows - 2)
  if columns < 2 or rows < 1 { return }

  frame.put(left - 1, rows, "└{"─".repeat(columns)}", looks.muted)
  for row in 0..rows { frame.put(left - 1, row, "│", looks.muted) }
  var plot = Plot.new(columns, rows)
  for mark in [top, top / 2, 0] {
    if mark == top / 2 and rows < 5 { continue }
    looks.put_before(
      edit frame,
      left,
      plot.height_of(mark, top) / 4,
      "{"{mark}".with_commas()}┤",
      looks.muted,
    )
  }

  // The last estimate gets a few dots, so that it shows as a level.
  xs = positions(points, max(plot.width() - 4, 0))
  plot.add_steps(
    xs,
    top,
    :dashed,
    at => points[at].range.map(range => (range.low, looks.range_ends)),
  )
  plot.add_steps(
    xs,
    top,
    :dashed,
    at => points[at].range.map(range => (range.high, looks.range_ends)),
  )
  plot.add_steps(xs, top, :dotted, at => (points[at].totals.reported, looks.reported))
  plot.add_steps(xs, top, :solid, at => {
    totals = points[at].totals
    (totals.projected, if totals.has_plus { looks.unfinished } else { looks.projected })
  })

  plot.put(edit frame, left)

  for at in 1..points.size {
    if points[at].at - points[at - 1].at > longest_gap {
      frame.put(left + (xs[at - 1] + xs[at]) / 4, rows, "≈", looks.muted)
    }
  }

  for at, point in points {
    if point.is_new_basis { frame.put(left + xs[at] / 2, rows, "▲", Style {}) }
  }

  (start, end) = (points[0].at, points[points.size - 1].at)
  (from, to) = (looks.moment(start, local), looks.moment(end, local))
  if columns > from.size + to.size or start == end { frame.put(left, rows + 1, from, looks.muted) }
  if start != end {
    looks.put_before(edit frame, frame.columns, rows + 1, to, looks.muted)
  }
}

data Dots { bits: u32 = 0, style: Style = Style {} }

type Plot { columns: Size, rows: Size, cells: List<Dots> }

fn Plot.new(columns: Size, rows: Size) -> Plot {
  Plot { columns, rows, cells: List.filled(columns * rows, Dots {}) }
}

fn Plot.width(self) -> Int { @columns * 2 }

// Counts dots down from the top.
fn Plot.height_of(self, value: i128, top: i128) -> Int {
  Int(((top - value) * (@rows * 4 - 1) + top / 2) / top)
}

// Lines differ in their stroke as well as their color, for terminals that have no colors.
type Stroke = solid | dotted | dashed

fn Stroke.has_dot(self, position: Int) -> Bool {
  match self {
    :solid => true
    :dotted => position % 2 == 0
    :dashed => position % 4 < 2
  }
}

// Draws a level from each x to the next, joined by upright strokes. A step of none leaves a gap.
fn Plot.add_steps(edit self, xs: [Int], top: i128, stroke: Stroke, step: fn(Int) -> (Int, Style)?) {
  var last_y: Int? = none
  for at, x in xs {
    (value, style) = step(at) else {
      last_y = none
      continue
    }

    y = @height_of(value, top)
    from_y = last_y else y
    for each in min(y, from_y)..=max(y, from_y) {
      if stroke.has_dot(each) { @set(x, each, style) }
    }

    for each in x..(xs.get(at + 1) else @width()) {
      if stroke.has_dot(each) { @set(each, y, style) }
    }

    last_y = y
  }
}

const blank_braille: u32 = 0x2800
const dot_bits: [[u32; 2]; 4] = [[0x01, 0x08], [0x02, 0x10], [0x04, 0x20], [0x40, 0x80]]

fn Plot.set(edit self, x: Int, y: Int, style: Style) {
  edit cell = @cells[y / 4 * @columns + x / 2]
  cell = Dots { bits: cell.bits | dot_bits[y % 4][x % 2], style }
}

fn Plot.put(self, edit frame: Frame, left: Int) {
  for at, cell in @cells {
    if cell.bits == 0 { continue }
    char = Char.of(blank_braille + cell.bits) else panic("each pattern of dots is a character")
    frame.put(left + at % @columns, at / @columns, "{char}", cell.style)
  }
}
