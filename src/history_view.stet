// The figures behind the graph: a region's estimates, with the newest first.
import zone { Zone }
import extra/term_ui as ui
import extra/tui { Style }
import ./history { History }
import ./looks

const columns = [
  ui.TableColumn { title: "Made", width: :fixed(16) },
  ui.TableColumn { title: "Reported", width: :fixed(10), align: :right },
  ui.TableColumn { title: "Projected", width: :fixed(11), align: :right },
  ui.TableColumn { title: "Range", width: :fit, align: :right },
  ui.TableColumn { title: "Excluded", width: :fill },
]

// The list leaves about 20 columns for the excluded storms, or more if one of these needs them.
pub fn width_for(storms: [Text]) -> Size {
  70 + max(storms.map(name => tui.display_width(name)).max() else 0, 20)
}

// Names that don't all fit share the room, as long as each can keep this much.
const min_name_width = 8

fn show_excluded(names: [Text]) {
  ui.with_size(height: :fixed(1), (room, _) => {
    whole = names.join(", ")
    if tui.display_width(whole) <= room { return ui.label(whole) }
    each = max((room + 2) / names.size - 2, min(min_name_width, room))
    ui.label(names.map(name => looks.shorten(name, each)).join(", "))
  })
}

// Returns the row that's now selected.
pub fn show(history: History, region: Text?, local: Zone, selected: Size) -> Size {
  var positions = List<Int>()
  for position, estimate in reverse history.estimates {
    if estimate.region == region { positions.push(position) }
  }

  ui.table_list("estimates", columns, positions.size, selected, (row, column) => {
    estimate = history.estimates[positions[row]]
    match column {
      0 => ui.label(looks.moment(estimate.at, local))
      1 => ui.label(estimate.totals.reported.with_commas(), Style {}, :right)
      2 => ui.label(looks.projected_count(estimate.totals), Style {}, :right)
      3 => ui.label(estimate.range.map(range => looks.ends(range)) else "", Style {}, :right)
      else => show_excluded(estimate.excluded)
    }
  })
}
