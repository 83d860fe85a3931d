// The figures behind the graph: a region's estimates, with the newest first.
import zone { Zone }
import extra/term_ui as ui
import extra/tui { Style }
import ./history { History }
import ./looks

const made_width = "Wed 30 Sep 12:00".size
const reported_width = "10,000,000".size
const projected_width = "10,000,000+".size

const columns = [
  ui.TableColumn { title: "Made", width: :fixed(made_width) },
  ui.TableColumn { title: "Reported", width: :fixed(reported_width), align: :right },
  ui.TableColumn { title: "Projected", width: :fixed(projected_width), align: :right },
  ui.TableColumn { title: "Range", width: :fit, align: :right },
  ui.TableColumn { title: "Excluded", width: :fill },
]

// A shorter range leaves the rest of this to the excluded storms.
const room_for_range = "1,000,000 to 10,000,000+".size
const least_room_for_names = 20

// A dialog has a blank column inside each border.
const dialog_trim = looks.borders + 2

// How wide the dialog has to be to show any one of these storms as excluded.
pub fn width_for(storms: [Text]) -> Size {
  for_figures = made_width + reported_width + projected_width + room_for_range
  for_names = max(storms.map(name => tui.display_width(name)).max() else 0, least_room_for_names)
  dialog_trim + looks.list_trim(columns.size) + for_figures + for_names
}

// Names that don't all fit share the room, as long as each can keep this much.
const min_name_width = 8

fn show_excluded(names: [Text]) {
  ui.with_size(height: :fixed(1), (room, _) => {
    whole = names.join(", ")
    if tui.display_width(whole) <= room { return ui.label(whole) }
    each = max((room + 2) / names.size - 2, min(min_name_width, room))
    ui.label(names.map(name => looks.shorten(name, each)).join(", "))
  })
}

// Returns the row that's now selected.
pub fn show(history: History, region: Text?, local: Zone, selected: Size) -> Size {
  var positions = List<Int>()
  for position, estimate in reverse history.estimates {
    if estimate.region == region { positions.push(position) }
  }

  ui.table_list("estimates", columns, positions.size, selected, (row, column) => {
    estimate = history.estimates[positions[row]]
    match column {
      0 => ui.label(looks.moment(estimate.at, local))
      1 => ui.label(estimate.totals.reported.with_commas(), Style {}, :right)
      2 => ui.label(looks.projected_count(estimate.totals), Style {}, :right)
      3 => ui.label(estimate.range.map(range => looks.ends(range)) else "", Style {}, :right)
      else => show_excluded(estimate.excluded)
    }
  })
}
