// The list of past storms, with each one's size, median delay and Alone.
import unicode
import extra/term_ui as ui
import extra/tui { Style }
import ./app { App }
import ./looks

// One column of figures, with a cell for each storm.
data Figures { title: Text, cells: List<Text> }

fn Figures.width(self) -> Size { max(@cells.map(cell => cell.size).max() else 0, @title.size) }

fn figures_of(app: App, region: Text?) -> List<Figures> {
  [
    Figures { title: "Claims", cells: app.storms.map(storm => storm.claims.with_commas()) },
    Figures { title: "Median", cells: app.storms.map(storm => "{storm.median_delay}d") },
    Figures {
      title: "Alone",
      cells: app.alone.map(each => looks.projected_count(each.totals(region))),
    },
  ]
}

const included_box = "[x] "
const excluded_box = "[ ] "

// On a standard screen, a name is whole up to this many characters.
const standard_screen = 80
const whole_name_on_standard = 20

// How wide a name can ask to be. A wider screen gives it half of the extra, and the graph the rest.
fn room_for_name(name: Str, screen_columns: Size) -> Int {
  most = whole_name_on_standard + (screen_columns - standard_screen).floor_div(2)
  if unicode.grapheme_count(name) <= most { tui.display_width(name) } else { most }
}

// Even short names get this much, less whatever Claims and Median need beyond their titles.
const usual_name_width = 10

data Widths { panel: Size, name: Size }

fn widths_for(names: [Str], figures: [Figures], screen_columns: Size) -> Widths {
  trim = looks.borders + looks.list_trim(1 + figures.size) + included_box.size
  beside_names = trim + figures.sum(each => each.width())
  lent = figures[..figures.size - 1].sum(each => each.width() - each.title.size)
  for_names = names.map(name => room_for_name(name, screen_columns)).max() else 0
  panel = min(beside_names + max(for_names, usual_name_width - lent), screen_columns)
  Widths { panel, name: max(panel - beside_names, 0) }
}

// Returns the storm that's now selected.
pub fn show(app: App, region: Text?, screen_columns: Size, selected: Size) -> Size {
  figures = figures_of(app, region)
  widths = widths_for(app.storms.map(storm => storm.name[..]), figures, screen_columns)
  columns = [ui.TableColumn { title: "", width: :fill }] + figures.map(each => ui.TableColumn {
    title: each.title,
    width: :fixed(each.width()),
    align: :right,
  })

  var now_selected = selected
  ui.panel("Past storms", width: :fixed(widths.panel), () => {
    now_selected = ui.table_list(
      "storms",
      columns,
      app.storms.size,
      selected,
      takes_focus: false,
      (row, column) => {
        storm = app.storms[row]
        style = Style { dim: app.is_excluded(storm) }
        if column > 0 {
          return ui.label(figures[column - 1].cells[row], style, :right)
        }

        box = if app.is_excluded(storm) { excluded_box } else { included_box }
        ui.label("{box}{looks.shorten(storm.name, widths.name)}", style)
      },
    )
  })

  now_selected
}
