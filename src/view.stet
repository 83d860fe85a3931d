// What the screen shows, and what each key does.
import extra/term_ui as ui
import extra/tui { Run, Style }
import ./app { App }
import ./days
import ./looks
import ./triangle_view { Scroll }

// What the user is looking at. A region of none is all of them together.
pub data Selection { region: Text? = none, scroll: Scroll = Scroll {} }

// This runs again after every key or timer, so state changes only inside a handler.
pub fn show(edit app: App, edit selection: Selection) {
  // A correction to the file can take away a region's last claim.
  regions: List<Text?> = [none] + app.nowcast.region_keys().map(key => some(key))
  position = regions.find_where(region => region == selection.region) else 0
  region = regions[position]

  ui.column(padding: (1, 0), () => {
    heading(app, region, position, regions.size)
    figures(app, region)
    basis(app, region)
  })

  ui.with_size((_, rows) => {
    triangle_view.show(app.nowcast, region, rows / 2, edit selection.scroll)
  })

  for warning in app.warnings() { ui.label(" {warning}", style: looks.warning) }
  ui.label(" ←→ region  [ ] days  q quit", style: looks.muted)

  if ui.is_pressed(:right) { selection.region = regions[(position + 1) % regions.size] }
  if ui.is_pressed(:left) {
    selection.region = regions[(position - 1).floor_mod(regions.size)]
  }

  if ui.is_pressed(:char('q')) { ui.quit() }
}

fn heading(app: App, region: Text?, position: Int, count: Int) {
  one_line([
    Run { text: "Storm Claims Nowcast  ", style: Style { bold: true } },
    Run { text: " {app.region_name(region)} ", style: Style { reverse: true, bold: true } },
    Run { text: if position == 0 { "" } else { " {position} of {count - 1}" }, style: looks.muted },
  ])
}

fn figures(app: App, region: Text?) {
  totals = app.nowcast.totals(region)
  to_come = looks.count(totals.projected - totals.reported, totals.is_partial)
  one_line([
    Run {
      text: "Projected {looks.projected_count(totals)}",
      style: Style { ..looks.projected, bold: true },
    },
    Run {
      text: "   Reported {totals.reported.with_commas()}",
      style: Style { ..looks.reported, bold: true },
    },
    Run { text: "   To come {to_come}" },
    Run {
      text: if totals.is_partial { "   + too early for some" } else { "" },
      style: looks.unfinished,
    },
  ])
}

fn basis(app: App, region: Text?) {
  if app.nowcast.region_keys().is_empty() { return ui.label("No claims have been reported yet.") }

  is_borrowed = region is some(key) and not app.pattern.has_own_curve(key)
  one_line([
    Run {
      text: "{days.label(app.nowcast.unfinished_day)} is unfinished.",
      style: looks.unfinished,
    },
    Run { text: " A closed day counts {app.pattern.pace}%.", style: looks.muted },
    Run { text: if is_borrowed { " Pooled delays." } else { "" }, style: looks.muted },
  ])
}

fn one_line(take runs: List<Run>) { ui.styled_text(runs, wraps: false) }
