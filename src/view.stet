// What the screen shows, and what each key does.
import extra/term_ui as ui
import extra/tui { Run, Style }
import ./app { App }
import ./days
import ./graph
import ./history_view
import ./looks { one_line }
import ./range { min_storms }
import ./storms_view
import ./triangle_view { Scroll }
import ./warnings { Warning }

// What the user is looking at. A region of none is all of them together.
pub data Selection {
  region: Text? = none,
  scroll: Scroll = Scroll {},
  storm: Size = 0,
  refusal: Text? = none,
  // The selected row of the list of estimates, while that's open.
  estimate: Size? = none,
}

// This runs again after every key or timer, so state changes only inside a handler.
pub fn show(edit app: App, edit selection: Selection, now: Moment) {
  // A correction to the file can take away a region's last claim.
  regions = app.regions()
  position = regions.find_where(region => region == selection.region) else 0
  region = regions[position]

  ui.column(padding: (1, 0), () => {
    heading(app, region, position, regions.size)
    figures(app, region)
    range_line(app, region)
    basis(app, region)
  })

  ui.with_size((columns, rows) => {
    triangle_view.show(app.nowcast, region, rows.ceil_div(2), edit selection.scroll)
    ui.row(height: :fill, () => {
      graph.show(app.history, region, app.local)
      selection.storm = storms_view.show(app, region, columns, selection.storm)
    })
  })

  for warning in warnings.of(app) { show_warning(warning) }
  help_line(edit selection)

  if ui.is_pressed(:char(' ')) { toggle_storm(edit app, edit selection, now) }
  if ui.is_pressed(:right) { selection.region = regions[(position + 1) % regions.size] }
  if ui.is_pressed(:left) {
    selection.region = regions[(position - 1).floor_mod(regions.size)]
  }

  if ui.is_pressed(:char('e')) { selection.estimate = 0 }
  if ui.is_pressed(:char('q')) { ui.quit() }
  estimate_dialog(app, region, edit selection)
}

fn estimate_dialog(app: App, region: Text?, edit selection: Selection) {
  selected = selection.estimate else return
  title = "Estimates: {app.region_name(region)}"
  width = history_view.width_for(app.storms.map(storm => storm.name))
  ui.dialog("estimates", title, :fixed(width), :percent(75), () => {
    selection.estimate = history_view.show(app.history, region, app.local, selected)
    ui.label("↑↓ scroll  Esc close  q quit", style: looks.muted)
    if ui.is_pressed(:escape) or ui.is_pressed(:char('e')) { selection.estimate = none }
    if ui.is_pressed(:char('q')) { ui.quit() }
  })
}

fn heading(app: App, region: Text?, position: Int, count: Int) {
  is_borrowed = region is some(key) and not app.pattern.has_own_curve(key)
  one_line([
    Run { text: "Storm Claims Nowcast  ", style: Style { bold: true } },
    Run { text: " {app.region_name(region)} ", style: Style { reverse: true, bold: true } },
    Run { text: if position == 0 { "" } else { " {position} of {count - 1}" }, style: looks.muted },
    Run {
      text: if is_borrowed { "  Pooled delays: few past claims" } else { "" },
      style: looks.muted,
    },
  ])
}

fn figures(app: App, region: Text?) {
  totals = app.nowcast.totals(region)
  to_come = looks.count(totals.to_come(), totals.has_plus)
  runs: List<Run> = [
    Run {
      text: "Projected {looks.projected_count(totals)}",
      style: Style { ..looks.projected, bold: true },
    },
    Run {
      text: "   Reported {totals.reported.with_commas()}",
      style: Style { ..looks.reported, bold: true },
    },
    Run { text: "   To come {to_come}" },
  ]
  causes = causes_of_plus(app, region)
  var captions = List<Text>()
  if not causes.is_empty() { captions.push("+ {causes.join(", and ")}") }
  if app.is_capped(region) { captions.push("capped by policies") }
  if captions.is_empty() { return one_line(runs) }
  caption = Run { text: captions.join("   "), style: looks.unfinished }
  looks.one_line_or_two(runs, "   ", [caption])
}

fn causes_of_plus(app: App, region: Text?) -> List<Text> {
  var causes = List<Text>()
  if app.nowcast.is_too_early(region) {
    causes.push("too early for some")
  } else if app.alone.any(alone => alone.is_too_early(region)) {
    causes.push("too early for a past storm")
  }

  if app.nowcast.has_backlog(region) { causes.push("a closure delays some") }
  causes
}

fn range_line(app: App, region: Text?) {
  range = app.range(region) else return ui.label("It's too early for a range.", style: looks.muted)
  is_narrow = app.storms.size - app.excluded.size < min_storms
  one_line([
    Run { text: "Range {looks.ends(range)}", style: looks.range_ends },
    Run {
      text: if is_narrow { "   probably too narrow: under {min_storms} past storms" } else { "" },
      style: looks.unfinished,
    },
  ])
}

fn basis(app: App, region: Text?) {
  if app.nowcast.region_keys().is_empty() { return ui.label("No claims have been reported yet.") }

  pace = app.pattern.pace
  one_line([
    Run {
      text: "{days.label(app.nowcast.unfinished_day_in(region))} is unfinished.",
      style: looks.unfinished,
    },
    Run {
      text: " A closed day counts {pace.on_the_day}%, +{pace.on_reopening}% on reopening.",
      style: looks.muted,
    },
  ])
}

// Excludes the selected storm, or brings it back.
fn toggle_storm(edit app: App, edit selection: Selection, now: Moment) {
  selection.refusal = none
  app.toggle_storm(app.storms[selection.storm].name, now) catch _ {
    selection.refusal = "That's the last past storm, and the projection needs one."
  }
}

fn show_warning(warning: Warning) {
  if warning.max_lines == 1 {
    return ui.label(" {warning.paragraphs.join(" ")}", style: looks.warning)
  }

  ui.column(height: :at_most(warning.max_lines), padding: (1, 0), () => {
    for paragraph in warning.paragraphs { ui.text(paragraph, style: looks.warning) }
  })
}

fn help_line(edit selection: Selection) {
  refusal = selection.refusal else return ui.label(
    " ←→ region  ↑↓ storm  Space exclude  [ ] days  e estimates  q quit",
    style: looks.muted,
  )

  ui.label(" {refusal}", style: looks.warning)
  if ui.after("refusal", 3s) { selection.refusal = none }
}
