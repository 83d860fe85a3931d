// Helpers that start the program, type into it and read its screen.
import extra/tui
import server/scenarios { HostProcess, becomes_true, run_command, start_command }
import ../keys { right }

pub const arguments = "claims.csv --past past.csv --history history.jsonl"
pub const with_closures = " --closed closed.csv"
pub const with_policies = " --policies policies.csv"

// How long a file that has been rewritten has to stay the same.
pub const settling_time = 10s

pub fn start_showing(text: Str, more_arguments: Str = "") -> HostProcess {
  app = start_command(arguments + more_arguments, has_terminal: true)
  expect shows(app, text)
  app
}

pub fn quit(app: HostProcess) {
  app.type_text("q")
  expect app.wait_for_exit(5s) == 0
}

pub fn expect_refusal(command: Str, code: Int, message: Str) {
  result = run_command(command)
  expect result.exit_code == code and result.stderr.contains(message)
}

pub fn screen(app: HostProcess) -> Text {
  var pane = tui.Pane.new(80, 24, 0)
  _ = pane.push(app.terminal_output().bytes)
  pane.frame(0).text()
}

pub fn shows(app: HostProcess, text: Str) -> Bool {
  becomes_true(5s, () => screen(app).contains(text))
}

pub fn next_region_shows(app: HostProcess, name: Str, figures: Str) -> Bool {
  app.type_text(right)
  shows(app, "Nowcast   {name}") and screen(app).contains(figures)
}

// The last column of the list of past storms, from the top down.
pub fn alone_figures(app: HostProcess) -> Text {
  rows = screen(app).lines().filter(line => line.contains("│[x] ") or line.contains("│[ ] "))
  rows
    .filter_map(row => row.trim_suffix("│").words().list().last().map(word => copy word))
    .join(" ")
}

pub fn range_line(app: HostProcess) -> Text { screen(app).lines()[2].trim() }

pub const too_narrow = "   probably too narrow: under 3 past storms"

// Projected, each Alone, the range, and whether the screen says that a cap lowers any of them.
pub fn all_figures(app: HostProcess) -> Text {
  shown = screen(app)
  projected = shown.lines()[1].words().list()[1]
  ends = shown.lines().filter_map(line => line.strip_prefix(" Range ")).join("")
  caption = if shown.contains("capped by policies") { "; capped" } else { "" }
  "{projected}; {alone_figures(app)}; {ends}{caption}"
}

pub fn next_figures(app: HostProcess, region: Str) -> Text {
  expect next_region_shows(app, region, "Projected")
  all_figures(app)
}

// The lines between the panels and the line of keys.
pub fn warning_lines(app: HostProcess) -> List<Text> {
  lines = screen(app).lines().map(line => copy line.trim())
  border = lines.find_last_where(line => line.starts_with("╰")) else panic("there are panels")
  copy lines[border + 1..lines.size - 1]
}
