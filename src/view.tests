// A Session runs the view with no terminal.
import ./fixtures { sample_app }

const right = "\x1b[C"
const left = "\x1b[D"

// Returns the text on the screen after these keys are typed.
fn screen_after(keys: Str, take app: App = sample_app(), size: (Int, Int) = (80, 24)) -> Text {
  var selection = Selection {}, session = ui.Session.new(size)
  session.send_keys(keys)
  frame = session.render((edit provider) => with ui.View = edit provider {
    show(edit app, edit selection)
  })

  frame.text()
}

test "it opens on all regions together" {
  screen = screen_after("")
  expect screen.contains("All regions")
  expect screen.contains("Projected 250   Reported 105   To come 145")
  expect screen.contains("Wed 2020-01-08 is unfinished")
}

test "the arrows go round the regions" {
  north = screen_after(right)
  expect north.contains("North  1 of 2") and north.contains("Projected 200   Reported 85")
  expect not north.contains("Pooled delays")

  south = screen_after(left)
  expect south.contains("Projected 50   Reported 20") and south.contains("Pooled delays")
  expect screen_after(left + right) == screen_after("")
}

test "an estimate that lacks a part says so" {
  screen = screen_after("", sample_app("x,North,2020-01-08,2020-01-08\n"))
  expect screen.contains("Projected 251+   Reported 106   To come 145+   + too early for some")
}
