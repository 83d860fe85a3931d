// nowcast CLAIMS
//
// Shows how many claims a storm has caused, until the user quits.
import cli
import io
import screen_io { ScreenIo }
import system
import terminal
import extra/term_ui as ui
import ./claim_file { ClaimFile }
import ./records { BadLine }
import ./view

// Estimates how many claims a storm has caused, allowing for those that aren't reported yet.
data Options { claims: cli.File }

Options is cli.Cli { claims as "CLAIMS" }

// How long the program has to finish after a signal such as SIGTERM.
const time_to_stop = 5s

// Takes over the terminal, runs the view until it ends, and then puts the terminal back.
fn run_on_screen(reported: Int) -> ui.Ending {
  (ending, received) = terminal.full_screen(time_to_stop, screen => with ScreenIo = screen.io() {
    ui.run_without_undo(ui.Options {}, (edit provider) => with ui.View = edit provider {
      view.show(reported)
    })
  })

  // If a signal stopped the program, it exits by that signal once main has returned.
  if received is some(signal) { Signals.exit_with_signal(signal) }
  ending
}

fn main() -> u8 {
  options = cli.read<Options>("nowcast") catch e { return cli.report(e) }
  var claims = ClaimFile.new()
  claims.update(io.read(options.claims.path())) catch e {
    return match e {
      io.Error(problem) => io.report(1, "nowcast: {problem}")
      BadLine(bad) => io.report(1, "nowcast: {system.unquoted_line(bad.message())}")
    }
  }

  ending = run_on_screen(claims.counts.values().sum()) catch e {
    return io.report(1, "nowcast: can't use the terminal: {e}")
  }

  match ending {
    :quit => 0
    :interrupted => 130  // as a shell reports Ctrl-C
  }
}
