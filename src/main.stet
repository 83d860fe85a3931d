// nowcast CLAIMS --past FILE
//
// Reads the files, and shows the estimate until the user quits.
import cli
import io
import screen_io { ScreenIo }
import system
import terminal
import zone
import extra/term_ui as ui
import ./app { App }
import ./calendar { Calendar, Closure, Weekend }
import ./claim_file { ClaimFile }
import ./days
import ./past
import ./records { BadLine }
import ./view

// Estimates how many claims a storm has caused, allowing for those that aren't reported yet.
// CLAIMS is a CSV file with the columns claim_id, region, damage_date and report_date.
data Options {
  claims: cli.File,
  past: cli.File,  // CSV of past storms: storm, region, damage_date, report_date and maybe claims
  closed: cli.File?,  // CSV of days when offices are closed: date, and maybe region
  weekend: WeekendText = "sat,sun",  // the days when all offices close each week, or none
}

Options is cli.Cli {
  claims as "CLAIMS"
  weekend as "--weekend DAYS"
}

type WeekendText = Text where Weekend.parse(it) is not none, "must be days such as fri,sat or none"

type Failure { message: Text }

// Passes a file's text to `parse`, and words any failure for the user.
fn load<T: Owned>(path: Path, parse: fn([u8]) -> T fails BadLine) -> T {
  parse(io.read(path)) catch e {
    fail match e {
      io.Error(problem) => Failure { message: "{problem.unquoted()}" }
      BadLine(bad) => Failure { message: "{path.display()}: {bad.message()}" }
    }
  }
}

fn load_app(options: Options, local: zone.Zone) -> App {
  storms = load(options.past.path(), bytes => past.parse(records.text_of(bytes)))
  closures = if options.closed is some(file) {
    load(file.path(), bytes => calendar.parse_closures(records.text_of(bytes)))
  } else {
    List<Closure>()
  }

  weekend = Weekend.parse(options.weekend) else panic("its type has checked that")
  var claims = ClaimFile.new()
  load(options.claims.path(), bytes => claims.update(bytes))
  App.new(storms, Calendar { weekend, closures }, claims, days.local_day(Clock.now(), local))
}

// How long the program has to finish after a signal such as SIGTERM.
const time_to_stop = 5s

// Takes over the terminal, runs the view until it ends, and then puts the terminal back.
fn run_on_screen(edit app: App) -> ui.Ending {
  var selection = view.Selection {}
  (ending, received) = terminal.full_screen(time_to_stop, screen => with ScreenIo = screen.io() {
    ui.run_without_undo(ui.Options {}, (edit provider) => with ui.View = edit provider {
      view.show(edit app, edit selection)
    })
  }) catch e {
    fail Failure { message: "can't use the terminal: {e}" }
  }

  // If a signal stopped the program, it exits by that signal once main has returned.
  if received is some(signal) { Signals.exit_with_signal(signal) }
  ending
}

fn run(options: Options) -> ui.Ending {
  local = zone.local(system.time_zone()) catch e { fail Failure { message: "{e}" } }
  var app = load_app(options, local)
  run_on_screen(edit app)
}

fn main() -> u8 {
  options = cli.read<Options>("nowcast") catch e { return cli.report(e) }
  ending = run(options) catch failure {
    return io.report(1, "nowcast: {system.unquoted_line(failure.message)}")
  }

  match ending {
    :quit => 0
    :interrupted => 130  // as a shell reports Ctrl-C
  }
}
