// nowcast CLAIMS --past FILE --history FILE
//
// Follows the claim file, and shows the estimate until the user quits.
import cli
import io
import screen_io { ScreenIo }
import system
import terminal
import zone
import extra/term_ui as ui
import ./app { App }
import ./calendar { Calendar, Closure, Weekend }
import ./claim_file { ClaimFile }
import ./follower { Follower }
import ./history { History }
import ./past
import ./policies { Policies }
import ./records { BadLine }
import ./view

// No file is ever rewritten or removed. The program only adds lines to one.
claim never uses files except [files.read, io.append_lines]

// Only a save marks estimates as saved.
claim never uses App.mark_saved except [Live.save]
claim never uses History.mark_saved except [App.mark_saved, History.parse]

// Estimates how many claims a storm has caused, allowing for those that aren't reported yet.
// CLAIMS is a CSV file with the columns claim_id, region, damage_date and report_date.
data Options {
  claims: cli.File,
  past: cli.File,  // CSV of past storms: storm, region, damage_date, report_date and maybe claims
  history: cli.File,  // where this storm's estimates are kept; it's created if it's missing
  closed: cli.File?,  // CSV of days when offices are closed: date, and maybe region
  policies: cli.File?,  // CSV that caps each region's projection: region and policies
  weekend: WeekendText = "sat,sun",  // the days when all offices close each week, or none
}

Options is cli.Cli {
  claims as "CLAIMS"
  weekend as "--weekend DAYS"
}

type WeekendText = Text where Weekend.parse(it) is not none, "must be days such as fri,sat or none"

type Failure { message: Text }

// Words a failure to read or to parse the file at `path` for the user.
fn explain<T: Owned>(path: Path, work: fn() -> T fails io.Error | BadLine) -> T {
  work() catch e {
    fail match e {
      io.Error(problem) => Failure { message: "{problem.unquoted()}" }
      BadLine(bad) => Failure { message: "{path.display()}: {bad.message()}" }
    }
  }
}

fn load<T: Owned>(path: Path, parse: fn(Str) -> T fails BadLine) -> T {
  explain(path, () => parse(records.text_of(io.read(path))))
}

// Keeps the app in step with the clock and the files.
type Live { app: App, follower: Follower, history_path: Path }

fn Live.start(options: Options) -> Live {
  local = zone.local(system.time_zone()) catch e { fail Failure { message: "{e}" } }
  storms = load(options.past.path(), past.parse)
  closures = if options.closed is some(file) {
    load(file.path(), calendar.parse_closures)
  } else {
    List<Closure>()
  }

  insured = if options.policies is some(file) {
    load(file.path(), policies.parse)
  } else {
    Policies {}
  }

  weekend = Weekend.parse(options.weekend) else panic("its type has checked that")
  var claims = ClaimFile.new(), follower = Follower.new(options.claims.path())
  var written: Moment? = none
  _ = explain(options.claims.path(), () => follower.check((contents, at) => {
    claims.update(contents)
    written = at
  }))

  history_path = options.history.path()
  earlier = explain(history_path, () => {
    History.parse(io.read(history_path) catch io.Error { reason: :missing, .. } { [] })
  })

  app = App.new(
    storms,
    Calendar { weekend, closures },
    claims,
    written else panic("the first check reads the file"),
    earlier,
    local,
    Clock.now(),
    insured,
  )
  Live { app, follower, history_path }
}

// A file that can't be read leaves the last figures on the screen, with a warning.
fn Live.refresh(edit self) {
  claim history.begins_with(@app.history.estimates, old @app.history.estimates)

  @app.check_date(Clock.now())
  @app.set_read_problem(none)
  path = copy @follower.path
  status = explain(
    path,
    () => @follower.check(
      (contents, written) => @app.update_claims(contents, written, Clock.now())
    ),
  ) catch failure {
    @app.set_read_problem(failure.message)
    return
  }

  if status is :being_rewritten {
    @app.set_read_problem("{path.display()} was rewritten, and may not be complete yet")
  }
}

// Another copy may be adding to the same file, but the screen can't wait long for it.
const time_to_lock = 500ms

// Estimates that can't be saved are kept for the next try.
fn Live.save(edit self) {
  claim before io.append_lines(path, lines, _) {
    path == old @history_path and lines == (old self).app.history.unsaved_lines().bytes
  }

  claim @app.history.estimates == old @app.history.estimates
  claim before App.mark_saved(_) { io.append_lines returned _ }

  if not @app.history.has_unsaved() { return }
  io.append_lines(@history_path, @app.history.unsaved_lines(), wait: time_to_lock) catch e {
    @app.set_save_problem("{e.unquoted()}")
    return
  }

  @app.mark_saved()
}

const refresh_interval = 1s

// How long the program has to finish after a signal such as SIGTERM.
const time_to_stop = 5s

// Takes over the terminal, runs the view until it ends, and then puts the terminal back.
fn run_on_screen(edit live: Live) -> ui.Ending {
  var selection = view.Selection {}
  (ending, received) = terminal.full_screen(time_to_stop, screen => with ScreenIo = screen.io() {
    ui.run_without_undo(ui.Options {}, (edit provider) => with ui.View = edit provider {
      is_due = ui.every("refresh", refresh_interval)
      if is_due { live.refresh() }

      // An estimate is saved before it's drawn. After a failure, only the timer tries again.
      if is_due or live.app.save_problem is none { live.save() }
      view.show(edit live.app, edit selection, Clock.now())
    })
  }) catch e {
    fail Failure { message: "can't use the terminal: {e}" }
  }

  // If a signal stopped the program, it exits by that signal once main has returned.
  if received is some(signal) { Signals.exit_with_signal(signal) }
  ending
}

fn run(options: Options) -> ui.Ending {
  var live = Live.start(options)
  ending = run_on_screen(edit live)
  live.save()
  if live.app.save_problem is some(problem) {
    Console.print(live.app.history.unsaved_lines().trim_end())
    fail Failure { message: "the estimates above couldn't be saved: {problem}" }
  }

  ending
}

fn main() -> u8 {
  options = cli.read<Options>("nowcast") catch e { return cli.report(e) }
  ending = run(options) catch failure {
    return io.report(1, "nowcast: {system.unquoted_line(failure.message)}")
  }

  match ending {
    :quit => 0
    :interrupted => 130  // as a shell reports Ctrl-C
  }
}
