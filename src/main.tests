// These tests run the real main on a simulated machine, where waiting takes no time.
import time
import extra/tui
import server/scenarios {
  HostProcess, becomes_true, run_command, start_command, write_file, remove_file, move_clock, wait,
}
import ./fixtures { sample_claims }

// The same storms as `sample_app` has.
const past_storms = """
  storm,region,damage_date,report_date,claims
  Ada,North,2019-10-28,2019-10-28,100
  Ada,North,2019-10-28,2019-10-29,400
  Ada,North,2019-10-28,2019-10-30,300
  Ada,North,2019-10-28,2019-10-31,200
  Bo,North,2019-12-02,2019-12-02,100
  Bo,North,2019-12-02,2019-12-03,200
  Bo,North,2019-12-02,2019-12-04,300
  Bo,North,2019-12-02,2019-12-05,200
  Bo,North,2019-12-02,2019-12-06,200
  """

const arguments = "claims.csv --past past.csv"

fn on_machine(story: fn()) {
  scenarios.run(main, autostart: false, () => {
    write_file("claims.csv", sample_claims())
    write_file("past.csv", past_storms)
    story()
  })
}

fn screen(app: HostProcess) -> Text {
  var pane = tui.Pane.new(80, 24, 0)
  _ = pane.push(app.terminal_output().bytes)
  pane.frame(0).text()
}

fn shows(app: HostProcess, text: Str) -> Bool { becomes_true(5s, () => screen(app).contains(text)) }

fn start_showing(text: Str, more_arguments: Str = "") -> HostProcess {
  app = start_command(arguments + more_arguments, has_terminal: true)
  expect shows(app, text)
  app
}

fn quit(app: HostProcess) {
  app.type_text("q")
  expect app.wait_for_exit(5s) == 0
}

test "it shows the estimate, and q quits but Ctrl-C isn't a success" with scenarios {
  on_machine(() => {
    quit(start_showing("Projected 250   Reported 105"))

    app = start_showing("Projected 250")
    app.type_text("\x03")
    expect app.wait_for_exit(5s) == 130
  })
}

test "the closures and the weekend come from the command line" with scenarios {
  on_machine(() => {
    write_file("closed.csv", "date,region\n2020-01-07,South\n")
    quit(start_showing("Projected 400 ", " --closed closed.csv"))
    quit(start_showing("A closed day counts 100%", " --weekend tue"))
  })
}

fn expect_refusal(command: Str, code: Int, message: Str) {
  result = run_command(command)
  expect result.exit_code == code and result.stderr.contains(message)
}

test "it says why it can't start" with scenarios {
  on_machine(() => {
    expect_refusal(arguments, 1, "can't use the terminal")
    expect_refusal("{arguments} --closed nowhere.csv", 1, "nowhere.csv: no such file")
    expect_refusal("{arguments} --weekend sunny", 2, "must be days such as fri,sat or none")

    write_file("claims.csv", "id\n")
    expect_refusal(arguments, 1, "claims.csv: line 1: there's no claim_id column")
    write_file("past.csv", "{past_storms}\nBo,North,2019-12-02,2019-12-01,1")
    expect_refusal(arguments, 1, "past.csv: line 11: it was reported before the damage")
  })
}

const late_claim = "late,North,2020-01-06,2020-01-07\n"

test "the figures follow the file as it grows" with scenarios {
  on_machine(() => {
    app = start_showing("Reported 105")
    write_file("claims.csv", sample_claims() + late_claim.first_bytes(20))
    expect shows(app, "The last line isn't counted") and shows(app, "Reported 105")

    write_file("claims.csv", sample_claims() + late_claim)
    expect shows(app, "Projected 253   Reported 106")
    quit(app)
  })
}

test "the figures stay, with a warning, while the file is missing or empty" with scenarios {
  on_machine(() => {
    app = start_showing("Reported 105")
    remove_file("claims.csv")
    expect shows(app, "Not up to date: claims.csv: no such file") and shows(app, "Reported 105")
    write_file("claims.csv", "")
    expect shows(app, "there's no header yet") and shows(app, "Reported 105")

    write_file("claims.csv", sample_claims() + late_claim)
    expect shows(app, "Reported 106") and not screen(app).contains("Not up to date")
    quit(app)
  })
}

test "a file that's being exported again is waited for, but one that stays smaller is read"
    with scenarios {
  on_machine(() => {
    app = start_showing("Reported 105")
    lines = sample_claims().lines().map(line => "{line}\n")
    for count in 1..=12 {
      write_file("claims.csv", lines[..=count].join(""))
      wait(300ms)
      expect screen(app).contains("Reported 105")
    }

    expect shows(app, "Reported 12 ")
    quit(app)
  })
}

test "a claim that's dated tomorrow is counted when tomorrow comes" with scenarios {
  on_machine(() => {
    tomorrow = time.date(Clock.now() + 24h)
    write_file("claims.csv", sample_claims() + "early,North,2020-01-06,{tomorrow}\n")
    app = start_showing("1 claim with a future report date")
    expect shows(app, "Reported 105")
    move_clock(24h)
    expect shows(app, "Reported 106")
    quit(app)
  })
}
