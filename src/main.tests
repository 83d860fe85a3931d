// These tests run the real main on a simulated machine, where waiting takes no time.
import extra/tui
import server/scenarios { HostProcess, becomes_true, run_command, start_command, write_file }

const claims = """
  claim_id,region,damage_date,report_date
  a,North,2020-01-06,2020-01-06
  b,North,2020-01-06,2020-01-07

  """

fn on_machine(story: fn()) {
  scenarios.run(main, autostart: false, files: [("claims.csv", claims)], story)
}

fn screen(app: HostProcess) -> Text {
  var pane = tui.Pane.new(80, 24, 0)
  _ = pane.push(app.terminal_output().bytes)
  pane.frame(0).text()
}

fn shows(app: HostProcess, text: Str) -> Bool { becomes_true(5s, () => screen(app).contains(text)) }

test "it shows the claims, and q quits but Ctrl-C isn't a success" with scenarios {
  (key, code) = each(("q", 0), ("\x03", 130))
  on_machine(() => {
    app = start_command("claims.csv", has_terminal: true)
    expect shows(app, "Reported 2")
    app.type_text(key)
    expect app.wait_for_exit(1s) == code
  })
}

test "it says why it can't start" with scenarios {
  on_machine(() => {
    expect run_command("claims.csv").stderr.contains("can't use the terminal")
    write_file("claims.csv", "id\n")
    result = run_command("claims.csv")
    expect result.exit_code == 1 and result.stderr.contains("line 1: there's no claim_id column")
  })
}
