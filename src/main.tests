// Starting and stopping. These tests, and those of each other subject in end_to_end/, run the real
// main on a simulated machine, where waiting takes no time.
import server/scenarios { write_file }
import ./fixtures { past_csv, sample_claims, sample_past }
import ./keys { ctrl_c }
import ./end_to_end/november { ada, close_south, in_november, write_three_storms }
import ./end_to_end/running {
  arguments, expect_refusal, quit, shows, start_showing, with_closures, with_policies,
}
import ./end_to_end/saved { saved_estimates }

// The machine starts with the sample's claims and past storms.
pub fn on_machine(story: fn()) {
  scenarios.run(main, autostart: false, () => {
    write_file("claims.csv", sample_claims())
    write_file("past.csv", sample_past())
    story()
  })
}

test "it shows the estimate, and q quits but Ctrl-C isn't a success" with scenarios {
  on_machine(() => {
    quit(start_showing("Projected 250   Reported 105"))

    app = start_showing("Projected 250")
    app.type_text(ctrl_c)
    expect app.wait_for_exit(5s) == 130
  })
}

test "SIGTERM puts the terminal back, and the last estimate is kept" with scenarios {
  (enter_full_screen, leave_full_screen) = ("\x1b[?1049h", "\x1b[?1049l")
  in_november([200, 800, 50], [], () => {
    write_three_storms()
    app = start_showing("Projected 2,000 ")
    app.type_text(" ")
    expect shows(app, "[ ] Ada")
    expect app.terminal_output().contains(enter_full_screen)
    expect not app.terminal_output().contains(leave_full_screen)

    app.signal(:term)
    expect app.wait_for_exit(5s) == 128 + 15 and app.terminal_output().contains(leave_full_screen)
    expect saved_estimates(none).last()?.excluded == ["Ada"]
  })
}

test "the closures and the weekend come from the command line" with scenarios {
  on_machine(() => {
    write_file("closed.csv", "date,region\n2020-01-07,South\n")
    quit(start_showing("Projected 400 ", " --closed closed.csv"))
    quit(start_showing("A closed day counts 100%", " --weekend tue"))

    // Saturday and Sunday, by default.
    quit(start_showing("~25   ~0°  ~0°"))
  })
}

test "it starts without the optional columns, if there's nothing to mistake for them"
    with scenarios {
  closures = each("date\n2026-12-25\n", "date,no_claims\n2026-12-25,yes\n")
  (columns, cells) = each(("", ""), (",claim_id,peril", ",A1,wind"))
  in_november([20, 5], [], () => {
    write_file("closed.csv", closures)
    write_file(
      "past.csv",
      "storm,region,damage_date,report_date{columns}\n"
        + "Ada,north,2026-08-31,2026-08-31{cells}\nAda,north,2026-08-31,2026-09-01{cells}\n",
    )
    quit(start_showing("Projected 40   Reported 25", with_closures))
  })
}

test "it says why it can't start" with scenarios {
  on_machine(() => {
    expect_refusal(arguments, 1, "can't use the terminal")
    expect_refusal("{arguments} --closed nowhere.csv", 1, "nowhere.csv: no such file")
    expect_refusal("{arguments} --weekend sunny", 2, "must be days such as fri,sat or none")

    expect_refusal(
      "claims.csv --past past.csv --history claims.csv",
      1,
      "isn't a history of estimates",
    )

    expect_refusal("claims.csv --past past.csv --history .", 1, "folder")

    write_file("claims.csv", "id\n")
    expect_refusal(arguments, 1, "claims.csv: line 1: there's no claim_id column")
    write_file("past.csv", "{sample_past()}Bo,North,2019-11-04,2019-11-03,1")
    expect_refusal(arguments, 1, "past.csv: line 11: it was reported before the damage")
  })
}

test "it doesn't start if no_claims is neither yes nor no" with scenarios {
  in_november([], [20, 0, 0, 180, 1], () => {
    close_south(["2026-11-10", "2026-11-11"], "maybe")
    expect_refusal(arguments + with_closures, 1, "closed.csv: line 2: no_claims")
  })
}

test "it doesn't start if the past storms' claims column is misnamed" with scenarios {
  in_november([20, 5], [], () => {
    write_file("past.csv", past_csv([("Ada", ada())]).replace(",claims\n", ",count\n"))
    expect_refusal(arguments, 1, "past.csv: line 1: there's no claims column")
  })
}

test "it doesn't start if the closures' region column is misnamed" with scenarios {
  in_november([20, 80, 5], [], () => {
    write_file("closed.csv", "date,office\n2026-11-10,south\n")
    expect_refusal(arguments + with_closures, 1, "closed.csv: line 1: there's no region column")
  })
}

test "it doesn't start if the policies have a mistake" with scenarios {
  (text, message) = each(
    ("region,policies\nnorth,0\n", "line 2: policies isn't a whole number from 1 to a billion"),
    ("region,policies\nnorth,12.5\n", "line 2: policies isn't a whole number"),
    ("region,policies\nnorth,\n", "line 2: policies is blank"),
    ("region,policies\nnorth,3000\nNorth,3000\n", "line 3: North is listed twice"),
    ("region,homes\nnorth,3000\n", "line 1: there's no policies column"),
  )
  in_november([200, 800, 50], [], () => {
    write_file("policies.csv", text)
    expect_refusal(arguments + with_policies, 1, "policies.csv: {message}")
  })
}
