// The list of past storms, excluding them, and the warning for a recent one.
import server/scenarios { HostProcess, becomes_true, read_file, wait, write_file }
import ../fixtures { cohort, has_words, past_csv }
import ../keys { down, escape, right }
import ../past { Cohort }
import ./november { ada, in_november, storm_day, write_three_storms }
import ./running { all_figures, quit, screen, shows, start_showing, too_narrow }
import ./saved { saved_text }

test "past storms whose names begin alike can be told apart" with scenarios {
  in_november([200, 800, 50], [], () => {
    write_three_storms()
    var text = read_file("past.csv") else panic("it has been written")
    for (from, to) in [("Ada", "Ian"), ("Bea", "Ida"), ("Cy", "Irma")] {
      text = text.replace(from, "Hurricane {to}")
    }

    write_file("past.csv", text)
    app = start_showing("Projected 2,000 ")
    for row in ["Ian 2,000 1d 2,000", "Ida 2,000 1d 1,250", "Irma 2,000 2d 5,000"] {
      expect has_words(screen(app), "[x] Hurricane {row}")
    }

    quit(app)
  })
}

fn last_line(app: HostProcess) -> Text { screen(app).lines()[23].trim() }

test "a refusal to exclude the last storm replaces the line of keys for a moment" with scenarios {
  refusal = "That's the last past storm, and the projection needs one."
  in_november([200, 800, 50], [], () => {
    app = start_showing("Projected 2,000 ")
    (line_of_keys, before) = (last_line(app), saved_text())
    expect line_of_keys.ends_with("q quit")

    app.type_text(" ")
    wait(100ms)
    expect last_line(app) == refusal
    wait(2s)
    expect last_line(app) == refusal
    wait(2s)
    expect last_line(app) == line_of_keys and screen(app).contains("Projected 2,000 ")
    quit(app)
    expect saved_text() == before
  })
}

test "while the list of estimates is open, no key reaches the screen behind it" with scenarios {
  in_november([200, 800, 50], [], () => {
    write_three_storms()
    app = start_showing("Projected 2,000 ")
    before = saved_text()
    app.type_text("e {right}{down}")
    wait(2s)
    expect screen(app).contains("Estimates: All regions") and saved_text() == before

    app.type_text(escape)
    expect becomes_true(5s, () => not screen(app).contains("Estimates:"))
    expect screen(app).contains("Nowcast   All regions") and screen(app).count("[x] ") == 3

    app.type_text(" ")
    expect shows(app, "[ ] Ada") and screen(app).contains("[x] Bea")
    expect all_figures(app) == "2,000; 2,000 1,250 5,000; 1,160 to 5,090{too_narrow}"
    quit(app)
  })
}

test "a past storm that's still receiving claims gets a warning, until it's excluded"
    with scenarios {
  in_november([20, 80, 5], [], () => {
    bea: List<Cohort> = [cohort("north", storm_day, [200, 800])]
    write_file("past.csv", past_csv([("Ada", ada()), ("Bea", bea)]))
    app = start_showing("Projected 133 ")
    expect screen(app).contains("Bea may not be fully reported")

    app.type_text("{down} ")
    expect shows(app, "Projected 200 ") and not screen(app).contains("fully reported")
    quit(app)
  })
}

test "a past storm gets that warning for eight weeks" with scenarios {
  (began, is_warned) = each(("2026-09-17", true), ("2026-09-16", false))
  in_november([20, 80, 5], [], () => {
    write_file("past.csv", past_csv([("Ada", ada())]) + "Bea,north,{began},{began},1\n")
    app = start_showing("Reported 105")
    expect screen(app).contains("Bea may not be fully reported") == is_warned
    quit(app)
  })
}
