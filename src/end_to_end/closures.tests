// Ordinary closures and `no_claims` days.
import server/scenarios { write_file }
import ../fixtures { cohort, has_words, past_csv }
import ./november { ada_day, add_claims, close_south, in_november, write_three_storms }
import ./running {
  alone_figures, next_region_shows, quit, range_line, screen, shows, start_showing, warning_lines,
  with_closures,
}
import ./saved { saved_figures }

test "an ordinary closure of every office gets a warning, but no plus" with scenarios {
  in_november([200, 0, 50], [], () => {
    write_three_storms()
    write_file("closed.csv", "date,region\n2026-11-10,\n")
    app = start_showing("Projected 1,333 ", with_closures)
    expect range_line(app) == "Range 493 to 4,174"
    expect warning_lines(app)
      .has("May be too low after a closure, until an open day has finished: All regions")
    quit(app)
  })
}

test "a region that could take no claims keeps its projection, with a plus" with scenarios {
  in_november([20, 80, 60, 5], [20], () => {
    close_south(["2026-11-10", "2026-11-11"], "yes")
    app = start_showing("Projected 400+", with_closures)
    expect not screen(app).contains("stalled")
    expect next_region_shows(app, "North", "Projected 200 ")
    expect next_region_shows(app, "South", "Projected 200+")
    expect has_words(screen(app), "Mon 9 Nov 20 0° 0° 0* ~0 ~0° ~0° 180+ 20 200+")
    expect saved_figures("south") == ["200+ 20 2026-11-12"]
    quit(app)
  })
}

test "the claims that no_claims days held back aren't multiplied up when they come" with scenarios {
  (no_claims, projected) = each(("yes", 201), ("no", 400))
  in_november([], [20, 0, 0, 180, 1], () => {
    close_south(["2026-11-10", "2026-11-11"], no_claims)
    quit(start_showing("Projected {projected}   Reported 201", with_closures))
  })
}

test "a total that lacks a region with no_claims days has a plus, until an open day has finished"
    with scenarios {
  in_november([20, 80, 60, 5], [], () => {
    close_south(["2026-11-09", "2026-11-10", "2026-11-11"], "yes")
    app = start_showing("Projected 200+   Reported 165", with_closures)
    expect next_region_shows(app, "North", "Projected 200 ")
    expect next_region_shows(app, "All regions", "Projected 200+")

    add_claims([0, 0, 0, 0, 1], [])
    expect shows(app, "Projected 166   Reported 166")
    expect saved_figures(none) == ["200+ 165 2026-11-12", "166 166 2026-11-13"]
    quit(app)
  })
}

test "a closure's plus is on every storm's figure, and isn't called too early" with scenarios {
  in_november([200, 800, 50], [], () => {
    write_three_storms()
    close_south(["2026-11-11"], "yes")
    app = start_showing("Projected 2,000+", with_closures)
    expect alone_figures(app) == "2,000+ 1,250+ 5,000+"
    expect range_line(app) == "Range 1,160 to 5,090+"
    expect screen(app).lines()[1].ends_with("950+   + a closure delays some")
    expect next_region_shows(app, "North", "Projected 2,000 ")
    expect alone_figures(app) == "2,000 1,250 5,000"
    expect range_line(app) == "Range 1,160 to 5,090"
    quit(app)
  })
}

test "a past storm's no_claims day delays its claims, and says nothing of other closed days"
    with scenarios {
  (no_claims, shown) = each(
    ("yes", ["Projected 200   Reported 95", "counts 0%, +0% on reopening"]),
    ("no", ["Reported 95", "counts 0%, +100% on reopening"]),
  )
  in_november([], [20, 70, 5], () => {
    write_file("past.csv", past_csv([("Ada", [cohort("south", ada_day, [100, 0, 700, 200])])]))
    close_south(["2026-09-01"], no_claims)
    app = start_showing(shown[0], with_closures)
    expect screen(app).contains(shown[1])
    quit(app)
  })
}

test "a misspelled region in the closures is named, even after another with no claims"
    with scenarios {
  (second, projected, warning) = each(
    ("nroth", "400+", "2 regions with no claims, past or present: islands, nroth"),
    ("north", "1,333+", "a region that has no claims, past or present: islands"),
  )
  in_november([200, 0, 50], [], () => {
    write_three_storms()
    rows = "2026-11-10,islands,yes\n2026-11-10,{second},yes\n"
    write_file("closed.csv", "date,region,no_claims\n{rows}")
    app = start_showing("Projected {projected}", with_closures)
    expect screen(app).lines().has(" The closures name {warning}")
    quit(app)
  })
}
