// Regions whose feeds have stopped.
import server/scenarios { write_file }
import ../fixtures { claims_csv, cohort, has_words }
import ./november { add_claims, in_november, storm_day, write_policies, write_three_storms }
import ./running {
  alone_figures, next_figures, next_region_shows, quit, range_line, screen, shows, start_showing,
  warning_lines, with_closures, with_policies,
}
import ./saved { saved_figures }

test "a region whose feed has stopped keeps its own unfinished day, until it catches up"
    with scenarios {
  in_november([20, 80, 60, 5], [20, 8], () => {
    app = start_showing("Projected 400   Reported 193")
    expect screen(app).contains("Feed may have stalled on Tue 2026-11-10: South")
    expect screen(app).contains("Thu 2026-11-12 is unfinished")
    expect has_words(screen(app), "Mon 9 Nov 40 88* ~120 ~45 ~0 ~0° 107 193 400")

    expect next_region_shows(app, "North", "Projected 200   Reported 165")
    expect screen(app).contains("Thu 2026-11-12 is unfinished")
    expect next_region_shows(app, "South", "Projected 200   Reported 28")
    expect screen(app).contains("Tue 2026-11-10 is unfinished")
    expect has_words(screen(app), "Mon 9 Nov 20 8* ~60 ~40 ~0 ~0° ~0° 72 28 200")

    add_claims([], [0, 72, 60, 5])
    expect next_region_shows(app, "All regions", "Projected")
    expect shows(app, "Projected 400   Reported 330") and not screen(app).contains("stalled")
    expect saved_figures("south") == ["200 28 2026-11-10", "200 165 2026-11-12"]
    expect saved_figures("north") == ["200 165 2026-11-12"]
    expect saved_figures(none) == ["400 193 2026-11-12", "400 330 2026-11-12"]
    quit(app)
  })
}

test "a region that was expected to send only nine claims hasn't stalled" with scenarios {
  in_november([20, 80, 60, 5], [20, 4], () => {
    app = start_showing("Projected 230   Reported 189")
    expect not screen(app).contains("stalled")
    quit(app)
  })
}

test "a region that stalled on the first day is too early to project" with scenarios {
  in_november([20, 80, 60, 5], [20], () => {
    app = start_showing("Projected 220+   Reported 185")
    expect screen(app).contains("Feed may have stalled on Mon 2026-11-09: South")
    expect has_words(screen(app), "Mon 9 Nov 40* 80* 60* 5* ~0 ~0° ~0° 35+ 185 220+")

    expect next_region_shows(app, "North", "Projected 200 ")
    expect next_region_shows(app, "South", "Projected 20+")
    expect has_words(screen(app), "Mon 9 Nov 20* ? ? ? ? ?° ?° 0+ 20 20+")
    quit(app)
  })
}

test "a region that has stalled in the estimate has stalled for every storm" with scenarios {
  in_november([200, 800, 600, 50], [30, 6], () => {
    write_three_storms()
    app = start_showing("Projected 2,382 ")
    expect alone_figures(app) == "2,300 1,878 3,800"
    expect range_line(app) == "Range 1,811 to 3,867"
    expect next_region_shows(app, "North", "Projected 2,182 ")
    expect next_region_shows(app, "South", "Projected 200 ")
    expect alone_figures(app) == "300 100 600"
    expect range_line(app) == "Range 36 to 668"
    quit(app)
  })
}

test "a stall is decided without the cap" with scenarios {
  in_november([200, 800, 600, 50], [30, 6], () => {
    write_three_storms()
    write_policies("south,40")
    app = start_showing("Projected 2,222 ", with_policies)
    expect screen(app).contains("Feed may have stalled on Tue 2026-11-10: South")
    expect next_region_shows(app, "North", "Projected 2,182 ")
    expect next_figures(app, "South") == "40; 40 40 40; 36 to 40; capped"
    quit(app)
  })
}

// The south stopped on Tuesday, and the west on Monday.
fn two_stalls() -> Text {
  claims_csv([
    cohort("north", storm_day, [200, 800, 600, 50]),
    cohort("south", storm_day, [200, 80]),
    cohort("west", storm_day, [200]),
  ])
}

test "regions that stalled on different days have a warning each" with scenarios {
  in_november([], [], () => {
    write_three_storms()
    write_file("claims.csv", two_stalls())
    app = start_showing("Projected 3,715+   Reported 2,130 ")
    expect range_line(app) == "Range 2,518 to 7,526+"
    expect warning_lines(app).filter(line => line.contains("stalled")) == [
      "Feed may have stalled on Tue 2026-11-10: south",
      "Feed may have stalled on Mon 2026-11-09: west",
    ]
    quit(app)
  })
}

test "stalls come first, then a cap that can't hold, and then the other warnings" with scenarios {
  in_november([], [], () => {
    write_three_storms()
    write_file("claims.csv", two_stalls() + "x,north\n")
    write_policies("north,300\nnroth,5")
    write_file("closed.csv", "date,region\n2026-10-01,islands\n")
    app = start_showing("Projected 3,183+ ", with_policies + with_closures)
    expect screen(app).lines().has(" Range 2,418 to 5,949+")
    expect warning_lines(app) == [
      "Feed may have stalled on Tue 2026-11-10: south",
      "Feed may have stalled on Mon 2026-11-09: west",
      "north has more claims than policies",
      "1 bad row not counted, from line 2132: it has 2 cells, and not 4",
      "No claims since Thu 2026-11-12, so the figures are as of that day",
      "The closures name a region that has no claims, past or present: islands",
      "The policies name a region that has no claims, past or present: nroth",
    ]
    quit(app)
  })
}
