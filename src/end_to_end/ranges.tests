// Each past storm's Alone, and the range that they give.
import server/scenarios
import ../fixtures { cohort, has_words }
import ../keys { down, up }
import ./november {
  ada_day, bea_delays, by_region, cy_delays, in_november, late_start, write_three_storms,
}
import ./running {
  alone_figures, next_region_shows, quit, range_line, screen, shows, start_showing, too_narrow,
}
import ./saved { saved_figures, saved_text }

test "each past storm shows its own projection, but only the included ones widen the range"
    with scenarios {
  in_november([200, 800, 50], [], () => {
    write_three_storms()
    app = start_showing("Projected 2,000 ")
    expect alone_figures(app) == "2,000 1,250 5,000"
    expect range_line(app) == "Range 1,160 to 5,090"

    app.type_text("{down}{down} ")
    expect shows(app, "Projected 1,538 ") and alone_figures(app) == "2,000 1,250 5,000"
    expect range_line(app) == "Range 1,192 to 2,058{too_narrow}"

    app.type_text("{up} ")
    expect shows(app, "Projected 2,000 ") and alone_figures(app) == "2,000 1,250 5,000"
    expect range_line(app) == "Range 1,910 to 2,090{too_narrow}"

    app.type_text("e")
    expect shows(app, "Estimates: All regions")
    for row in [
      "2,000 1,910 to 2,090 Bea, Cy",
      "1,538 1,192 to 2,058 Cy",
      "2,000 1,160 to 5,090 │",
    ] {
      expect has_words(screen(app), "1,050 {row}")
    }

    quit(app)
  })
}

test "a small storm, and a busy unfinished day" with scenarios {
  (north, projected, alone, ends) = each(
    ([20, 80, 5], "200", "200 125 500", "105 to 529"),
    ([200, 800, 700], "2,233", "2,100 1,825 5,000", "1,720 to 5,105"),
  )
  in_november(north, [], () => {
    write_three_storms()
    app = start_showing("Projected {projected} ")
    expect alone_figures(app) == alone
    expect range_line(app) == "Range {ends}"
    quit(app)
  })
}

test "storms that differ in opposite ways in two regions agree on the total" with scenarios {
  in_november([200, 800, 50], [200, 800, 50], () => {
    write_three_storms(by_region(bea_delays, cy_delays), by_region(cy_delays, bea_delays))
    app = start_showing("Projected 4,000 ")
    expect alone_figures(app) == "4,000 6,250 6,250"
    expect range_line(app) == "Range 3,873 to 6,377"
    expect next_region_shows(app, "North", "Projected 2,000 ")
    expect alone_figures(app) == "2,000 1,250 5,000"
    expect range_line(app) == "Range 1,160 to 5,090"
    expect next_region_shows(app, "South", "Projected 2,000 ")
    expect alone_figures(app) == "2,000 5,000 1,250"
    expect range_line(app) == "Range 1,160 to 5,090"

    app.type_text(" ")
    expect next_region_shows(app, "All regions", "Projected 4,000 ") and shows(app, "[ ] Ada")
    expect range_line(app) == "Range 3,873 to 6,377{too_narrow}"
    quit(app)
  })
}

test "a storm with no claims in a region borrows its own delays from elsewhere" with scenarios {
  in_november([], [200, 800, 50], () => {
    write_three_storms(cy: [cohort("north", ada_day, cy_delays)])
    app = start_showing("Projected 1,538 ")
    expect alone_figures(app) == "2,000 1,250 5,000"
    expect range_line(app) == "Range 1,192 to 5,058"
    quit(app)
  })
}

test "a storm that it's too early for counts at the estimate's figure, with a plus" with scenarios {
  in_november([200, 50], [], () => {
    write_three_storms(cy: by_region(late_start, late_start))
    app = start_showing("Projected 1,500 ")
    expect alone_figures(app) == "2,000 667 1,500+"
    expect range_line(app) == "Range 469 to 2,198+"
    expect screen(app).contains("+ too early for a past storm")
    quit(app)
  })
}

test "on the first day it's too early for every storm" with scenarios {
  in_november([200], [], () => {
    write_three_storms(cy: by_region(late_start, late_start))
    app = start_showing("Projected 200+")
    expect alone_figures(app) == "200+ 200+ 200+"
    expect range_line(app) == "It's too early for a range."
    expect saved_figures(none) == ["200+ 200 2026-11-09"] and not saved_text().contains("range")
    quit(app)
  })
}
