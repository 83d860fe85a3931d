// Capping regions at their policies.
import server/scenarios { wait, write_file }
import ../fixtures { claims_csv, cohort, has_words }
import ../keys { down }
import ./november {
  ada_day, add_claims, by_region, cy_delays, in_november, late_start, storm_day, write_policies,
  write_three_storms,
}
import ./running {
  all_figures, alone_figures, next_figures, next_region_shows, quit, range_line, screen,
  settling_time, shows, start_showing, with_policies,
}
import ./saved { saved_figures, saved_ranges }

test "a cap lowers just the figures that are above it" with scenarios {
  (policies, figures) = each(
    (3_000, "2,000; 2,000 1,250 3,000; 1,160 to 3,000; capped"),
    (5_089, "2,000; 2,000 1,250 5,000; 1,160 to 5,089; capped"),
    (5_090, "2,000; 2,000 1,250 5,000; 1,160 to 5,090"),
  )
  in_november([200, 800, 50], [], () => {
    write_three_storms()
    write_policies("north,{policies}")
    app = start_showing("Projected 2,000 ", with_policies)
    expect all_figures(app) == figures and next_figures(app, "North") == figures
    expect has_words(screen(app), "Mon 9 Nov 200 800 50* ~533 ~0 ~0° 417 1,050 2,000")
    quit(app)
  })
}

test "a cap shrinks every damage date's claims to come in the same proportion" with scenarios {
  (option, total, first, second) = each(
    ("", "3,000", "1,050 2,000│", "200 1,000│"),
    (with_policies, "2,125", "1,050 1,525│", "200 600│"),
  )
  in_november([], [], () => {
    live = [cohort("North", storm_day, [200, 800, 50]), cohort("North", storm_day + 1, [150, 50])]
    write_file("claims.csv", claims_csv(live))
    write_three_storms()
    write_policies("north,2125")
    app = start_showing("Projected {total} ", option)
    expect has_words(screen(app), first) and has_words(screen(app), second)
    quit(app)
  })
}

test "All regions adds up the capped figures, and has a cap if each region does" with scenarios {
  (rows, all, south) = each(
    (
      "NORTH,1500",
      "3,500 2,500 6,500; 2,397 to 6,603; capped",
      "2,000 1,250 5,000; 1,160 to 5,090",
    ),
    (
      "NORTH,1500\nsouth,4000",
      "3,500 2,500 5,500; 2,397 to 5,500; capped",
      "2,000 1,250 4,000; 1,160 to 4,000; capped",
    ),
  )
  in_november([200, 800, 50], [200, 800, 50], () => {
    write_three_storms()
    write_policies(rows)
    app = start_showing("Projected 3,500 ", with_policies)
    expect all_figures(app) == "3,500; {all}"
    expect next_figures(app, "North") == "1,500; 1,500 1,250 1,500; 1,195 to 1,500; capped"
    expect next_figures(app, "South") == "2,000; {south}"
    quit(app)
  })
}

test "a capped figure keeps its plus" with scenarios {
  in_november([200, 50], [], () => {
    write_three_storms(cy: by_region(late_start, late_start))
    write_policies("north,1000")
    app = start_showing("Projected 1,000 ", with_policies)
    expect all_figures(app) == "1,000; 1,000 667 1,000+; 540 to 1,000+; capped"
    quit(app)
  })
}

test "a capped estimate is recorded as it's shown, after the one from before the cap"
    with scenarios {
  in_november([200, 800, 50], [], () => {
    write_three_storms()
    write_policies("north,1500")
    quit(start_showing("Projected 2,000 "))

    app = start_showing("Projected 1,500   Reported 1,050   To come 450", with_policies)
    expect all_figures(app) == "1,500; 1,500 1,250 1,500; 1,195 to 1,500; capped"
    expect has_words(screen(app), "Mon 9 Nov 200 800 50* ~253 ~0 ~0° 197 1,050 1,500")

    // The file is read only at the start.
    write_policies("north,1200")
    wait(settling_time)
    app.type_text("e")
    expect shows(app, "Estimates: All regions")
    expect has_words(screen(app), "1,050 2,000 1,160 to 5,090 │")
    expect has_words(screen(app), "1,050 1,500 1,195 to 1,500 │")
    quit(app)
    expect saved_ranges(none) == ["1160 to 5090", "1195 to 1500"]
    expect saved_figures("north") == ["2000 1050 2026-11-11", "1500 1050 2026-11-11"]
  })
}

test "claims that arrive beyond the cap all count, and the history still opens" with scenarios {
  in_november([200, 800, 50], [], () => {
    write_three_storms()
    write_policies("north,1060")
    app = start_showing("Projected 1,060   Reported 1,050", with_policies)
    add_claims([0, 0, 20], [])
    expect shows(app, "Projected 1,070   Reported 1,070   To come 0")
    expect all_figures(app) == "1,070; 1,070 1,070 1,070; 1,070 to 1,070; capped"
    expect next_figures(app, "North") == "1,070; 1,070 1,070 1,070; 1,070 to 1,070; capped"
    quit(app)
    expect saved_ranges(none) == ["1050 to 1060", "1070 to 1070"]
  })
}

const over_cap = "North has more claims than policies"

test "a region with more claims than policies gets a warning on every screen" with scenarios {
  in_november([200, 800, 50], [], () => {
    write_three_storms()
    write_policies("north,300")
    app = start_showing(over_cap, with_policies)
    figures = "1,050; 1,050 1,050 1,050; 1,050 to 1,050; capped"
    expect all_figures(app) == figures
    expect next_figures(app, "North") == figures and screen(app).contains(over_cap)

    add_claims([], [1])
    expect shows(app, "1 of 2") and next_region_shows(app, "South", over_cap)
    app.type_text("e")
    expect shows(app, "Estimates: South") and screen(app).contains(over_cap)
    quit(app)
  })
}

test "as many claims as policies get no warning, until one more arrives" with scenarios {
  in_november([200, 800, 50], [], () => {
    write_three_storms()
    write_policies("north,1050")
    app = start_showing("Projected 1,050 ", with_policies)
    expect not screen(app).contains("more claims than")
    add_claims([0, 0, 1], [])
    expect shows(app, "Reported 1,051") and screen(app).contains(over_cap)
    quit(app)
  })
}

test "policies for a misspelled region get a warning, and cap nothing" with scenarios {
  // The south has only past claims.
  (rows, warning) = each(
    ("nroth,3000", "a region that has no claims, past or present: nroth"),
    ("nroth,30\nsouth,30\nwset,30", "2 regions with no claims, past or present: nroth, wset"),
  )
  in_november([200, 800, 50], [], () => {
    write_three_storms()
    write_policies(rows)
    app = start_showing("The policies name {warning}", with_policies)
    expect screen(app).contains("Projected 2,000 ") and not screen(app).contains("capped")
    expect alone_figures(app) == "2,000 1,250 5,000" and range_line(app) == "Range 1,160 to 5,090"
    quit(app)
  })
}

test "a region's past claims make it known, even if their storm is excluded" with scenarios {
  in_november([200, 800, 50], [], () => {
    write_three_storms(cy: by_region(cy_delays, cy_delays) + [cohort("east", ada_day, [1])])
    write_policies("east,5")
    app = start_showing("Projected 2,000 ", with_policies)
    expect not screen(app).contains("east")

    app.type_text("{down}{down} ")
    expect shows(app, "Projected 1,538 ") and screen(app).contains("[ ] Cy")
    expect not screen(app).contains("east")
    quit(app)
  })
}
