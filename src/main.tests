// These tests, and those in end_to_end/, run the real main on a simulated machine, where waiting
// takes no time.
import server/scenarios { wait, write_file }
import ./fixtures { claims_csv, cohort, has_words, past_csv, sample_claims, sample_past }
import ./keys { ctrl_c, down }
import ./end_to_end/november {
  ada, ada_day, add_claims, by_region, close_south, cy_delays, in_november, late_start, storm_day,
  write_policies, write_three_storms,
}
import ./end_to_end/running {
  all_figures, alone_figures, arguments, expect_refusal, next_figures, next_region_shows, quit,
  range_line, screen, settling_time, shows, start_showing, too_narrow, with_closures, with_policies,
}
import ./end_to_end/saved { saved_estimates, saved_figures, saved_ranges, saved_text }

// The machine starts with the sample's claims and past storms.
pub fn on_machine(story: fn()) {
  scenarios.run(main, autostart: false, () => {
    write_file("claims.csv", sample_claims())
    write_file("past.csv", sample_past())
    story()
  })
}

test "it shows the estimate, and q quits but Ctrl-C isn't a success" with scenarios {
  on_machine(() => {
    quit(start_showing("Projected 250   Reported 105"))

    app = start_showing("Projected 250")
    app.type_text(ctrl_c)
    expect app.wait_for_exit(5s) == 130
  })
}

test "the closures and the weekend come from the command line" with scenarios {
  on_machine(() => {
    write_file("closed.csv", "date,region\n2020-01-07,South\n")
    quit(start_showing("Projected 400 ", " --closed closed.csv"))
    quit(start_showing("A closed day counts 100%", " --weekend tue"))

    // Saturday and Sunday, by default.
    quit(start_showing("~25   ~0°  ~0°"))
  })
}

test "it says why it can't start" with scenarios {
  on_machine(() => {
    expect_refusal(arguments, 1, "can't use the terminal")
    expect_refusal("{arguments} --closed nowhere.csv", 1, "nowhere.csv: no such file")
    expect_refusal("{arguments} --weekend sunny", 2, "must be days such as fri,sat or none")

    expect_refusal(
      "claims.csv --past past.csv --history claims.csv",
      1,
      "isn't a history of estimates",
    )

    expect_refusal("claims.csv --past past.csv --history .", 1, "folder")

    write_file("claims.csv", "id\n")
    expect_refusal(arguments, 1, "claims.csv: line 1: there's no claim_id column")
    write_file("past.csv", "{sample_past()}Bo,North,2019-11-04,2019-11-03,1")
    expect_refusal(arguments, 1, "past.csv: line 11: it was reported before the damage")
  })
}

test "it doesn't start if no_claims is neither yes nor no" with scenarios {
  in_november([], [20, 0, 0, 180, 1], () => {
    close_south(["2026-11-10", "2026-11-11"], "maybe")
    expect_refusal(arguments + with_closures, 1, "closed.csv: line 2: no_claims")
  })
}

test "it doesn't start if the past storms' claims column is misnamed" with scenarios {
  in_november([20, 5], [], () => {
    write_file("past.csv", past_csv([("Ada", ada())]).replace(",claims\n", ",count\n"))
    expect_refusal(arguments, 1, "past.csv: line 1: there's no claims column")
  })
}

test "it doesn't start if the closures' region column is misnamed" with scenarios {
  in_november([20, 80, 5], [], () => {
    write_file("closed.csv", "date,office\n2026-11-10,south\n")
    expect_refusal(arguments + with_closures, 1, "closed.csv: line 1: there's no region column")
  })
}

test "it starts without the optional columns, if there's nothing to mistake for them"
    with scenarios {
  closures = each("date\n2026-12-25\n", "date,no_claims\n2026-12-25,yes\n")
  (columns, cells) = each(("", ""), (",claim_id,peril", ",A1,wind"))
  in_november([20, 5], [], () => {
    write_file("closed.csv", closures)
    write_file(
      "past.csv",
      "storm,region,damage_date,report_date{columns}\n"
        + "Ada,north,2026-08-31,2026-08-31{cells}\nAda,north,2026-08-31,2026-09-01{cells}\n",
    )
    quit(start_showing("Projected 40   Reported 25", with_closures))
  })
}

test "it doesn't start if the policies have a mistake" with scenarios {
  (text, message) = each(
    ("region,policies\nnorth,0\n", "line 2: policies isn't a whole number from 1 to a billion"),
    ("region,policies\nnorth,12.5\n", "line 2: policies isn't a whole number"),
    ("region,policies\nnorth,\n", "line 2: policies is blank"),
    ("region,policies\nnorth,3000\nNorth,3000\n", "line 3: North is listed twice"),
    ("region,homes\nnorth,3000\n", "line 1: there's no policies column"),
  )
  in_november([200, 800, 50], [], () => {
    write_file("policies.csv", text)
    expect_refusal(arguments + with_policies, 1, "policies.csv: {message}")
  })
}

test "policies for a misspelled region get a warning, and cap nothing" with scenarios {
  // The south has only past claims.
  (rows, warning) = each(
    ("nroth,3000", "a region that has no claims, past or present: nroth"),
    ("nroth,30\nsouth,30\nwset,30", "2 regions with no claims, past or present: nroth, wset"),
  )
  in_november([200, 800, 50], [], () => {
    write_three_storms()
    write_policies(rows)
    app = start_showing("The policies name {warning}", with_policies)
    expect screen(app).contains("Projected 2,000 ") and not screen(app).contains("capped")
    expect alone_figures(app) == "2,000 1,250 5,000" and range_line(app) == "Range 1,160 to 5,090"
    quit(app)
  })
}

test "a cap shrinks every damage date's claims to come in the same proportion" with scenarios {
  (option, total, first, second) = each(
    ("", "3,000", "1,050 2,000│", "200 1,000│"),
    (with_policies, "2,125", "1,050 1,525│", "200 600│"),
  )
  in_november([], [], () => {
    live = [cohort("North", storm_day, [200, 800, 50]), cohort("North", storm_day + 1, [150, 50])]
    write_file("claims.csv", claims_csv(live))
    write_three_storms()
    write_policies("north,2125")
    app = start_showing("Projected {total} ", option)
    expect has_words(screen(app), first) and has_words(screen(app), second)
    quit(app)
  })
}

test "a cap lowers just the figures that are above it" with scenarios {
  (policies, figures) = each(
    (3_000, "2,000; 2,000 1,250 3,000; 1,160 to 3,000; capped"),
    (5_089, "2,000; 2,000 1,250 5,000; 1,160 to 5,089; capped"),
    (5_090, "2,000; 2,000 1,250 5,000; 1,160 to 5,090"),
  )
  in_november([200, 800, 50], [], () => {
    write_three_storms()
    write_policies("north,{policies}")
    app = start_showing("Projected 2,000 ", with_policies)
    expect all_figures(app) == figures and next_figures(app, "North") == figures
    expect has_words(screen(app), "Mon 9 Nov 200 800 50* ~533 ~0 ~0° 417 1,050 2,000")
    quit(app)
  })
}

test "a capped estimate is recorded as it's shown, after the one from before the cap"
    with scenarios {
  in_november([200, 800, 50], [], () => {
    write_three_storms()
    write_policies("north,1500")
    quit(start_showing("Projected 2,000 "))

    app = start_showing("Projected 1,500   Reported 1,050   To come 450", with_policies)
    expect all_figures(app) == "1,500; 1,500 1,250 1,500; 1,195 to 1,500; capped"
    expect has_words(screen(app), "Mon 9 Nov 200 800 50* ~253 ~0 ~0° 197 1,050 1,500")

    // The file is read only at the start.
    write_policies("north,1200")
    wait(settling_time)
    app.type_text("e")
    expect shows(app, "Estimates: All regions")
    expect has_words(screen(app), "1,050 2,000 1,160 to 5,090 │")
    expect has_words(screen(app), "1,050 1,500 1,195 to 1,500 │")
    quit(app)
    expect saved_ranges(none) == ["1160 to 5090", "1195 to 1500"]
    expect saved_figures("north") == ["2000 1050 2026-11-11", "1500 1050 2026-11-11"]
  })
}

test "All regions adds up the capped figures, and has a cap if each region does" with scenarios {
  (rows, all, south) = each(
    (
      "NORTH,1500",
      "3,500 2,500 6,500; 2,397 to 6,603; capped",
      "2,000 1,250 5,000; 1,160 to 5,090",
    ),
    (
      "NORTH,1500\nsouth,4000",
      "3,500 2,500 5,500; 2,397 to 5,500; capped",
      "2,000 1,250 4,000; 1,160 to 4,000; capped",
    ),
  )
  in_november([200, 800, 50], [200, 800, 50], () => {
    write_three_storms()
    write_policies(rows)
    app = start_showing("Projected 3,500 ", with_policies)
    expect all_figures(app) == "3,500; {all}"
    expect next_figures(app, "North") == "1,500; 1,500 1,250 1,500; 1,195 to 1,500; capped"
    expect next_figures(app, "South") == "2,000; {south}"
    quit(app)
  })
}

test "claims that arrive beyond the cap all count, and the history still opens" with scenarios {
  in_november([200, 800, 50], [], () => {
    write_three_storms()
    write_policies("north,1060")
    app = start_showing("Projected 1,060   Reported 1,050", with_policies)
    add_claims([0, 0, 20], [])
    expect shows(app, "Projected 1,070   Reported 1,070   To come 0")
    expect all_figures(app) == "1,070; 1,070 1,070 1,070; 1,070 to 1,070; capped"
    expect next_figures(app, "North") == "1,070; 1,070 1,070 1,070; 1,070 to 1,070; capped"
    quit(app)
    expect saved_ranges(none) == ["1050 to 1060", "1070 to 1070"]
  })
}

test "a capped figure keeps its plus" with scenarios {
  in_november([200, 50], [], () => {
    write_three_storms(cy: by_region(late_start, late_start))
    write_policies("north,1000")
    app = start_showing("Projected 1,000 ", with_policies)
    expect all_figures(app) == "1,000; 1,000 667 1,000+; 540 to 1,000+; capped"
    quit(app)
  })
}

test "a share of exactly 2% is enough to project from, and less isn't" with scenarios {
  (last_days, figures) = each(
    ([11, 3], "500; 500; 186 to 814{too_narrow}"),
    ([10, 4], "500; 500; 186 to 814{too_narrow}"),
    ([11, 4], "11+; 11+; 11 to 14+{too_narrow}"),
  )
  in_november([10, 1], [], () => {
    only = cohort("north", ada_day, [2, 18, 20, 20, 20, 3, 3] + last_days)
    write_file("past.csv", past_csv([("Ada", [only])]))
    app = start_showing("Reported 11 ")
    expect all_figures(app) == figures
    quit(app)
  })
}

fn write_three_alike(by_delay: [Int]) {
  names = ["Ada", "Bea", "Cy"]
  write_file("past.csv", past_csv(names.map(name => (name, by_region(by_delay, by_delay)))))
}

// Each of r000 to r149 has these claims from Monday to Wednesday, and r000 has one on Thursday.
fn write_small_regions(by_delay: [Int]) {
  live = List.filled_by(150, at => {
    cohort("r{at.zero_pad(3)}", storm_day, by_delay + [if at == 0 { 1 } else { 0 }])
  })

  write_file("claims.csv", claims_csv(live))
}

fn saved_small_regions() -> List<Int> {
  History.parse(saved_text()).estimates
    .filter(each => each.region is not none)
    .map(each => each.totals.projected)
}

test "small regions' claims to come are added up before they're rounded" with scenarios {
  in_november([], [], () => {
    write_three_alike([100, 400, 400, 100])
    write_small_regions([1, 1, 2])
    app = start_showing("Reported 601 ")
    expect all_figures(app) == "667; 667 667 667; 649 to 685"
    expect screen(app).contains("To come 66") and has_words(screen(app), "601 667│")
    expect saved_figures(none) == ["667 601 2026-11-12"] and saved_ranges(none) == ["649 to 685"]
    expect saved_small_regions() == [5] + List.filled(149, 4)
    expect next_region_shows(app, "r000", "Projected 5 ")
    expect next_region_shows(app, "r001", "Projected 4 ")
    quit(app)
  })
}

test "a cap that takes part of a claim from each small region lowers the total" with scenarios {
  in_november([], [], () => {
    write_three_alike([100, 400, 400, 100])
    write_small_regions([1, 1, 2])
    write_policies(List.filled_by(100, at => "r{(at + 1).zero_pad(3)},4").join("\n"))
    app = start_showing("Reported 601 ", with_policies)
    expect all_figures(app) == "623; 623 623 623; 613 to 633; capped"

    // No figure on this region's own screen is any lower for its cap.
    expect next_region_shows(app, "r000", "Projected 5 ")
    expect next_figures(app, "r001") == "4; 4 4 4; 4 to 4"
    quit(app)
  })
}

test "small regions that each round up don't raise the total" with scenarios {
  in_november([], [], () => {
    write_three_alike([100, 200, 300, 400])
    write_small_regions([0, 0, 1])
    app = start_showing("Reported 151 ")
    expect all_figures(app) == "250; 250 250 250; 224 to 276"
    expect saved_small_regions() == List.filled(150, 2)
    quit(app)
  })
}

test "a region's damage dates are added up before they're rounded" with scenarios {
  in_november([], [], () => {
    write_three_alike([100, 200, 300, 400])
    live = [
      cohort("North", storm_day, [1]),
      cohort("North", storm_day + 1, [2]),
      cohort("North", storm_day + 2, [1, 1]),
    ]
    write_file("claims.csv", claims_csv(live))
    app = start_showing("Reported 5 ")
    for next in ["North", "All regions"] {
      expect all_figures(app) == "18; 18 18 18; 5 to 34"
      rows = screen(app).lines().filter(line => line.contains(" Nov ") and line.ends_with("│"))
      expect rows[..3].map(row => row.cut_last(' ').1 else "") == ["2│", "6│", "10│"]
      expect next_region_shows(app, next, "Projected")
    }

    quit(app)
  })
}

const over_cap = "North has more claims than policies"

test "a region with more claims than policies gets a warning on every screen" with scenarios {
  in_november([200, 800, 50], [], () => {
    write_three_storms()
    write_policies("north,300")
    app = start_showing(over_cap, with_policies)
    figures = "1,050; 1,050 1,050 1,050; 1,050 to 1,050; capped"
    expect all_figures(app) == figures
    expect next_figures(app, "North") == figures and screen(app).contains(over_cap)

    add_claims([], [1])
    expect shows(app, "1 of 2") and next_region_shows(app, "South", over_cap)
    app.type_text("e")
    expect shows(app, "Estimates: South") and screen(app).contains(over_cap)
    quit(app)
  })
}

test "as many claims as policies get no warning, until one more arrives" with scenarios {
  in_november([200, 800, 50], [], () => {
    write_three_storms()
    write_policies("north,1050")
    app = start_showing("Projected 1,050 ", with_policies)
    expect not screen(app).contains("more claims than")
    add_claims([0, 0, 1], [])
    expect shows(app, "Reported 1,051") and screen(app).contains(over_cap)
    quit(app)
  })
}

test "SIGTERM puts the terminal back, and the last estimate is kept" with scenarios {
  (enter_full_screen, leave_full_screen) = ("\x1b[?1049h", "\x1b[?1049l")
  in_november([200, 800, 50], [], () => {
    write_three_storms()
    app = start_showing("Projected 2,000 ")
    app.type_text(" ")
    expect shows(app, "[ ] Ada")
    expect app.terminal_output().contains(enter_full_screen)
    expect not app.terminal_output().contains(leave_full_screen)

    app.signal(:term)
    expect app.wait_for_exit(5s) == 128 + 15 and app.terminal_output().contains(leave_full_screen)
    expect saved_estimates(none).last()?.excluded == ["Ada"]
  })
}

test "a region's past claims make it known, even if their storm is excluded" with scenarios {
  in_november([200, 800, 50], [], () => {
    write_three_storms(cy: by_region(cy_delays, cy_delays) + [cohort("east", ada_day, [1])])
    write_policies("east,5")
    app = start_showing("Projected 2,000 ", with_policies)
    expect not screen(app).contains("east")

    app.type_text("{down}{down} ")
    expect shows(app, "Projected 1,538 ") and screen(app).contains("[ ] Cy")
    expect not screen(app).contains("east")
    quit(app)
  })
}
