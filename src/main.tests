// These tests, and those in end_to_end/, run the real main on a simulated machine, where waiting
// takes no time.
import server/scenarios { HostProcess, becomes_true, read_file, wait, write_file }
import ./fixtures { claims_csv, cohort, has_words, past_csv, sample_claims, sample_past }
import ./keys { ctrl_c, down, escape, right, up }
import ./past { Cohort }
import ./end_to_end/november {
  ada, ada_day, add_claims, bea_delays, by_region, close_south, cy_delays, in_november, late_start,
  storm_day, write_policies, write_three_storms,
}
import ./end_to_end/running {
  all_figures, alone_figures, arguments, expect_refusal, next_figures, next_region_shows, quit,
  range_line, screen, settling_time, shows, start_showing, too_narrow, warning_lines, with_closures,
  with_policies,
}
import ./end_to_end/saved { saved_estimates, saved_figures, saved_ranges, saved_text }

// The machine starts with the sample's claims and past storms.
pub fn on_machine(story: fn()) {
  scenarios.run(main, autostart: false, () => {
    write_file("claims.csv", sample_claims())
    write_file("past.csv", sample_past())
    story()
  })
}

test "it shows the estimate, and q quits but Ctrl-C isn't a success" with scenarios {
  on_machine(() => {
    quit(start_showing("Projected 250   Reported 105"))

    app = start_showing("Projected 250")
    app.type_text(ctrl_c)
    expect app.wait_for_exit(5s) == 130
  })
}

test "the closures and the weekend come from the command line" with scenarios {
  on_machine(() => {
    write_file("closed.csv", "date,region\n2020-01-07,South\n")
    quit(start_showing("Projected 400 ", " --closed closed.csv"))
    quit(start_showing("A closed day counts 100%", " --weekend tue"))

    // Saturday and Sunday, by default.
    quit(start_showing("~25   ~0°  ~0°"))
  })
}

test "it says why it can't start" with scenarios {
  on_machine(() => {
    expect_refusal(arguments, 1, "can't use the terminal")
    expect_refusal("{arguments} --closed nowhere.csv", 1, "nowhere.csv: no such file")
    expect_refusal("{arguments} --weekend sunny", 2, "must be days such as fri,sat or none")

    expect_refusal(
      "claims.csv --past past.csv --history claims.csv",
      1,
      "isn't a history of estimates",
    )

    expect_refusal("claims.csv --past past.csv --history .", 1, "folder")

    write_file("claims.csv", "id\n")
    expect_refusal(arguments, 1, "claims.csv: line 1: there's no claim_id column")
    write_file("past.csv", "{sample_past()}Bo,North,2019-11-04,2019-11-03,1")
    expect_refusal(arguments, 1, "past.csv: line 11: it was reported before the damage")
  })
}

test "a region that could take no claims keeps its projection, with a plus" with scenarios {
  in_november([20, 80, 60, 5], [20], () => {
    close_south(["2026-11-10", "2026-11-11"], "yes")
    app = start_showing("Projected 400+", with_closures)
    expect not screen(app).contains("stalled")
    expect next_region_shows(app, "North", "Projected 200 ")
    expect next_region_shows(app, "South", "Projected 200+")
    expect has_words(screen(app), "Mon 9 Nov 20 0° 0° 0* ~0 ~0° ~0° 180+ 20 200+")
    expect saved_figures("south") == ["200+ 20 2026-11-12"]
    quit(app)
  })
}

test "the claims that no_claims days held back aren't multiplied up when they come" with scenarios {
  (no_claims, projected) = each(("yes", 201), ("no", 400))
  in_november([], [20, 0, 0, 180, 1], () => {
    close_south(["2026-11-10", "2026-11-11"], no_claims)
    quit(start_showing("Projected {projected}   Reported 201", with_closures))
  })
}

test "it doesn't start if no_claims is neither yes nor no" with scenarios {
  in_november([], [20, 0, 0, 180, 1], () => {
    close_south(["2026-11-10", "2026-11-11"], "maybe")
    expect_refusal(arguments + with_closures, 1, "closed.csv: line 2: no_claims")
  })
}

test "a total that lacks a region with no_claims days has a plus, until an open day has finished"
    with scenarios {
  in_november([20, 80, 60, 5], [], () => {
    close_south(["2026-11-09", "2026-11-10", "2026-11-11"], "yes")
    app = start_showing("Projected 200+   Reported 165", with_closures)
    expect next_region_shows(app, "North", "Projected 200 ")
    expect next_region_shows(app, "All regions", "Projected 200+")

    add_claims([0, 0, 0, 0, 1], [])
    expect shows(app, "Projected 166   Reported 166")
    expect saved_figures(none) == ["200+ 165 2026-11-12", "166 166 2026-11-13"]
    quit(app)
  })
}

test "a past storm's no_claims day delays its claims, and says nothing of other closed days"
    with scenarios {
  (no_claims, shown) = each(
    ("yes", ["Projected 200   Reported 95", "counts 0%, +0% on reopening"]),
    ("no", ["Reported 95", "counts 0%, +100% on reopening"]),
  )
  in_november([], [20, 70, 5], () => {
    write_file("past.csv", past_csv([("Ada", [cohort("south", ada_day, [100, 0, 700, 200])])]))
    close_south(["2026-09-01"], no_claims)
    app = start_showing(shown[0], with_closures)
    expect screen(app).contains(shown[1])
    quit(app)
  })
}

test "it doesn't start if the past storms' claims column is misnamed" with scenarios {
  in_november([20, 5], [], () => {
    write_file("past.csv", past_csv([("Ada", ada())]).replace(",claims\n", ",count\n"))
    expect_refusal(arguments, 1, "past.csv: line 1: there's no claims column")
  })
}

test "it doesn't start if the closures' region column is misnamed" with scenarios {
  in_november([20, 80, 5], [], () => {
    write_file("closed.csv", "date,office\n2026-11-10,south\n")
    expect_refusal(arguments + with_closures, 1, "closed.csv: line 1: there's no region column")
  })
}

test "it starts without the optional columns, if there's nothing to mistake for them"
    with scenarios {
  closures = each("date\n2026-12-25\n", "date,no_claims\n2026-12-25,yes\n")
  (columns, cells) = each(("", ""), (",claim_id,peril", ",A1,wind"))
  in_november([20, 5], [], () => {
    write_file("closed.csv", closures)
    write_file(
      "past.csv",
      "storm,region,damage_date,report_date{columns}\n"
        + "Ada,north,2026-08-31,2026-08-31{cells}\nAda,north,2026-08-31,2026-09-01{cells}\n",
    )
    quit(start_showing("Projected 40   Reported 25", with_closures))
  })
}

test "a past storm that's still receiving claims gets a warning, until it's excluded"
    with scenarios {
  in_november([20, 80, 5], [], () => {
    bea: List<Cohort> = [cohort("north", storm_day, [200, 800])]
    write_file("past.csv", past_csv([("Ada", ada()), ("Bea", bea)]))
    app = start_showing("Projected 133 ")
    expect screen(app).contains("Bea may not be fully reported")

    app.type_text("{down} ")
    expect shows(app, "Projected 200 ") and not screen(app).contains("fully reported")
    quit(app)
  })
}

test "a past storm gets that warning for eight weeks" with scenarios {
  (began, is_warned) = each(("2026-09-17", true), ("2026-09-16", false))
  in_november([20, 80, 5], [], () => {
    write_file("past.csv", past_csv([("Ada", ada())]) + "Bea,north,{began},{began},1\n")
    app = start_showing("Reported 105")
    expect screen(app).contains("Bea may not be fully reported") == is_warned
    quit(app)
  })
}

test "each past storm shows its own projection, but only the included ones widen the range"
    with scenarios {
  in_november([200, 800, 50], [], () => {
    write_three_storms()
    app = start_showing("Projected 2,000 ")
    expect alone_figures(app) == "2,000 1,250 5,000"
    expect range_line(app) == "Range 1,160 to 5,090"

    app.type_text("{down}{down} ")
    expect shows(app, "Projected 1,538 ") and alone_figures(app) == "2,000 1,250 5,000"
    expect range_line(app) == "Range 1,192 to 2,058{too_narrow}"

    app.type_text("{up} ")
    expect shows(app, "Projected 2,000 ") and alone_figures(app) == "2,000 1,250 5,000"
    expect range_line(app) == "Range 1,910 to 2,090{too_narrow}"

    app.type_text("e")
    expect shows(app, "Estimates: All regions")
    for row in [
      "2,000 1,910 to 2,090 Bea, Cy",
      "1,538 1,192 to 2,058 Cy",
      "2,000 1,160 to 5,090 │",
    ] {
      expect has_words(screen(app), "1,050 {row}")
    }

    quit(app)
  })
}

test "a small storm, and a busy unfinished day" with scenarios {
  (north, projected, alone, ends) = each(
    ([20, 80, 5], "200", "200 125 500", "105 to 529"),
    ([200, 800, 700], "2,233", "2,100 1,825 5,000", "1,720 to 5,105"),
  )
  in_november(north, [], () => {
    write_three_storms()
    app = start_showing("Projected {projected} ")
    expect alone_figures(app) == alone
    expect range_line(app) == "Range {ends}"
    quit(app)
  })
}

test "storms that differ in opposite ways in two regions agree on the total" with scenarios {
  in_november([200, 800, 50], [200, 800, 50], () => {
    write_three_storms(by_region(bea_delays, cy_delays), by_region(cy_delays, bea_delays))
    app = start_showing("Projected 4,000 ")
    expect alone_figures(app) == "4,000 6,250 6,250"
    expect range_line(app) == "Range 3,873 to 6,377"
    expect next_region_shows(app, "North", "Projected 2,000 ")
    expect alone_figures(app) == "2,000 1,250 5,000"
    expect range_line(app) == "Range 1,160 to 5,090"
    expect next_region_shows(app, "South", "Projected 2,000 ")
    expect alone_figures(app) == "2,000 5,000 1,250"
    expect range_line(app) == "Range 1,160 to 5,090"

    app.type_text(" ")
    expect next_region_shows(app, "All regions", "Projected 4,000 ") and shows(app, "[ ] Ada")
    expect range_line(app) == "Range 3,873 to 6,377{too_narrow}"
    quit(app)
  })
}

test "a storm that it's too early for counts at the estimate's figure, with a plus" with scenarios {
  in_november([200, 50], [], () => {
    write_three_storms(cy: by_region(late_start, late_start))
    app = start_showing("Projected 1,500 ")
    expect alone_figures(app) == "2,000 667 1,500+"
    expect range_line(app) == "Range 469 to 2,198+"
    expect screen(app).contains("+ too early for a past storm")
    quit(app)
  })
}

test "on the first day it's too early for every storm" with scenarios {
  in_november([200], [], () => {
    write_three_storms(cy: by_region(late_start, late_start))
    app = start_showing("Projected 200+")
    expect alone_figures(app) == "200+ 200+ 200+"
    expect range_line(app) == "It's too early for a range."
    expect saved_figures(none) == ["200+ 200 2026-11-09"] and not saved_text().contains("range")
    quit(app)
  })
}

test "a closure's plus is on every storm's figure, and isn't called too early" with scenarios {
  in_november([200, 800, 50], [], () => {
    write_three_storms()
    close_south(["2026-11-11"], "yes")
    app = start_showing("Projected 2,000+", with_closures)
    expect alone_figures(app) == "2,000+ 1,250+ 5,000+"
    expect range_line(app) == "Range 1,160 to 5,090+"
    expect screen(app).lines()[1].ends_with("950+   + a closure delays some")
    expect next_region_shows(app, "North", "Projected 2,000 ")
    expect alone_figures(app) == "2,000 1,250 5,000"
    expect range_line(app) == "Range 1,160 to 5,090"
    quit(app)
  })
}

test "a storm with no claims in a region borrows its own delays from elsewhere" with scenarios {
  in_november([], [200, 800, 50], () => {
    write_three_storms(cy: [cohort("north", ada_day, cy_delays)])
    app = start_showing("Projected 1,538 ")
    expect alone_figures(app) == "2,000 1,250 5,000"
    expect range_line(app) == "Range 1,192 to 5,058"
    quit(app)
  })
}

test "it doesn't start if the policies have a mistake" with scenarios {
  (text, message) = each(
    ("region,policies\nnorth,0\n", "line 2: policies isn't a whole number from 1 to a billion"),
    ("region,policies\nnorth,12.5\n", "line 2: policies isn't a whole number"),
    ("region,policies\nnorth,\n", "line 2: policies is blank"),
    ("region,policies\nnorth,3000\nNorth,3000\n", "line 3: North is listed twice"),
    ("region,homes\nnorth,3000\n", "line 1: there's no policies column"),
  )
  in_november([200, 800, 50], [], () => {
    write_file("policies.csv", text)
    expect_refusal(arguments + with_policies, 1, "policies.csv: {message}")
  })
}

test "policies for a misspelled region get a warning, and cap nothing" with scenarios {
  // The south has only past claims.
  (rows, warning) = each(
    ("nroth,3000", "a region that has no claims, past or present: nroth"),
    ("nroth,30\nsouth,30\nwset,30", "2 regions with no claims, past or present: nroth, wset"),
  )
  in_november([200, 800, 50], [], () => {
    write_three_storms()
    write_policies(rows)
    app = start_showing("The policies name {warning}", with_policies)
    expect screen(app).contains("Projected 2,000 ") and not screen(app).contains("capped")
    expect alone_figures(app) == "2,000 1,250 5,000" and range_line(app) == "Range 1,160 to 5,090"
    quit(app)
  })
}

test "a cap shrinks every damage date's claims to come in the same proportion" with scenarios {
  (option, total, first, second) = each(
    ("", "3,000", "1,050 2,000│", "200 1,000│"),
    (with_policies, "2,125", "1,050 1,525│", "200 600│"),
  )
  in_november([], [], () => {
    live = [cohort("North", storm_day, [200, 800, 50]), cohort("North", storm_day + 1, [150, 50])]
    write_file("claims.csv", claims_csv(live))
    write_three_storms()
    write_policies("north,2125")
    app = start_showing("Projected {total} ", option)
    expect has_words(screen(app), first) and has_words(screen(app), second)
    quit(app)
  })
}

test "a cap lowers just the figures that are above it" with scenarios {
  (policies, figures) = each(
    (3_000, "2,000; 2,000 1,250 3,000; 1,160 to 3,000; capped"),
    (5_089, "2,000; 2,000 1,250 5,000; 1,160 to 5,089; capped"),
    (5_090, "2,000; 2,000 1,250 5,000; 1,160 to 5,090"),
  )
  in_november([200, 800, 50], [], () => {
    write_three_storms()
    write_policies("north,{policies}")
    app = start_showing("Projected 2,000 ", with_policies)
    expect all_figures(app) == figures and next_figures(app, "North") == figures
    expect has_words(screen(app), "Mon 9 Nov 200 800 50* ~533 ~0 ~0° 417 1,050 2,000")
    quit(app)
  })
}

test "a capped estimate is recorded as it's shown, after the one from before the cap"
    with scenarios {
  in_november([200, 800, 50], [], () => {
    write_three_storms()
    write_policies("north,1500")
    quit(start_showing("Projected 2,000 "))

    app = start_showing("Projected 1,500   Reported 1,050   To come 450", with_policies)
    expect all_figures(app) == "1,500; 1,500 1,250 1,500; 1,195 to 1,500; capped"
    expect has_words(screen(app), "Mon 9 Nov 200 800 50* ~253 ~0 ~0° 197 1,050 1,500")

    // The file is read only at the start.
    write_policies("north,1200")
    wait(settling_time)
    app.type_text("e")
    expect shows(app, "Estimates: All regions")
    expect has_words(screen(app), "1,050 2,000 1,160 to 5,090 │")
    expect has_words(screen(app), "1,050 1,500 1,195 to 1,500 │")
    quit(app)
    expect saved_ranges(none) == ["1160 to 5090", "1195 to 1500"]
    expect saved_figures("north") == ["2000 1050 2026-11-11", "1500 1050 2026-11-11"]
  })
}

test "All regions adds up the capped figures, and has a cap if each region does" with scenarios {
  (rows, all, south) = each(
    (
      "NORTH,1500",
      "3,500 2,500 6,500; 2,397 to 6,603; capped",
      "2,000 1,250 5,000; 1,160 to 5,090",
    ),
    (
      "NORTH,1500\nsouth,4000",
      "3,500 2,500 5,500; 2,397 to 5,500; capped",
      "2,000 1,250 4,000; 1,160 to 4,000; capped",
    ),
  )
  in_november([200, 800, 50], [200, 800, 50], () => {
    write_three_storms()
    write_policies(rows)
    app = start_showing("Projected 3,500 ", with_policies)
    expect all_figures(app) == "3,500; {all}"
    expect next_figures(app, "North") == "1,500; 1,500 1,250 1,500; 1,195 to 1,500; capped"
    expect next_figures(app, "South") == "2,000; {south}"
    quit(app)
  })
}

test "claims that arrive beyond the cap all count, and the history still opens" with scenarios {
  in_november([200, 800, 50], [], () => {
    write_three_storms()
    write_policies("north,1060")
    app = start_showing("Projected 1,060   Reported 1,050", with_policies)
    add_claims([0, 0, 20], [])
    expect shows(app, "Projected 1,070   Reported 1,070   To come 0")
    expect all_figures(app) == "1,070; 1,070 1,070 1,070; 1,070 to 1,070; capped"
    expect next_figures(app, "North") == "1,070; 1,070 1,070 1,070; 1,070 to 1,070; capped"
    quit(app)
    expect saved_ranges(none) == ["1050 to 1060", "1070 to 1070"]
  })
}

test "a capped figure keeps its plus" with scenarios {
  in_november([200, 50], [], () => {
    write_three_storms(cy: by_region(late_start, late_start))
    write_policies("north,1000")
    app = start_showing("Projected 1,000 ", with_policies)
    expect all_figures(app) == "1,000; 1,000 667 1,000+; 540 to 1,000+; capped"
    quit(app)
  })
}

test "a share of exactly 2% is enough to project from, and less isn't" with scenarios {
  (last_days, figures) = each(
    ([11, 3], "500; 500; 186 to 814{too_narrow}"),
    ([10, 4], "500; 500; 186 to 814{too_narrow}"),
    ([11, 4], "11+; 11+; 11 to 14+{too_narrow}"),
  )
  in_november([10, 1], [], () => {
    only = cohort("north", ada_day, [2, 18, 20, 20, 20, 3, 3] + last_days)
    write_file("past.csv", past_csv([("Ada", [only])]))
    app = start_showing("Reported 11 ")
    expect all_figures(app) == figures
    quit(app)
  })
}

fn write_three_alike(by_delay: [Int]) {
  names = ["Ada", "Bea", "Cy"]
  write_file("past.csv", past_csv(names.map(name => (name, by_region(by_delay, by_delay)))))
}

// Each of r000 to r149 has these claims from Monday to Wednesday, and r000 has one on Thursday.
fn write_small_regions(by_delay: [Int]) {
  live = List.filled_by(150, at => {
    cohort("r{at.zero_pad(3)}", storm_day, by_delay + [if at == 0 { 1 } else { 0 }])
  })

  write_file("claims.csv", claims_csv(live))
}

fn saved_small_regions() -> List<Int> {
  History.parse(saved_text()).estimates
    .filter(each => each.region is not none)
    .map(each => each.totals.projected)
}

test "small regions' claims to come are added up before they're rounded" with scenarios {
  in_november([], [], () => {
    write_three_alike([100, 400, 400, 100])
    write_small_regions([1, 1, 2])
    app = start_showing("Reported 601 ")
    expect all_figures(app) == "667; 667 667 667; 649 to 685"
    expect screen(app).contains("To come 66") and has_words(screen(app), "601 667│")
    expect saved_figures(none) == ["667 601 2026-11-12"] and saved_ranges(none) == ["649 to 685"]
    expect saved_small_regions() == [5] + List.filled(149, 4)
    expect next_region_shows(app, "r000", "Projected 5 ")
    expect next_region_shows(app, "r001", "Projected 4 ")
    quit(app)
  })
}

test "a cap that takes part of a claim from each small region lowers the total" with scenarios {
  in_november([], [], () => {
    write_three_alike([100, 400, 400, 100])
    write_small_regions([1, 1, 2])
    write_policies(List.filled_by(100, at => "r{(at + 1).zero_pad(3)},4").join("\n"))
    app = start_showing("Reported 601 ", with_policies)
    expect all_figures(app) == "623; 623 623 623; 613 to 633; capped"

    // No figure on this region's own screen is any lower for its cap.
    expect next_region_shows(app, "r000", "Projected 5 ")
    expect next_figures(app, "r001") == "4; 4 4 4; 4 to 4"
    quit(app)
  })
}

test "small regions that each round up don't raise the total" with scenarios {
  in_november([], [], () => {
    write_three_alike([100, 200, 300, 400])
    write_small_regions([0, 0, 1])
    app = start_showing("Reported 151 ")
    expect all_figures(app) == "250; 250 250 250; 224 to 276"
    expect saved_small_regions() == List.filled(150, 2)
    quit(app)
  })
}

test "a region's damage dates are added up before they're rounded" with scenarios {
  in_november([], [], () => {
    write_three_alike([100, 200, 300, 400])
    live = [
      cohort("North", storm_day, [1]),
      cohort("North", storm_day + 1, [2]),
      cohort("North", storm_day + 2, [1, 1]),
    ]
    write_file("claims.csv", claims_csv(live))
    app = start_showing("Reported 5 ")
    for next in ["North", "All regions"] {
      expect all_figures(app) == "18; 18 18 18; 5 to 34"
      rows = screen(app).lines().filter(line => line.contains(" Nov ") and line.ends_with("│"))
      expect rows[..3].map(row => row.cut_last(' ').1 else "") == ["2│", "6│", "10│"]
      expect next_region_shows(app, next, "Projected")
    }

    quit(app)
  })
}

test "past storms whose names begin alike can be told apart" with scenarios {
  in_november([200, 800, 50], [], () => {
    write_three_storms()
    var text = read_file("past.csv") else panic("it has been written")
    for (from, to) in [("Ada", "Ian"), ("Bea", "Ida"), ("Cy", "Irma")] {
      text = text.replace(from, "Hurricane {to}")
    }

    write_file("past.csv", text)
    app = start_showing("Projected 2,000 ")
    for row in ["Ian 2,000 1d 2,000", "Ida 2,000 1d 1,250", "Irma 2,000 2d 5,000"] {
      expect has_words(screen(app), "[x] Hurricane {row}")
    }

    quit(app)
  })
}

test "a misspelled region in the closures is named, even after another with no claims"
    with scenarios {
  (second, projected, warning) = each(
    ("nroth", "400+", "2 regions with no claims, past or present: islands, nroth"),
    ("north", "1,333+", "a region that has no claims, past or present: islands"),
  )
  in_november([200, 0, 50], [], () => {
    write_three_storms()
    rows = "2026-11-10,islands,yes\n2026-11-10,{second},yes\n"
    write_file("closed.csv", "date,region,no_claims\n{rows}")
    app = start_showing("Projected {projected}", with_closures)
    expect screen(app).lines().has(" The closures name {warning}")
    quit(app)
  })
}

const over_cap = "North has more claims than policies"

test "a region with more claims than policies gets a warning on every screen" with scenarios {
  in_november([200, 800, 50], [], () => {
    write_three_storms()
    write_policies("north,300")
    app = start_showing(over_cap, with_policies)
    figures = "1,050; 1,050 1,050 1,050; 1,050 to 1,050; capped"
    expect all_figures(app) == figures
    expect next_figures(app, "North") == figures and screen(app).contains(over_cap)

    add_claims([], [1])
    expect shows(app, "1 of 2") and next_region_shows(app, "South", over_cap)
    app.type_text("e")
    expect shows(app, "Estimates: South") and screen(app).contains(over_cap)
    quit(app)
  })
}

test "as many claims as policies get no warning, until one more arrives" with scenarios {
  in_november([200, 800, 50], [], () => {
    write_three_storms()
    write_policies("north,1050")
    app = start_showing("Projected 1,050 ", with_policies)
    expect not screen(app).contains("more claims than")
    add_claims([0, 0, 1], [])
    expect shows(app, "Reported 1,051") and screen(app).contains(over_cap)
    quit(app)
  })
}

fn last_line(app: HostProcess) -> Text { screen(app).lines()[23].trim() }

test "a refusal to exclude the last storm replaces the line of keys for a moment" with scenarios {
  refusal = "That's the last past storm, and the projection needs one."
  in_november([200, 800, 50], [], () => {
    app = start_showing("Projected 2,000 ")
    (line_of_keys, before) = (last_line(app), saved_text())
    expect line_of_keys.ends_with("q quit")

    app.type_text(" ")
    wait(100ms)
    expect last_line(app) == refusal
    wait(2s)
    expect last_line(app) == refusal
    wait(2s)
    expect last_line(app) == line_of_keys and screen(app).contains("Projected 2,000 ")
    quit(app)
    expect saved_text() == before
  })
}

test "while the list of estimates is open, no key reaches the screen behind it" with scenarios {
  in_november([200, 800, 50], [], () => {
    write_three_storms()
    app = start_showing("Projected 2,000 ")
    before = saved_text()
    app.type_text("e {right}{down}")
    wait(2s)
    expect screen(app).contains("Estimates: All regions") and saved_text() == before

    app.type_text(escape)
    expect becomes_true(5s, () => not screen(app).contains("Estimates:"))
    expect screen(app).contains("Nowcast   All regions") and screen(app).count("[x] ") == 3

    app.type_text(" ")
    expect shows(app, "[ ] Ada") and screen(app).contains("[x] Bea")
    expect all_figures(app) == "2,000; 2,000 1,250 5,000; 1,160 to 5,090{too_narrow}"
    quit(app)
  })
}

test "SIGTERM puts the terminal back, and the last estimate is kept" with scenarios {
  (enter_full_screen, leave_full_screen) = ("\x1b[?1049h", "\x1b[?1049l")
  in_november([200, 800, 50], [], () => {
    write_three_storms()
    app = start_showing("Projected 2,000 ")
    app.type_text(" ")
    expect shows(app, "[ ] Ada")
    expect app.terminal_output().contains(enter_full_screen)
    expect not app.terminal_output().contains(leave_full_screen)

    app.signal(:term)
    expect app.wait_for_exit(5s) == 128 + 15 and app.terminal_output().contains(leave_full_screen)
    expect saved_estimates(none).last()?.excluded == ["Ada"]
  })
}

test "a region's past claims make it known, even if their storm is excluded" with scenarios {
  in_november([200, 800, 50], [], () => {
    write_three_storms(cy: by_region(cy_delays, cy_delays) + [cohort("east", ada_day, [1])])
    write_policies("east,5")
    app = start_showing("Projected 2,000 ", with_policies)
    expect not screen(app).contains("east")

    app.type_text("{down}{down} ")
    expect shows(app, "Projected 1,538 ") and screen(app).contains("[ ] Cy")
    expect not screen(app).contains("east")
    quit(app)
  })
}

test "an ordinary closure of every office gets a warning, but no plus" with scenarios {
  in_november([200, 0, 50], [], () => {
    write_three_storms()
    write_file("closed.csv", "date,region\n2026-11-10,\n")
    app = start_showing("Projected 1,333 ", with_closures)
    expect range_line(app) == "Range 493 to 4,174"
    expect warning_lines(app)
      .has("May be too low after a closure, until an open day has finished: All regions")
    quit(app)
  })
}
