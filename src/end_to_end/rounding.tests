// Shares are exact, and claims are added up before they're rounded.
import server/scenarios { write_file }
import ../fixtures { claims_csv, cohort, has_words, past_csv }
import ../history { History }
import ./november { ada_day, by_region, in_november, storm_day, write_policies }
import ./running {
  all_figures, next_figures, next_region_shows, quit, screen, start_showing, too_narrow,
  with_policies,
}
import ./saved { saved_figures, saved_ranges, saved_text }

test "a share of exactly 2% is enough to project from, and less isn't" with scenarios {
  (last_days, figures) = each(
    ([11, 3], "500; 500; 186 to 814{too_narrow}"),
    ([10, 4], "500; 500; 186 to 814{too_narrow}"),
    ([11, 4], "11+; 11+; 11 to 14+{too_narrow}"),
  )
  in_november([10, 1], [], () => {
    only = cohort("north", ada_day, [2, 18, 20, 20, 20, 3, 3] + last_days)
    write_file("past.csv", past_csv([("Ada", [only])]))
    app = start_showing("Reported 11 ")
    expect all_figures(app) == figures
    quit(app)
  })
}

fn write_three_alike(by_delay: [Int]) {
  names = ["Ada", "Bea", "Cy"]
  write_file("past.csv", past_csv(names.map(name => (name, by_region(by_delay, by_delay)))))
}

// Each of r000 to r149 has these claims from Monday to Wednesday, and r000 has one on Thursday.
fn write_small_regions(by_delay: [Int]) {
  live = List.filled_by(150, at => {
    cohort("r{at.zero_pad(3)}", storm_day, by_delay + [if at == 0 { 1 } else { 0 }])
  })

  write_file("claims.csv", claims_csv(live))
}

fn saved_small_regions() -> List<Int> {
  History.parse(saved_text()).estimates
    .filter(each => each.region is not none)
    .map(each => each.totals.projected)
}

test "small regions' claims to come are added up before they're rounded" with scenarios {
  in_november([], [], () => {
    write_three_alike([100, 400, 400, 100])
    write_small_regions([1, 1, 2])
    app = start_showing("Reported 601 ")
    expect all_figures(app) == "667; 667 667 667; 649 to 685"
    expect screen(app).contains("To come 66") and has_words(screen(app), "601 667│")
    expect saved_figures(none) == ["667 601 2026-11-12"] and saved_ranges(none) == ["649 to 685"]
    expect saved_small_regions() == [5] + List.filled(149, 4)
    expect next_region_shows(app, "r000", "Projected 5 ")
    expect next_region_shows(app, "r001", "Projected 4 ")
    quit(app)
  })
}

test "a cap that takes part of a claim from each small region lowers the total" with scenarios {
  in_november([], [], () => {
    write_three_alike([100, 400, 400, 100])
    write_small_regions([1, 1, 2])
    write_policies(List.filled_by(100, at => "r{(at + 1).zero_pad(3)},4").join("\n"))
    app = start_showing("Reported 601 ", with_policies)
    expect all_figures(app) == "623; 623 623 623; 613 to 633; capped"

    // No figure on this region's own screen is any lower for its cap.
    expect next_region_shows(app, "r000", "Projected 5 ")
    expect next_figures(app, "r001") == "4; 4 4 4; 4 to 4"
    quit(app)
  })
}

test "small regions that each round up don't raise the total" with scenarios {
  in_november([], [], () => {
    write_three_alike([100, 200, 300, 400])
    write_small_regions([0, 0, 1])
    app = start_showing("Reported 151 ")
    expect all_figures(app) == "250; 250 250 250; 224 to 276"
    expect saved_small_regions() == List.filled(150, 2)
    quit(app)
  })
}

test "a region's damage dates are added up before they're rounded" with scenarios {
  in_november([], [], () => {
    write_three_alike([100, 200, 300, 400])
    live = [
      cohort("North", storm_day, [1]),
      cohort("North", storm_day + 1, [2]),
      cohort("North", storm_day + 2, [1, 1]),
    ]
    write_file("claims.csv", claims_csv(live))
    app = start_showing("Reported 5 ")
    for next in ["North", "All regions"] {
      expect all_figures(app) == "18; 18 18 18; 5 to 34"
      rows = screen(app).lines().filter(line => line.contains(" Nov ") and line.ends_with("│"))
      expect rows[..3].map(row => row.cut_last(' ').1 else "") == ["2│", "6│", "10│"]
      expect next_region_shows(app, next, "Projected")
    }

    quit(app)
  })
}
