// Saving the estimates, and reading them back after a restart.
import server/scenarios {
  HostProcess, becomes_true, power_loss, run_command, set_disk_fault, wait, write_file,
}
import ../fixtures { has_words, late_claim, past_csv, sample_claims, sample_past }
import ../history { History }
import ../keys { down }
import ../main { on_machine }
import ./november { ada, in_november, write_three_storms }
import ./running { arguments, quit, screen, shows, start_showing }
import ./saved { saved_figures, saved_projections, saved_ranges, saved_text }

// The action has to record an estimate, which has to have the time of that action.
fn expect_timely_estimate(action: fn()) {
  wait(10s)
  (start, count) = (Clock.now(), History.parse(saved_text()).estimates.size)
  action()
  added = copy History.parse(saved_text()).estimates[count..]
  expect not added.is_empty() and added.all(each => start <= each.at <= Clock.now())
}

test "each estimate has the time at which it was made" with scenarios {
  on_machine(() => {
    var apps = List<HostProcess>()
    expect_timely_estimate(() => apps.push(start_showing("Projected 250")))
    expect_timely_estimate(() => {
      write_file("claims.csv", sample_claims() + late_claim)
      expect shows(apps[0], "Reported 106")
    })

    expect_timely_estimate(() => {
      apps[0].type_text(" ")
      expect shows(apps[0], "[ ] Ada")
    })

    quit(apps[0])
  })
}

test "estimates that were shown outlast a power cut, and new inputs only add to them"
    with scenarios {
  on_machine(() => {
    first = start_showing("Projected 250")
    first.type_text(" ")
    expect shows(first, "Projected 333")
    power_loss()
    before = saved_text()
    expect saved_projections() == [250, 333]

    write_file("claims.csv", sample_claims() + late_claim)
    write_file("past.csv", sample_past() + "Bo,North,2019-11-04,2019-11-11,500")
    quit(start_showing("[ ] Ada"))
    expect saved_text().starts_with(before) and saved_projections() == [250, 333, 505]
  })
}

test "estimates wait for a full disk, and are printed if it stays full" with scenarios {
  on_machine(() => {
    set_disk_fault(:full)
    app = start_showing("Estimates not saved yet")
    app.type_text(" ")
    expect shows(app, "Projected 333")
    set_disk_fault(:ok)
    expect becomes_true(5s, () => not screen(app).contains("not saved"))
    expect saved_projections() == [250, 333]

    set_disk_fault(:full)
    app.type_text(" q")
    expect app.wait_for_exit(5s) == 1 and app.terminal_output().contains(`"projected":250`)
    expect saved_projections() == [250, 333]
  })
}

test "two screens can add to one history at the same time" with scenarios {
  on_machine(() => {
    apps = [start_showing("Projected 250"), start_showing("Projected 250")]
    apps[0].type_text(" ")
    apps[1].type_text("{down} ")
    expect shows(apps[0], "Projected 333") and shows(apps[1], "Projected 200")
    for app in apps { quit(app) }
    expect saved_projections().sorted() == [200, 250, 333]
    expect History.parse(saved_text()).damaged_lines == 0
  })
}

test "whatever fails during a run, the earlier estimates are kept and the next run adds its own"
    with scenarios {
  on_machine(() => {
    quit(start_showing("Projected 250"))
    before = saved_text()
    write_file("claims.csv", sample_claims() + late_claim)
    _ = simulate(() => run_command(arguments, input: "q", has_terminal: true))

    quit(start_showing("Projected 253"))
    expect saved_text().starts_with(before) and saved_projections() == [250, 253]
  })
}

// What the program saved for 200, 800 and 50 claims in the north, before it had ranges.
const old_history = """
  \{"at":"2026-11-11T12:00:00.000Z","totals":\{"reported":1050,"projected":2000,"is_partial":false},"unfinished_day":"2026-11-11","excluded":[]}
  \{"at":"2026-11-11T12:00:00.000Z","region":"north","totals":\{"reported":1050,"projected":2000,"is_partial":false},"unfinished_day":"2026-11-11","excluded":[]}

  """

test "an old history's estimates get no range, and a change in the range alone is recorded"
    with scenarios {
  in_november([200, 800, 50], [], () => {
    write_three_storms()
    write_file("history.jsonl", old_history)
    first = start_showing("Range 1,160 to 5,090")
    expect not screen(first).contains("damaged")
    first.type_text("e")
    expect shows(first, "Estimates: All regions")
    expect has_words(screen(first), "Wed 11 Nov 12:00 1,050 2,000 │")
    expect has_words(screen(first), "1,050 2,000 1,160 to 5,090 │")
    quit(first)

    before = saved_text()
    quit(start_showing("Range 1,160 to 5,090"))
    expect saved_text() == before and before.starts_with(old_history)

    write_file("past.csv", past_csv([("Ada", ada())]))
    quit(start_showing("Range 1,910 to 2,090"))
    expect saved_text().starts_with(before)
    regions: List<Text?> = [none, "north"]
    for region in regions {
      expect saved_ranges(region) == ["none", "1160 to 5090", "1910 to 2090"]
      expect saved_figures(region).all(figures => figures == "2000 1050 2026-11-11")
    }

    write_file("history.jsonl", saved_text().replace(`"low":1160`, `"low":1000`))
    quit(start_showing("2 damaged lines in the history skipped"))
    expect saved_ranges(none) == ["none", "1910 to 2090"]
  })
}
