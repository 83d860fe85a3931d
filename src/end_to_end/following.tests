// Following the claim file as it grows, is corrected or is exported again.
import random
import server/scenarios { remove_file, wait, write_file }
import ../fixtures { claims_csv, cohort, late_claim, monday, sample_claims }
import ../keys { left }
import ../main { on_machine }
import ./november { add_claims, in_november, write_three_storms }
import ./running { quit, range_line, screen, settling_time, shows, start_showing }
import ./saved { saved_figures, saved_projections }

test "a file with only its header has an estimate of nothing, until the first claim"
    with scenarios {
  in_november([], [], () => {
    write_three_storms()
    app = start_showing("Projected 0   Reported 0 ")
    expect range_line(app) == "It's too early for a range."
    expect screen(app).lines()[3] == " No claims have been reported yet."

    add_claims([1], [])
    expect shows(app, "Projected 1+ ") and not screen(app).contains("No claims have been")
    expect screen(app).lines()[3].starts_with(" Mon 2026-11-09 is unfinished.")
    expect saved_figures(none) == ["0 0 2026-11-16", "1+ 1 2026-11-09"]
    quit(app)
  })
}

test "the figures follow the file as it grows" with scenarios {
  on_machine(() => {
    app = start_showing("Reported 105")
    write_file("claims.csv", sample_claims() + late_claim.first_bytes(20))
    expect shows(app, "The last line isn't counted") and shows(app, "Reported 105")

    write_file("claims.csv", sample_claims() + late_claim)
    expect shows(app, "Projected 253   Reported 106")
    quit(app)
  })
}

const stray_quotes: List<Text> = [
  "claim_id,region,damage_date,report_date,note\n",
  "A,north,2026-11-09,2026-11-1,\"big\n",
  "B,north,2026-11-09,2026-11-09,pipe\n",
  "D,north,2026-11-09,2026-11-1,12\"\n",
  "C,north,2026-11-09,2026-11-10,\n",
]

test "a good claim between two bad rows with stray quotes is counted, however the lines arrive"
    with scenarios {
  at_start = each(1, stray_quotes.size)
  in_november([], [], () => {
    write_file("claims.csv", stray_quotes[..at_start].join(""))
    app = start_showing("Reported")
    for count in at_start..=stray_quotes.size {
      write_file("claims.csv", stray_quotes[..count].join(""))
      wait(2s)
    }

    expect screen(app).contains("Reported 2 ")
    expect screen(app).contains("2 bad rows not counted, from line 2")

    write_file("claims.csv", stray_quotes[0] + "E,north,2026-11-09,2026-11-09,\"roof\nfence\"\n")
    wait(settling_time)
    expect shows(app, "Reported 1 ") and not screen(app).contains("bad row")
    quit(app)
  })
}

test "a correction is followed, even if the file keeps its size and the region on the screen goes"
    with scenarios {
  on_machine(() => {
    app = start_showing("Projected 250")
    app.type_text(left)
    expect shows(app, "South  2 of 2")
    write_file("claims.csv", sample_claims().replace(",South,", ",North,"))
    wait(settling_time)
    expect shows(app, "All regions") and shows(app, "Reported 105")
    app.type_text(left)
    expect shows(app, "North  1 of 1") and shows(app, "Reported 105")
    quit(app)
  })
}

test "the figures stay, with a warning, while the file is missing or empty" with scenarios {
  on_machine(() => {
    app = start_showing("Reported 105")
    remove_file("claims.csv")
    expect shows(app, "Not up to date: claims.csv: no such file") and shows(app, "Reported 105")
    write_file("claims.csv", "")
    wait(settling_time)
    expect shows(app, "there's no header yet") and shows(app, "Reported 105")

    write_file("claims.csv", sample_claims() + late_claim)
    expect shows(app, "Reported 106") and not screen(app).contains("Not up to date")
    quit(app)
  })
}

test "a file that's being exported again is waited for, but one that stays smaller is read"
    with scenarios {
  on_machine(() => {
    app = start_showing("Reported 105")
    lines = sample_claims().lines().map(line => "{line}\n")
    for count in 1..=12 {
      write_file("claims.csv", lines[..=count].join(""))
      wait(300ms)
      expect screen(app).contains("Reported 105")
    }

    expect screen(app).contains("Not up to date: claims.csv")
    wait(settling_time)
    expect shows(app, "Reported 12 ") and not screen(app).contains("Not up to date")
    quit(app)
  })
}

// The sample a day later, with each region's rows together. It gives the same projection.
fn next_export() -> Text {
  claims_csv([cohort("North", monday, [20, 60, 60, 5]), cohort("South", monday, [5, 15, 15])])
}

test "half of a new export isn't recorded, though it has paused or outgrown the old one"
    with scenarios {
  (lines, pause) = each((1, 3s), (120, 1500ms))
  on_machine(() => {
    app = start_showing("Projected 250   Reported 105")
    write_file("claims.csv", next_export().lines()[..lines].map(line => "{line}\n").join(""))
    wait(pause)
    write_file("claims.csv", next_export())
    wait(settling_time)
    expect shows(app, "Projected 250   Reported 180") and saved_projections() == [250, 250]
    quit(app)
  })
}

test "only a whole export is recorded, whatever its order, its pieces and its pauses" (
  seed: u64,
  overwrites: Bool,
) with scenarios {
  var rng = random.new(seed), lines = next_export().lines().map(line => "{line}\n")
  rng.shuffle(edit lines[1..])
  (earlier, export) = (sample_claims(), lines.join(""))
  sizes = List.filled_by(1 + rng.below(5), _ => rng.below(export.size)).sorted()
  pauses = sizes.map(_ => 100ms * rng.below(90))

  on_machine(() => {
    app = start_showing("Reported 105")
    for at, size in sizes {
      rest = if overwrites { earlier[min(size, earlier.size)..] } else { "" }
      write_file("claims.csv", export[..size] + rest)
      wait(pauses[at])
    }

    write_file("claims.csv", export)
    wait(settling_time)
    expect shows(app, "Reported 180") and saved_projections() == [250, 250]
    quit(app)
  })
}

test "a file that never settles holds up each correction for a minute, with a warning"
    with scenarios {
  on_machine(() => {
    app = start_showing("Reported 105")
    var claims = sample_claims()
    for (from, to) in [("South", "West"), ("West", "Wold")] {
      claims = claims.replace(",{from},", ",{to},")
      for second in 1..=62 {
        claims.add("{to}{second},North,2020-01-06,2020-01-08\n")
        write_file("claims.csv", claims)
        wait(1s)
        if second == 58 { expect screen(app).contains("claims.csv was rewritten") }
      }

      app.type_text(left)
      expect shows(app, "{to}  2 of 2") and not screen(app).contains("Not up to date")
    }

    quit(app)
  })
}
