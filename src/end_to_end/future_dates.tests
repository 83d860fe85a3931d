// Claims that are dated in the future, and the passing of time.
import time
import server/scenarios { move_clock, wait, write_file }
import ../fixtures { sample_claims }
import ../history { History }
import ../main { on_machine }
import ./running { quit, shows, start_showing }
import ./saved { saved_projections, saved_text }

test "a claim that's dated tomorrow is counted when the file is written tomorrow" with scenarios {
  on_machine(() => {
    tomorrow = time.date(Clock.now() + 24h)
    claims = sample_claims() + "early,North,2020-01-06,{tomorrow}\n"
    write_file("claims.csv", claims)
    app = start_showing("1 claim with a future report date")
    expect shows(app, "Reported 105")
    move_clock(24h)
    expect shows(app, "1 claim dated after the file was written") and shows(app, "Reported 105")

    write_file("claims.csv", claims)
    written = Clock.now()

    // The north's days have all finished, at 86. The south has been silent, and stays at 50.
    expect shows(app, "Projected 136   Reported 106") and saved_projections() == [250, 136]
    last = History.parse(saved_text()).estimates.last() else panic("there are two")
    expect written <= last.at <= Clock.now()
    quit(app)
  })
}

fn days_from_now(count: Int) -> time.Date { time.date(Clock.now() + 24h * count) }

// The sample, as if its unfinished Wednesday were today. It needs `--weekend none`.
fn claims_up_to_today() -> Text {
  sample_claims()
    .replace("2020-01-06", "{days_from_now(-2)}")
    .replace("2020-01-07", "{days_from_now(-1)}")
    .replace("2020-01-08", "{days_from_now(0)}")
}

test "a mistyped date doesn't finish the day on which the export stopped" with scenarios {
  on_machine(() => {
    typo = "typo,North,{days_from_now(-2)},{days_from_now(1)}\n"
    write_file("claims.csv", claims_up_to_today() + typo)
    app = start_showing("Projected 250   Reported 105", " --weekend none")
    move_clock(24h)
    wait(3s)
    expect saved_projections() == [250] and shows(app, "No claims since")
    quit(app)
  })
}

type DaysAhead = Int where 0 <= it <= 4
type Hours = Int where 1 <= it <= 48
type Few<T> = List<T> where it.size <= 3

test "time alone never changes an estimate, whatever the file's dates and across restarts" (
  reports: Few<DaysAhead>,
  waits: Few<(Hours, Bool)>,
) with scenarios {
  on_machine(() => {
    var claims = claims_up_to_today()
    for id, ahead in reports {
      claims.add("{id},South,{days_from_now(-1)},{days_from_now(ahead)}\n")
    }

    write_file("claims.csv", claims)
    var app = start_showing("Projected", " --weekend none")
    before = saved_text()
    for (hours, is_restarted) in waits {
      move_clock(1h * hours)
      wait(2s)
      if is_restarted {
        quit(app)
        app = start_showing("Projected", " --weekend none")
      }
    }

    quit(app)
    expect saved_text() == before
  })
}
