import ./calendar { Closure }
import ./fixtures { cohort, monday, never_closed, storm, weekends }

fn percents(pattern: Pattern, region: Str, times: [Int]) -> List<Int> {
  times.map(time => pattern.curve(region).share(time) / (whole / 100))
}

test "storms are pooled claim by claim, and a day's claims are spread over it" {
  storms = [storm("Ada", monday, [10, 20]), storm("Bo", monday, [10, 20, 0, 40])]
  pattern = Pattern.learn(storms, never_closed())
  expect percents(pattern, "north", [0, 50, 100, 200, 300, 400, 999_999_999])
    == [0, 10, 20, 60, 60, 100, 100]
}

test "a past storm's silent weekend isn't part of its delays" {
  pattern = Pattern.learn([storm("Ada", monday + 4, [50, 0, 0, 30, 20])], weekends())
  expect pattern.pace == Pace { on_the_day: 0, on_reopening: 0 }
  expect percents(pattern, "north", [100, 200, 300]) == [50, 80, 100]
}

test "nor is a closure that's listed for it, unless that was in another region" {
  (region, after_two_days): (Text?, Int) = each((none, 80), ("north", 80), ("south", 50))
  calendar = Calendar { ..never_closed(), closures: [Closure { day: monday + 1, region }] }
  pattern = Pattern.learn([storm("Ada", monday, [50, 0, 30, 20])], calendar)
  expect percents(pattern, "north", [200]) == [after_two_days]
}

test "a closed day's worth is measured in the four weeks after the damage, and no later" {
  // The second open day after the closure has to be in those weeks too.
  (delay, on_the_day) = each((1, 25), (13, 25), (25, 25), (26, 0), (30, 0))
  by_delay = List.filled_by(35, at => if at == delay { 10 } else { 40 })
  closures: List<Closure> = [Closure { day: monday + delay, region: "north" }]
  pattern = Pattern.learn([storm("Ada", monday, by_delay)], Calendar { ..never_closed(), closures })
  expect pattern.pace == Pace { on_the_day, on_reopening: 0 }
}

test "a closed day counts for as much as it brought in past storms, then and on reopening" {
  (saturday_to_monday, on_the_day, on_reopening) = each(
    ([15, 5, 40], 25, 0),
    ([15, 5, 80], 25, 50),
    ([15, 5, 900], 25, 75),
    ([40, 40, 40], 100, 0),
    ([90, 90, 90], 100, 0),
  )
  past_storm = storm("Ada", monday + 4, [50] + saturday_to_monday + [30])
  expect Pattern.learn([past_storm], weekends()).pace == Pace { on_the_day, on_reopening }
}

test "a region has its own delays once it has 200 past claims" {
  cohorts = [cohort("north", monday, [200]), cohort("south", monday, [0, 199])]
  pattern = Pattern.learn([Storm.new("Ada", cohorts)], never_closed())
  expect percents(pattern, "north", [100]) == [100]
  expect percents(pattern, each("south", "new"), [100]) == [50]
}

test "a trillion claims and a delay of centuries don't overflow" {
  counts = Map.of_pairs([(Int(monday), 999_999_999_999), (2_932_896, 1)])
  huge = Storm.new("Ada", [Cohort { region: "north", damaged: monday, counts }])
  expect percents(Pattern.learn([huge], weekends()), "north", [100, 999_999_999]) == [99, 100]
}

test "a curve rises from nothing to the whole" (first: u8, by_delay: List<u8>, start: u8) {
  counts = [Int(first) + 1] + by_delay.map(count => Int(count))
  curve = Pattern.learn([storm("Ada", monday + start, counts)], weekends()).curve("north")
  expect curve.share(0) == 0 and curve.share(counts.size * 100) == whole
  for time in 0..counts.size * 100 by 7 { expect curve.share(time) <= curve.share(time + 7) }
}

// So a share that has reached a threshold, such as 2%, is never taken to be short of it.
test "a share is the exact one to its last digit, and is never rounded down past that" (
  first: u8,
  by_delay: List<u8>,
  start: u8,
) {
  counts = [Int(first) + 1] + by_delay.first_items(30).map(count => Int(count))
  pattern = Pattern.learn([storm("Ada", monday + start, counts)], weekends())
  offices = weekends().offices("north")
  starts = List.filled_by(counts.size + 1, delay => {
    offices.time_between(monday + start, monday + start + delay, pattern.pace)
  })

  lengths = List.filled_by(counts.size, delay => max(starts[delay + 1] - starts[delay], 1))
  var denominator = 1
  for length in Set.of(lengths) { denominator *= length }

  for time in 0..=starts[counts.size] by 25 {
    var claims: i128 = 0
    for delay, count in counts {
      passed = (time - starts[delay]).clamp(0, lengths[delay])
      claims += count * passed * (denominator / lengths[delay])
    }

    exact = claims * whole / (denominator * counts.sum())
    expect exact <= pattern.curve("north").share(time) <= exact + 1
  }
}
