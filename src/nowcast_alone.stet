// What each past storm would project if it were the only one included.
part of nowcast

// The delays and the worth of a closed day that one storm gives by itself.
pub data OwnPattern { storm: Text, pattern: Pattern }

pub fn OwnPattern.learn(storm: Storm, calendar: Calendar) -> OwnPattern {
  OwnPattern { storm: storm.name, pattern: Pattern.learn([storm], calendar) }
}

// One storm's figures for every region. They're kept, since they're too slow to work out for each
// frame.
pub type Alone {
  pub readonly storm: Text,
  by_region: Map<Text?, Totals> = Map(),
  too_early: Set<Text?> = Set(),
  capped: Set<Text?> = Set(),
}

// A region with no claims has nothing to project.
pub fn Alone.totals(self, region: Text?) -> Totals { @by_region.get(region) else Totals.zero() }

pub fn Alone.is_too_early(self, region: Text?) -> Bool { @too_early.has(region) }

pub fn Alone.is_capped(self, region: Text?) -> Bool { @capped.has(region) }

fn Alone.put(edit self, region: Text?, sum: Sum, has_backlog: Bool) {
  if sum.capped.is_too_early { @too_early.add(region) }
  if sum.is_capped() { @capped.add(region) }
  @by_region[region] = sum.capped.rounded().with_plus(has_backlog)
}

// Each region keeps the unfinished day that this nowcast gave it.
pub fn Nowcast.alone(self, own: OwnPattern) -> Alone {
  claim result.storm == own.storm

  // **No claim is projected beyond a region's cap.**
  claim every key, cap in @policies.caps {
    totals = result.totals(key)
    totals.projected <= cap or totals.projected == totals.reported
  }

  var alone = Alone { storm: own.storm }, all = Sum.zero()
  for key, region in @regions {
    sum = Sum.of(region.uncapped_by(own.pattern.curve(key), own.pattern.pace), @policies.cap(key))
    alone.put(key, sum, @has_backlog(key))
    all = all.plus(sum)
  }

  alone.put(none, all, @has_backlog(none))
  alone
}

// A damage date that's too early for this curve counts at the region's own figure, with a plus.
// That's the figure before any cap.
fn Region.uncapped_by(self, curve: Curve, pace: Pace) -> Unrounded {
  var sum = Unrounded.zero()
  for damaged, row in @rows {
    progress = @progress_by(damaged, curve, pace)
    sum = sum.plus(
      if progress.is_too_early() {
        Unrounded.of(row.seen, @progress(damaged)).marked_too_early()
      } else {
        Unrounded.of(row.seen, progress)
      }
    )
  }

  sum
}
