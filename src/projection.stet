// The arithmetic that turns the claims seen so far for one damage date into a projected count.
must only panic explicitly

import json { Json }

// A part of all the claims that will ever be made. It has enough digits to scale a trillion claims.
pub const whole = 1_000_000_000_000_000_000
pub type Share = Int where 0 <= it <= whole

// Below 2%, each claim would stand for more than fifty, and the result would mostly be noise.
pub const min_share = whole / 50

// A trillion is far more claims than any file has, and leaves room to multiply.
pub type Count = Int where 0 <= it <= 1_000_000_000_000

// The claims reported on days that have finished, and so far on the day that hasn't.
pub data Seen { finished: Count, unfinished: Count }

// The share that past storms had reached by the start and by the end of the unfinished day.
pub data Progress { day_start: Share, day_end: Share } where day_start <= day_end

pub fn Progress.is_too_early(self) -> Bool {
  claim result == (@day_start * 50 < whole)

  @day_start < min_share
}

// Returns how many claims there will be once `share` of them are in, going by the finished days.
fn scale(finished: Count, from: Share, share: Share) -> Int {
  require min_share <= from <= share

  claim finished <= result <= finished * 50
  claim 2 * (result * from - finished * share).abs() <= from

  Int((i128(finished) * share + from / 2) / from)
}

// Returns how many claims are expected by the end of the unfinished day or a later one, when past
// storms had reached `share`. If it's too early to tell, that's just those that have been seen.
pub fn claims_by(seen: Seen, progress: Progress, share: Share) -> Int {
  require share >= progress.day_end

  // **Never below what's reported.**
  claim result >= seen.finished + seen.unfinished
  claim result <= seen.finished * 50 + seen.unfinished

  // It's the finished days' claims scaled up, to the nearest claim, unless the unfinished day has
  // already had more than was expected of it.
  claim if not progress.is_too_early()
      and (seen.finished + seen.unfinished) * progress.day_start
        <= seen.finished * progress.day_end {
    2 * (result * progress.day_start - seen.finished * share).abs() <= progress.day_start
  }

  reported = seen.finished + seen.unfinished
  if progress.is_too_early() { return reported }

  by_day_end = scale(seen.finished, progress.day_start, progress.day_end)
  later = scale(seen.finished, progress.day_start, share) - by_day_end
  max(by_day_end, reported) + later
}

// Returns how many claims the projection puts between `share` and the start of the unfinished day,
// where `whole` is one claim. It's never short, so that thirds still add up to a whole one.
pub fn expected_since(seen: Seen, progress: Progress, share: Share) -> i128 {
  require share <= progress.day_start

  if progress.is_too_early() { return 0 }

  // Shares are rounded down, so the exact one is below this.
  reached = progress.day_start + 1
  seen.finished * (whole - i128(share) * whole / reached)
}

// **An unfinished day.** However quiet it has been, the projection is no lower than if it hadn't
// begun, and each claim that it brings adds one at most.
pub proof fn unfinished_day_is_never_scaled(quiet: Seen, busy: Seen, progress: Progress) {
  require quiet.finished == busy.finished and quiet.unfinished <= busy.unfinished

  claim 0
    <= claims_by(busy, progress, whole) - claims_by(quiet, progress, whole)
    <= busy.unfinished - quiet.unfinished
}

// No day is projected to bring a negative number of claims.
pub proof fn claims_only_grow(seen: Seen, progress: Progress, earlier: Share, later: Share) {
  require progress.day_end <= earlier <= later

  claim claims_by(seen, progress, earlier) <= claims_by(seen, progress, later)
}

// The figures for a damage date, a region or the whole storm. `is_partial` means that it's too
// early to project some of it, and that part is in `projected` only as far as it has been reported,
// or else that a forced closure is still holding claims back.
pub type Totals {
  pub readonly reported: Int = 0,
  pub readonly projected: Int = 0,
  pub readonly is_partial: Bool = false,
}
  // **Never below what's reported,** wherever the figures came from.
  claim 0 <= @reported <= @projected

pub Totals is Json

pub fn Totals.zero() -> Totals { Totals {} }

pub fn Totals.of(seen: Seen, progress: Progress) -> Totals {
  claim result.reported == seen.finished + seen.unfinished
  claim result.projected == claims_by(seen, progress, whole)

  Totals {
    reported: seen.finished + seen.unfinished,
    projected: claims_by(seen, progress, whole),
    is_partial: progress.is_too_early(),
  }
}

pub fn Totals.plus(self, other: Totals) -> Totals {
  claim result.reported == @reported + other.reported
  claim result.projected == @projected + other.projected

  projected = @projected.checked_add(other.projected) else panic("no file has that many claims")
  Totals {
    reported: @reported + other.reported,
    projected,
    is_partial: @is_partial or other.is_partial,
  }
}

pub fn Totals.with_plus(self, has_plus: Bool) -> Totals {
  Totals { ..self, is_partial: @is_partial or has_plus }
}

pub fn Totals.to_come(self) -> Int { @projected - @reported }

pub spec fn within(projected: Int, reported: Int, cap: Int?) -> Int {
  if cap is some(most) and projected > most { max(most, reported) } else { projected }
}

// A cap takes away only claims that are still to come, even if more than it have been reported.
pub fn Totals.capped(self, cap: Int?) -> Totals {
  claim result.reported == @reported and result.is_partial == @is_partial
  claim result.projected == within(@projected, @reported, cap)

  Totals { ..self, projected: max(min(@projected, cap else @projected), @reported) }
}

// **An unfinished day,** under a cap. More claims on it still can't lower a region's projection,
// and each adds one at most.
pub proof fn cap_never_scales_a_claim(quiet: Totals, busy: Totals, cap: Int?) {
  require 0 <= busy.projected - quiet.projected <= busy.reported - quiet.reported

  claim 0
    <= busy.capped(cap).projected - quiet.capped(cap).projected
    <= busy.reported - quiet.reported
}

pub fn Totals.is_lowered_by(self, cap: Int?) -> Bool { @capped(cap).projected < @projected }

// Returns what's left of `some_to_come`, to the nearest claim, if all that are to come shrink from
// `all` to `left`.
pub fn shrink(some_to_come: Int, all: Int, left: Int) -> Int {
  require 0 <= some_to_come <= all and 0 <= left <= all

  claim 0 <= result <= left and is_nearest(result, some_to_come, all, left)

  if left == all { return some_to_come }
  some_to_come.mul_div(left, all, :half_up) else panic("a part is no more than the whole")
}

spec fn is_nearest(kept: Int, some_to_come: Int, all: Int, left: Int) -> Bool {
  if all == 0 { kept == 0 } else { -all < 2 * (kept * all - some_to_come * left) <= all }
}

// Rounding never takes a row below what it has reported, or above what it had before the cap.
proof fn rounding_keeps_order(
  before: Int,
  after: Int,
  kept_before: Int,
  kept: Int,
  all: Int,
  left: Int,
) {
  require 0 <= before <= after <= all and 0 <= left <= all
  require is_nearest(kept_before, before, all, left) and is_nearest(kept, after, all, left)

  claim 0 <= kept - kept_before <= after - before
}

// Shrinks every row's claims to come in the same proportion, until their sum fits the cap. It's the
// running total that's rounded, so no claim is lost or gained by that.
pub fn shrink_to(cap: Int, rows: [Totals]) -> List<Totals> {
  claim result.size == rows.size
  claim result.sum(row => row.projected)
    == within(rows.sum(row => row.projected), rows.sum(row => row.reported), cap)

  var sum = Totals.zero()
  for at, row in rows {
    invariant sum.projected == rows[..at].sum(each => each.projected)
    invariant sum.reported == rows[..at].sum(each => each.reported)

    sum = sum.plus(row)
  }

  (all, left) = (sum.to_come(), sum.capped(cap).to_come())

  var shrunk = List<Totals>(), before = 0, kept_before = 0
  for at, row in rows {
    invariant all - before
      == rows[at..].sum(each => each.projected) - rows[at..].sum(each => each.reported)
    invariant 0 <= before <= all and shrunk.size == at
    invariant 0 <= kept_before <= left and is_nearest(kept_before, before, all, left)
    invariant shrunk.sum(each => each.projected)
      == rows[..at].sum(each => each.reported) + kept_before

    prove rows[at + 1..].sum(each => each.reported) <= rows[at + 1..].sum(each => each.projected)
    after = before + row.to_come()
    kept = shrink(after, all, left)
    proof rounding_keeps_order(before, after, kept_before, kept, all, left)
    shrunk.push(row.capped(row.reported + (kept - kept_before)))
    (before, kept_before) = (after, kept)
  }

  prove before == all and kept_before == left
  shrunk
}
