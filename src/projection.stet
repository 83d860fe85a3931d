// The arithmetic that turns the claims seen so far for one damage date into a projected count.
must only panic explicitly

import json { Json }

// A part of all the claims that will ever be made. It has enough digits to scale a trillion claims.
pub const whole = 1_000_000_000_000_000_000
pub type Share = Int where 0 <= it <= whole

// Below 2%, each claim would stand for more than fifty, and the result would mostly be noise.
pub const min_share = whole / 50

// A trillion is far more claims than any file has, and leaves room to multiply.
pub type Count = Int where 0 <= it <= 1_000_000_000_000

// Claims are projected in parts, with this many to a claim. Only what's shown is rounded.
pub const one_claim = i128(whole)
pub type Parts = i128

// The claims reported on days that have finished, and so far on the day that hasn't.
pub data Seen { finished: Count, unfinished: Count }

// The share that past storms had reached by the start and by the end of the unfinished day.
pub data Progress { day_start: Share, day_end: Share } where day_start <= day_end

pub fn Progress.is_too_early(self) -> Bool {
  claim result == (@day_start * 50 < whole)

  @day_start < min_share
}

// Returns the parts of a claim that make up `share`, if `finished` claims make up `from`. It rounds
// up, so that an exact half isn't lost.
fn scale_to_parts(finished: Count, from: Share, share: Share) -> Parts {
  require min_share <= from

  claim 0 <= result <= finished * 50 * one_claim
  claim 0 <= result * from - finished * share * one_claim <= finished * from

  finished * ((share * one_claim + from - 1) / from)
}

// Returns the parts of a claim that are expected by the end of the unfinished day or a later one,
// when past storms had reached `share`. If it's too early to tell, that's just what has been seen.
pub fn parts_by(seen: Seen, progress: Progress, share: Share) -> Parts {
  require share >= progress.day_end

  // **Never below what's reported.**
  claim result >= (seen.finished + seen.unfinished) * one_claim
  claim result <= (seen.finished * 50 + seen.unfinished) * one_claim

  // It's the finished days' claims scaled up, to within a part for each, unless the unfinished
  // day has already had more than was expected of it.
  claim if not progress.is_too_early()
      and (seen.finished + seen.unfinished) * progress.day_start
        <= seen.finished * progress.day_end {
    0
      <= result * progress.day_start - seen.finished * share * one_claim
      <= seen.finished * progress.day_start
  }

  reported = (seen.finished + seen.unfinished) * one_claim
  if progress.is_too_early() { return reported }

  later = scale_to_parts(seen.finished, progress.day_start, share - progress.day_end)
  max(scale_to_parts(seen.finished, progress.day_start, share), reported + later)
}

// Returns the parts of a claim that the projection puts between `share` and the start of the
// unfinished day. It's never short, so that thirds still add up to a whole claim.
pub fn parts_since(seen: Seen, progress: Progress, share: Share) -> Parts {
  require share <= progress.day_start

  if progress.is_too_early() { return 0 }

  // Shares are rounded down, so the exact one is below this.
  reached = progress.day_start + 1
  seen.finished * (one_claim - share * one_claim / reached)
}

// **An unfinished day.** However quiet it has been, the projection is no lower than if it hadn't
// begun, and each claim that it brings adds one at most.
pub proof fn unfinished_day_is_never_scaled(quiet: Seen, busy: Seen, progress: Progress) {
  require quiet.finished == busy.finished and quiet.unfinished <= busy.unfinished

  claim 0
    <= parts_by(busy, progress, whole) - parts_by(quiet, progress, whole)
    <= (busy.unfinished - quiet.unfinished) * one_claim
}

// No day is projected to bring a negative number of claims.
pub proof fn claims_only_grow(seen: Seen, progress: Progress, earlier: Share, later: Share) {
  require progress.day_end <= earlier <= later

  claim parts_by(seen, progress, earlier) <= parts_by(seen, progress, later)
}

// The figures that are shown for a damage date, a region or the whole storm. A plus means that
// `projected` may be short, since it's too early to project some of it, or since a `no_claims` day
// is still holding claims back.
pub type Totals {
  pub readonly reported: Int = 0,
  pub readonly projected: Int = 0,
  pub readonly has_plus: Bool = false,
}
  // **Never below what's reported,** wherever the figures came from.
  claim 0 <= @reported <= @projected

// Histories have always had the plus under this name.
pub Totals is Json { has_plus as "is_partial" }

pub fn Totals.zero() -> Totals { Totals {} }

pub fn Totals.with_plus(self, has_plus: Bool) -> Totals {
  Totals { ..self, has_plus: @has_plus or has_plus }
}

pub fn Totals.to_come(self) -> Int { @projected - @reported }

// A projection in parts of a claim, which can be added up or capped before it's rounded to Totals.
// `is_too_early` is true if that's so for any damage date in it, and is one cause of a plus.
pub type Unrounded {
  pub readonly reported: Int = 0,
  pub readonly projected: Parts = 0,
  pub readonly is_too_early: Bool = false,
}
  claim 0 <= @reported * one_claim <= @projected

pub fn Unrounded.zero() -> Unrounded { Unrounded {} }

pub fn Unrounded.of(seen: Seen, progress: Progress) -> Unrounded {
  claim result.reported == seen.finished + seen.unfinished
  claim result.projected == parts_by(seen, progress, whole)

  Unrounded {
    reported: seen.finished + seen.unfinished,
    projected: parts_by(seen, progress, whole),
    is_too_early: progress.is_too_early(),
  }
}

pub fn Unrounded.plus(self, other: Unrounded) -> Unrounded {
  claim result.reported == @reported + other.reported
  claim result.projected == @projected + other.projected

  Unrounded {
    reported: @reported.checked_add(other.reported) else panic("no file has that many claims"),
    projected: @projected.checked_add(other.projected) else panic("no file has that many claims"),
    is_too_early: @is_too_early or other.is_too_early,
  }
}

pub fn Unrounded.marked_too_early(self) -> Unrounded { Unrounded { ..self, is_too_early: true } }

pub fn Unrounded.to_come(self) -> Parts { @projected - @reported * one_claim }

// A half goes up.
pub spec fn is_rounded_from(claims: Int, parts: Int) -> Bool {
  -one_claim < 2 * (claims * one_claim - parts) <= one_claim
}

pub fn round(parts: Parts) -> Int {
  require parts >= 0

  claim is_rounded_from(result, parts)

  claims = parts.div_round(one_claim, :half_up) else never
  Int.of(claims) else panic("no file has that many claims")
}

pub fn Unrounded.rounded(self) -> Totals {
  claim result.reported == @reported and result.has_plus == @is_too_early
  claim is_rounded_from(result.projected, @projected)

  Totals { reported: @reported, projected: round(@projected), has_plus: @is_too_early }
}

// Rounds a row so that it takes the rows above it to their rounded sum.
pub fn Unrounded.rounded_after(self, above: Unrounded) -> Totals {
  claim result.reported == @reported and result.has_plus == @is_too_early
  claim (result.projected * one_claim - @projected).abs() < one_claim

  projected = round(above.plus(self).projected) - round(above.projected)
  Totals { reported: @reported, projected, has_plus: @is_too_early }
}

pub spec fn within(projected: Int, reported: Int, cap: Int?) -> Int {
  if cap is some(most) and projected > most { max(most, reported) } else { projected }
}

// The same for a projection that's in parts of a claim.
pub spec fn parts_within(projected: Int, reported: Int, cap: Int?) -> Int {
  most = cap else return projected
  within(projected, reported * one_claim, most * one_claim)
}

// A cap takes away only claims that are still to come, even if more than it have been reported.
pub fn Unrounded.capped(self, cap: Int?) -> Unrounded {
  claim result.reported == @reported and result.is_too_early == @is_too_early
  claim result.projected == parts_within(@projected, @reported, cap)

  most = cap else return self
  Unrounded { ..self, projected: min(@projected, max(most, @reported) * one_claim) }
}

// **An unfinished day,** under a cap and once it's rounded. More claims on it still can't lower a
// projection, and each adds one at most.
pub proof fn cap_never_scales_a_claim(quiet: Unrounded, busy: Unrounded, cap: Int?) {
  require 0 <= busy.projected - quiet.projected <= (busy.reported - quiet.reported) * one_claim

  claim 0
    <= busy.capped(cap).projected - quiet.capped(cap).projected
    <= (busy.reported - quiet.reported) * one_claim
  claim if quiet.capped(cap).rounded() returns fewer and busy.capped(cap).rounded() returns more {
    0 <= more.projected - fewer.projected <= busy.reported - quiet.reported
  }
}

// Returns what's left of `some_to_come`, to the nearest part, if all that are to come shrink from
// `all` to `left`.
pub fn shrink(some_to_come: Parts, all: Parts, left: Parts) -> Parts {
  require 0 <= some_to_come <= all and 0 <= left <= all

  claim 0 <= result <= left and is_nearest(result, some_to_come, all, left)

  if left == all { return some_to_come }
  some_to_come.mul_div(left, all, :half_up) else panic("a part is no more than the whole")
}

spec fn is_nearest(kept: Int, some_to_come: Int, all: Int, left: Int) -> Bool {
  if all == 0 { kept == 0 } else { -all < 2 * (kept * all - some_to_come * left) <= all }
}

// Rounding never takes a row below what it has reported, or above what it had before the cap.
proof fn rounding_keeps_order(
  before: Int,
  after: Int,
  kept_before: Int,
  kept: Int,
  all: Int,
  left: Int,
) {
  require 0 <= before <= after <= all and 0 <= left <= all
  require is_nearest(kept_before, before, all, left) and is_nearest(kept, after, all, left)

  claim 0 <= kept - kept_before <= after - before
}

// Shrinks every row's claims to come in the same proportion, until their sum fits the cap. It's the
// running total that's rounded, so no part of a claim is lost or gained by that.
pub fn shrink_to(cap: Int?, rows: [Unrounded]) -> List<Unrounded> {
  claim result.size == rows.size
  claim result.sum(row => row.projected)
    == parts_within(rows.sum(row => row.projected), rows.sum(row => row.reported), cap)

  var sum = Unrounded.zero()
  for at, row in rows {
    invariant sum.projected == rows[..at].sum(each => each.projected)
    invariant sum.reported == rows[..at].sum(each => each.reported)
    invariant sum.to_come() == rows[..at].sum(each => each.projected - each.reported * one_claim)

    sum = sum.plus(row)
  }

  (all, left) = (sum.to_come(), sum.capped(cap).to_come())

  var shrunk = List<Unrounded>(), before: Parts = 0, kept_before: Parts = 0
  for at, row in rows {
    invariant all - before == rows[at..].sum(each => each.projected - each.reported * one_claim)
    invariant 0 <= before <= all and shrunk.size == at
    invariant 0 <= kept_before <= left and is_nearest(kept_before, before, all, left)
    invariant shrunk.sum(each => each.projected)
      == rows[..at].sum(each => each.reported) * one_claim + kept_before

    prove rows[at + 1..].sum(each => each.projected - each.reported * one_claim) >= 0
    after = before + row.to_come()
    kept = shrink(after, all, left)
    proof rounding_keeps_order(before, after, kept_before, kept, all, left)
    shrunk.push(Unrounded { ..row, projected: row.reported * one_claim + (kept - kept_before) })
    (before, kept_before) = (after, kept)
  }

  prove before == all and kept_before == left
  shrunk
}
