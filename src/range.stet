// How far off a projection may be, going by how much the past storms differ, and by chance.
must only panic explicitly

import json { Json }
import ./projection { Totals }

// The plus is on the high end.
pub data Range { low: Int, high: Int, has_plus: Bool }

// Histories have always had the plus under this name.
pub Range is Json { has_plus as "is_partial" }

pub fn Range.fits(self, totals: Totals) -> Bool {
  totals.reported <= @low <= totals.projected <= @high
}

// `finished` is the number of claims from finished days, and `alone` has what each included storm
// projects by itself. With no such claims, it's too early for a range.
pub fn Range.around(totals: Totals, finished: Int, alone: [Totals]) -> Range? {
  require 0 <= finished <= totals.reported

  claim (result is none) == (finished == 0)

  // **Reported ≤ low end ≤ Projected ≤ high end.**
  claim if result is some(range) {
    totals.reported <= range.low <= totals.projected <= range.high
  }

  // It reaches the margin beyond every figure, as far as Reported allows, and no further.
  claim if result is some(range) {
    figures = alone + [totals]
    margin = margin_for_chance(totals.projected, finished)
    figures.all(each => each.projected + margin <= range.high)
      and figures.any(each => each.projected + margin == range.high)
      and figures.all(each => max(each.projected - margin, totals.reported) >= range.low)
      and figures.any(each => max(each.projected - margin, totals.reported) == range.low)
      and range.has_plus == figures.any(each => each.has_plus)
  }

  if finished == 0 { return none }

  var lowest = totals.projected, highest = totals.projected
  for each in alone {
    lowest = min(lowest, each.projected)
    highest = max(highest, each.projected)
  }

  margin = margin_for_chance(totals.projected, finished)
  Range {
    low: max(lowest - margin, totals.reported),
    high: highest.checked_add(margin) else panic("no file has that many claims"),
    has_plus: totals.has_plus or alone.any(each => each.has_plus),
  }
}

// Projected can be above the cap, if more claims than that have been reported.
pub fn Range.capped(self, cap: Int?, totals: Totals) -> Range {
  claim result.low == @low and result.has_plus == @has_plus
  claim if @fits(totals) {
    result.high == projection.within(@high, totals.projected, cap)
  }

  Range { ..self, high: max(min(@high, cap else @high), totals.projected) }
}

// 2 × √(P × (P − F) ÷ F), rounded up. It's in whole numbers, so that an exact root stays as it is.
fn margin_for_chance(projected: Int, finished: Int) -> Int {
  require 0 < finished <= projected

  spec wanted = 4 * projected * (projected - finished)
  claim result >= 0 and result * result * finished >= wanted
  claim result == 0 or (result - 1) * (result - 1) * finished < wanted

  square = projected.checked_mul(4)?.mul_div(projected - finished, finished, :ceiling)
    else panic("no file has that many claims")
  root = square.isqrt()
  if root * root == square { root } else { root + 1 }
}

// With fewer included storms than this, a range is probably too narrow.
pub const min_storms = 3
