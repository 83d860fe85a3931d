// Every estimate that has been made. They're stored as figures and never worked out again, so that
// nothing learned later can reach them.
import json { Json }
import time
import ./projection { Totals }
import ./range { Range }
import ./records { BadLine }

// A region of none is all of them together. There's no range if it was too early for one, or if the
// estimate is from before the program had ranges.
pub data Estimate {
  at: Moment,
  region: Text?,
  totals: Totals,
  range: Range? = none,
  unfinished_day: time.Date,
  excluded: List<Text>,
} where range is not some(ends) or ends.fits(totals)

Estimate is Json { is_saved = true }

pub type History {
  pub readonly estimates: List<Estimate> = [],
  // Lines of the file that couldn't be read, as a power cut may leave.
  pub readonly damaged_lines: Int = 0,
  // How many of the estimates are in the file.
  saved: Size = 0,
  latest: Map<Text?, Estimate> = Map(),
}
  claim @saved <= @estimates.size
  claim every region: Text? { @latest.get(region) == last_for(@estimates, region) }
  // **Earlier estimates stay as they were.**
  claim every method { begins_with(@estimates, old @estimates) }

pub spec fn begins_with(all: [Estimate], earlier: [Estimate]) -> Bool {
  earlier.size <= all.size and all[..earlier.size] == earlier
}

pub spec fn last_for(estimates: [Estimate], region: Text?) -> Estimate? {
  last = estimates.last() else return none
  if last.region == region { last } else { last_for(estimates[..estimates.size - 1], region) }
}

pub fn History.new() -> History { History {} }

// How each line of the file starts.
const line_start = `{"at":`

const not_a_history = BadLine { line: 1, reason: "this isn't a history of estimates" }

// Whether the line could be what a power cut left of an estimate, which may end in zeros.
fn is_remnant(line: [u8]) -> Bool {
  end = line.find_or_end(0)
  written = line[..end].trim_end()
  line[end..].all(byte => byte == 0)
    and line_start.bytes.starts_with(written.first_items(line_start.size))
    and (written.contains(`"totals":`) or not written.ends_with("}"))
}

// Refuses a file of some other kind, since the caller is going to add to it.
pub fn History.parse(contents: [u8]) -> History {
  start = contents.cut('\n').0.first_items(line_start.size).split(0).first()
    else panic("a split has a part")
  if not line_start.bytes.starts_with(start) or contents.starts_with("\n") { fail not_a_history }

  var history = History {}, seen = Set<List<u8>>()
  for line in contents.split('\n') {
    // A save that fails partway is tried again in full, which can repeat its first lines.
    if not seen.add(copy line) { continue }

    if line.utf8() is some(text) and json.try_decode<Estimate>(text) is some(estimate) {
      history.add(estimate)
    } else if not line.is_empty() {
      history.damaged_lines += 1
    }
  }

  if history.estimates.is_empty() and not contents.split('\n').all(line => is_remnant(line)) {
    fail not_a_history
  }

  history.mark_saved()
  history
}

// Adds the estimate, unless it only repeats the region's latest one.
pub fn History.record(edit self, estimate: Estimate) {
  claim @estimates == old @estimates or @estimates == old @estimates + [estimate]
  claim last_for(@estimates, estimate.region) is some(last)
    and Estimate { ..last, at: estimate.at } == estimate
  claim every other: Text? {
    other == estimate.region or last_for(@estimates, other) == last_for(old @estimates, other)
  }

  if @latest.get(estimate.region) is some(last)
      and estimate == Estimate { ..last, at: estimate.at } {
    return
  }

  @add(estimate)
}

fn History.add(edit self, estimate: Estimate) {
  @latest[estimate.region] = estimate
  @estimates.push(estimate)
}

pub fn History.has_unsaved(self) -> Bool { @saved < @estimates.size }

pub fn History.unsaved_lines(self) -> Text {
  @estimates[@saved..].map(estimate => "{json.encode(estimate)}\n").join("")
}

pub fn History.mark_saved(edit self) { @saved = @estimates.size }
