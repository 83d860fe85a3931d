// Helpers that read what the program has saved in its history.
import server/scenarios { read_file }
import ../history { Estimate, History }

pub fn saved_text() -> Text { read_file("history.jsonl") else "" }

pub fn saved_estimates(region: Text?) -> List<Estimate> {
  History.parse(saved_text()).estimates.filter(each => each.region == region)
}

// The projections for all regions together.
pub fn saved_projections() -> List<Int> { saved_estimates(none).map(each => each.totals.projected) }

// Each of a region's saved estimates, as its projection, its reported count and its unfinished day.
pub fn saved_figures(region: Text?) -> List<Text> {
  saved_estimates(region).map(each => {
    plus = if each.totals.has_plus { "+" } else { "" }
    "{each.totals.projected}{plus} {each.totals.reported} {each.unfinished_day}"
  })
}

pub fn saved_ranges(region: Text?) -> List<Text> {
  saved_estimates(region).map(each => {
    if each.range is some(range) { "{range.low} to {range.high}" } else { "none" }
  })
}
