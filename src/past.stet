// The past storms, whose reporting delays the estimate is based on.
import unicode
import ./days { Day }
import ./projection { Count }
import ./records { BadLine, BadRow, Columns, Required }

// One storm's claims for one region and damage date, counted by the day that they were reported.
pub data Cohort { region: Text, damaged: Day, counts: Map<Int, Int> = Map() }

pub data Storm { name: Text, cohorts: List<Cohort>, claims: Int, median_delay: Int }

// "Cora" and "CORA" are one storm.
pub fn storm_key(name: Str) -> Text { unicode.name_key(name) }

const required_columns = [Required { name: "storm" }] + records.report_columns

// Rows that have ids are one claim each, whatever other columns there are.
fn check_header(columns: Columns) {
  if columns.has("claim_id") { return }
  columns.refuse_misnamed("claims", known: required_columns.map(column => column.name[..]))
}

// Returns the storms in the order that the file first names them. Each has at least one claim.
pub fn parse(text: Str) -> List<Storm> {
  var names = Map<Text, Text>(), cohorts = Map<(Text, Text, Day), Cohort>(), total: Count = 0
  records.each_row(text, required_columns, check_header, (columns, row) => {
    name = columns.text(row, "storm")
    report = columns.report(row)
    claims = if columns.has("claims") { parse_count(columns.text(row, "claims")) } else { 1 }
    total = Count.of(total + claims) else fail BadRow { reason: "that's over a trillion claims" }
    if claims == 0 { return }

    storm = storm_key(name)
    _ = names.get_or_insert(storm, name)
    edit cohort = cohorts.get_or_insert((storm, report.region, report.damaged), Cohort {
      region: report.region,
      damaged: report.damaged,
    })

    cohort.counts.get_or_insert(report.reported, 0) += claims
  })

  if total == 0 {
    fail BadLine { line: 1, reason: "there are no claims below the header" }
  }

  names.map((storm, name) => {
    Storm.new(name, cohorts.filter_map((key, cohort) => if key.0 == storm { cohort } else { none }))
  })
}

fn parse_count(cell: Str) -> Count {
  if cell.to_int() is some(number) and Count.of(number) is some(count) { return count }
  fail BadRow { reason: "claims isn't a whole number from 0 to a trillion" }
}

pub fn Storm.new(name: Str, take cohorts: List<Cohort>) -> Storm {
  var delays = List<(Int, Int)>()
  for cohort in cohorts {
    for day, count in cohort.counts { delays.push((day - cohort.damaged, count)) }
  }

  delays.sort()
  claims = delays.sum(((_, count)) => count)
  var so_far = 0
  for (delay, count) in delays {
    so_far += count
    if so_far * 2 >= claims { return Storm { name, cohorts, claims, median_delay: delay } }
  }

  panic("a storm has at least one claim")
}

// People are taken to go on reporting claims for this long after a storm begins.
const days_to_report = 56

pub fn Storm.may_be_open(self, day: Day) -> Bool {
  @cohorts.all(cohort => cohort.damaged > day - days_to_report)
}
