// How many policies each region has. The program projects no further than that.
import ./records { BadRow, Required }

pub type Cap = Int where 1 <= it <= 1_000_000_000

// The keys are `region_key`s. A region that isn't listed has no cap.
pub data Policies { caps: Map<Text, Cap> = Map() }

pub fn Policies.cap(self, region: Str) -> Int? { @caps.get(region) }

// There's no total if no region is listed.
pub fn Policies.total(self) -> Int? {
  if @caps.is_empty() { none } else { @caps.values().sum(cap => Int(cap)) }
}

const required_columns = [
  Required { name: "region" },
  Required { name: "policies", holds: :number },
]

pub fn parse(text: Str) -> Policies {
  var caps = Map<Text, Cap>()
  records.each_row(
    text,
    required_columns,
    _ => {},
    (columns, row) => {
      name = columns.text(row, "region")
      key = records.region_key(name)
      if caps.has(key) { fail BadRow { reason: "{name} is listed twice" } }
      caps[key] = parse_cap(columns.text(row, "policies"))
    },
  )

  Policies { caps }
}

fn parse_cap(cell: Str) -> Cap {
  if cell.to_int() is some(number) and Cap.of(number) is some(cap) { return cap }
  fail BadRow { reason: "policies isn't a whole number from 1 to a billion" }
}
