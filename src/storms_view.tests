import ./fixtures { ada_delays, has_words, monday, sample_app, storm }
import ./keys { down }
import ./view { screen_after }

// Each storm has `scale` times Ada's claims.
fn app_with_storms(names: [Text], scale: Int = 1) -> App {
  by_delay = ada_delays.map(count => count * scale)
  sample_app(storms: names.map(name => storm(name, monday - 70, by_delay)))
}

const cyclones: List<Text> = [
  "Severe Tropical Cyclone Debbie 2017",
  "Severe Tropical Cyclone Marcia 2015",
  "Severe Tropical Cyclone Yasi 2011",
]

test "a long name is whole on a wide screen, and loses its middle on a narrow one" {
  wide = screen_after("", app_with_storms(cyclones), (120, 24))
  for name in cyclones { expect has_words(wide, "[x] {name} 1,000 1d 200") }

  narrow = screen_after("", app_with_storms(cyclones))
  for ending in ["ebbie 2017", "arcia 2015", " Yasi 2011"] {
    expect has_words(narrow, "[x] Severe Tr…{ending} 1,000 1d 200")
  }
}

test "the list of estimates tells the excluded storms apart too" {
  (keys, columns, excluded) = each(
    (" e", 120, cyclones[0][..]),
    (" e", 80, "Severe Trop… Debbie 2017"),
    (" {down} e", 80, "Sever… 2017, Sever… 2015"),
  )
  screen = screen_after(keys, app_with_storms(cyclones), (columns, 24))
  expect has_words(screen, "171 to 229 {excluded}")
}

// The second takes two columns, and the third is two code points.
const letters = ["n", "風", "e\u{301}"]

type NameLength = Int where 2 <= it <= 60
type NameLengths = List<NameLength> where 1 <= it.size <= 12
type Letter = Int where 0 <= it <= 2
type Digits = Int where 0 <= it <= 4
type Wide = Int where 80 <= it <= 160

test "whatever the names and the figures, a storm's row has its whole name, or both its ends" (
  lengths: NameLengths,
  letter: Letter,
  digits: Digits,
  columns: Wide,
) {
  ends = List.filled_by(lengths.size, at => "ABCDEFGHIJKL"[at..at + 1])
  names = List.filled_by(lengths.size, at => "S{letters[letter].repeat(lengths[at] - 2)}{ends[at]}")
  scale = 10.pow(digits)
  claims = (1_000 * scale).with_commas()
  screen = screen_after("", app_with_storms(names, scale), (columns, 32))
  rows = screen.lines().filter_map(line => line.cut_text("│[x] ").1)
  expect rows.size == names.size
  for at, row in rows {
    (name, figures) = row.cut(' ')
    expect has_words(figures else "", "{claims} 1d 200 │")
    if name != names[at] {
      expect lengths[at] > if columns < 120 { 20 } else { 40 }
      expect name.starts_with("S") and name.contains("…") and name.ends_with(ends[at])
    }
  }

  // The graph gives up no room that the names don't use.
  short = screen_after("", app_with_storms(["A"], scale), (columns, 32))
  if graph_top(screen) != graph_top(short) and letters[letter] == "n" {
    cell = claims.pad_start("Claims".size)
    expect rows.any(row => (row.cut(' ').1 else "").starts_with(cell))
  }
}

fn graph_top(screen: Str) -> Text {
  top = screen.lines().first_where(line => line.contains("Past storms")) else panic("it's there")
  copy top.cut_text("╮").0
}
