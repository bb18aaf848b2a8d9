// Helpers that read a report's text back, as the engineer would. The claims stop short of its
// layout.
import vectors { vec3 }
import ./compass { Vector }

// Returns a report without the site's heading, the first bench's heading or the last newline.
pub fn below_headings(report: Str) -> Text { report.lines()[4..].join("\n") }

// Returns the other cells of the first row that starts with that label or that block's name.
pub fn row_of(text: Str, label: Str) -> List<Text> {
  line = text.lines().filter_map(each => each.strip_prefix("  {label}  ")).first()
    else panic("no row for {label}")
  line.split_text("  ").filter(cell => not cell.is_blank()).map(cell => "{cell.trim()}")
}

// Returns the end of a report of `wedges` from its table of bolts on, or nothing if it has none.
pub fn bolting_table(text: Str) -> Text { text.cut_text("\n  Bolting ").1 else "" }

// Returns the names in the table of a report of `pattern` that has one bench.
pub fn listed_blocks(text: Str) -> List<Text> {
  (text.cut_text("  Verdict\n").1 else "").lines().map(line => "{line[2..].cut_text("  ").0}")
}

pub fn number(text: Str?) -> F64 { text?.to_float() else panic("not a number") }

// Reads the bolts' pull from the printed direction, count and tension, as the engineer would.
pub fn printed_pull(row: [Text]) -> Vector {
  (bearing, angle) = row[1].cut('/')
  (trend, plunge) = (number(bearing).to_radians(), number(angle).to_radians())
  vec3(plunge.cos() * trend.sin(), plunge.cos() * trend.cos(), -plunge.sin())
    .scale(number(row[3]) * number(row[4]))
}
