// Words the report of `faces`: what turning or flattening each bench would do.
import parallel
import ./compass
import ./faces { Arc, Directions, Outlook }
import ./site { Bench, Site }
import ./wording { bench_heading, indented_table, block_name, safety_text, site_heading, tabulate }

pub fn render(site: Site) -> Text {
  sections = parallel.map(site.benches, bench => bench_section(site, bench))
  site_heading(site) + sections.join("")
}

fn bench_section(site: Site, bench: Bench) -> Text {
  directions = faces.directions(site, bench)
  "\n{bench_heading(bench)}"
    + summary(site, bench, directions)
    + direction_table(site, directions.outlooks)
}

fn summary(site: Site, bench: Bench, directions: Directions) -> Text {
  slope = steepest_text(site, bench)
  indented_table(
    [
      ["As cut:", outlook_text(site, directions.as_cut)],
      ["Directions with no bolts:", safe_directions_text(directions)],
      ["Best direction:", best_text(site, bench, directions)],
      ["Steepest slope with no bolts:", "{slope}, if the face isn't turned"],
    ],
    [],
  )
}

fn best_text(site: Site, bench: Bench, directions: Directions) -> Text {
  claim if directions.has_no_margin { result.ends_with(", with no margin") }

  remark = if directions.has_no_margin { ", with no margin" } else { "" }
  "{turn_text(bench, directions.best.face)}: {outlook_text(site, directions.best)}{remark}"
}

fn direction_table(site: Site, outlooks: [Outlook]) -> Text {
  var rows = List<List<Text>>()
  for degrees in 0..360 by 15 {
    outlook = outlooks[degrees]
    rows.push([
      bearing_text(outlook.face.dip_direction),
      outlook.worst.map(worst => block_name(site, worst.source)) else "-",
      outlook.worst.map(worst => safety_text(worst.free.weakest.balance)) else "-",
      "{outlook.below_target}",
      steepest_text(site, outlook.face),
    ])
  }

  tabulate(
    ["Facing", "Worst", "Safety", "Below target", "Slope with no bolts"],
    [:left, :left, :right, :right, :right],
    rows,
  )
}

fn outlook_text(site: Site, outlook: Outlook) -> Text {
  worst = outlook.worst else return "nothing can slide"
  "{outlook.below_target} below target, and the worst is {block_name(site, worst.source)} "
    + "at {safety_text(worst.free.weakest.balance)}"
}

fn safe_directions_text(directions: Directions) -> Text {
  arcs = directions.safe
  if directions.weak.is_empty() and arcs == [Arc { first: 0, last: 359 }] { return "all" }
  if arcs.is_empty() { return "none" }
  arcs
    .map(arc => {
      first = "{arc.first.zero_pad(3)}°"
      if arc.first == arc.last { first } else { "{first} to {arc.last.zero_pad(3)}°" }
    })
    .join(", ")
}

fn turn_text(from: Bench, to: Bench) -> Text {
  if to.dip_direction == from.dip_direction { return "as cut" }
  turn = compass.turn(from.dip_direction, to.dip_direction)
  way = if turn > 0.0 { "clockwise" } else { "anticlockwise" }
  "{bearing_text(to.dip_direction)}°, {turn.abs().round_to(2)}° {way}"
}

fn steepest_text(site: Site, bench: Bench) -> Text {
  faces.steepest_safe_slope(site, bench).map(slope => "{slope}°") else "none"
}

fn bearing_text(bearing: F64) -> Text { compass.whole_bearing(bearing).zero_pad(3) }
