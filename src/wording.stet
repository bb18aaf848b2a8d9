// The headings, tables, names and numbers that the three reports have in common.
import unicode { Align }
import ./balance { Balance }
import ./compass { WholeLine }
import ./site { Bench, Site }
import ./survey { Source }

pub fn site_heading(site: Site) -> Text {
  "Target safety factor {site.target_safety_factor}, rock of {site.rock_weight_kn_m3} kN/m3, "
    + "bolts of {site.bolt_capacity_kn} kN\n"
}

pub fn bench_heading(bench: Bench) -> Text {
  "{bench.name}: {bench.height_m} m high, sloping {bench.slope}° toward {bench.dip_direction}°\n"
}

// Returns nothing if there are no rows.
pub fn tabulate(
  take heading: List<Text>,
  alignments: [Align],
  take rows: List<List<Text>>,
) -> Text {
  if rows.is_empty() { return "" }
  rows.insert(0, heading)
  indented_table(rows, alignments)
}

pub fn indented_table(rows: [List<Text>], alignments: [Align]) -> Text {
  "\n"
    + unicode.format_table(rows, alignments).lines().map(line => "  {line.trim_end()}\n").join("")
}

pub fn pair_name(site: Site, first: Int, second: Int) -> Text {
  "{site.joint_sets[first].name} + {site.joint_sets[second].name}"
}

pub fn block_name(site: Site, source: Source) -> Text {
  match source {
    :wedge(first, second, _) => pair_name(site, first, second)
    :slab(joint) => "{site.joint_sets[joint].name} slab"
  }
}

// Names a block beside its forces or its bolts, which are for each metre if it has no width.
pub fn block_name_with_unit(site: Site, source: Source) -> Text {
  has_width = source is :wedge(_, _, shape) and shape.width is not none
  block_name(site, source) + if has_width { "" } else { ", per metre" }
}

pub fn safety_text(balance: Balance) -> Text { balance.rounded_safety_factor().to_fixed(2) }

// Writes a direction as a geologist does, such as 045/30.
pub fn line_text(line: WholeLine) -> Text { "{line.trend.zero_pad(3)}/{line.plunge}" }
