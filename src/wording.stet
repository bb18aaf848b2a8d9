// The headings, tables, names and numbers that the three reports have in common.
import unicode { Align }
import ./balance { Balance }
import ./compass { WholeLine }
import ./free_block { FreeBlock }
import ./outline { Outline }
import ./site { Bench, Site }
import ./survey { Pair, Slab }

pub fn site_heading(site: Site) -> Text {
  "Target safety factor {site.target_safety_factor}, rock of {site.rock_weight_kn_m3} kN/m3, "
    + "bolts of {site.bolt_capacity_kn} kN\n"
}

pub fn bench_heading(bench: Bench) -> Text {
  "{bench.name}: {bench.height_m} m high, sloping {bench.slope}° toward {bench.dip_direction}°\n"
}

// Returns nothing if there are no rows.
pub fn tabulate(
  take heading: List<Text>,
  alignments: [Align],
  take rows: List<List<Text>>,
) -> Text {
  if rows.is_empty() { return "" }
  rows.insert(0, heading)
  indented_table(rows, alignments)
}

pub fn indented_table(rows: [List<Text>], alignments: [Align]) -> Text {
  "\n"
    + unicode.format_table(rows, alignments).lines().map(line => "  {line.trim_end()}\n").join("")
}

pub fn pair_name(site: Site, pair: Pair) -> Text {
  "{site.joint_sets[pair.first].name} + {site.joint_sets[pair.second].name}"
}

pub fn slab_name(site: Site, slab: Slab) -> Text { "{site.joint_sets[slab.joint].name} slab" }

const per_metre = ", per metre"

// A wedge or a slab, under the name that the report gives it.
pub data Named { name: Text, free: FreeBlock, outline: Outline }

pub fn named_blocks(site: Site, bench: Bench, pairs: [Pair], slabs: [Slab]) -> List<Named> {
  var named = List<Named>()
  for pair in pairs {
    :free(shape, free) = pair.class else continue
    name = pair_name(site, pair) + if shape.width is none { per_metre } else { "" }
    outline = Outline.of_wedge(shape, bench)
    named.push(Named { name, free, outline })
  }

  for slab in slabs {
    name = slab_name(site, slab) + per_metre
    outline = Outline.of_slab(slab.free.block, bench)
    named.push(Named { name, free: slab.free, outline })
  }

  named
}

pub fn safety_text(balance: Balance) -> Text { balance.rounded_safety_factor().to_fixed(2) }

// Writes a direction as a geologist does, such as 045/30.
pub fn line_text(line: WholeLine) -> Text { "{line.trend.zero_pad(3)}/{line.plunge}" }
