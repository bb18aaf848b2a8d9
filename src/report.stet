// Words the results for the engineer.
import ./site { Bench, Site }

pub fn wedges(site: Site) -> Text {
  var text = site_heading(site)
  for bench in site.benches { text.add("\n{bench_heading(bench)}") }
  text
}

fn site_heading(site: Site) -> Text {
  "Target safety factor {site.target_safety_factor}, rock of {site.rock_weight_kn_m3} kN/m3, "
    + "bolts of {site.bolt_capacity_kn} kN\n"
}

fn bench_heading(bench: Bench) -> Text {
  "{bench.name}: {bench.height_m} m high, sloping {bench.slope}° toward {bench.dip_direction}°\n"
}
