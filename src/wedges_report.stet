// Words the report of `wedges`: each bench's pairs and slabs, their forces and their bolts.
import parallel
import ./balance { Balance, Sliding }
import ./bolts { Advice, Kilonewtons, Printed }
import ./compass
import ./site { Bench, Site }
import ./survey { ListedBlock, Pair, Slab }
import ./water
import ./wedge { NoWedge }
import ./wording {
  bench_heading, block_name, block_name_with_unit, line_text, pair_name, safety_text, site_heading,
  tabulate,
}

// Each block's bolts take a search, so benches and their blocks are spread over the cores.
pub fn render(site: Site, shows_forces: Bool) -> Text {
  sections = parallel.map(site.benches, bench => bench_section(site, bench, shows_forces))
  site_heading(site) + sections.join("")
}

fn bench_section(site: Site, bench: Bench, shows_forces: Bool) -> Text {
  pairs = survey.pairs(site, bench)
  slabs = survey.slabs(site, bench)
  blocks = survey.blocks(pairs, slabs)
  var text = "\n{bench_heading(bench)}"
  text.add(pair_table(site, pairs))
  text.add(slab_table(site, slabs))
  if shows_forces { text.add(force_table(site, blocks)) }
  text.add(bolt_table(site, blocks))
  text
}

fn pair_table(site: Site, pairs: [Pair]) -> Text {
  var rows = List<List<Text>>()
  for pair in pairs {
    name = pair_name(site, pair.first, pair.second)
    rows.push(match pair.class {
      :no_wedge(reason) => [name, no_wedge_text(reason)]
      :free(shape, free) => [
        name,
        sliding_text(site, pair, free.weakest.balance.sliding) + share_text(free.weakest.share),
        line_text(compass.whole_line(shape.downhill)),
        shape.width.map(width => width.to_fixed(1)) else "open",
        shape.depth.to_fixed(1),
        if shape.width is none { "-" } else { shape.volume.to_fixed(1) },
        safety_text(free.weakest.balance),
        verdict_text(free.weakest.balance, site.target_safety_factor),
      ]
    })
  }

  tabulate(
    ["Pair", "Result", "Trend/plunge", "Width m", "Depth m", "Volume m3", "Safety", "Verdict"],
    [:left, :left, :left, :right, :right, :right, :right],
    rows,
  )
}

fn slab_table(site: Site, slabs: [Slab]) -> Text {
  var rows = List<List<Text>>()
  for slab in slabs {
    (name, balance) = (site.joint_sets[slab.joint].name, slab.free.weakest.balance)
    rows.push([
      block_name(site, :slab(slab.joint)),
      if balance.sliding is :lifted { lifted_text } else { "slides on {name}" },
      line_text(compass.whole_line(slab.free.block.downhill)),
      safety_text(balance),
      verdict_text(balance, site.target_safety_factor),
    ])
  }

  tabulate(
    ["Slab", "Result", "Trend/plunge", "Safety", "Verdict"],
    [:left, :left, :left, :right],
    rows,
  )
}

const lifted_text = "lifted by water"

table no_wedge_text(reason: NoWedge) -> Str {
  :nearly_parallel => "no wedge: nearly parallel"
  :level_line      => "no wedge: level line"
  :locked_in       => "no wedge: locked in"
  :open_ended      => "open-ended: see its slab"
}

fn sliding_text(site: Site, pair: Pair, sliding: Sliding) -> Text {
  match sliding {
    :on_both => "slides on both"
    :on_first => "slides on {site.joint_sets[pair.first].name}"
    :on_second => "slides on {site.joint_sets[pair.second].name}"
    :lifted => lifted_text
  }
}

// Halves go up, whichever way a float's own rounding leans.
fn share_text(share: F64) -> Text {
  if share < 1.0 { " at {(100.0 * share + 1e-9).round()}% pressure" } else { "" }
}

fn verdict_text(balance: Balance, target: F64) -> Text {
  claim (result == "ok") == balance.meets(target)

  if balance.meets(target) { "ok" } else if balance.meets(1.0) { "below target" } else { "FAILS" }
}

fn force_table(site: Site, blocks: [ListedBlock]) -> Text {
  var rows = List<List<Text>>()
  for listed in blocks {
    water.Case { share, balance } = listed.free.weakest
    block = listed.free.block.with_water_scaled(share)
    forces = [
      block.weight,
      block.first.water_force,
      block.second.water_force,
      balance.first.normal,
      balance.second.normal,
      balance.driving,
      balance.resisting(),
    ]
    rows.push([block_name_with_unit(site, listed.source)] + forces.map(force => force.to_fixed(1)))
  }

  tabulate(
    ["Forces, kN", "Weight", "Water 1", "Water 2", "Normal 1", "Normal 2", "Driving", "Friction"],
    [:left, :right, :right, :right, :right, :right, :right, :right],
    rows,
  )
}

fn bolt_table(site: Site, blocks: [ListedBlock]) -> Text {
  (target, capacity) = (site.target_safety_factor, site.bolt_capacity_kn)
  advice_for_each = parallel.map(blocks, listed => bolts.advise(listed.free, target, capacity))
  var rows = List<List<Text>>()
  for at, listed in blocks {
    advised = advice_for_each[at] else continue
    rows.push([block_name_with_unit(site, listed.source)] + advice_cells(advised))
  }

  tabulate(
    ["Bolting", "Drill from", "Trend/plunge", "Force kN", "Bolts", "Tension each kN"],
    [:left, :left, :left, :right, :right, :right],
    rows,
  )
}

fn advice_cells(advised: Advice) -> List<Text> {
  match advised {
    :bolt(bolting) => bolt_cells(bolting, "")
    :no_bolts => ["-", "-", "-", "-", "-", "no bolts are advised"]
    :drain_and_bolt(bolting) =>
      bolt_cells(bolting, "drain it: bolted for {water.extra_percent}% more water")
    :drain_only => ["-", "-", "-", "-", "-", "drain it: no bolts are advised"]
  }
}

fn bolt_cells(bolting: Printed, remark: Str) -> List<Text> {
  // The force, the count and the tension read back as exactly those that were advised.
  claim result.size == 6 and result[3].to_int() == bolting.count
  claim Kilonewtons.read(result[2]) == bolting.force
  claim Kilonewtons.read(result[4]) == bolting.tension

  [
    bolting.surface.name,
    line_text(bolting.line),
    bolting.force.text(),
    "{bolting.count}",
    bolting.tension.text(),
    remark,
  ]
}
