// Words the results for the engineer.
import parallel
import unicode { Align }
import ./balance { Balance, Block, Sliding }
import ./bolts { Advice, Kilonewtons, Printed }
import ./compass { WholeLine }
import ./faces { Arc, Directions, Hazard, Outlook }
import ./grid { Share }
import ./outline { Outline }
import ./pattern { Plan, Rock, Rounding, Verdict }
import ./site { Bench, Site }
import ./survey { Pair, Slab }
import ./water
import ./wedge { NoWedge }

// Each block's bolts take a search, so benches and their blocks are shared among the cores.
pub fn wedges(site: Site, shows_forces: Bool) -> Text {
  sections = parallel.map(site.benches, bench => bench_section(site, bench, shows_forces))
  site_heading(site) + sections.join("")
}

fn bench_section(site: Site, bench: Bench, shows_forces: Bool) -> Text {
  pairs = survey.pairs(site, bench)
  slabs = survey.slabs(site, bench)
  blocks = named_blocks(site, bench, pairs, slabs)
  var text = "\n{bench_heading(bench)}"
  text.add(pair_table(site, pairs))
  text.add(slab_table(site, slabs))
  if shows_forces { text.add(force_table(blocks)) }
  text.add(bolt_table(site, blocks))
  text
}

fn site_heading(site: Site) -> Text {
  "Target safety factor {site.target_safety_factor}, rock of {site.rock_weight_kn_m3} kN/m3, "
    + "bolts of {site.bolt_capacity_kn} kN\n"
}

fn bench_heading(bench: Bench) -> Text {
  "{bench.name}: {bench.height_m} m high, sloping {bench.slope}° toward {bench.dip_direction}°\n"
}

fn pair_table(site: Site, pairs: [Pair]) -> Text {
  var rows = List<List<Text>>()
  for pair in pairs {
    rows.push(match pair.class {
      :no_wedge(reason) => [pair_name(site, pair), no_wedge_text(reason)]
      :free(free) => [
        pair_name(site, pair),
        sliding_text(site, pair, free.balance.sliding) + share_text(free.share),
        line_text(compass.whole_line(free.shape.downhill)),
        free.shape.width.map(width => width.to_fixed(1)) else "open",
        free.shape.depth.to_fixed(1),
        if free.shape.width is none { "-" } else { free.shape.volume.to_fixed(1) },
        safety_text(free.balance),
        verdict(free.balance, site.target_safety_factor),
      ]
    })
  }

  tabulate(
    ["Pair", "Result", "Trend/plunge", "Width m", "Depth m", "Volume m3", "Safety", "Verdict"],
    [:left, :left, :left, :right, :right, :right, :right],
    rows,
  )
}

fn slab_table(site: Site, slabs: [Slab]) -> Text {
  var rows = List<List<Text>>()
  for slab in slabs {
    name = site.joint_sets[slab.joint].name
    rows.push([
      slab_name(site, slab),
      if slab.balance.sliding is :lifted { lifted_text } else { "slides on {name}" },
      line_text(compass.whole_line(slab.block.downhill)),
      safety_text(slab.balance),
      verdict(slab.balance, site.target_safety_factor),
    ])
  }

  tabulate(
    ["Slab", "Result", "Trend/plunge", "Safety", "Verdict"],
    [:left, :left, :left, :right],
    rows,
  )
}

const per_metre = ", per metre"

// A wedge or a slab, under the name that the report gives it. `balance` is at `share` of its water.
data Named { name: Text, block: Block, share: F64, balance: Balance, outline: Outline }

fn named_blocks(site: Site, bench: Bench, pairs: [Pair], slabs: [Slab]) -> List<Named> {
  var named = List<Named>()
  for pair in pairs {
    :free(free) = pair.class else continue
    name = pair_name(site, pair) + if free.shape.width is none { per_metre } else { "" }
    outline = Outline.of_wedge(free.shape, bench)
    named.push(Named { name, block: free.block, share: free.share, balance: free.balance, outline })
  }

  for slab in slabs {
    name = slab_name(site, slab) + per_metre
    outline = Outline.of_slab(slab.block, bench)
    named.push(Named { name, block: slab.block, share: 1.0, balance: slab.balance, outline })
  }

  named
}

fn force_table(blocks: [Named]) -> Text {
  var rows = List<List<Text>>()
  for named in blocks {
    (block, balance) = (named.block.with_water_scaled(named.share), named.balance)
    forces = [
      block.weight,
      block.first.water_force,
      block.second.water_force,
      balance.first.normal,
      balance.second.normal,
      balance.driving,
      balance.resisting(),
    ]
    rows.push([named.name] + forces.map(force => force.to_fixed(1)))
  }

  tabulate(
    ["Forces, kN", "Weight", "Water 1", "Water 2", "Normal 1", "Normal 2", "Driving", "Friction"],
    [:left, :right, :right, :right, :right, :right, :right, :right],
    rows,
  )
}

fn bolt_table(site: Site, blocks: [Named]) -> Text {
  (target, capacity) = (site.target_safety_factor, site.bolt_capacity_kn)
  advice_for_each = parallel.map(blocks, named => bolts.advise(named.block, target, capacity))
  var rows = List<List<Text>>()
  for at, named in blocks {
    advised = advice_for_each[at] else continue
    rows.push([named.name] + advice_cells(advised))
  }

  tabulate(
    ["Bolting", "Drill from", "Trend/plunge", "Force kN", "Bolts", "Tension each kN"],
    [:left, :left, :left, :right, :right, :right],
    rows,
  )
}

fn advice_cells(advised: Advice) -> List<Text> {
  match advised {
    :bolt(bolting) => bolt_cells(bolting, "")
    :no_bolts => ["-", "-", "-", "-", "-", "no bolts are advised"]
    :drain_and_bolt(bolting) =>
      bolt_cells(bolting, "drain it: bolted for {water.extra_percent}% more water")
    :drain_only => ["-", "-", "-", "-", "-", "drain it: no bolts are advised"]
  }
}

fn bolt_cells(bolting: Printed, remark: Str) -> List<Text> {
  // The force, the count and the tension read back as exactly those that were advised.
  claim result.size == 6 and result[3].to_int() == bolting.count
  claim Kilonewtons.read(result[2]) == bolting.force
  claim Kilonewtons.read(result[4]) == bolting.tension

  [
    bolting.surface.name,
    line_text(bolting.line),
    bolting.force.text(),
    "{bolting.count}",
    bolting.tension.text(),
    remark,
  ]
}

pub fn patterns(site: Site, rounds_spacing: Bool = false) -> Text {
  sections = parallel.map(site.benches, bench => pattern_section(site, bench, rounds_spacing))
  site_heading(site) + sections.join("")
}

fn pattern_section(site: Site, bench: Bench, rounds_spacing: Bool) -> Text {
  blocks = named_blocks(site, bench, survey.pairs(site, bench), survey.slabs(site, bench))
  rocks = blocks.map(named => Rock(named.block, named.outline))
  chosen = pattern.choose(rocks, site, bench)
  rounding = if rounds_spacing {
    chosen.rounded(rocks, site, bench)
  } else {
    Rounding { plan: chosen, loss: none }
  }

  plan = rounding.plan
  var rows = List<List<Text>>()
  for at, rock in rocks {
    rows.push([blocks[at].name] + verdict_cells(rock, plan.verdict(rock, site), site))
  }

  "\n{bench_heading(bench)}"
    + indented_table(plan_rows(plan, rounding_remark(chosen, rounding, blocks), site), [])
    + tabulate(["Block", "Fewest bolts", "Safety", "Verdict"], [:left, :right, :right], rows)
}

fn plan_rows(plan: Plan, remark: Str, site: Site) -> List<List<Text>> {
  match plan {
    :none_needed => [["Pattern:", "none is needed"]]
    :none_will_do => [["Pattern:", "none will do"]]
    :drill(drilled) => {
      (count, drilling) = (drilled.grid.bolts_per_100_m(), drilled.drilling_per_100_m())
      [
        [
          "Pattern:",
          "{drilled.grid.spacing} m square, along {line_text(drilled.aim.line)}{remark}",
        ],
        ["Rows:", "{drilled.grid.rows}"],
        ["Bolts:", "{drilled.length()} m long, at {site.bolt_capacity_kn} kN each"],
        ["Per 100 m:", "{count} bolts, and {drilling} m of drilling"],
      ]
    }
  }
}

fn rounding_remark(chosen: Plan, rounding: Rounding, blocks: [Named]) -> Text {
  if rounding.loss is some(loss) {
    return ", not rounded: {loss.spacing} m would lose {blocks[loss.first].name}"
  }

  match (chosen, rounding.plan) {
    (:drill(before), :drill(after)) if before.grid.spacing != after.grid.spacing =>
      ", rounded down from {before.grid.spacing} m"
    else => ""
  }
}

fn verdict_cells(rock: Rock, given: Verdict, site: Site) -> List<Text> {
  remark = if rock.is_to_be_drained(site) { ", drain it" } else { "" }
  match given {
    :held(share, bolted) => [fewest_text(share), capped_safety_text(bolted), "held{remark}"]
    :ok_without_bolts => ["-", capped_safety_text(rock.balance), "ok without bolts"]
    :not_held => ["-", capped_safety_text(rock.balance), "NOT HELD{remark}"]
  }
}

type BoltsPerMetre = Decimal(2)

fn fewest_text(share: Share) -> Text {
  match share {
    :whole(fewest, _) => "{fewest}"
    :per_metre(rows, spacing) => BoltsPerMetre(10 * rows).div(spacing.units, :down).text()
  }
}

// Bolts can cancel all that drives a block, so its safety factor has no upper limit.
fn capped_safety_text(balance: Balance) -> Text {
  if balance.safety_factor() > 10.0 + 1e-9 { ">10" } else { safety_text(balance) }
}

pub fn orientations(site: Site) -> Text {
  var text = site_heading(site)
  for bench in site.benches {
    directions = faces.directions(site, bench)
    text.add("\n{bench_heading(bench)}")
    text.add(advice(site, bench, directions))
    text.add(direction_table(site, directions.outlooks))
  }

  text
}

fn advice(site: Site, bench: Bench, directions: Directions) -> Text {
  slope = steepest_text(site, bench)
  indented_table(
    [
      ["As cut:", outlook_text(site, directions.as_cut)],
      ["Directions with no bolts:", safe_directions_text(directions)],
      ["Best direction:", best_text(site, bench, directions)],
      ["Steepest slope with no bolts:", "{slope}, if the face isn't turned"],
    ],
    [],
  )
}

fn best_text(site: Site, bench: Bench, directions: Directions) -> Text {
  claim if directions.has_no_margin { result.ends_with(", with no margin") }

  remark = if directions.has_no_margin { ", with no margin" } else { "" }
  "{turn_text(bench, directions.best.face)}: {outlook_text(site, directions.best)}{remark}"
}

fn direction_table(site: Site, outlooks: [Outlook]) -> Text {
  var rows = List<List<Text>>()
  for degrees in 0..360 by 15 {
    outlook = outlooks[degrees]
    rows.push([
      bearing_text(outlook.face.dip_direction),
      outlook.worst.map(worst => hazard_name(site, worst)) else "-",
      outlook.worst.map(worst => safety_text(worst.balance)) else "-",
      "{outlook.below_target}",
      steepest_text(site, outlook.face),
    ])
  }

  tabulate(
    ["Facing", "Worst", "Safety", "Below target", "Slope with no bolts"],
    [:left, :left, :right, :right, :right],
    rows,
  )
}

fn outlook_text(site: Site, outlook: Outlook) -> Text {
  worst = outlook.worst else return "nothing can slide"
  "{outlook.below_target} below target, and the worst is {hazard_name(site, worst)} "
    + "at {safety_text(worst.balance)}"
}

fn safe_directions_text(directions: Directions) -> Text {
  arcs = directions.safe
  if directions.weak.is_empty() and arcs == [Arc { first: 0, last: 359 }] { return "all" }
  if arcs.is_empty() { return "none" }
  arcs
    .map(arc => {
      first = "{arc.first.zero_pad(3)}°"
      if arc.first == arc.last { first } else { "{first} to {arc.last.zero_pad(3)}°" }
    })
    .join(", ")
}

fn turn_text(from: Bench, to: Bench) -> Text {
  if to.dip_direction == from.dip_direction { return "as cut" }
  turn = compass.turn(from.dip_direction, to.dip_direction)
  way = if turn > 0.0 { "clockwise" } else { "anticlockwise" }
  "{bearing_text(to.dip_direction)}°, {turn.abs().round_to(2)}° {way}"
}

fn steepest_text(site: Site, bench: Bench) -> Text {
  faces.steepest_safe_slope(site, bench).map(slope => "{slope}°") else "none"
}

fn hazard_name(site: Site, hazard: Hazard) -> Text {
  match hazard.source {
    :pair(pair) => pair_name(site, pair)
    :slab(slab) => slab_name(site, slab)
  }
}

// Returns nothing if there are no rows.
fn tabulate(take heading: List<Text>, alignments: [Align], take rows: List<List<Text>>) -> Text {
  if rows.is_empty() { return "" }
  rows.insert(0, heading)
  indented_table(rows, alignments)
}

fn indented_table(rows: [List<Text>], alignments: [Align]) -> Text {
  "\n"
    + unicode.format_table(rows, alignments).lines().map(line => "  {line.trim_end()}\n").join("")
}

fn pair_name(site: Site, pair: Pair) -> Text {
  "{site.joint_sets[pair.first].name} + {site.joint_sets[pair.second].name}"
}

fn slab_name(site: Site, slab: Slab) -> Text { "{site.joint_sets[slab.joint].name} slab" }

const lifted_text = "lifted by water"

table no_wedge_text(reason: NoWedge) -> Str {
  :nearly_parallel => "no wedge: nearly parallel"
  :level_line      => "no wedge: level line"
  :locked_in       => "no wedge: locked in"
  :open_ended      => "open-ended: see its slab"
}

fn sliding_text(site: Site, pair: Pair, sliding: Sliding) -> Text {
  match sliding {
    :on_both => "slides on both"
    :on_first => "slides on {site.joint_sets[pair.first].name}"
    :on_second => "slides on {site.joint_sets[pair.second].name}"
    :lifted => lifted_text
  }
}

// Halves go up, whichever way a float's own rounding leans.
fn share_text(share: F64) -> Text {
  if share < 1.0 { " at {(100.0 * share + 1e-9).round()}% pressure" } else { "" }
}

fn verdict(balance: Balance, target: F64) -> Text {
  claim (result == "ok") == balance.meets(target)

  if balance.meets(target) { "ok" } else if balance.meets(1.0) { "below target" } else { "FAILS" }
}

fn safety_text(balance: Balance) -> Text { balance.rounded_safety_factor().to_fixed(2) }

// Writes a direction as a geologist does, such as 045/30.
fn line_text(line: WholeLine) -> Text { "{line.trend.zero_pad(3)}/{line.plunge}" }

fn bearing_text(bearing: F64) -> Text { compass.whole_bearing(bearing).zero_pad(3) }
