// Reads the reports' text back, as the engineer would. The claims stop short of their layout.
import vectors { vec3 }
import ./balance { Block }
import ./bolts { Kilonewtons }
import ./compass { Vector }
import ./report
import ./samples { extreme_site, random_site, round_site }
import ./site { Capacity, Site, Target }
import ./survey

// Names the joint sets J0, J1 and so on.
pub fn numbered(take drawn: Site) -> Site {
  var quarry = drawn
  for at, edit set in quarry.joint_sets { set.name = "J{at}" }
  quarry
}

// Returns the words after the block's name in the bolting table.
pub fn bolt_row(text: Str, name: Str) -> List<Text> {
  (_, some(bolting)) = text.cut_text("\n  Bolting ") else panic("no bolting table")
  row = bolting.lines().filter_map(line => line.strip_prefix("  {name}  ")).first()
  (row else panic("no row for {name}")).words().map(word => "{word}")
}

pub fn number(text: Str?) -> F64 { text?.to_float() else panic("not a number") }

// Reads the bolts' pull from the printed direction, count and tension, as the engineer would.
pub fn printed_pull(row: [Text]) -> Vector {
  (bearing, angle) = row[1].cut('/')
  (trend, plunge) = (number(bearing).to_radians(), number(angle).to_radians())
  vec3(plunge.cos() * trend.sin(), plunge.cos() * trend.cos(), -plunge.sin())
    .scale(number(row[3]) * number(row[4]))
}

fn kilonewtons(text: Str) -> Kilonewtons { Kilonewtons.read(text) else panic("not a force") }

// Returns the first bench's wedges and slabs, by their names in the bolting table.
fn named_blocks(quarry: Site) -> List<(Text, Block)> {
  var named = List<(Text, Block)>()
  for pair in survey.pairs(quarry, quarry.benches[0]) {
    if pair.class is :free(free) { named.push(("J{pair.first} + J{pair.second}", free.block)) }
  }

  for slab in survey.slabs(quarry, quarry.benches[0]) {
    named.push(("J{slab.joint} slab, per metre", slab.block))
  }

  named
}

fn expect_row_adds_up(row: [Text], capacity: Capacity) {
  (force, tension) = (kilonewtons(row[2]), kilonewtons(row[4]))
  count = row[3].to_int() else panic("not a count")
  expect tension <= Kilonewtons(capacity) and tension * count >= force
  expect Kilonewtons(capacity) * (count - 1) < force
}

// Half a degree each of trend and plunge is under 0.71° in all.
fn expect_row_is_of(row: [Text], bolting: bolts.Bolting) {
  pull = printed_pull(row)
  expect row[0] == bolting.surface.name
  expect pull.dot(bolting.direction) >= pull.length() * 0.71.to_radians().cos()
  expect number(row[2]).is_near(bolting.force + 0.05, 0.05 + 1e-14 * (10.0 + bolting.force))
}

fn expect_bolting_table(take drawn: Site) {
  quarry = numbered(drawn)
  (target, capacity) = (quarry.target_safety_factor, quarry.bolt_capacity_kn)
  text = report.wedges(quarry, false)
  bolting_table = text.cut_text("\n  Bolting ").1 else ""
  for (name, block) in named_blocks(quarry) {
    balance = block.solve(block.load())
    is_weak = balance.safety_factor() < target - 1e-9
    expect bolting_table.count("\n  {name}  ") == if is_weak { 1 } else { 0 }
    if not is_weak { continue }
    row = bolt_row(text, name)
    if row[0] != "-" { expect_row_adds_up(row, capacity) }
    if balance.sliding is not :lifted {
      expect_row_is_of(row, bolts.design(block, target, capacity) else panic("no bolts"))
    }
  }
}

test "each block below the target has one row of bolts, which add up as they're printed" (
  seed: u32,
  target: Target,
  capacity: Capacity,
) {
  for drawn in [random_site(seed, 8), round_site(seed)] {
    expect_bolting_table(Site { ..drawn, target_safety_factor: target, bolt_capacity_kn: capacity })
  }
}

test "printed bolts add up on extreme sites, whose forces can be tiny or vast" {
  for seed in 0..2_000 {
    quarry = Site { ..extreme_site(u32(seed)), bolt_capacity_kn: [1, 7, 50_000][seed % 3] }
    expect_bolting_table(quarry) catch bolts.Uncountable(_) {}
  }
}
