// Reads the report of `wedges` back on drawn sites, and checks each row against the slow sweep.
import ./balance { Block }
import ./bolts { Kilonewtons }
import ./compass { Vector }
import ./free_block { FreeBlock }
import ./readback { bolting_table, number, printed_pull, row_of }
import ./samples {
  NamedBlock, blocks_on, extreme_site, narrow_site, numbered, random_site, round_site,
}
import ./site { Capacity, Site, Target }
import ./survey
import ./sweep
import ./water
import ./wedges_report

fn kilonewtons(text: Str) -> Kilonewtons { Kilonewtons.read(text) else panic("not a force") }

fn expect_row_adds_up(row: [Text], capacity: Capacity) {
  (force, tension) = (kilonewtons(row[2]), kilonewtons(row[4]))
  count = row[3].to_int() else panic("not a count")
  expect tension <= Kilonewtons(capacity) and tension * count >= force
  expect Kilonewtons(capacity) * (count - 1) < force
}

// A slab rests on one plane, and only friction stops it from moving any way along that.
fn slab_safety(slab: Block, pull: Vector) -> F64 {
  load = slab.load() + pull
  normal = -load.dot(slab.first.inward)
  max(normal, 0.0) * slab.first.grip / (load + slab.first.inward.scale(normal)).length()
}

fn expect_row_holds(row: [Text], block: Block, target: Target) {
  (pull, wettest) = (printed_pull(row), sweep.wettest_for(block, target))
  for wet in [block, block.with_water_scaled(wettest)] {
    safety = if wet.is_slab {
      slab_safety(wet, pull)
    } else {
      wet.solve(wet.load() + pull).safety_factor()
    }

    expect safety >= target - 1e-9
  }

  expect sweep.least_safety(block, pull, wettest) >= target - 1e-8
}

fn expect_row_is_of(row: [Text], bolting: bolts.Bolting) {
  pull = printed_pull(row)
  expect row[0] == bolting.surface.name
  expect pull.dot(bolting.aim.direction) >= pull.length() * (1.0 - 1e-12)
  expect number(row[2]).is_near(bolting.force + 0.05, 0.05 + 1e-14 * (10.0 + bolting.force))
}

pub fn expect_bolting_table(take drawn: Site) {
  quarry = numbered(drawn)
  (target, capacity) = (quarry.target_safety_factor, quarry.bolt_capacity_kn)
  text = bolting_table(wedges_report.render(quarry, false))
  for NamedBlock { name, block, .. } in blocks_on(quarry) {
    is_weak = sweep.least_safety(block) < target - 1e-9
    if water.weakest(block).balance.sliding is :lifted {
      expect sweep.is_to_be_drained(block, target)
    }

    expect text.count("\n  {name}  ") == if is_weak { 1 } else { 0 }
    if not is_weak { continue }
    row = row_of(text, name)
    expect row.any(cell => cell.starts_with("drain it")) == sweep.is_to_be_drained(block, target)
    if bolts.design(FreeBlock(block), target, capacity) is some(bolting) {
      expect_row_adds_up(row, capacity)
      expect_row_holds(row, block, target)
      expect_row_is_of(row, bolting)
    } else {
      expect row[..5].all(cell => cell == "-") and row.join(" ").ends_with("no bolts are advised")
    }
  }
}

test "each block below the target has one row of bolts, which add up and hold it as printed" (
  seed: u32,
  target: Target,
  capacity: Capacity,
) {
  set_time_limit(120s)
  for drawn in [random_site(seed, 8), round_site(seed), narrow_site(seed, 4)] {
    expect_bolting_table(drawn)
    expect_bolting_table(Site { ..drawn, target_safety_factor: target, bolt_capacity_kn: capacity })
  }
}

test "printed bolts add up and hold on extreme sites, whose forces can be tiny or vast" {
  set_time_limit(240s)
  for seed in 0..2_000 {
    expect_bolting_table(extreme_site(u32(seed))) catch bolts.Uncountable(_) {}
  }
}

test "printed bolts add up and hold on extreme sites, with tiny or vast capacities" {
  set_time_limit(240s)
  for seed in 0..2_000 {
    quarry = Site { ..extreme_site(u32(seed)), bolt_capacity_kn: [1, 7, 50_000][seed % 3] }
    expect_bolting_table(quarry) catch bolts.Uncountable(_) {}
  }
}

// The row ends with the safety factor, rounded down, and the verdict at the site's own target.
fn expect_verdict(row: [Text], safety: F64, target: Target) {
  verdict = if safety >= target - 1e-9 {
    "ok"
  } else if safety >= 1.0 - 1e-9 {
    "below target"
  } else {
    "FAILS"
  }

  expect row[row.size - 1] == verdict
  expect number(row[row.size - 2]).is_near(safety - 0.005, 0.005 + 1e-8 * (1.0 + safety))
}

test "each pair and slab has one row, with its least safety factor and its verdict" (
  seed: u32,
  target: Target,
) {
  drawn = each(random_site(seed, 12), narrow_site(seed, 12))
  quarry = Site { ..numbered(drawn), target_safety_factor: target }
  text = wedges_report.render(quarry, false).cut_text("\n  Bolting ").0
  for pair in survey.pairs(quarry, quarry.benches[0]) {
    name = "J{pair.first} + J{pair.second}"
    expect text.count("\n  {name}  ") == 1
    row = row_of(text, name)
    match pair.class {
      :free(_, free) => expect_verdict(row, sweep.least_safety(free.block), target)
      :no_wedge(reason) =>
        expect row[0].contains(reason.name.replace("open_", "open-").replace("_", " "))
    }
  }

  slabs = survey.slabs(quarry, quarry.benches[0])
  expect text.count(" + ") == 66 and text.count(" slab  ") == slabs.size
  for slab in slabs {
    expect_verdict(row_of(text, "J{slab.joint} slab"), sweep.least_safety(slab.free.block), target)
  }
}
