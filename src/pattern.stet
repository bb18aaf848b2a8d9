// Chooses one pattern of bolts for a whole face, by trying every spacing and plunge.
import ./balance { Balance, Block }
import ./bolts
import ./compass { Aim, Angle }
import ./grid { Grid, Metres, Share, hair }
import ./holding { Span }
import ./outline { Outline }
import ./site { Bench, Rig, Site }

// A wedge or a slab. `balance` is without bolts, and `cases` has each amount of water to be held.
pub type Rock {
  pub readonly block: Block,
  pub readonly balance: Balance,
  outline: Outline,
  cases: List<Block>,
}

pub fn Rock.new(block: Block, take outline: Outline) -> Rock {
  Rock { block, balance: block.solve(block.load()), outline, cases: bolts.water_cases(block) }
}

fn Rock.is_ok(self, site: Site) -> Bool { @balance.meets(site.target_safety_factor) }

// `half_metres` is each bolt's length.
pub data Pattern { grid: Grid, aim: Aim, half_metres: Int }

pub fn Pattern.length(self) -> Metres { Metres.units(5 * @half_metres) }

pub fn Pattern.drilling_per_100_m(self) -> Metres { @length() * @grid.bolts_per_100_m() }

// The least drilling is best, then the wider spacing, and then the lower plunge.
fn Pattern.rank(self) -> (Int, Int, Int) {
  (@drilling_per_100_m().units, -@grid.spacing.units, @aim.line.plunge)
}

pub type Plan = drill(Pattern) | none_needed | none_will_do

pub fn choose(rocks: [Rock], site: Site, bench: Bench) -> Plan {
  if rocks.all(rock => rock.is_ok(site)) { return :none_needed }
  (grids, aims) = (allowed_grids(bench), allowed_aims(site.rig, bench))
  kept = rocks.filter(rock => rock.is_ok(site) or is_held_alone(rock, grids, aims, site))
  if kept.all(rock => rock.is_ok(site)) { return :none_will_do }
  :drill(cheapest(kept, grids, aims, site) else return :none_will_do)
}

fn allowed_grids(bench: Bench) -> List<Grid> {
  List.filled_by(31, step => Grid(bench, Metres.units(10 + step)))
}

fn allowed_aims(rig: Rig, bench: Bench) -> List<Aim> {
  trend = Angle((compass.whole_bearing(bench.dip_direction) + 180) % 360)
  face = compass.normal(bench.slope, bench.dip_direction)
  List.filled_by(91, plunge => Aim(trend, Angle(plunge))).filter(aim => {
    rig.min_plunge <= aim.line.plunge <= rig.max_plunge and bolts.can_enter(face, aim.direction)
  })
}

fn is_held_alone(rock: Rock, grids: [Grid], aims: [Aim], site: Site) -> Bool {
  grids.any(grid => {
    share = grid.share(rock.outline.width)
    aims.any(aim => {
      half_metres_needed(rock, grid, aim, site) is not none and stays(rock, share, aim, site)
    })
  })
}

fn cheapest(rocks: [Rock], grids: [Grid], aims: [Aim], site: Site) -> Pattern? {
  grids.filter_map(grid => cheapest_on(grid, rocks, aims, site)).min_by(pattern => pattern.rank())
}

fn cheapest_on(grid: Grid, rocks: [Rock], aims: [Aim], site: Site) -> Pattern? {
  // Counting a block's bolts takes a pass over the rows, so it's done once for all the plunges.
  shares = rocks.map(rock => grid.share(rock.outline.width))
  aims.filter_map(aim => shortest(grid, aim, rocks, shares, site)).min_by(pattern => pattern.rank())
}

// Returns none if no length that the rig can drill would hold every block.
fn shortest(grid: Grid, aim: Aim, rocks: [Rock], shares: [Share], site: Site) -> Pattern? {
  var half_metres = 0
  for at, rock in rocks {
    half_metres = max(half_metres, try half_metres_needed(rock, grid, aim, site))
    if not stays(rock, shares[at], aim, site) { return none }
  }

  Pattern { grid, aim, half_metres }
}

// Returns none if the rig can't drill so far.
fn half_metres_needed(rock: Rock, grid: Grid, aim: Aim, site: Site) -> Int? {
  if rock.is_ok(site) { return 0 }
  needed = (2.0 * (rock.outline.reach(grid, aim.direction) + site.rig.anchor_m - hair)).ceil()

  // On a face that's too short for one row, the top row would be below the toe.
  if needed <= 0.0 { return 0 }
  if needed <= 2.0 * site.rig.max_length_m { needed.to_int() } else { none }
}

// A block that's already ok can't count on its bolts, since they may not reach a joint.
fn stays(rock: Rock, share: Share, aim: Aim, site: Site) -> Bool {
  var pulls = pulls_of(share, site)
  if rock.is_ok(site) { pulls.low = 0.0 }
  rock.cases.all(case => {
    holding.holds_throughout(case, aim.direction, pulls, site.target_safety_factor)
  })
}

fn pulls_of(share: Share, site: Site) -> Span {
  (fewest, most) = share.fewest_and_most()
  Span { low: fewest * F64(site.bolt_capacity_kn), high: most * F64(site.bolt_capacity_kn) }
}

// A held block's balance is with its fewest bolts, at the site's own water.
pub type Verdict = held(Share, Balance) | ok_without_bolts | not_held

// The block has to be one of those that the plan was chosen for.
pub fn Plan.verdict(self, rock: Rock, site: Site) -> Verdict {
  if rock.is_ok(site) { return :ok_without_bolts }
  :drill(Pattern { grid, aim, half_metres }) = self else return :not_held
  share = grid.share(rock.outline.width)
  needed = half_metres_needed(rock, grid, aim, site) else return :not_held
  if needed > half_metres or not stays(rock, share, aim, site) { return :not_held }
  pull = aim.direction.scale(pulls_of(share, site).low)
  :held(share, rock.block.solve(rock.block.load() + pull))
}
