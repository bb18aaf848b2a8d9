// Words the report of `pattern`: each bench's pattern, and its verdict on each block.
import parallel
import ./balance { Balance }
import ./grid { BoltCount }
import ./pattern { PatternBlock, Plan, Rounding, Verdict }
import ./site { Bench, Site }
import ./survey
import ./wording {
  bench_heading, block_name_with_unit, indented_table, line_text, safety_text, site_heading,
  tabulate,
}

pub fn render(site: Site, rounds_spacing: Bool = false) -> Text {
  sections = parallel.map(site.benches, bench => bench_section(site, bench, rounds_spacing))
  site_heading(site) + sections.join("")
}

fn bench_section(site: Site, bench: Bench, rounds_spacing: Bool) -> Text {
  blocks = survey.blocks(survey.pairs(site, bench), survey.slabs(site, bench))
    .map(listed => PatternBlock(listed, bench))
  chosen = pattern.choose(blocks, site, bench)
  rounding = if rounds_spacing {
    chosen.rounded(blocks, site, bench)
  } else {
    Rounding { plan: chosen, loss: none }
  }

  plan = rounding.plan
  rows = blocks.map(block => {
    [block_name_with_unit(site, block.source)]
      + verdict_cells(block, plan.verdict(block, site), site)
  })

  "\n{bench_heading(bench)}"
    + indented_table(plan_rows(plan, rounding_remark(chosen, rounding, blocks, site), site), [])
    + tabulate(["Block", "Fewest bolts", "Safety", "Verdict"], [:left, :right, :right], rows)
}

fn plan_rows(plan: Plan, remark: Str, site: Site) -> List<List<Text>> {
  match plan {
    :none_needed => [["Pattern:", "none is needed"]]
    :none_will_do => [["Pattern:", "none will do"]]
    :drill(drilled) => {
      (count, drilling) = (drilled.grid.bolts_per_100_m(), drilled.drilling_per_100_m())
      [
        [
          "Pattern:",
          "{drilled.grid.spacing} m square, along {line_text(drilled.aim.line)}{remark}",
        ],
        ["Rows:", "{drilled.grid.rows}"],
        ["Bolts:", "{drilled.length()} m long, at {site.bolt_capacity_kn} kN each"],
        ["Per 100 m:", "{count} bolts, and {drilling} m of drilling"],
      ]
    }
  }
}

fn rounding_remark(chosen: Plan, rounding: Rounding, blocks: [PatternBlock], site: Site) -> Text {
  if rounding.loss is some(loss) {
    lost = block_name_with_unit(site, blocks[loss.first].source)
    return ", not rounded: {loss.spacing} m would lose {lost}"
  }

  match (chosen, rounding.plan) {
    (:drill(before), :drill(after)) if before.grid.spacing != after.grid.spacing =>
      ", rounded down from {before.grid.spacing} m"
    else => ""
  }
}

fn verdict_cells(block: PatternBlock, given: Verdict, site: Site) -> List<Text> {
  remark = if block.allowance(site) is :to_be_drained { ", drain it" } else { "" }
  match given {
    :held(count, bolted) => [fewest_text(count), capped_safety_text(bolted), "held{remark}"]
    :ok_without_bolts => ["-", capped_safety_text(block.free.weakest.balance), "ok without bolts"]
    :not_held => ["-", capped_safety_text(block.free.weakest.balance), "NOT HELD{remark}"]
  }
}

type BoltsPerMetre = Decimal(2)

fn fewest_text(count: BoltCount) -> Text {
  match count {
    :whole(fewest, _) => "{fewest}"
    :per_metre(rows, spacing) => BoltsPerMetre(10 * rows).div(spacing.units, :down).text()
  }
}

// Bolts can cancel all that drives a block, so its safety factor has no upper limit.
fn capped_safety_text(balance: Balance) -> Text {
  if balance.safety_factor() > 10.0 + 1e-9 { ">10" } else { safety_text(balance) }
}
