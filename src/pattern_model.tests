// A slow, plain version of the owner's rules for a pattern. It tries pulls on the balance, and
// shares nothing else with the program's search.
import ./compass { WholeLine }
import ./pattern_readback { Body, Layout, printed_layout, row_points }
import ./pattern_report
import ./readback { row_of }
import ./samples { blocks_on, narrow_site, numbered, random_site, round_site, with_random_rig }
import ./site { Site }
import ./sweep { reaches }

// A spacing and a direction, with the length that each block needs, or none if it isn't held.
data Trial { spacing: F64, line: WholeLine, lengths: List<F64?> }

fn is_ok(body: Body, quarry: Site) -> Bool { body.unbolted >= quarry.target_safety_factor - 1e-9 }

fn fewest_and_most(body: Body, spacing: F64, quarry: Site) -> (F64, F64) {
  rows = row_points(quarry.benches[0], spacing)
  if body.floor is not none { return (F64(rows.size) / spacing, F64(rows.size) / spacing) }
  fewest = rows.sum(row => {
    (from, to) = body.ends(row, quarry.benches[0])
    ((to - from + 1e-9) / spacing).floor()
  })

  (fewest, fewest + F64(rows.size))
}

fn length_for(body: Body, spacing: F64, line: WholeLine, quarry: Site) -> F64? {
  (face, direction) = (quarry.benches[0], line.direction())
  (fewest, most) = fewest_and_most(body, spacing, quarry)
  least = if is_ok(body, quarry) { 0.0 } else { fewest }
  for step in 0..=12 {
    pull = (least + (most - least) * F64(step) / 12.0) * F64(quarry.bolt_capacity_kn)
    if not reaches(
      body.block,
      direction.scale(pull),
      body.wettest,
      quarry.target_safety_factor - 1e-9,
    ) {
      return none
    }
  }

  if is_ok(body, quarry) { return 0.0 }

  // A bolt can start anywhere, so this tries one at every tenth of a nanometre along the top row.
  longest = body.drill(row_points(face, spacing)[0], face, 1e-10, 0.5, direction).longest
  var length = 0.5
  while length <= quarry.rig.max_length_m {
    if length + 1e-9 >= longest + quarry.rig.anchor_m { return length }
    length += 0.5
  }

  none
}

// The widest spacing comes first, and then the lowest plunge.
fn trials(all: [Body], quarry: Site) -> List<Trial> {
  face = quarry.benches[0]
  trend = ((face.dip_direction + 180.5).floor().to_int() else panic("no bearing")) % 360
  var found = List<Trial>()
  for tenths in reverse 10..41 {
    for plunge in quarry.rig.min_plunge..=quarry.rig.max_plunge {
      (spacing, line) = (F64(tenths) / 10.0, WholeLine { trend, plunge })
      sine = -line.direction().dot(compass.normal(face.slope, face.dip_direction))
      if min(sine, 1.0).asin().to_degrees() < 15.0 - 1e-10 { continue }
      found.push(Trial {
        spacing,
        line,
        lengths: all.map(body => length_for(body, spacing, line, quarry)),
      })
    }
  }

  found
}

// `kept` has the positions of the blocks that have to be held.
fn best_layout(tried: [Trial], kept: [Int], quarry: Site) -> Layout? {
  var best: Layout? = none, least = F64.infinity()
  for trial in tried {
    lengths = kept.filter_map(at => trial.lengths[at])
    length = lengths.max() else continue
    rows = row_points(quarry.benches[0], trial.spacing).size
    metres = F64(rows) * (100.0 / trial.spacing).ceil() * length
    if lengths.size == kept.size and 0.0 < metres < least {
      best = Layout { spacing: trial.spacing, line: trial.line, length }
      least = metres
    }
  }

  best
}

// `text` is the report without rounding, and `best` is its pattern.
fn expect_rounded(text: Str, best: Layout?, all: [Body], quarry: Site) {
  rounded = pattern_report.render(quarry, rounds_spacing: true)
  if best is not some(chosen) or (2.0 * chosen.spacing).floor() == 2.0 * chosen.spacing {
    expect rounded == text
    return
  }

  spacing = (2.0 * chosen.spacing).floor() / 2.0
  lengths = all.map(body => length_for(body, spacing, chosen.line, quarry))
  for at, body in all {
    if lengths[at] is none and length_for(body, chosen.spacing, chosen.line, quarry) is not none {
      remark = ", not rounded: {spacing.to_fixed(1)} m would lose {body.name}"
      expect rounded == text.replace("\n  Rows:", "{remark}\n  Rows:")
      return
    }
  }

  length = max(chosen.length, lengths.filter_map(each => each).max() else 0.0)
  expect printed_layout(rounded) == Layout { spacing, line: chosen.line, length }
  expect rounded.contains(", rounded down from {chosen.spacing.to_fixed(1)} m\n")
  for at, body in all {
    row = row_of(rounded, body.name)
    expect row[2].starts_with("NOT HELD") == (lengths[at] is none)
    if row[2].starts_with("held") and body.floor is none {
      expect row[0] == "{fewest_and_most(body, spacing, quarry).0}"
    }
  }
}

fn expect_as_modelled(take drawn: Site) {
  quarry = numbered(drawn)
  text = pattern_report.render(quarry)
  all = blocks_on(quarry).map(found => Body(found, quarry))
  needs_none = all.all(body => is_ok(body, quarry))
  expect text.contains("none is needed") == needs_none
  if needs_none { return expect_rounded(text, none, all, quarry) }

  tried = trials(all, quarry)
  kept = List
    .filled_by(all.size, at => at)
    .filter(at => is_ok(all[at], quarry) or tried.any(trial => trial.lengths[at] is not none))
  best = best_layout(tried, kept, quarry)
  expect printed_layout(text) == best
  for at, body in all {
    row = row_of(text, body.name)
    is_held = best is not none and kept.has(at) and not is_ok(body, quarry)
    expect row[2].starts_with("held") == is_held
    if is_held and body.floor is none and best is some(layout) {
      expect row[0] == "{fewest_and_most(body, layout.spacing, quarry).0}"
    }
  }

  expect_rounded(text, best, all, quarry)
}

// The seeds are fixed, since the model's steps could miss a narrow span of pulls that doesn't hold.
test "each face gets the pattern that a slow search finds, rounded or not" {
  set_time_limit(120s)
  seed = u32(each(0..200))
  for drawn in [random_site(seed, 6), round_site(seed)] {
    expect_as_modelled(with_random_rig(drawn, seed))
  }
}

test "each face of narrow wedges gets the pattern that a slow search finds, rounded or not" {
  set_time_limit(120s)
  seed = u32(each(0..60))
  expect_as_modelled(with_random_rig(narrow_site(seed, 3), seed))
}
