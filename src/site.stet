// What the engineer enters. Angles are in degrees, lengths in metres and forces in kilonewtons.
import json { Json }
import unicode

// The upper limits are far beyond any quarry. They catch a number that's in the wrong unit.
pub type Dip = F64 where 0.0 <= it <= 90.0, "must be 0 to 90 degrees"
pub type Slope = F64 where 1.0 <= it <= 90.0, "must be 1 to 90 degrees"
pub type Bearing = F64 where 0.0 <= it <= 360.0, "must be 0 to 360 degrees"
pub type Friction = F64 where 0.0 <= it <= 89.0, "must be 0 to 89 degrees"
pub type Pressure = F64 where 0.0 <= it <= 10_000.0, "must be 0 to 10000 kPa"
pub type Height = F64 where 0.1 <= it <= 1000.0, "must be 0.1 to 1000 m"
pub type UnitWeight = F64 where 5.0 <= it <= 100.0, "must be 5 to 100 kN/m3"
pub type Capacity = Int where 1 <= it <= 50_000, "must be 1 to 50000 kN"
pub type Target = F64 where 1.0 <= it <= 10.0, "must be 1 to 10"
pub type Separation = F64 where 1.0 <= it <= 30.0, "must be 1 to 30 degrees"
pub type Plunge = Int where 0 <= it <= 90, "must be 0 to 90 degrees"
pub type MaxLength = F64 where 1.0 <= it <= 100.0, "must be 1 to 100 m"
pub type Anchor = F64 where 0.5 <= it <= 20.0, "must be 0.5 to 20 m"

pub type Name = Text where is_name(it), "can't be blank or have control characters"

fn is_name(text: Str) -> Bool {
  not text.is_blank() and not text.char_list().any(char => char.is_unsafe_to_print())
}

pub data JointSet {
  name: Name,
  dip: Dip,
  dip_direction: Bearing,
  friction_angle: Friction,
  water_pressure_kpa: Pressure,
}

// A bench has a level top. Its face looks out toward `dip_direction`.
pub data Bench { name: Name, height_m: Height, slope: Slope, dip_direction: Bearing }

// What the drill can do. `anchor_m` is the length that a bolt needs beyond a joint.
pub data Rig {
  min_plunge: Plunge = 10,
  max_plunge: Plunge = 45,
  max_length_m: MaxLength = 15.0,
  anchor_m: Anchor = 2.0,
}

pub data Site {
  rock_weight_kn_m3: UnitWeight,
  bolt_capacity_kn: Capacity,
  target_safety_factor: Target = 1.5,
  parallel_below: Separation = 5.0,
  rig: Rig = Rig {},
  joint_sets: List<JointSet>,
  benches: List<Bench>,
}

pub Site is Json

pub data Invalid { message: Text }

// Unknown fields are refused, since a misspelled setting would silently get its default.
pub fn parse(source: [u8]) -> Site {
  claim if succeeds { result.joint_sets.size >= 2 and result.benches.size >= 1 }
  claim if succeeds { result.rig.min_plunge <= result.rig.max_plunge }

  // Each row of a report can only be about one joint set or bench.
  claim if succeeds { are_different(result.joint_sets.map(joint => joint.name)) }
  claim if succeeds { are_different(result.benches.map(bench => bench.name)) }

  site = json.decode_strict<Site>(source, accepts_non_finite: false) catch e {
    fail Invalid { message: "{e}" }
  }

  if site.joint_sets.size < 2 {
    fail Invalid { message: "a wedge needs at least two joint sets" }
  }

  if site.benches.is_empty() { fail Invalid { message: "there are no benches" } }
  refuse_repeats("joint sets", site.joint_sets.map(joint => joint.name))
  refuse_repeats("benches", site.benches.map(bench => bench.name))
  refuse_crossed_limits(site.rig)
  site
}

fn refuse_crossed_limits(rig: Rig) {
  if rig.min_plunge > rig.max_plunge {
    fail Invalid {
      message: "the rig's min_plunge of {rig.min_plunge} exceeds its max_plunge of {rig.max_plunge}",
    }
  }
}

// Spaces at a name's ends don't show in a report, and nor does the way that an accent was typed.
fn as_seen(name: Str) -> Text { unicode.nfc(unicode.trim(name)) }

spec fn are_different(names: [Name]) -> Bool {
  every later in 0..names.size {
    every earlier in 0..later { as_seen(names[earlier]) != as_seen(names[later]) }
  }
}

fn refuse_repeats(kind: Str, names: [Name]) {
  claim succeeds == are_different(names)

  var seen = Set<Text>()
  for at, name in names {
    invariant every text: Text {
      seen.has(text) == any earlier in 0..at { as_seen(names[earlier]) == text }
    }

    if seen.has(as_seen(name)) { fail Invalid { message: "two {kind} are named \"{name}\"" } }
    seen.add(as_seen(name))
  }
}
