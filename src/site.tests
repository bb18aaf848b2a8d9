const valid = """
  \{"rock_weight_kn_m3": 26, "bolt_capacity_kn": 250,
   "joint_sets": [
     \{"name": "A", "dip": 40, "dip_direction": 165, "friction_angle": 35, "water_pressure_kpa": 0},
     \{"name": "B", "dip": 70.5, "dip_direction": 285, "friction_angle": 20, "water_pressure_kpa": 8}],
   "benches": [\{"name": "Top", "height_m": 15, "slope": 75, "dip_direction": 200}]}
  """

// Returns the message for the valid file after one edit.
fn refusal(before: Str, after: Str) -> Text {
  _ = parse(valid.replace(before, after)) catch e { return e.message }
  "accepted"
}

test "a site is read, with defaults for the target and for nearly parallel" {
  site = parse(valid)
  expect site.target_safety_factor == 1.5 and site.parallel_below == 5.0
  expect site.joint_sets[1].dip == 70.5 and site.joint_sets[1].water_pressure_kpa == 8.0
  expect site.benches == [Bench { name: "Top", height_m: 15.0, slope: 75.0, dip_direction: 200.0 }]
}

test "a number out of range is refused by its place in the file" {
  expect refusal("70.5", "90.5") == `"joint_sets[1].dip": must be 0 to 90 degrees`
  expect refusal("165", "-15") == `"joint_sets[0].dip_direction": must be 0 to 360 degrees`
  expect refusal("35", "90") == `"joint_sets[0].friction_angle": must be 0 to 89 degrees`
  expect refusal(": 8}", ": -8}") == `"joint_sets[1].water_pressure_kpa": must be 0 to 10000 kPa`
  expect refusal(": 15,", ": 0,") == `"benches[0].height_m": must be 0.1 to 1000 m`
  expect refusal("75", "0") == `"benches[0].slope": must be 1 to 90 degrees`
}

test "a number in the wrong unit is refused" {
  expect refusal("26", each("2.6", "2600")) == `"rock_weight_kn_m3": must be 5 to 100 kN/m3`
  expect refusal("250", "250000") == `"bolt_capacity_kn": must be 1 to 50000 kN`
}

test "a missing or misspelled field is refused" {
  expect refusal(`, "water_pressure_kpa": 8`, "").contains("water_pressure_kpa")
  expect refusal("250,", `250, "target": 2,`).contains("target")
}

test "names have to be printable and different" {
  expect refusal(`"B"`, `"A"`) == `two joint sets are named "A"`
  expect refusal(`"Top"`, each(`" "`, `"a\nb"`))
    == `"benches[0].name": can't be blank or have control characters`
}

test "a site needs two joint sets and a bench" {
  site = parse(valid)
  expect parse(json.encode(Site { ..site, joint_sets: [site.joint_sets[0]] })) fails Invalid {
    message: "a wedge needs at least two joint sets",
  }

  expect parse(json.encode(Site { ..site, benches: [] })) fails Invalid {
    message: "there are no benches",
  }

  expect parse(json.encode(Site { ..site, benches: site.benches + site.benches })) fails Invalid {
    message: `two benches are named "Top"`,
  }
}

fn with_rig(rig: Str) -> Text { valid.replace("250,", "250, \"rig\": {rig},") }

// Returns what's said of the valid file once the first field of that name has that value.
fn refusal_of(field: Str, value: Str) -> Text {
  full = with_rig(`{"min_plunge": 0, "max_plunge": 90, "max_length_m": 9, "anchor_m": 1}`)
    .replace("250,", `250, "target_safety_factor": 2, "parallel_below": 3,`)
  (before, some(rest)) = full.cut_text("\"{field}\": ") else panic("no such field")
  after = rest[rest.find_in(ascii_set(",}")) else panic("no end")..]
  _ = parse("{before}\"{field}\": {value}{after}") catch e { return e.message }
  "accepted"
}

// The ranges in the README.
const ranges = [
  ("rock_weight_kn_m3", 5.0, 100.0),
  ("bolt_capacity_kn", 1.0, 50000.0),
  ("target_safety_factor", 1.0, 10.0),
  ("parallel_below", 1.0, 30.0),
  ("dip", 0.0, 90.0),
  ("dip_direction", 0.0, 360.0),
  ("friction_angle", 0.0, 89.0),
  ("water_pressure_kpa", 0.0, 10000.0),
  ("height_m", 0.1, 1000.0),
  ("slope", 1.0, 90.0),
  ("min_plunge", 0.0, 90.0),
  ("max_plunge", 0.0, 90.0),
  ("max_length_m", 1.0, 100.0),
  ("anchor_m", 0.5, 20.0),
]

test "every number is accepted at each end of its range, and refused just past it" {
  for (field, low, high) in ranges {
    step = if field is "bolt_capacity_kn" | "min_plunge" | "max_plunge" { 1.0 } else { 0.001 }
    for value in [low, high] { expect refusal_of(field, "{value}") == "accepted" }
    for value in [low - step, high + step] {
      expect refusal_of(field, "{value}").contains("{field}\": must be {low} to {high}")
    }
  }
}

test "what isn't a number is refused, even where there's a default" {
  value = each("null", "true", `"20"`, `"NaN"`, "NaN", "1e999", "[5]", "5,5", "")
  for (field, _, _) in ranges { expect refusal_of(field, value) != "accepted" }
}

test "a field that's given twice is refused, and so is a second site" {
  expect refusal(`"dip": 40`, `"dip": 40, "dip": 50`).contains("dip")
  expect parse(valid + valid) fails Invalid { .. }
}

expect refusal("250", "250.5").contains("bolt_capacity_kn")

test "names that differ only in spaces at their ends, or in how an accent is typed, are the same" {
  expect refusal(`"B"`, each(`"A "`, `" A"`, `"A\u00a0"`)).starts_with("two joint sets are named")
  expect parse(valid.replace(`"A"`, `"Gr\u00e8s"`).replace(`"B"`, `"Gre\u0300s"`)) fails Invalid {
    ..,
  }

  expect refusal(`"B"`, `"a"`) == "accepted"
}

test "the rig, and each of its fields, can be left out" {
  usual = Rig { min_plunge: 10, max_plunge: 45, max_length_m: 15.0, anchor_m: 2.0 }
  expect parse(valid).rig == usual and parse(with_rig(`{}`)).rig == usual
  expect parse(with_rig(`{"anchor_m": 1.5}`)).rig == Rig { ..usual, anchor_m: 1.5 }
}

test "a rig's plunges can be equal, but both are named if they cross" {
  expect parse(with_rig(`{"min_plunge": 45}`)).rig.min_plunge == 45
  expect parse(with_rig(`{"min_plunge": 46}`)) fails Invalid {
    message: "the rig's min_plunge of 46 exceeds its max_plunge of 45",
  }

  expect parse(with_rig(`{"max_plunge": 9}`)) fails Invalid {
    message: "the rig's min_plunge of 10 exceeds its max_plunge of 9",
  }
}

test "a rig is refused if it isn't an object, or has a misspelled field or part of a degree" {
  rig = each("null", "[]", "5", `{"anchor": 2}`, `{"min_plunge": 10.5}`, `{"max_plunge": 44.5}`)
  expect parse(with_rig(rig)) fails Invalid { .. }
}
