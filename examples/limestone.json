{
  "rock_weight_kn_m3": 26,
  "bolt_capacity_kn": 250,
  "joint_sets": [
    {"name": "J1", "dip": 48, "dip_direction": 140, "friction_angle": 32, "water_pressure_kpa": 5},
    {"name": "J2", "dip": 65, "dip_direction": 245, "friction_angle": 30, "water_pressure_kpa": 5},
    {"name": "J3", "dip": 68, "dip_direction": 248, "friction_angle": 34, "water_pressure_kpa": 0},
    {"name": "Bedding", "dip": 12, "dip_direction": 20, "friction_angle": 28, "water_pressure_kpa": 0}
  ],
  "benches": [
    {"name": "North wall", "height_m": 12, "slope": 70, "dip_direction": 180},
    {"name": "West wall", "height_m": 15, "slope": 75, "dip_direction": 125}
  ]
}
