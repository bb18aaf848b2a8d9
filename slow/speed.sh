#!/bin/sh
# Checks that a site of 3,000 blocks is bolted in under 5 seconds. Run it after `stet build`. It isn't
# in test/, since the scripts there can be given a build that isn't optimized.
set -eu

program="$(dirname "$0")/../tmp/main"

# Prints a site with those two joints, whose 3,000 benches each have one wedge. A joint is its dip,
# direction, friction and water.
print_site() {
  awk -v joints="$1 $2" 'BEGIN {
    split(joints, n)
    printf "{\"rock_weight_kn_m3\": 26, \"bolt_capacity_kn\": 250, \"joint_sets\": ["
    for (i = 0; i < 2; i++) {
      printf "%s{\"name\": \"J%d\", \"dip\": %d, \"dip_direction\": %d,", i ? "," : "", i, n[4 * i + 1], n[4 * i + 2]
      printf "\"friction_angle\": %d, \"water_pressure_kpa\": %d}", n[4 * i + 3], n[4 * i + 4]
    }
    printf "], \"benches\": ["
    for (i = 0; i < 3000; i++) {
      printf "%s{\"name\": \"B%d\", \"height_m\": %d,", i ? "," : "", i, 8 + i % 7
      printf "\"slope\": %d, \"dip_direction\": %d}", 70 + i % 20, 170 + i % 23
    }
    print "]}"
  }'
}

expect_rows() {
  rows=$(timeout 5 "$program" wedges - | grep -c "$1" || true)
  test "$rows" -eq 3000 || { echo "expected 3000 rows of '$1' in 5 s, but got $rows"; exit 1; }
}

print_site '60 140 30 0' '60 225 30 0' | expect_rows 'J0 + J1  face'
print_site '60 140 30 100' '60 225 30 100' | expect_rows 'bolted for 25% more water'

# Water lifts this wedge from its floor and jams it under its roof. So most directions hold it both dry
# and wet, and have to be tried in between.
print_site '20 100 89 0' '15 160 30 150' | expect_rows 'J0 + J1 .* bolted for 25% more water'

# This is slow too, since no direction's force ever rules out another.
print_site '60 140 0 0' '60 225 0 0' | expect_rows 'no bolts are advised'
