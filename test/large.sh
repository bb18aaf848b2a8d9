#!/bin/sh
# Runs a site with far more joint sets than any quarry has through the built program, $PROGRAM.
set -eu

awk 'BEGIN {
  printf "{\"rock_weight_kn_m3\": 26, \"bolt_capacity_kn\": 250, \"joint_sets\": ["
  for (i = 0; i < 60; i++) {
    printf "%s{\"name\": \"J%d\", \"dip\": %d, \"dip_direction\": %d,", i ? "," : "", i, i * 37 % 91, i * 101 % 360
    printf "\"friction_angle\": %d, \"water_pressure_kpa\": %d}", 20 + i % 25, i % 3 * 10
  }
  printf "], \"benches\": ["
  for (i = 0; i < 3; i++) {
    printf "%s{\"name\": \"B%d\", \"height_m\": 15, \"slope\": 75, \"dip_direction\": %d}", i ? "," : "", i, i * 120
  }
  print "]}"
}' > site.json

# Each of the 1,770 pairs is classified once on each of the three benches.
"$PROGRAM" wedges site.json > wedges
grep -E '^  J[0-9]+ \+ J[0-9]+ +(slides|lifted|no wedge|open-ended)' wedges |
  awk '{ print $1, $3 }' | sort | uniq -c > counts
test "$(wc -l < counts)" -eq 1770
test "$(awk '$1 != 3' counts | wc -l)" -eq 0

"$PROGRAM" faces site.json > faces
test "$(grep -c 'Best direction:' faces)" -eq 3

# Each wedge and slab that's freed has one verdict.
"$PROGRAM" pattern site.json > pattern
test "$(grep -c 'Pattern:' pattern)" -eq 3
test "$(grep -cE '  (held|ok without bolts|NOT HELD)' pattern)" -eq "$(grep -cE '  (slides|lifted)' wedges)"

"$PROGRAM" pattern site.json --round > rounded
test "$(wc -l < rounded)" -eq "$(wc -l < pattern)"
