#!/bin/sh
# Checks that 40 joint sets on 30 benches get their patterns in under 5 seconds. Run it after
# `stet build`. It isn't in test/, since the scripts there can be given a build that isn't optimized.
set -eu

program="$(dirname "$0")/../tmp/main"

# Prints a site with that friction, water and height, and if they're given, that capacity and that turn
# between joint sets. Nearly every pair frees a wedge on every bench, and the rig allows every plunge.
print_site() {
  awk -v friction="$1" -v water="$2" -v height="$3" -v capacity="${4:-5000}" -v step="${5:-3}" 'BEGIN {
    printf "{\"rock_weight_kn_m3\": 26, \"bolt_capacity_kn\": %d, \"parallel_below\": 1,", capacity
    printf "\"rig\": {\"min_plunge\": 0, \"max_plunge\": 90, \"max_length_m\": 100}, \"joint_sets\": ["
    for (i = 0; i < 40; i++) {
      printf "%s{\"name\": \"J%d\", \"dip\": 55, \"dip_direction\": %d,", i ? "," : "", i, 180 + (i - 20) * step
      printf "\"friction_angle\": %d, \"water_pressure_kpa\": %d}", friction, water
    }
    printf "], \"benches\": ["
    for (i = 0; i < 30; i++) {
      printf "%s{\"name\": \"B%d\", \"height_m\": %d,", i ? "," : "", i, height
      printf "\"slope\": 75, \"dip_direction\": %d.5}", 165 + i
    }
    print "]}"
  }'
}

expect_patterns() {
  count=$(timeout 5 "$program" pattern - "$@" | grep -c 'Pattern:' || true)
  test "$count" -eq 30 || { echo "expected 30 patterns in 5 s, but got $count"; exit 1; }
}

print_site 35 0 15 | expect_patterns
print_site 35 30 15 | expect_patterns
print_site 30 0 1000 | expect_patterns
print_site 35 0 15 | expect_patterns --round
print_site 30 0 1000 | expect_patterns --round

# Most patterns hold these wedges, so each is tried at every share of its water up to 125%.
print_site 80 1000 80 50000 1 | expect_patterns

# With no friction, every pattern has to be tried on every block before it's left out.
print_site 0 0 15 | expect_patterns
