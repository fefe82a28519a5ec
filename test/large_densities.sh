#!/bin/sh
# Checks the densities and the spin as they ship: optimized, and on real threads. Any arguments are
# passed to `stet build`, as in `test/large_densities.sh --no-avx512`.
set -eu
work=$(mktemp -d)
trap 'rm -rf "$work"' EXIT

stet build checks/large.stet -o "$work/large" "$@"
"$work/large" densities

# The first line shows that the run really had that many cores, and the rest must be the same.
for cores in 1 3 7; do
  STET_CORES=$cores "$work/large" density-bits > "$work/printed"
  test "$(head -n 1 "$work/printed")" = "$cores cores"
  tail -n +2 "$work/printed" > "$work/bits-$cores"
  test -s "$work/bits-$cores"
  diff "$work/bits-1" "$work/bits-$cores"
done
