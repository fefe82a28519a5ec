#!/bin/sh
# Checks the densities and the spin as they ship: optimized, and on real threads. Any arguments are
# passed to `stet build`, as in `test/large_densities.sh --no-avx512`.
set -eu
work=$(mktemp -d)
trap 'rm -rf "$work"' EXIT

stet build checks/large.stet -o "$work/large" "$@"
"$work/large" densities
checks/same_bits.sh "$work/large" density-bits 3 7
