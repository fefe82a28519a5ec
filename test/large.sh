#!/bin/sh
# Checks `apply` as it ships: optimized, on real vectors and real threads. Any arguments are passed
# to `stet build`, as in `test/large.sh --no-avx512`.
set -eu
work=$(mktemp -d)
trap 'rm -rf "$work"' EXIT

stet build checks/large.stet -o "$work/large" "$@"
"$work/large" check
checks/same_bits.sh "$work/large" bits 2 3 7
