#!/bin/sh
# same_bits.sh PROGRAM MODE CORES...
#
# Checks that `PROGRAM MODE` prints the same on each of these numbers of cores as it does on one.
set -eu
program=$1 mode=$2
shift 2
work=$(mktemp -d)
trap 'rm -rf "$work"' EXIT

# The first line shows that the run really had that many cores, and the rest must be the same.
for cores in 1 "$@"; do
  STET_CORES=$cores "$program" "$mode" > "$work/printed"
  test "$(head -n 1 "$work/printed")" = "$cores cores"
  tail -n +2 "$work/printed" > "$work/bits-$cores"
  test -s "$work/bits-$cores"
  diff "$work/bits-1" "$work/bits-$cores"
done
