#!/bin/sh
# Checks that optimized densities and spin take only a few times as long as applying an operator.
set -eu
work=$(mktemp -d)
trap 'rm -rf "$work"' EXIT

stet build checks/density_cost.stet -o "$work/cost"
STET_CORES=1 "$work/cost"
