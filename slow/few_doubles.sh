#!/bin/sh
# Checks that a few weighted doubles add little to an operator's time with 14 electrons in 28
# orbitals. It takes about four minutes.
set -eu
work=$(mktemp -d)
trap 'rm -rf "$work"' EXIT

stet build checks/few_doubles.stet -o "$work/few_doubles"
STET_CORES=1 "$work/few_doubles" large
