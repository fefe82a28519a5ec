#!/bin/sh
# Checks that a few weighted doubles add little to the time that an optimized operator takes.
set -eu
work=$(mktemp -d)
trap 'rm -rf "$work"' EXIT

stet build checks/few_doubles.stet -o "$work/few_doubles"
STET_CORES=1 "$work/few_doubles" quick
