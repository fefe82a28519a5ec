#!/bin/sh
# Checks that no shape of space makes an optimized operator far slower than it has to be.
set -eu
work=$(mktemp -d)
trap 'rm -rf "$work"' EXIT

stet build checks/time.stet -o "$work/time"
STET_CORES=1 "$work/time" operator
