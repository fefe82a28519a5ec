#!/bin/sh
# Checks that no shape of space makes the densities or the spin far slower than they have to be. It
# takes about two minutes.
set -eu
work=$(mktemp -d)
trap 'rm -rf "$work"' EXIT

stet build checks/time.stet -o "$work/time"
STET_CORES=1 "$work/time" densities
