#!/bin/sh
# Checks that an optimized operator gives a known answer on a space of 12 million arrangements.
set -eu
work=$(mktemp -d)
trap 'rm -rf "$work"' EXIT

stet build checks/hubbard_chain.stet -o "$work/hubbard_chain"
"$work/hubbard_chain"
