#!/bin/sh
# Builds the check first, since it's far too slow unless it's optimized.
set -eu

work=$(mktemp -d)
trap 'rm -r "$work"' EXIT

stet build checks/full_table.stet -o "$work/full_table"
"$work/full_table"
