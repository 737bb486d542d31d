#!/bin/sh
# Builds the check first, since it takes over a minute unless it's optimized.
set -eu

work=$(mktemp -d)
trap 'rm -r "$work"' EXIT

stet build checks/odd_tables.stet -o "$work/odd_tables"
"$work/odd_tables"
