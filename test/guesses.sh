#!/bin/sh
# Builds the check first, since it's far too slow unless it's optimized.
set -eu

work=$(mktemp -d)
trap 'rm -r "$work"' EXIT

stet build checks/guesses.stet -o "$work/guesses"
"$work/guesses"
