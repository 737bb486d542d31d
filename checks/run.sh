#!/bin/sh
# Builds a check and runs it, as in `checks/run.sh rays`. A check is far too slow unless it's
# optimized. Each has a script in test/, so that they run side by side.
set -eu

work=$(mktemp -d)
trap 'rm -r "$work"' EXIT

stet build "checks/$1.stet" -o "$work/$1"
"$work/$1"
