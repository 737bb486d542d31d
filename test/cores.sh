#!/bin/sh
# The same rows give the same bytes, on any number of cores.
set -eu

work=$(mktemp -d)
trap 'rm -r "$work"' EXIT

stet build checks/cores.stet -o "$work/cores"
for count in 1 2 3 4 16; do
  STET_CORES=$count "$work/cores" > "$work/printed"
  if [ "$(head -n 1 "$work/printed")" != "$count" ]; then
    echo "the check didn't run on $count cores"
    exit 1
  fi

  tail -n +2 "$work/printed" > "$work/on_$count"
  diff -u "$work/on_1" "$work/on_$count"
done
