#!/bin/sh
# README.md's examples run as shown, in another project, and print what they say.
set -eu

package=$(pwd)
work=$(mktemp -d)
trap 'rm -r "$work"' EXIT

cd "$work"
stet new shop tool empty
cd shop
stet add "$package" pearls/luster
for section in 'Encode, decode and look up' 'Fade the rim' 'Draw rays'; do
  sed -n "/^## $section/"',/^```$/p' "$package/README.md" | sed '1,/^```stet/d; $d' > src/main.stet
  sed -n 's|^ *Console.print.*  // ||p' src/main.stet > expected
  test -s expected
  stet run src/main.stet > printed
  diff -u expected printed
done
