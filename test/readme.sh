#!/bin/sh
# README.md's example of rays runs as shown, in a project of its own, and prints what it says.
set -eu

package=$(pwd)
work=$(mktemp -d)
trap 'rm -r "$work"' EXIT

cd "$work"
stet new shop tool empty
cd shop
stet add "$package" pearls/luster
sed -n '/^## Draw rays/,/^```$/p' "$package/README.md" | sed '1,/^```stet/d; $d' > src/main.stet
sed -n 's|^ *Console.print.*  // ||p' src/main.stet > expected
test -s expected
stet run src/main.stet > printed
diff -u expected printed
