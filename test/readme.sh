#!/bin/sh
# Runs each of README.md's examples as a user would, and compares the table with the one shown.
set -eu
package=$PWD
work=$(mktemp -d)
trap 'rm -rf "$work"' EXIT

# Prints the README's nth block of code in this language.
block() {
  awk -v start="\`\`\`$1" -v n="$2" \
    '$0 == "```" { inside = 0 } inside { print } $0 == start { inside = ++seen == n }' \
    "$package/README.md"
}

cd "$work"
cp "$package/package.stet" .
mkdir src
block stet 1 > src/main.stet
stet add "$package" lab/beamlink
stet run src/main.stet | grep 'frames delivered'

block stet 2 > src/main.stet
stet run src/main.stet > table.csv
block csv 1 | diff - table.csv

block stet 3 > src/main.stet
stet run src/main.stet | grep 'one slot in 50: 199 routine probes'
