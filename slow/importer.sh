#!/bin/sh
# Adds the package to a new program, and then proves and runs each example in README.md. A program
# proves the package's `proved require` lines for itself, and can fail where the package passes.
# It takes over a minute when no proofs are cached. Run it from the top: sh slow/importer.sh
set -eu
package=$(pwd)
work=$(mktemp -d)
trap 'rm -rf "$work"' EXIT
awk -v folder="$work" -f test/examples.awk README.md
mkdir "$work/program"
cd "$work/program"

stet new . tool empty
stet add "$package" local/skinning > added.txt
if grep 'unproved guard' added.txt; then exit 1; fi
grep '6 calls of `panic`' added.txt  # README.md lists them.

rm -f src/main.tests
for example in "$work"/*.stet; do
  cp "$example" src/main.stet
  stet prove --thorough
  stet run src/main.stet > printed.txt
  diff "${example%.stet}.txt" printed.txt
done
