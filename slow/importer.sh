#!/bin/sh
# Adds the package to a new program, and then proves and runs README.md's first example. A program
# proves the package's `proved require` lines for itself, and can fail where the package passes.
# It takes over a minute when no proofs are cached. Run it from the top: sh slow/importer.sh
set -eu
package=$(pwd)
program=$(mktemp -d)
trap 'rm -rf "$program"' EXIT
cd "$program"

stet new . tool empty
stet add "$package" local/skinning > added.txt
if grep 'unproved guard' added.txt; then exit 1; fi
grep '6 calls of `panic`' added.txt  # README.md lists them.

rm -f src/main.tests
sed -n '/^import local/,/^}/p; /^}/q' "$package/README.md" > src/main.stet
stet prove --thorough
stet run src/main.stet > printed.txt
printf '18 vertices, 28 triangles\nloop 0 of level 0 seems to branch into 2\n' | diff - printed.txt
