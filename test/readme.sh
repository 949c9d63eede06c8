#!/bin/sh
# Runs each example in README.md, and compares what it prints with the block that follows it. Here
# they import the package by its own name, and slow/importer.sh runs them in a user's project.
set -eu
mkdir -p tmp
examples=$(mktemp -d tmp/readme_XXXXXX)
trap 'rm -rf "$examples"' EXIT

awk -v folder="$examples" -f test/examples.awk README.md
for example in "$examples"/*.stet; do
  sed 's|^import local/skinning|import skinning|' "$example" > "$examples/main.stet"
  stet run "$examples/main.stet" > "$examples/printed.txt"
  diff "${example%.stet}.txt" "$examples/printed.txt"
done
