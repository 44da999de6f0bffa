#!/bin/sh
# Runs each program in README.md as a user would, and compares its output with the block below it.

set -eu
package=$PWD
work=$(mktemp -d)
trap 'rm -rf "$work"' EXIT
cd "$work"

awk '
  /^```stet$/ { count++; file = count ".program"; next }
  /^```$/ { file = file ? "" : count ".expected"; next }
  file { print > file }
' "$package/README.md"

stet new user tool empty
cd user
stet add "$package" local/lifecycle
for program in ../*.program; do
  cp "$program" src/main.stet
  stet run src/main.stet > ../printed
  diff "${program%.program}.expected" ../printed
done
