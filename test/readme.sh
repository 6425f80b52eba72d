#!/bin/sh
# Runs each example in README.md as a user would, and compares its output with the text after it.
set -eu
package=$PWD
work=$(mktemp -d)
trap 'rm -rf "$work"' EXIT
cd "$work"

cp "$package/package.stet" .
stet add "$package" radio/alamouti
awk '
  /^```stet$/ { file = "example_" ++count ".stet"; next }
  /^```text$/ { file = "example_" count ".txt"; next }
  /^```$/ { file = "" }
  file != "" { print > file }
' "$package/README.md"

for example in example_*.stet; do
  stet run "$example" > printed
  diff "${example%.stet}.txt" printed
done
