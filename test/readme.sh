#!/bin/sh
# Runs each program in README.md as a user would. It has to print what the comments on its
# `Console.print` lines say, where a comma stands for a new line.
set -eu
package=$(pwd)
project=$(mktemp -d)
trap 'rm -rf "$project"' EXIT
cd "$project"
cp "$package/bench/package.stet" .
stet add "$package" local/prioritytree

awk '/^```/ { file = /stet/ ? "example" ++count ".stet" : ""; next } file { print > file }' \
  "$package/README.md"
for example in example*.stet; do
  sed -n 's|.*Console\.print(.*  // ||p' "$example" | tr ',' '\n' | sed 's/^ //' > expected
  stet run "$example" > printed
  diff expected printed
done
