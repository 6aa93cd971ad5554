#!/bin/sh
# Runs one of the programs here, as in `sh bench/run.sh load map`.
#
# It's built in a project of its own, which adds the package as a user would. Inside the package's
# project, `stet prove` would redo every proof for each type of tree that these programs use.
set -eu
package=$(cd "$(dirname "$0")/.." && pwd)
program=$1
shift

project=$(mktemp -d)
trap 'rm -rf "$project"' EXIT
cd "$project"
cp "$package/bench/package.stet" "$package/bench/helpers.stet" "$package/bench/$program.stet" .
stet add "$package" local/prioritytree
stet build "$program.stet" -o program
./program "$@"
