#!/bin/sh
# Checks that a user can prove claims of their own about a tree. Stet proves the package's claims
# again for each user's types, so a step that only goes through for some types would stop their
# release. It takes a minute or two.
set -eu
package=$(cd "$(dirname "$0")/.." && pwd)
projects=$(mktemp -d)
trap 'rm -rf "$projects"' EXIT
status=0

# Takes the types of the key, the score and the payload, and then a value of each.
prove_for() {
  cd "$(mktemp -d "$projects/XXXXXX")"
  cp "$package/slow/caller/package.stet" "$package/slow/caller/main.stet" .
  cat > types.stet <<END
import local/prioritytree { Entry }

pub type Key = $1
pub type Score = $2
pub type Payload = $3

pub fn sample() -> Entry<Key, Score, Payload> { Entry { key: $4, score: $5, payload: $6 } }
END
  stet add "$package" local/prioritytree > log 2>&1 || { cat log; exit 1; }
  if stet prove main.stet > log 2>&1; then
    echo "proved for <$1, $2, $3>"
  else
    cat log
    echo "FAILED for <$1, $2, $3>"
    status=1
  fi
}

prove_for Int Int '()' 1 2 '()'
prove_for Text '()' '()' '"a"' '()' '()'
prove_for F64 F64 Text 1.5 2.5 '"a"'
prove_for '(Int, Text)' '(u8, Bool)' 'List<Int>?' '(1, "a")' '(2, true)' none
exit $status
