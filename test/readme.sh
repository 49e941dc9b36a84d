#!/bin/sh
# Checks that README.md's first example shows its file, and what the built program prints for it.
set -eu
. "$(dirname "$0")/helpers.sh"
project=$(dirname "$0")/..

expect_in_readme() {
  case "$(cat "$project/README.md")" in
    *"$(sed 's/^./    &/' "$1")"*) ;;
    *) echo "README.md doesn't show this: $(cat "$1")"; exit 1 ;;
  esac
}

expect_in_readme "$project/examples/serum.json"
expect_exit 1 "$PROGRAM" "$project/examples/serum.json"
expect_in_readme out
