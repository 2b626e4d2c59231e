#!/bin/sh
# Checks that README.md shows each receipt in examples/, and just what $PROGRAM says about it.
set -eu

project=$(dirname "$0")/..
readme=$(cat "$project/README.md")

for path in "$project"/examples/*.txt; do
  example=$(
    printf '    tmp/main examples/%s\n\nThe receipt is:\n\n' "$(basename "$path")"
    sed 's/^/    /' "$path"
    printf "\nAnd this is what's said:\n\n"
    "$PROGRAM" "$path" | sed 's/^/    /'
  )
  case $readme in
    *"$example"*) ;;
    *) printf 'expected README.md to have this example:\n%s\n' "$example"; exit 1 ;;
  esac
done
