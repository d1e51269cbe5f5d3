#!/bin/sh
# Checks that the first of several bad links is the one that's reported, on any number of threads.
set -e

work=$(mktemp -d)
trap 'rm -rf "$work"' EXIT
stet build tests/refusals/main.stet -o "$work/refusals"

for threads in 1 2 3 4 8; do
  echo "$threads threads"
  STET_CORES=$threads "$work/refusals"
done
