#!/bin/sh
# Runs each shape of network through the built benchmark, since only a real build has threads. Every
# answer has to agree with a plain version's, and be the same on any number of threads.
set -e

work=$(mktemp -d)
trap 'rm -rf "$work"' EXIT
stet build bench/main.stet -o "$work/bench"

for shape in scattered tied mesh chain star dense_core; do
  # At the last size, the mesh and the chain are divided into tiles.
  for size in "600000 500000" "200000 2000000" "1100000 2300000"; do
    echo "$shape $size"
    STET_CORES=4 "$work/bench" $shape $size check > "$work/expected"
    for threads in 1 2 3 8; do
      STET_CORES=$threads "$work/bench" $shape $size > "$work/actual"
      diff "$work/expected" "$work/actual"
    done
  done
done
