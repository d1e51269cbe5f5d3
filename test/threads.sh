#!/bin/sh
# Runs each shape of network through the built benchmark, since only a real build has threads. Every
# answer has to agree with a plain version's, and be the same on any number of threads.
set -e

work=$(mktemp -d)
trap 'rm -rf "$work"' EXIT
stet build bench/main.stet -o "$work/bench"

compare() {
  echo "$*"
  STET_CORES=4 "$work/bench" "$@" check > "$work/expected"
  for threads in 1 2 3 8; do
    STET_CORES=$threads "$work/bench" "$@" > "$work/actual"
    diff "$work/expected" "$work/actual"
  done
}

# At this size, the meshes and the chain are divided into tiles.
tiled="1100000 2300000"

for shape in scattered tied mesh chain star dense_core; do
  for size in "600000 500000" "200000 2000000" "$tiled"; do
    compare $shape $size
  done
done

compare tied_mesh $tiled
compare close_mesh $tiled
compare clumps 3000 3000000
