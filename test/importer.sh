#!/bin/sh
# Adds the package to a new program, which then has to pass `stet prove` without redoing the
# package's proofs. It would have to redo them if a `pub` function had a `proved require`, so such
# functions are `internal`.
set -e

package=$(pwd)
work=$(mktemp -d)
trap 'rm -rf "$work"' EXIT
cd "$work"
mkdir src
cp "$package/package.stet" .
cat > src/main.stet <<'END'
import local/forest { BadTrim, Forest, Link }

fn main() {
  found = forest.connect(3, [Link { from: 0, to: 2, weight: 4.0 }])
  Console.print("{found.cut(4.0).members()}")
  Forest { node_count, merges } = found
  Console.print("{node_count} {merges.size}")
  lasting = found.lasting_clusters(2, 1.0)
  Console.print("{lasting.clusters.map(one => one.members)} {lasting.noise}")
  Console.print("{found.trimmed_clusters(2, 1.0, 50).noise}")
  _ = found.trimmed_clusters(2, 1.0, 51) catch BadTrim(_) { Console.print("trim") }

  // Callers have written this match, so it has to stay complete.
  _ = found.lasting_clusters(1, 1.0) catch problem {
    match problem {
      :least_size_too_small => Console.print("size")
      :bad_resolution => Console.print("resolution")
      :negative_weight(link) => Console.print("link {link}")
    }
  }
}
END

stet add "$package" local/forest
stet prove --time-limit 120
test "$(stet run src/main.stet)" = "[[0, 2], [1]]
3 1
[[0, 2]] [1]
[1]
trim
size"
