#!/bin/sh
# Adds the package to a new program whose own claims rely on the package's, and proves it from an
# empty cache. An importer redoes those proofs without proofs/found, and assumes less than the
# package does, so `stet prove` here says nothing about whether they'll pass there.
set -e

package=$(pwd)
work=$(mktemp -d)
trap 'rm -rf "$work"' EXIT
cd "$work"
mkdir src
cp "$package/package.stet" .
cat > src/main.stet <<'END'
import local/forest { Link }

fn label_count(links: [Link]) -> Size {
  claim if succeeds { result == 4 }

  forest.connect(4, links).cut(1.0).labels.size
}

fn main() { Console.print("{label_count([])}") }
END

stet add "$package" local/forest
stet prove --fresh
