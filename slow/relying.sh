#!/bin/sh
# Adds the package to a new program whose own claims rely on those of every public call, and proves
# it from an empty cache. An importer redoes those proofs without proofs/found, and assumes less
# than the package does, so they can fail there while `stet prove` passes here.
set -e

package=$(pwd)
work=$(mktemp -d)
trap 'rm -rf "$work"' EXIT
cd "$work"
mkdir src
cp "$package/package.stet" .
cat > src/main.stet <<'END'
import local/forest { Clusters, Forest, LastingClusters, Link }

fn connected(node_count: Size, links: [Link]) -> Forest {
  claim succeeds
    == (node_count < 1 << 32 and links.size < 1 << 32 and every link in links {
      link.from < node_count and link.to < node_count and not link.weight.is_nan()
    })

  claim if succeeds {
    result.node_count == node_count and every merge in result.merges {
      merge.link < links.size and identical(merge.weight, links[merge.link].weight)
    }
  }

  forest.connect(node_count, links)
}

fn chosen(found: Forest) -> List<u32> {
  claim result == found.merges.map(merge => merge.link)

  found.links()
}

fn tree_count(found: Forest) -> Size {
  claim result <= found.node_count

  found.tree_count()
}

fn branch_count(found: Forest) -> Size {
  claim result == found.merges.size

  found.branches().size
}

fn cut(found: Forest, threshold: F64) -> Clusters {
  claim fails == threshold.is_nan()
  claim if succeeds { result.labels.size == found.node_count }

  found.cut(threshold)
}

fn cut_into(found: Forest, count: Int) -> Clusters? {
  claim if result is some(made) { made.count == count }

  found.cut_into(count)
}

fn members(clusters: Clusters) -> List<List<u32>> {
  claim result.size == clusters.count

  clusters.members()
}

fn lasting(found: Forest, least_size: Int, resolution: F64) -> LastingClusters {
  claim if least_size < 2 { fails }
  claim if succeeds {
    result.labels.size == found.node_count
      and every one in result.clusters { one.members.size >= least_size }
  }

  found.lasting_clusters(least_size, resolution)
}

fn trimmed(found: Forest, least_size: Int, trim: Int) -> LastingClusters {
  claim if trim > 50 { fails }
  claim if succeeds { every one in result.clusters { one.members.size >= least_size } }

  found.trimmed_clusters(least_size, 1.0, trim)
}

fn main() {
  found = connected(3, [Link { from: 0, to: 2, weight: 4.0 }])
  Console.print("{chosen(found)} {tree_count(found)} {branch_count(found)}")
  Console.print("{members(cut(found, 4.0))} {cut_into(found, 2)?.count else 0}")
  Console.print("{lasting(found, 2, 1.0).noise} {trimmed(found, 2, 50).noise}")
}
END

stet add "$package" local/forest
stet prove --fresh
