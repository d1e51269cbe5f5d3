// Plain versions that run on one thread, and are quick enough for large networks. They're written
// from the spec, and call nothing of the package's.

import forest { Branch, Link, Merge }
import graph { UnionFind }

// Kruskal's algorithm. The sort is stable, so equal weights stay in the order of their positions.
pub fn chosen_links(links: [Link]) -> List<u32> {
  var order = List.filled_by(links.size, at => (links[at], u32(at)))
  order.sort_by(((link, _)) => link.weight)
  var sets = UnionFind.new(), chosen = List<u32>()
  for (link, at) in order {
    if sets.union(link.from, link.to) { chosen.push(at) }
  }

  chosen
}

pub data History { merges: List<Merge> = [], branches: List<(Branch, Branch)> = [] }

data Cluster { lowest: u32, size: u32, branch: Branch }

// Joins the chosen links in order, and notes what each one joined.
pub fn history(node_count: Size, links: [Link], chosen: [u32]) -> History {
  var sets = UnionFind.new(), made = History {}
  var clusters = List.filled_by(node_count, node => Cluster {
    lowest: u32(node),
    size: 1,
    branch: :node(u32(node)),
  })

  for at, position in chosen {
    link = links[position]
    (one, other) = (clusters[sets.find(link.from)], clusters[sets.find(link.to)])
    (kept, absorbed) = if one.lowest < other.lowest { (one, other) } else { (other, one) }
    size = kept.size + absorbed.size
    made.branches.push((kept.branch, absorbed.branch))
    made.merges.push(Merge {
      weight: link.weight,
      link: position,
      kept: kept.lowest,
      absorbed: absorbed.lowest,
      size,
    })

    _ = sets.union(link.from, link.to)
    clusters[sets.find(link.from)] = Cluster { lowest: kept.lowest, size, branch: :merge(u32(at)) }
  }

  made
}

pub data Cut { labels: List<u32> = [], members: List<List<u32>> = [] }

// The parts that some links make, numbered in order of their lowest nodes.
pub fn cut(node_count: Size, links: [Link]) -> Cut {
  var sets = UnionFind.new()
  for link in links { _ = sets.union(link.from, link.to) }

  var parts = Cut {}, numbers = List.filled(node_count, -1)
  for node in 0..node_count {
    edit number = numbers[sets.find(node)]
    if number < 0 {
      number = parts.members.size
      parts.members.push([])
    }

    parts.labels.push(u32(number))
    parts.members[number].push(u32(node))
  }

  parts
}
