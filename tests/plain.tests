// Slow and obvious versions, written from the spec. They call nothing of the package's.

import ../core/network { Link }

// Kruskal's algorithm. It returns the chosen links' positions, cheapest first.
pub fn chosen_links(node_count: Size, links: [Link]) -> List<u32> {
  var names = List.filled_by(node_count, node => node), chosen = List<u32>()
  var order = List.filled_by(links.size, at => at)
  order.sort_with((a, b) => {
    links[a].weight < links[b].weight or (links[a].weight == links[b].weight and a < b)
  })

  for at in order {
    if join(edit names, links[at]) { chosen.push(u32(at)) }
  }

  chosen
}

// For each chosen link, its position, the lowest nodes of the two clusters that it joined, and the
// size of the new one.
pub fn history(node_count: Size, links: [Link]) -> List<(u32, u32, u32, u32)> {
  var names = List.filled_by(node_count, node => node), merges = List<(u32, u32, u32, u32)>()
  for at in chosen_links(node_count, links) {
    low = min(names[links[at].from], names[links[at].to])
    high = max(names[links[at].from], names[links[at].to])
    _ = join(edit names, links[at])
    merges.push((at, u32(low), u32(high), u32(names.count(name => name == low))))
  }

  merges
}

// For each node, the lowest node that the links join it to.
pub fn lowest_joined(node_count: Size, links: [Link]) -> List<Int> {
  var names = List.filled_by(node_count, node => node)
  for link in links { _ = join(edit names, link) }
  names
}

// A forest has one link for each node that isn't the lowest in its tree, and a cycle adds another.
pub fn has_cycle(node_count: Size, links: [Link]) -> Bool {
  links.size > node_count - Set.of(lowest_joined(node_count, links)).size
}

// Gives both ends' clusters the lower of their names, and returns whether they had been apart.
fn join(edit names: [Int], link: Link) -> Bool {
  low = min(names[link.from], names[link.to])
  high = max(names[link.from], names[link.to])
  if low == high { return false }
  for edit name in names {
    if name == high { name = low }
  }

  true
}
