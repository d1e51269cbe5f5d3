// Plans the shortest cable that joins some villages, and then groups them by how close they are.

import forest { Branch, Forest, Link }

data Village { name: Text, east: F64, north: F64 }

const villages: List<Village> = [
  Village { name: "Ash", east: 0.0, north: 0.0 },
  Village { name: "Birch", east: 3.0, north: 4.0 },
  Village { name: "Cedar", east: 3.0, north: 6.0 },
  Village { name: "Dale", east: 15.0, north: 11.0 },
  Village { name: "Elm", east: 18.0, north: 11.0 },
  Village { name: "Fern", east: 18.0, north: 31.0 },
]

// Any two villages could be linked. A link names them by their positions in the list.
fn possible_links() -> List<Link> {
  var links = List<Link>()
  for to, one in villages {
    for from, other in villages[..to] {
      weight = (one.east - other.east).hypot(one.north - other.north)
      links.push(Link { from: u32(from), to: u32(to), weight })
    }
  }

  links
}

fn main() {
  links = possible_links()
  found = forest.connect(villages.size, links)

  Console.print("Lay {found.total_weight()} km of cable:")
  for position in found.links() {
    link = links[position]
    Console.print("  {villages[link.from].name} to {villages[link.to].name}, {link.weight} km")
  }

  Console.print("\nWith no link longer than 5 km, the groups are:")
  for nodes in found.cut(5.0).members() {
    Console.print("  {nodes.map(node => villages[node].name).join(", ")}")
  }

  // The villages are all connected, so the last merge holds every one.
  Console.print("\nThe whole hierarchy:")
  draw(found, found.branches(), :merge(u32(found.merges.size - 1)), "  ", "  ")
}

// `lead` begins the branch's first line, and `indent` begins the others.
fn draw(found: Forest, branches: [(Branch, Branch)], branch: Branch, lead: Str, indent: Str) {
  match branch {
    :node(node) => Console.print("{lead}{villages[node].name}")
    :merge(at) => {
      Console.print("{lead}{found.merges[at].weight} km")

      // allow(may-not-terminate): a merge's sides come from earlier merges.
      draw(found, branches, branches[at].0, "{indent}├─ ", "{indent}│  ")
      draw(found, branches, branches[at].1, "{indent}└─ ", "{indent}   ")
    }
  }
}
