// Times the package on a large network, and checks its answers against Kruskal's algorithm on one
// thread. The times go to standard error. Standard output has a digest of the answers, which has to
// be the same on any number of threads.

import forest { Clusters, Forest, Link }
import graph { UnionFind }
import ./networks { Shape }

fn main() -> u8 {
  args = Env.args()
  [shape_name, nodes, links_wanted, ..] = args else return usage()
  shape = Shape.from_name(shape_name.utf8() else "") else return usage()
  node_count = nodes.to_int() else return usage()
  link_count = links_wanted.to_int() else return usage()
  should_check = args.size == 4 and args[3] == "check"
  if not 1 <= node_count < 1 << 32 or not 1 <= link_count < 1 << 32 { return usage() }
  if args.size > 3 and not should_check { return usage() }

  links = networks.make(shape, node_count, link_count)
  found = timed("connect", () => forest.connect(node_count, links))
  threshold = found.merges.get(found.merges.size / 2)?.weight else 0.0
  cut = timed("cut", () => found.cut(threshold))
  Console.print("{found.merges.size} links weigh {found.total_weight()}")
  Console.print("{cut.count} clusters at {threshold}")
  Console.print("digest {digest(found, cut).hex(16)}")
  if not should_check { return 0 }

  is_right =
    timed("Kruskal", () => kruskal(links)) == found.links() and is_exact_cut(cut, links, threshold)
  if not is_right { Log.line("the answer is wrong") }
  u8(not is_right)
}

fn usage() -> u8 {
  Log.line("usage: bench scattered|tied|mesh|chain|star|dense_core NODES LINKS [check]")
  2
}

fn timed<T, E>(name: Str, work: fn() -> T fails E) -> T fails E {
  start = Clock.monotonic()
  answer = work()
  Log.line("{name} took {(Clock.monotonic() - start).ms()} ms")
  answer
}

fn digest(found: Forest, cut: Clusters) -> u64 {
  var hash: u64 = 0
  for merge in found.merges {
    for number in [merge.link, merge.kept, merge.absorbed, merge.size] { hash = mix(hash, number) }
  }

  for label in cut.labels { hash = mix(hash, label) }
  hash
}

fn mix(hash: u64, number: u32) -> u64 {
  (hash.rotate_left(23) ^ u64(number)) *% 0x9e37_79b9_7f4a_7c15
}

// The sort is stable, so equal weights stay in the order of their positions.
fn kruskal(links: [Link]) -> List<u32> {
  var order = List.filled_by(links.size, at => (links[at], u32(at)))
  order.sort_by(((link, _)) => link.weight)
  var sets = UnionFind.new(), chosen = List<u32>()
  for (link, at) in order {
    if sets.union(link.from, link.to) { chosen.push(at) }
  }

  chosen
}

// Whether the cut has the parts that the light enough links make, numbered by their lowest nodes.
fn is_exact_cut(cut: Clusters, links: [Link], threshold: F64) -> Bool {
  var sets = UnionFind.new(), numbers = List.filled(cut.labels.size, -1), count = 0
  for link in links {
    if link.weight <= threshold { _ = sets.union(link.from, link.to) }
  }

  for node, label in cut.labels {
    edit number = numbers[sets.find(node)]
    if number < 0 {
      number = count
      count += 1
    }

    if label != number { return false }
  }

  count == cut.count
}
