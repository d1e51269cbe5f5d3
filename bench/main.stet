// Times the package on a large network, and checks the forest and its cuts against plain versions
// on one thread. The times go to standard error. Standard output has a digest of those and of the
// lasting clusters, which has to be the same on any number of threads.

import forest
import ./answers { Answers }
import ./networks { Shape }
import ./plain
import ./timing { logged }

fn main() -> u8 {
  args = Env.args()
  [shape_name, nodes, links_wanted, ..] = args else return usage()
  shape = Shape.from_name(shape_name.utf8() else "") else return usage()
  node_count = nodes.to_int() else return usage()
  link_count = links_wanted.to_int() else return usage()
  should_check = args.size == 4 and args[3] == "check"
  if not 1 <= node_count < 1 << 32 or not 1 <= link_count < 1 << 32 { return usage() }
  if args.size > 3 and not should_check { return usage() }

  links = networks.make(shape, node_count, link_count)
  found = logged("connect", () => forest.connect(node_count, links))
  threshold = found.merges.get(found.merges.size / 2)?.weight else 0.0
  cut = logged("cut", () => found.cut(threshold))
  lasting = logged("lasting", () => found.lasting_clusters(5, 1e-6))
  trimmed = logged("trimmed", () => found.trimmed_clusters(5, 1e-6, 25))
  Console.print("{found.merges.size} links weigh {found.total_weight()}")
  Console.print("{cut.count} clusters at {threshold}")
  Console.print("{lasting.count} lasting clusters, and {lasting.noise.size} nodes of noise")
  Console.print("{trimmed.noise.size} nodes of noise after a trim")
  given = Answers.of(found, threshold, cut, lasting, trimmed)
  Console.print("digest {given.digest().hex(16)}")
  if not should_check { return 0 }

  mistakes = given.mistakes(node_count, links, logged("Kruskal", () => plain.chosen_links(links)))
  for mistake in mistakes { Log.line("wrong: {mistake}") }
  u8(not mistakes.is_empty())
}

fn usage() -> u8 {
  Log.line("usage: bench SHAPE NODES LINKS [check], where the shapes are {Shape.all}")
  2
}
