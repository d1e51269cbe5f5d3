// Spoils several links of a large network, far apart, and checks that `connect` names the first.
// test/refusals.sh runs it on real threads, where a later one is often found sooner.

import forest { Link, Problem }

// Each of these takes its own way through the first pass over the links.
table Network | node_count: Size | link_count: Size | is_local: Bool {
  sparse      | 600_000          | 1_000_003        | false
  dense       | 20_000           | 2_000_003        | false
  local       | 1_100_000        | 2_300_003        | true
}

type Fault = unknown_from | unknown_to | nan_weight

fn main() -> u8 {
  var mistakes = 0
  for network in Network.all {
    var links = sound_links(network)
    last = links.size - 1

    // The end of a block is the last that its thread comes to, and the next one's start the first.
    for first in [0, 65_535, 65_536, links.size / 4 - 1, links.size / 2 - 1, last - 1, last] {
      for fault in Fault.all {
        if not is_refused_at(network, edit links, first, fault) {
          Log.line("wrong: {fault} at link {first} of the {network} network")
          mistakes += 1
        }
      }
    }

    // Nothing but the faults was wrong with it.
    _ = forest.connect(network.node_count, links)
  }

  u8(mistakes > 0)
}

fn sound_links(network: Network) -> List<Link> {
  List.filled_by(network.link_count, at => {
    from = at * network.node_count / network.link_count
    to = (from + if network.is_local { 1 + at % 3 } else { at * 7919 }) % network.node_count
    Link { from: u32(from), to: u32(to), weight: F64(at * 31 % 1000) }
  })
}

// Spoils the link at `first` by this fault, and some later ones by each kind, and then mends them.
fn is_refused_at(network: Network, edit links: [Link], first: Size, fault: Fault) -> Bool {
  later = [first + 1, first + 65_536, links.size / 2, 3 * links.size / 4, links.size - 1].filter(
    at => first < at < links.size
  )
  saved = (later + [Int(first)]).map(at => (at, links[at]))
  for turn, at in later {
    spoil(edit links[at], Fault.all[(Int(fault) + 1 + turn) % 3], network.node_count)
  }

  spoil(edit links[first], fault, network.node_count)
  found = problem_in(network.node_count, links)
  for (at, link) in saved { links[at] = link }
  found == if fault is :nan_weight { Problem.nan_weight(first) } else { :unknown_node(first) }
}

fn spoil(edit link: Link, fault: Fault, node_count: Size) {
  match fault {
    :unknown_from => link.from = u32.max_value()
    :unknown_to => link.to = u32(node_count)
    :nan_weight => link.weight = F64.nan()
  }
}

fn problem_in(node_count: Size, links: [Link]) -> Problem? {
  _ = forest.connect(node_count, links) catch problem { return problem }
  none
}
