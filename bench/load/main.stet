// Times the load that README.md describes. It runs the networks that are named, or else all three.
// The times go to standard error, and standard output has a digest of every answer.

import forest { Link }
import ./networks { Network }
import ../timing { timed }

// How much of the history each cut takes in, from fine to coarse.
const cut_shares = [0.25, 0.5, 0.75, 0.9, 0.99]

fn main() -> u8 {
  var wanted = List<Network>()
  for arg in Env.args() {
    network = Network.from_name(arg.utf8() else "") else {
      Log.line("usage: load [items] [cables] [points]")
      return 2
    }

    wanted.push(network)
  }

  if wanted.is_empty() { wanted.extend(Network.all) }
  var total = 0s
  for network in wanted { total += run(network, networks.make(network)) }
  Log.line("in all: {total.ms()} ms")
  0
}

// Returns the time that the package's calls took.
fn run(network: Network, links: [Link]) -> Duration {
  var connecting = 0s, reading = 0s, cutting = 0s, listing = 0s
  found = timed(edit connecting, () => forest.connect(network.node_count, links))
  weight = timed(edit reading, () => found.total_weight())
  chosen = digest(timed(edit reading, () => found.links()))
  history = found.merges.sum(merge => Int(digest([merge.kept, merge.absorbed, merge.size]) >> 32))
  Console.print("{network}: {found.merges.size} links weigh {weight}, {chosen.hex(16)} {history}")

  for at, share in cut_shares {
    used = (share * F64(found.merges.size)).to_int_clamped(0, found.merges.size - 1)
    threshold = found.merges[used].weight
    cut = timed(edit cutting, () => found.cut(threshold))
    Console.print("  {cut.count} clusters at {threshold}, {digest(cut.labels).hex(16)}")
    if at == cut_shares.size / 2 {
      members = timed(edit listing, () => cut.members())
      Console.print("  their members, {members.sum(nodes => Int(digest(nodes) >> 32))}")
    }
  }

  Log.line("{network}: connect {connecting.ms()} ms, links and total {reading.ms()} ms")
  Log.line("  five cuts {cutting.ms()} ms, members {listing.ms()} ms")
  connecting + reading + cutting + listing
}

fn digest(numbers: [u32]) -> u64 {
  var hash: u64 = 0
  for number in numbers {
    hash = (hash.rotate_left(23) ^ u64(number)) *% 0x9e37_79b9_7f4a_7c15
  }

  hash
}
