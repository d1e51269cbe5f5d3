// Trims the loose edges of lasting clusters, by taking each back to what it was at a lower weight.
//
// So members that entered together go or stay together, and what's left is still a large cluster of
// a cut, whatever the order of the links.

part proofs/trimming

import ./history { Merge, is_hierarchy, joins_of }
import ./joining
import ./lasting { LastingCluster, LastingClusters, LastingProblem, is_under, name_after }
import ./summary { Summary }
import ../forest { Forest }

// This isn't a case of `LastingProblem`, since a new case would break a caller's `match`.
pub data BadTrim {}

BadTrim is Shown {
  fn text(self) -> Text { "the trim isn't a percentage from 0 to 50" }
}

// Each cluster is what's left of an untrimmed one, and none of those is lost.
pub spec fn are_trimmed(
  clusters: [LastingCluster],
  untrimmed: [LastingCluster],
  trim: Int,
) -> Bool {
  (every one in clusters {
    any original in untrimmed { is_trimmed(one, original, trim) }
  })
    and every original in untrimmed {
      any one in clusters { is_trimmed(one, original, trim) }
    }
}

spec fn is_trimmed(one: LastingCluster, original: LastingCluster, trim: Int) -> Bool {
  (every node in one.members { original.members.has(node) })
    and is_within(one.members.size, original.members.size, trim)
    and identical(one.start, original.start)
    and identical(one.end, original.end)
    and identical(one.score, original.score)
}

// At most `trim` percent is lost.
spec fn is_within(kept: Int, size: Int, trim: Int) -> Bool { 100 * (size - kept) <= size * trim }

pub fn of_forest(found: Forest, least_size: Int, resolution: F64, trim: Int) -> LastingClusters
    fails LastingProblem | BadTrim {
  claim succeeds
    == (lasting.is_acceptable(found.merges, least_size, resolution) and 0 <= trim <= 50)
  claim if fails LastingProblem(problem) {
    lasting.is_refusal(problem, found.merges, least_size, resolution)
  }

  claim if fails BadTrim(_) { lasting.is_acceptable(found.merges, least_size, resolution) }
  claim if succeeds { result.divide(found.node_count) }
  claim if succeeds {
    lasting.are_large_cut_clusters(result.clusters, least_size, found.node_count, found.merges)
  }

  claim if succeeds and lasting.of_forest(found, least_size, resolution) returns original {
    are_trimmed(result.clusters, original.clusters, trim)
      and (trim != 0 or identical(result, original))
  }

  if not 0 <= trim <= 50 {
    // Any other problem is reported first.
    lasting.check(found.merges, least_size, resolution)
    fail BadTrim {}
  }

  untrimmed = lasting.of_forest(found, least_size, resolution)
  if trim == 0 { return untrimmed }

  stops = stops_of(found.merges, untrimmed, least_size, trim)
  trimmed = List.filled_by(untrimmed.count, number => {
    LastingCluster { start, end, score, .. } = untrimmed.clusters[number]
    last_merge = stops[number] else panic("a cluster's own last merge keeps enough of it")
    Summary { start, end, score, last_merge }
  })

  prove every number, one in untrimmed.clusters {
    keeps_enough(
      one.members,
      found.node_count,
      found.merges,
      trimmed[number].last_merge,
      least_size,
      trim,
    )
  } by {
    stop_keeps_enough(
      found.node_count,
      found.merges,
      untrimmed,
      least_size,
      trim,
      stops,
      number,
      trimmed[number].last_merge,
    )
  }

  made = lasting.of_summaries(found, trimmed, proof_only(least_size))
  proof stops_give_trims(found.node_count, found.merges, untrimmed, least_size, trim, trimmed, made)
  made
}

// For each cluster, the place in the history of the last merge that it keeps. That's its last one
// at the lowest weight, from its start upward, at which it has enough members.
fn stops_of(merges: [Merge], untrimmed: LastingClusters, least_size: Int, trim: Int) -> List<u32?> {
  require trim >= 0
  claim are_stops(result, merges, untrimmed, least_size, trim)

  var stops = List<u32?>.filled(untrimmed.count, none)
  for at, merge in merges {
    // The stops are right for the history so far.
    invariant are_stops(stops, merges[..at], untrimmed, least_size, trim)

    if merge.size < least_size { continue }
    number = untrimmed.labels[merge.kept] else continue
    if untrimmed.labels[merge.absorbed] != number { continue }

    one = untrimmed.clusters[number]
    if merge.size < fewest_to_keep(one.members.size, trim) { continue }

    // All that a cluster started with entered at its start, though lighter merges may have joined
    // them, in smaller candidates or below the resolution. Stopping at one of those would part
    // them.
    is_part_of_start = merge.weight <= one.start
    has_stopped = stops[number] is some(stop) and merge.weight > merges[stop].weight
    if is_part_of_start or not has_stopped { stops[number] = u32(at) }
  }

  stops
}

fn fewest_to_keep(size: Size, trim: Int) -> Int { size - size * trim / 100 }
