// Trims the loose edges of lasting clusters, by taking each back to what it was at a lower weight.
//
// So members that entered together go or stay together, and what's left is still a large cluster of
// a cut, whatever the order of the links.

import ./candidates { Candidate }
import ./history { Merge }
import ./lasting { LastingCluster, LastingClusters, LastingProblem }
import ../forest { Forest }

// This isn't a case of `LastingProblem`, since a new case would break a caller's `match`.
pub data BadTrim {}

BadTrim is Shown {
  fn text(self) -> Text { "the trim isn't a percentage from 0 to 50" }
}

pub fn of_forest(found: Forest, least_size: Int, resolution: F64, trim: Int) -> LastingClusters
    fails LastingProblem | BadTrim {
  lasting.check(found.merges, least_size, resolution)
  if not 0 <= trim <= 50 { fail BadTrim {} }

  untrimmed = lasting.of_forest(found, least_size, resolution)
  if trim == 0 { return untrimmed }

  stops = stops_of(found.merges, untrimmed, least_size, trim)
  trimmed = List.filled_by(untrimmed.count, number => {
    LastingCluster { start, end, score, .. } = untrimmed.clusters[number]
    last_merge = stops[number] else panic("a cluster's own last merge keeps enough of it")
    Candidate { start, end, score, last_merge, can_be_chosen: true }
  })

  lasting.of_candidates(found, trimmed, proof_only(least_size))
}

// For each cluster, the place in the history of the last merge that it keeps. That's its last one
// at the lowest weight, from its start upward, at which it has enough members.
fn stops_of(merges: [Merge], untrimmed: LastingClusters, least_size: Int, trim: Int) -> List<u32?> {
  var stops = List<u32?>.filled(untrimmed.count, none)
  for at, merge in merges {
    if merge.size < least_size { continue }
    number = untrimmed.labels[merge.kept] else continue
    if untrimmed.labels[merge.absorbed] != number { continue }

    one = untrimmed.clusters[number]
    if merge.size < fewest_to_keep(one.members.size, trim) { continue }
    has_stopped = stops[number] is some(stop) and merge.weight > merges[stop].weight
    if merge.weight <= one.start or not has_stopped { stops[number] = u32(at) }
  }

  stops
}

fn fewest_to_keep(size: Size, trim: Int) -> Int { size - size * trim / 100 }
