// Finds the candidates for lasting clusters, and their scores, in one pass up a history.
//
// A merge's level is its weight, or the resolution if that's greater. The merges of one level act
// together. Their order depends on the order of the links, so nothing here may depend on it, not
// even a score's rounding.

import math
import ./history { Merge, is_hierarchy }
import ./merit { Merit, unit_at }

// `last_merge` is the place in the history of the merge that gave it the last of its members.
// `can_be_chosen` says that it replaces those chosen inside it, though it may be replaced in turn.
pub data Candidate { start: F64, end: F64, score: F64, last_merge: u32, can_be_chosen: Bool }

// Each candidate's last merge makes a large cluster, which only heavier merges change.
pub spec fn are_whole(all: [Candidate], merges: [Merge], least_size: Int) -> Bool {
  every one in all {
    is_whole(merges, one.last_merge) and merges[one.last_merge].size >= least_size
  }
}

pub spec fn is_whole(merges: [Merge], at: Int) -> Bool {
  0 <= at < merges.size and every later in at + 1..merges.size {
    merges[later].weight > merges[at].weight
      or (merges[later].kept != merges[at].kept and merges[later].absorbed != merges[at].kept)
  }
}

// What's kept for a candidate while the pass is under way.
data Tally {
  own_merit: Merit,
  // The total of those that are chosen inside it, in the same unit.
  inner_merit: Merit,
  size: u32,
  // The candidates that a level brings into one cluster make a ring. Till then, each is its own.
  next: u32,
}

// What's kept for a cluster's name: the last merge that named it, and one candidate of its ring.
data Cluster { last_merge: u32, candidate: u32? }

type Pass {
  least_size: Int,
  // Until a candidate ends, its score is this many times too large.
  scale: F64,
  scaled_resolution: F64,
  clusters: List<Cluster>,
  // Until a candidate ends, its `end` is the level that it has been scored up to.
  candidates: List<Candidate> = [],
  tallies: List<Tally> = [],
}

// None of these merges names a cluster after that cluster's `last_merge`.
spec fn Pass.has_joined(self, merges: [Merge]) -> Bool {
  every at, merge in merges {
    merge.kept < @clusters.size
      and merge.absorbed < @clusters.size
      and @clusters[merge.kept].last_merge >= at
      and @clusters[merge.absorbed].last_merge >= at
  }
}

// Each candidate has the same members in both.
spec fn Pass.has_members_of(self, other: Pass) -> Bool {
  @candidates.size == other.candidates.size
    and every at, one in @candidates { one.last_merge == other.candidates[at].last_merge }
}

// Returns every candidate, each after those inside it.
pub fn of_history(
  node_count: Size,
  merges: [Merge],
  least_size: Int,
  resolution: F64,
) -> List<Candidate> {
  claim if is_hierarchy(node_count, merges) { are_whole(result, merges, least_size) }

  scale = scale_for(resolution)
  var pass = Pass {
    least_size,
    scale,
    scaled_resolution: resolution * scale,
    clusters: List.filled(node_count, Cluster { last_merge: 0, candidate: none }),
  }

  var first = 0
  for at, merge in merges {
    invariant pass.has_joined(merges[..at]) and pass.least_size == least_size and 0 <= first
    invariant if is_hierarchy(node_count, merges) { are_whole(pass.candidates, merges, least_size) }

    if merge.weight == F64.infinity() { break }
    pass.prefetch_after(merges, at)
    pass.join(merge, u32(at))

    level = if merge.weight < resolution { resolution } else { merge.weight }
    if merges.get(at + 1) is some(next) and next.weight <= level { continue }
    prove if is_hierarchy(node_count, merges) {
      every other, one in merges {
        if other <= at { one.weight <= level } else { one.weight > level }
      }
    }

    for done in first..at + 1 {
      invariant pass.has_joined(merges[..at + 1]) and pass.least_size == least_size

      pass.settle(merges[done], u32(done), level)
    }

    first = at + 1
  }

  pass.end_the_rest()
  pass.candidates
}

// The parts of a score could underflow where their sum doesn't. So they're worked out this many
// times too large. A power of two changes no other rounding.
fn scale_for(resolution: F64) -> F64 {
  if resolution < 1e100 { 2.0.powi(500) } else { 1.0 }
}

// Asks early for what later merges will need: first their clusters, and then the candidates.
fn Pass.prefetch_after(self, merges: [Merge], at: Size) {
  lead = 8
  if at + 2 * lead >= merges.size { return }

  (near, far) = (merges[at + lead], merges[at + 2 * lead])
  @clusters.prefetch(far.kept)
  @clusters.prefetch(far.absorbed)
  for name in [near.kept, near.absorbed] {
    index = @clusters[name].candidate else continue
    @candidates.prefetch(index)
    @tallies.prefetch(index)
  }
}

// Puts the candidates of a merge's two clusters in one ring.
fn Pass.join(edit self, merge: Merge, at: u32) {
  (kept, absorbed) = (@clusters[merge.kept].candidate, @clusters[merge.absorbed].candidate)
  if kept is some(one) and absorbed is some(other) {
    (@tallies[one].next, @tallies[other].next) = (@tallies[other].next, @tallies[one].next)
  }

  @clusters[merge.kept] = Cluster { last_merge: at, candidate: kept else absorbed }
  @clusters[merge.absorbed].last_merge = at
}

// Once a level's merges are all joined, starts or grows a candidate for the cluster that one made.
fn Pass.settle(edit self, merge: Merge, at: u32, level: F64) {
  cluster = @clusters[merge.kept]
  if merge.size < @least_size or cluster.last_merge != at { return }

  match cluster.candidate {
    none => @start(merge, at, level, Merit {})
    some(only) if @tallies[only].next == only => {
      @score_up_to(only, level)
      @candidates[only].last_merge = at
      @tallies[only].size = merge.size
    }
    some(first) => @start(merge, at, level, @end_ring(first, level))
  }
}

fn Pass.start(edit self, merge: Merge, at: u32, level: F64, inner_merit: Merit) {
  index = u32(@candidates.size)
  @clusters[merge.kept].candidate = index
  @tallies.push(Tally { own_merit: Merit {}, inner_merit, size: merge.size, next: index })
  @candidates.push(Candidate {
    start: level,
    end: level,
    score: 0.0,
    last_merge: at,
    can_be_chosen: false,
  })
}

// Each member so far scores the closeness that's lost on the way up to this level.
fn Pass.score_up_to(edit self, index: u32, level: F64) {
  edit candidate = @candidates[index]
  edit tally = @tallies[index]

  // Subtracting one rounded closeness from another would leave no good digits if they were near.
  lost_share = if level.is_finite() { (level - candidate.end) / level } else { 1.0 }
  candidate.score += F64(tally.size) * (@scaled_resolution / candidate.end) * lost_share

  // `merit.tie_margin` allows for each rounding here and in `lost_share`.
  gained = F64(tally.size) * (unit_at(candidate.start) / candidate.end) * lost_share
  tally.own_merit = tally.own_merit.plus(Merit { high: gained })
  candidate.end = level
}

// Returns the total merit of what's then chosen among its members, in this level's unit.
fn Pass.end(edit self, index: u32, level: F64) -> Merit {
  @score_up_to(index, level)
  Tally { own_merit, inner_merit, .. } = @tallies[index]
  edit candidate = @candidates[index]
  candidate.score /= @scale
  candidate.can_be_chosen = own_merit.is_at_least(inner_merit)
  chosen = if candidate.can_be_chosen { own_merit } else { inner_merit }
  chosen.moved_up(candidate.start, level)
}

// Ends a ring of two or more, and returns the sum of their totals, which their order can't change.
fn Pass.end_ring(edit self, first: u32, level: F64) -> Merit {
  claim @has_members_of(old self)

  // Most rings have two, and one addition is the same in either order.
  second = @tallies[first].next
  if @tallies[second].next == first { return @end(first, level).plus(@end(second, level)) }

  var total = math.ExactSum.new(), index = first
  loop {
    Merit { high, low } = @end(index, level)
    total.add(high)
    total.add(low)
    index = @tallies[index].next
    if index == first { return Merit.of(total) }
  }
}

// Gives an infinite end to the candidates that never joined another.
fn Pass.end_the_rest(edit self) {
  claim @has_members_of(old self)

  var count = 0
  for index in 0..@tallies.size {
    if @tallies[index].next != index { continue }
    _ = @end(u32(index), F64.infinity())
    count += 1
  }

  // If there's just one, it holds all the others, so it's the last.
  if count == 1 and @candidates.size > 1 { @candidates[@candidates.size - 1].can_be_chosen = false }
}
