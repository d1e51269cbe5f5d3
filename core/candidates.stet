// Finds the candidates for lasting clusters, and their scores, in one pass up a history.
//
// A merge's level is its weight, or the resolution if that's greater. The merges of one level act
// together. Their order depends on the order of the links, so nothing here may depend on it, not
// even a score's rounding.

import math
import ./history { Merge, is_hierarchy }
import ./merit { Merit, unit_at }
import ./summary { Summary, are_sealed, is_sealed }

// Candidates that have ended. A winner replaces those chosen inside it, though a later winner may
// replace it in turn. A loser is never chosen.
pub data Candidates { winners: List<Summary> = [], losers: List<Summary> = [] }

// The parts of a score could underflow where their sum doesn't. So they're worked out `factor`
// times too large, from a `resolution` that's as many times the true one.
data Scale { factor: F64, resolution: F64 }

fn Scale.of(resolution: F64) -> Scale {
  // A power of two changes no other rounding.
  factor = if resolution < 1e100 { 2.0.powi(500) } else { 1.0 }
  Scale { factor, resolution: resolution * factor }
}

// A candidate that hasn't ended yet. It has the `size` members that `last_merge` gave it, and
// they've been scored from its `start` up to the level `scored_to`.
data Tally {
  start: F64,
  scored_to: F64,
  last_merge: u32,
  size: u32,
  scaled_score: F64 = 0.0,
  own_merit: Merit = Merit {},
  // The total of those that are chosen inside it, in the same unit.
  inner_merit: Merit,
}

// Starts a candidate with the cluster that the merge at place `at` made.
fn Tally.new(merge: Merge, at: u32, level: F64, inner_merit: Merit) -> Tally {
  Tally { start: level, scored_to: level, last_merge: at, size: merge.size, inner_merit }
}

// Each member so far scores the closeness that's lost on the way up to this level.
//
// That gain is added up twice, in two units. The score is what the caller is given, so it's in
// terms of the resolution. The merit decides the choice, so its rounding mustn't depend on the
// resolution.
fn Tally.score_up_to(edit self, level: F64, scale: Scale) {
  // Subtracting one rounded closeness from another would leave no good digits if they were near.
  lost_share = if level.is_finite() { (level - @scored_to) / level } else { 1.0 }
  @scaled_score += F64(@size) * (scale.resolution / @scored_to) * lost_share

  // `merit.tie_margin` allows for each rounding here and in `lost_share`.
  gained = F64(@size) * (unit_at(@start) / @scored_to) * lost_share
  @own_merit = @own_merit.plus(Merit { high: gained })
  @scored_to = level
}

// Describes a candidate that has been scored up to its end.
fn Tally.summary(self, scale: Scale) -> Summary {
  Summary {
    start: @start,
    end: @scored_to,
    score: @scaled_score / scale.factor,
    last_merge: @last_merge,
  }
}

// What's kept for a cluster's name: the last merge that named it, and one tally of its ring.
data Cluster { last_merge: u32, tally: u32? }

type Pass {
  least_size: Int,
  scale: Scale,
  clusters: List<Cluster>,
  tallies: List<Tally> = [],
  // The tallies that a level brings into one cluster make a ring, and this has each one's next.
  // Till then, each is its own.
  next: List<u32> = [],
  ended: Candidates = Candidates {},
}

// None of these merges names a cluster after that cluster's `last_merge`.
spec fn Pass.has_joined(self, merges: [Merge]) -> Bool {
  every at, merge in merges {
    merge.kept < @clusters.size
      and merge.absorbed < @clusters.size
      and @clusters[merge.kept].last_merge >= at
      and @clusters[merge.absorbed].last_merge >= at
  }
}

// Some candidate, ended or not, has its last merge at this place.
spec fn Pass.has_last_merge(self, at: u32) -> Bool {
  (any one in @tallies { one.last_merge == at })
    or (any one in @ended.winners { one.last_merge == at })
    or any one in @ended.losers { one.last_merge == at }
}

// Each candidate has the members of one of the other's.
spec fn Pass.has_members_of(self, other: Pass) -> Bool {
  every at: u32 {
    if @has_last_merge(at) { other.has_last_merge(at) }
  }
}

// Each candidate's members so far make a large cluster that's sealed.
spec fn Pass.are_all_sealed(self, merges: [Merge]) -> Bool {
  every at: u32 {
    if @has_last_merge(at) { is_sealed(merges, at) and merges[at].size >= @least_size }
  }
}

// Returns every candidate.
pub fn of_history(
  node_count: Size,
  merges: [Merge],
  least_size: Int,
  resolution: F64,
) -> Candidates {
  claim if is_hierarchy(node_count, merges) {
    are_sealed(result.winners, merges, least_size) and are_sealed(result.losers, merges, least_size)
  }

  var pass = Pass {
    least_size,
    scale: Scale.of(resolution),
    clusters: List.filled(node_count, Cluster { last_merge: 0, tally: none }),
  }

  var first = 0
  for at, merge in merges {
    invariant pass.has_joined(merges[..at]) and pass.least_size == least_size and 0 <= first
    invariant if is_hierarchy(node_count, merges) { pass.are_all_sealed(merges) }

    if merge.weight == F64.infinity() { break }
    pass.prefetch_after(merges, at)
    pass.join(merge, u32(at))

    level = if merge.weight < resolution { resolution } else { merge.weight }
    if merges.get(at + 1) is some(next) and next.weight <= level { continue }

    // The level is over, so all the later merges are heavier.
    prove if is_hierarchy(node_count, merges) {
      every other, one in merges {
        if other <= at { one.weight <= level } else { one.weight > level }
      }
    }

    for done in first..at + 1 {
      // An importer's proofs need these spelled out.
      invariant pass.has_joined(merges[..at + 1]) and pass.least_size == least_size
      invariant if is_hierarchy(node_count, merges) { pass.are_all_sealed(merges) }

      // The level's last merge to name a cluster seals it.
      prove if is_hierarchy(node_count, merges)
          and pass.clusters[merges[done].kept].last_merge == done {
        is_sealed(merges, done)
      }

      pass.start_or_grow(merges[done], u32(done), level)
    }

    first = at + 1
  }

  pass.end_the_rest()
  pass.ended
}

// Asks early for what later merges will need: first their clusters, and then the tallies.
fn Pass.prefetch_after(self, merges: [Merge], at: Size) {
  lead = 8
  if at + 2 * lead >= merges.size { return }

  (near, far) = (merges[at + lead], merges[at + 2 * lead])
  @clusters.prefetch(far.kept)
  @clusters.prefetch(far.absorbed)
  for name in [near.kept, near.absorbed] {
    index = @clusters[name].tally else continue
    @next.prefetch(index)
    @tallies.prefetch(index)
  }
}

// Puts the candidates of a merge's two clusters in one ring.
fn Pass.join(edit self, merge: Merge, at: u32) {
  (kept, absorbed) = (@clusters[merge.kept].tally, @clusters[merge.absorbed].tally)
  if kept is some(one) and absorbed is some(other) {
    (@next[one], @next[other]) = (@next[other], @next[one])
  }

  @clusters[merge.kept] = Cluster { last_merge: at, tally: kept else absorbed }
  @clusters[merge.absorbed].last_merge = at
}

// Once a level's merges are all joined, starts or grows a candidate for the cluster that one made.
fn Pass.start_or_grow(edit self, merge: Merge, at: u32, level: F64) {
  spec is_taken =
    merge.size >= (old @least_size) and (old @clusters).get(merge.kept)?.last_merge == at

  claim every last: u32 {
    if @has_last_merge(last) { (old self).has_last_merge(last) or (last == at and is_taken) }
  }

  cluster = @clusters[merge.kept]
  if merge.size < @least_size or cluster.last_merge != at { return }

  match cluster.tally {
    none => {
      index = u32(@tallies.size)
      @clusters[merge.kept].tally = index
      @tallies.push(Tally.new(merge, at, level, Merit {}))
      @next.push(index)
    }
    some(only) if @is_alone(only) => {
      edit tally = @tallies[only]
      tally.score_up_to(level, @scale)
      (tally.last_merge, tally.size) = (at, merge.size)
    }
    some(first) => {
      // The new candidate takes the place of one that it ends, which saves memory.
      inner_merit = @end_ring(first, level)
      @tallies[first] = Tally.new(merge, at, level, inner_merit)
      @next[first] = first
    }
  }
}

// Ends a candidate. Returns the total merit of what's then chosen among its members, in this
// level's unit.
fn Pass.end(edit self, index: u32, level: F64, may_win: Bool = true) -> Merit {
  edit tally = @tallies[index]
  tally.score_up_to(level, @scale)
  wins = may_win and tally.own_merit.is_at_least(tally.inner_merit)
  edit list = if wins { @ended.winners } else { @ended.losers }
  list.push(tally.summary(@scale))

  chosen = if wins { tally.own_merit } else { tally.inner_merit }
  chosen.moved_up(tally.start, level)
}

// Ends a ring of two or more, and returns the sum of their totals, which their order can't change.
fn Pass.end_ring(edit self, first: u32, level: F64) -> Merit {
  claim @has_members_of(old self)

  // Most rings have two, and one addition is the same in either order.
  second = @next[first]
  if @next[second] == first { return @end(first, level).plus(@end(second, level)) }

  var total = math.ExactSum.new(), index = first
  loop {
    Merit { high, low } = @end(index, level)
    total.add(high)
    total.add(low)
    index = @next[index]
    if index == first { return Merit.of(total) }
  }
}

// Gives an infinite end to the candidates that never joined another.
fn Pass.end_the_rest(edit self) {
  claim @has_members_of(old self)

  may_win = not @must_split_lone_part()
  for index in 0..@next.size {
    if @is_alone(u32(index)) { _ = @end(u32(index), F64.infinity(), may_win) }
  }
}

// README.md's exception for a lone part: if exactly one candidate never ends, it can't be chosen
// when there's any other. Otherwise a connected network would often be just one cluster.
fn Pass.must_split_lone_part(self) -> Bool {
  var endless_count = 0
  for index in 0..@next.size { endless_count += Int(@is_alone(u32(index))) }
  endless_count == 1 and @ended.winners.size + @ended.losers.size > 0
}

// The tally's candidate hasn't joined another. One that has stays in its ring, even once it ends.
fn Pass.is_alone(self, index: u32) -> Bool { @next[index] == index }
