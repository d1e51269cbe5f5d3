// Cuts a history of merges into clusters.

import masks
import parallel
import ./buckets { Buckets }
import ./edges { Grain }
import ./history { Merge }
import ./subsets { Ranked, Subset }

// `labels[node]` is the node's cluster. They're numbered from 0, in order of their lowest nodes.
pub type Clusters { pub readonly labels: List<u32>, pub readonly count: Size }

// Each cluster's nodes, in ascending order.
pub fn Clusters.members(self) -> List<List<u32>> { members_of(@labels, @count, 16) }

// A node's place in its chunk of the nodes, and its cluster's place in a range of the clusters.
data Member { node: u16, cluster: u16 }

// Each chunk of 2^bits nodes is filed by ranges of as many clusters. Then one thread lists the
// members for each range, and allocates each list once.
inline fn members_of(labels: [u32], count: Size, bits: Int) -> List<List<u32>> {
  require 0 <= bits <= 16

  span = 1 << bits
  filed = parallel.filled_by(labels.size.ceil_div(span), chunk => {
    part = labels.chunk_up_to(chunk, span)
    Buckets.of(count.ceil_div(span), Member { node: 0, cluster: 0 }, add => {
      for at, label in part {
        add(Int(label) >> bits, Member { node: u16(at), cluster: u16(Int(label) % span) })
      }
    })
  })

  var members = parallel.filled_by(count, _ => List<u32>())
  members.parallel_chunks(span, (first, edit lists) => {
    var sizes = List<u32>.filled(lists.size, 0)
    for buckets in filed {
      for member in buckets.get(first >> bits) { sizes[member.cluster] += 1 }
    }

    for at, size in sizes { lists[at].reserve_exact(size) }
    for chunk, buckets in filed {
      start = u32(chunk * span)
      for member in buckets.get(first >> bits) { lists[member.cluster].push(start + member.node) }
    }
  })

  members
}

// A node whose cluster was absorbed, and how far below it its parent is, which is what absorbed it.
data Absorption { node: u32, gap: u32 }

// Returns the clusters that there are after these merges, which have to be the start of a history.
//
// A node that wasn't absorbed is a root, and any other has the label of its parent. So the nodes
// are labeled a span at a time, and a span is short enough that most parents come before it.
pub fn after(node_count: Size, merges: [Merge], grain: Grain) -> Clusters {
  shift = max(grain.tile_shift(node_count), 6)
  chunk_size = 1 << shift
  filed = parallel.map(
    merges.chunks(grain.block_size().ceil_div(4)).list(),
    block => file(block, shift, node_count.ceil_div(chunk_size)),
  )

  // These lists aren't made of zeros, since those would get fresh pages, which cost three times as
  // much to fill as memory that's used again.
  var labels = parallel.filled_by(node_count, node => u32(node)), start = 0, count = 0
  var scratch =
    parallel.filled_by(min(span_size(node_count, chunk_size), node_count), at => u32(at))
  while start < node_count {
    end = min(start + span_size(start, chunk_size), node_count)
    edit gaps = scratch[..end - start]
    gaps.parallel_chunks(chunk_size, (at, edit chunk) => {
      collect_gaps(filed, (start + at) >> shift, start + at, edit chunk)
    })

    span = Span {
      start,
      gaps,
      roots: Subset.of(gaps, gap => gap == 0).ranked(),
      first_label: u32(count),
    }

    span.label(edit labels[..end], chunk_size)
    (start, count) = (end, count + span.roots.count)
  }

  Clusters { labels, count }
}

fn span_size(start: Size, chunk_size: Size) -> Size {
  max(start / 32 / chunk_size, 2) * 4 * chunk_size
}

simd fn file(merges: [Merge], shift: Int, count: Size) -> Buckets<Absorption> {
  require 0 <= shift < 32

  Buckets.of(count, Absorption { node: 0, gap: 0 }, add => {
    for at, merge in merges {
      merges.prefetch(at + 96)
      gap = merge.absorbed - merge.kept
      add(Int(merge.absorbed) >> shift, Absorption { node: merge.absorbed, gap })
    }
  })
}

fn collect_gaps(filed: [Buckets<Absorption>], bucket: Size, first: Size, edit gaps: [u32]) {
  gaps.fill(0)
  for block, buckets in filed {
    if filed.get(block + 2) is some(later) { later.prefetch(bucket) }
    for absorption in buckets.get(bucket) { gaps[absorption.node - first] = absorption.gap }
  }
}

// The nodes from `start` on, which `gaps` and `roots` number from 0. A root's gap is 0.
data Span { start: Size, gaps: [u32], roots: Ranked, first_label: u32 }

// `labels` ends with the span, and the nodes before it already have theirs.
fn Span.label(self, edit labels: [u32], chunk_size: Size) {
  var is_labeled = List.filled(@gaps.size.ceil_div(chunk_size), false)
  labels.edit_split(@start, (edit done, edit rest) => {
    parallel.each_index(is_labeled.size, at => {
      edit chunk = rest.chunk_up_to(at, chunk_size)
      is_labeled[at] = @label_chunk(edit chunk, at * chunk_size, done)
    })
  })

  // With every earlier node labeled, there's nothing to climb, and so this can't give up.
  for at in 0..is_labeled.size {
    if is_labeled[at] { continue }
    first = @start + at * chunk_size
    labels.edit_split(first, (edit done, edit rest) => {
      _ = @label_chunk(edit rest.first_items(chunk_size), at * chunk_size, done)
    })
  }
}

// Labels the span's nodes from `offset` on, which is a multiple of 64. `done` has the labels of the
// lowest nodes. A parent that's in neither is another thread's, so this climbs past it. It gives up
// and returns false if that takes too many steps, as it could on a long chain.
simd fn Span.label_chunk(self, edit labels: [u32], offset: Size, done: [u32]) -> Bool {
  gaps = @gaps[offset..offset + labels.size]
  first = @start + offset

  // These lookups have a loop with no branch, so that many cache misses overlap. A node whose
  // parent isn't done gets some other label, which is replaced below.
  if done.size > 0 {
    for at, gap in gaps { labels[at] = done[min(first + at - gap, done.size - 1)] }
  }

  var next = @first_label + @roots.rank(u32(offset)), steps_left = 4 * labels.size
  for row in 0..labels.size by 64 {
    var roots = @roots.members.words[(offset + row) / 64]
    past_done = first + row - done.size
    var waiting = ~roots & subsets.word_of(gaps[row..], (at, gap) => gap <= past_done + at)
    while roots != 0 {
      labels[row + masks.first_set_bit(roots)] = next
      next += 1
      roots = masks.clear_first_set_bit(roots)
    }

    while waiting != 0 {
      at = row + masks.first_set_bit(waiting)
      waiting = masks.clear_first_set_bit(waiting)
      if gaps[at] <= at {
        labels[at] = labels[at - gaps[at]]
        continue
      }

      var parent = first + at - gaps[at]
      while parent >= done.size and not @roots.members.has(u32(parent - @start)) {
        if steps_left == 0 { return false }
        steps_left -= 1
        parent -= @gaps[parent - @start]
      }

      labels[at] = done.get(parent) else (@first_label + @roots.rank(u32(parent - @start)))
    }
  }

  true
}
