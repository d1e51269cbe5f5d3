// Sorts one thread's items into buckets, so that another thread can collect each bucket. That's how
// threads write to places that the data picks, with no locks or atomics.

part proofs/buckets

pub type Buckets<T: Plain> { items: List<T>, starts: List<u32> }

pub data Entry<T: Plain> { bucket: Int, item: T }

// How many entries each source makes.
pub type Sides = Int where 1 <= it <= 2

// The entries that some sources make, in order.
pub spec fn entries_of<S: Plain, T: Plain>(
  sources: [S],
  sides: Sides,
  entry: fn(Size, S, Size) -> Entry<T>,
) -> [Entry<T>] {
  opaque

  require sources.size <= 1 << 48
  claim result.size == sources.size * sides
  claim every at, source in sources {
    identical(result[at * sides], entry(at, source, 0))
      and (sides == 1 or identical(result[at * sides + 1], entry(at, source, 1)))
  }

  claim every made in result {
    any at, source in sources {
      identical(made, entry(at, source, 0))
        or (sides == 2 and identical(made, entry(at, source, 1)))
    }
  }

  last = sources.last() else return []
  at = sources.size - 1
  entries_of(sources[..at], sides, entry)
    + [entry(at, last, 0)]
    + if sides == 2 { [entry(at, last, 1)] } else { [] }
}

pub spec fn items_in<T: Plain>(entries: [Entry<T>], bucket: Int) -> [T] {
  entries.filter(entry => entry.bucket == bucket).map(entry => entry.item)
}

pub spec fn Buckets.contents(self, bucket: Int) -> [T] {
  if 0 <= bucket < @starts.size - 1 and @starts[bucket] <= @starts[bucket + 1] <= @items.size {
    @items[@starts[bucket]..@starts[bucket + 1]]
  } else {
    []
  }
}

pub spec fn Buckets.holds(self, entry: Entry<T>) -> Bool {
  any item in @contents(entry.bucket) { identical(item, entry.item) }
}

// A counting sort, which keeps the items' order within each bucket. `entry` is given a source's
// index, the source and a side, and has to return a bucket below `count`. There have to be fewer
// than 2^32 entries. `filler` is only used to make the list.
pub inline fn Buckets.of<T: Plain, S: Plain>(
  count: Size,
  filler: T,
  sources: [S],
  sides: Sides,
  entry: pure fn(Size, S, Size) -> Entry<T>,
) -> Buckets<T> {
  spec entries = entries_of(sources, sides, entry)

  claim every bucket in 0..count {
    identical(result.contents(bucket), items_in(entries, bucket))
  }

  claim every made in entries { 0 <= made.bucket < count and result.holds(made) }
  claim every bucket in 0..count {
    every item in result.contents(bucket) {
      any made in entries { made.bucket == bucket and identical(made.item, item) }
    }
  }

  // The entry after a bucket's own becomes its start, and then moves to its end as the bucket
  // fills.
  var starts = List<u32>.filled(count + 2, 0)
  for at, source in sources {
    invariant are_counts(starts, entries[..at * sides], count)

    for side in 0..sides {
      invariant are_counts(starts, entries[..at * sides + side], count)

      prove identical(entries[at * sides + side], entry(at, source, side))
      starts[Size(entry(at, source, side).bucket) + 2] += 1
    }
  }

  spec counts = starts
  for at in 2..starts.size {
    invariant starts.size == counts.size and starts[at..] == counts[at..] and starts[0] == 0
    invariant every bucket in 0..at - 1 { starts[bucket + 1] == start_of(entries, bucket) }

    starts[at] += starts[at - 1]
  }

  var items = List.filled(starts[count + 1], filler)
  for at, source in sources {
    invariant is_filled(items, starts, entries, at * sides, count)

    for side in 0..sides {
      invariant is_filled(items, starts, entries, at * sides + side, count)

      Entry { bucket, item } = entry(at, source, side)
      prove identical(entries[at * sides + side], Entry { bucket, item })
      spec (items_before, starts_before) = (items, starts)
      edit next = starts[bucket + 1]
      items[next] = item
      next += 1
      proof one_more_is_filed(
        items_before,
        starts_before,
        items,
        starts,
        entries,
        at * sides + side,
        count,
      )
    }
  }

  proof all_are_filed(items, starts, entries, count)
  Buckets { items, starts }
}

pub fn Buckets.get(self, bucket: Size) -> [T] {
  claim identical(result, @contents(bucket))

  @items[@starts[bucket]..@starts[bucket + 1]]
}

// The bucket that a pass over `filed` reads after this one. A bucket is too short for the processor
// to read ahead, so the pass should ask for each item of it early.
pub inline fn next_in<T: Plain>(filed: [Buckets<T>], index: Size, bucket: Size) -> [T] {
  filed[min(index + 4, filed.size - 1)].starts.prefetch(bucket)
  filed[min(index + 1, filed.size - 1)].get(bucket)
}
