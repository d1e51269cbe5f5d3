// Sorts one thread's items into buckets, so that another thread can collect each bucket. That's how
// threads write to places that the data picks, with no locks or atomics.

pub type Buckets<T: Plain> { pub readonly items: List<T>, starts: List<u32> }

// A counting sort of `item_at(0..size)`, which keeps their order within each bucket. `bucket_of` is
// given an item's index, and has to return a number below `count`.
pub inline fn Buckets.of(
  size: Size,
  item_at: fn(Int) -> T,
  count: Size,
  bucket_of: fn(Int) -> Int,
) -> Buckets<T> {
  require size < 1 << 32

  var starts = List<u32>.filled(count + 1, 0)
  if size == 0 { return Buckets { items: [], starts } }

  // Each entry becomes its bucket's end, and then moves down to its start as the bucket fills.
  for at in 0..size { starts[bucket_of(at)] += 1 }
  for bucket in 1..=count { starts[bucket] += starts[bucket - 1] }
  var items = List.filled(size, item_at(0))
  for at in reverse 0..size {
    edit start = starts[bucket_of(at)]
    start -= 1
    items[start] = item_at(at)
  }

  Buckets { items, starts }
}

pub fn Buckets.get(self, bucket: Size) -> [T] { @items[@starts[bucket]..@starts[bucket + 1]] }

// Asks early for the start of a bucket, since a short one ends before the processor would notice
// it.
pub inline fn Buckets.prefetch(self, bucket: Size) {
  for at in 0..8 { @items.prefetch(@starts[bucket] + 4 * at) }
}

// How many items are in the buckets before this one.
pub fn Buckets.count_before(self, bucket: Size) -> Size { @starts[bucket] }

pub fn Buckets.into_items(take self) -> List<T> { take @items }
