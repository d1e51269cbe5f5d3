// Sorts one thread's items into buckets, so that another thread can collect each bucket. That's how
// threads write to places that the data picks, with no locks or atomics.

pub type Buckets<T: Plain> { items: List<T>, starts: List<u32> }

// A counting sort, which keeps the items' order within each bucket. `visit` is called twice, and
// has to pass its function the same items both times, each with a bucket below `count`. There have
// to be fewer than 2^32 of them. `filler` is only used to make the list.
pub inline fn Buckets.of(count: Size, filler: T, visit: fn(fn(Int, T))) -> Buckets<T> {
  // The entry after a bucket's own becomes its start, and then moves to its end as the bucket
  // fills.
  var starts = List<u32>.filled(count + 2, 0)
  visit((bucket, _) => { starts[bucket + 2] += 1 })
  for at in 2..starts.size { starts[at] += starts[at - 1] }
  var items = List.filled(starts[count + 1], filler)
  visit((bucket, item) => {
    edit next = starts[bucket + 1]
    items[next] = item
    next += 1
  })

  Buckets { items, starts }
}

pub fn Buckets.get(self, bucket: Size) -> [T] { @items[@starts[bucket]..@starts[bucket + 1]] }

// Visits the items that every one of `filed` has in a bucket, each with the index of its Buckets.
pub inline fn each_in<T: Plain>(filed: [Buckets<T>], bucket: Size, visit: fn(Int, T)) {
  for index, own in filed {
    // A bucket is too short for the processor to read ahead, so the next one is asked for here.
    next = filed[min(index + 1, filed.size - 1)].get(bucket)
    filed[min(index + 4, filed.size - 1)].starts.prefetch(bucket)
    for at, item in own.get(bucket) {
      next.prefetch(at)
      visit(index, item)
    }
  }
}
