// Why the counting sort leaves each bucket with just its own items.

part of buckets

spec fn count_in<T: Plain>(entries: [Entry<T>], bucket: Int) -> Int {
  entries.count(entry => entry.bucket == bucket)
}

spec fn start_of<T: Plain>(entries: [Entry<T>], bucket: Int) -> Int {
  if bucket <= 0 {
    0
  } else {
    start_of(entries, bucket - 1) + count_in(entries, bucket - 1)
  }
}

spec fn are_counts<T: Plain>(counts: [u32], entries: [Entry<T>], count: Int) -> Bool {
  counts.size == count + 2 >= 2
    and counts[0] == counts[1] == 0
    and (every entry in entries { 0 <= entry.bucket < count })
    and every bucket in 0..count { counts[bucket + 2] == count_in(entries, bucket) }
}

// Each bucket has its share of the first `done` entries, and `ends` says where the next one goes.
spec fn is_filled<T: Plain>(
  items: [T],
  ends: [u32],
  entries: [Entry<T>],
  done: Int,
  count: Int,
) -> Bool {
  ends.size == count + 2 >= 2
    and ends[0] == 0
    and 0 <= done <= entries.size
    and items.size == start_of(entries, count)
    and every bucket in 0..count {
      0 <= start_of(entries, bucket) <= ends[bucket + 1] <= items.size
        and identical(
          items[start_of(entries, bucket)..ends[bucket + 1]],
          items_in(entries[..done], bucket),
        )
    }
}

proof fn starts_rise<T: Plain>(entries: [Entry<T>], low: Int, high: Int) {
  about start_of(entries, low), start_of(entries, high)
  claim if 0 <= low < high {
    start_of(entries, low) + count_in(entries, low) <= start_of(entries, high)
  }

  claim 0 <= start_of(entries, low)
}

proof fn end_follows_items<T: Plain>(
  items: [T],
  ends: [u32],
  entries: [Entry<T>],
  done: Int,
  count: Int,
  bucket: Int,
) {
  require is_filled(items, ends, entries, done, count), 0 <= bucket < count
  claim ends[bucket + 1] == start_of(entries, bucket) + count_in(entries[..done], bucket)
}

proof fn one_more_is_filed<T: Plain>(
  items: [T],
  ends: [u32],
  new_items: [T],
  new_ends: [u32],
  entries: [Entry<T>],
  done: Int,
  count: Int,
) {
  require is_filled(items, ends, entries, done, count), done < entries.size
  require 0 <= entries[done].bucket < count, ends[entries[done].bucket + 1] < items.size
  require identical(
    new_items,
    items.with_item_at(ends[entries[done].bucket + 1], entries[done].item),
  )
  require new_ends.size == ends.size
  require every at in 0..ends.size {
    new_ends[at] == ends[at] + if at == entries[done].bucket + 1 { 1 } else { 0 }
  }

  claim is_filled(new_items, new_ends, entries, done + 1, count)

  prove every bucket in 0..count {
    ends[bucket + 1] == start_of(entries, bucket) + count_in(entries[..done], bucket)
  } by {
    end_follows_items(items, ends, entries, done, count, bucket)
  }

  prove every bucket in 0..count {
    count_in(entries[..done + 1], bucket) <= count_in(entries, bucket)
  }
}

proof fn all_are_filed<T: Plain>(items: [T], ends: [u32], entries: [Entry<T>], count: Int) {
  require is_filled(items, ends, entries, entries.size, count)
  claim every bucket in 0..count + 1 { ends[bucket] == start_of(entries, bucket) } by {
    if bucket > 0 {
      end_follows_items(items, ends, entries, entries.size, count, bucket - 1)
    }
  }
}

pub proof fn buckets_keep_order<T: Plain>(entries: [Entry<T>], rank: fn(T) -> Int) {
  require every later, entry in entries {
    every at in 0..later { rank(entries[at].item) < rank(entry.item) }
  }

  claim every bucket: Int {
    items = items_in(entries, bucket)
    every later, item in items {
      every at in 0..later { rank(items[at]) < rank(item) }
    }
  }

  if entries.size > 0 { buckets_keep_order(entries[..entries.size - 1], rank) }
}
