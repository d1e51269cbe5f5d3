// Describes a lasting cluster before its members are listed. Scoring and trimming both make these.

import ./history { Merge }

// The members are the nodes of the cluster that the history's merge at `last_merge` made.
pub data Summary { start: F64, end: F64, score: F64, last_merge: u32 }

// Each one's last merge makes a large cluster that's sealed.
pub spec fn are_sealed(all: [Summary], merges: [Merge], least_size: Int) -> Bool {
  every one in all {
    is_sealed(merges, one.last_merge) and merges[one.last_merge].size >= least_size
  }
}

// Only heavier merges change the cluster that this one made, so the cut at its weight has it.
pub spec fn is_sealed(merges: [Merge], at: Int) -> Bool {
  0 <= at < merges.size and every later in at + 1..merges.size {
    merges[later].weight > merges[at].weight
      or (merges[later].kept != merges[at].kept and merges[later].absorbed != merges[at].kept)
  }
}
