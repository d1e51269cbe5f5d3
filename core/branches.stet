// Reads a history as a tree.

import ./history { Merge }

// One side of a merge, which is either a single node or what an earlier merge made.
pub type Branch = node(u32) | merge(u32)

// The cluster with this name is what the last merge that kept the name made, or else a single node.
pub spec fn is_branch_of(branch: Branch, earlier: [Merge], name: u32) -> Bool {
  match branch {
    :node(node) => node == name and every merge in earlier { merge.kept != name }
    :merge(at) => at < earlier.size
      and earlier[at].kept == name
      and every later in at + 1..earlier.size { earlier[later].kept != name }
  }
}

pub spec fn are_branches_of(branches: [(Branch, Branch)], merges: [Merge]) -> Bool {
  branches.size == merges.size and every at, merge in merges {
    is_branch_of(branches[at].0, merges[..at], merge.kept)
      and is_branch_of(branches[at].1, merges[..at], merge.absorbed)
  }
}

// For each merge, the clusters that it kept and absorbed.
pub fn of_history(node_count: Size, merges: [Merge]) -> List<(Branch, Branch)> {
  claim are_branches_of(result, merges)

  var latest = List.filled_by(node_count, node => Branch.node(u32(node)))
  var branches = List<(Branch, Branch)>()
  for at, merge in merges {
    invariant latest.size <= 1 << 32
      and every name, branch in latest { is_branch_of(branch, merges[..at], u32(name)) }

    branches.push((latest[merge.kept], latest[merge.absorbed]))
    latest[merge.kept] = :merge(u32(at))
  }

  branches
}
