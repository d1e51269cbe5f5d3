// Reads answers as tuples, which a test can compare with ones that it writes out.

import ../core/edges { Edges }
import ../forest { LastingClusters }

// The end of a cluster that never joins another.
pub const endless = F64.infinity()

// Each cluster's members, start, end and score.
pub fn rows(made: LastingClusters) -> List<(List<u32>, F64, F64, F64)> {
  made.clusters.map(one => (one.members, one.start, one.end, one.score))
}

// Each cluster's members, start and end.
pub fn outlines(made: LastingClusters) -> List<(List<u32>, F64, F64)> {
  made.clusters.map(one => (one.members, one.start, one.end))
}

pub fn member_lists(made: LastingClusters) -> List<List<u32>> {
  made.clusters.map(one => one.members)
}

// Each edge's position, and the groups at its ends.
pub fn ends(found: Edges) -> List<(u32, u32, u32)> {
  found.blocks.flat_map(block => block.edges).map(edge => (edge.position, edge.from, edge.to))
}
