// Makes chains. This isn't in samples.tests, since programs that are built use it too.

import ../core/network { Link }

// Link `at` joins nodes `at` and `at + 1`.
pub fn chain(weights: [F64]) -> List<Link> {
  List.filled_by(weights.size, at => Link { from: u32(at), to: u32(at + 1), weight: weights[at] })
}
