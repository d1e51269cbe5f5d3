// Networks for the tests.

import random
import ../core/network { Link }

pub const odd_weights: List<F64> = [
  -F64.infinity(),
  -2.5,
  -0.0,
  0.0,
  F64.from_bits(1),
  1.0,
  1.0 + F64.epsilon(),
  F64.max_value(),
  F64.infinity(),
]

// With so few nodes and weights, loops, repeats and ties are common.
pub const small_count = 8
pub type SmallNode = u32 where it < small_count
pub type OddWeight = Int where 0 <= it < 9
pub type SmallLink = (SmallNode, SmallNode, OddWeight)

pub fn small(drawn: [SmallLink]) -> List<Link> {
  drawn.map(((from, to, weight)) => Link { from, to, weight: odd_weights[weight] })
}

pub type Shape = scattered | chain | star | islands | dense_core | grid
pub type Weights = distinct | few | equal | rising | falling | odd

pub fn shaped(shape: Shape, weights: Weights, nodes: Size, count: Size, seed: Int) -> List<Link> {
  var rng = random.new(seed)
  List.filled_by(count, at => {
    node = rng.below(nodes)
    (from, to) = match shape {
      :scattered => (node, rng.below(nodes))
      :chain => (at % nodes, (at + 1) % nodes)
      // Links are listed by node, on a grid four nodes wide, and a few lead anywhere.
      :grid => {
        site = at * nodes / count
        (site, if at % 37 == 0 { node } else { min(site + [1, 4, 5][at % 3], nodes - 1) })
      }
      :star => (node, nodes / 2)
      :islands => (node, min(node / 5 * 5 + rng.below(5), nodes - 1))
      :dense_core => if 8 * at < 7 * count {
        (node / 8, rng.below(nodes) / 8)
      } else {
        (node, rng.below(nodes))
      }
    }

    weight = match weights {
      :distinct => rng.normal()
      :few => F64(rng.below(3))
      :equal => 0.1
      :rising => F64(at)
      :falling => F64(-at)
      :odd => odd_weights[rng.below(odd_weights.size)]
    }

    Link { from: u32(from), to: u32(to), weight }
  })
}

pub fn links_of(rows: [(u32, u32, F64)]) -> List<Link> {
  rows.map(((from, to, weight)) => Link { from, to, weight })
}

// Scores that are made of these aren't rounded, so long as the resolution is a power of two as
// well.
const round_distances = [-0.0, 0.0, 0.25, 0.5, 1.0, 2.0, 4.0, 8.0, 16.0, 32.0, 64.0, F64.infinity()]

pub type NodeCount = Int where 1 <= it <= 60
pub type LeastSize = Int where 2 <= it <= 6

// A network whose weights are distances, and the settings to find its lasting clusters with.
pub data Survey { shape: Shape, node_count: NodeCount, least_size: LeastSize, seed: u16 }

pub fn Survey.resolution(self) -> F64 { [0.125, 0.5, 2.0][@seed % 3] }

// Ties are common, and scores are exact.
pub fn Survey.round_links(self) -> List<Link> {
  @links((edit rng) => round_distances[rng.below(round_distances.size)])
}

// The weights have from 5 to 500 values, and scores are rounded.
pub fn Survey.rough_links(self) -> List<Link> {
  values = [5, 12, 40, 100, 500][@seed % 5]
  @links((edit rng) => 17.3 * F64(rng.below(values)) / F64(values))
}

// Two to this power is a float, and so is 30 times that.
pub type Exponent = Int where -1074 <= it <= 1019

// Each weight is a small whole number times two to one of these powers. Scores that are made of
// those are rounded, and yet often tie exactly.
pub fn Survey.whole_links(self, exponents: [Exponent]) -> List<Link> {
  wholes = [2.0, 3.0, 4.0, 5.0, 6.0, 10.0, 12.0, 15.0, 20.0, 30.0]
  @links((edit rng) => wholes[rng.below(wholes.size)].ldexp(exponents[rng.below(exponents.size)]))
}

fn Survey.links(self, draw_weight: fn(edit random.Rng) -> F64) -> List<Link> {
  var rng = random.new(@seed)
  var links = shaped(@shape, :equal, @node_count, @node_count * (1 + @seed % 2), rng.below(1000))
  for edit link in links { link.weight = draw_weight(edit rng) }
  links
}
