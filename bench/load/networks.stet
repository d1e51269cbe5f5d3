// Makes the three networks of the load, which are the same on every run.

import forest { Link }
import random
import splitmix

pub table Network | node_count: Size {
  items           | 10_000_000
  cables          | 25_000_000
  points          | 14_000
}

pub fn make(network: Network) -> List<Link> {
  match network {
    :items => similar_items(network.node_count)
    :cables => cable_map(network.node_count.isqrt())
    :points => clumped_points(network.node_count)
  }
}

const blank = Link { from: 0, to: 0, weight: 0.0 }
const similar_count = 10
const cube_side = 216

// Each item is somewhere in its own cell of a cube, and is linked to the nearest ten in the cells
// around it. So most links are listed from both ends. The items' numbers are shuffled.
fn similar_items(count: Size) -> List<Link> {
  var cells = List.filled_by(count, item => u32(item)), rng = random.new(1)
  rng.shuffle(edit cells)
  var items = List<u32>.filled(count, 0)
  for item, cell in cells { items[cell] = u32(item) }

  var links = List.filled(similar_count * count, blank)
  links.parallel_chunks(similar_count, (start, edit nearest) => {
    item = start / similar_count
    nearest.fill(Link { ..blank, weight: F64.infinity() })
    for around in 0..27 {
      step = [around % 3 - 1, around / 3 % 3 - 1, around / 9 - 1]
      if step == [0, 0, 0] { continue }
      cell = (cells[item] + step[0] + cube_side * (step[1] + cube_side * step[2])).floor_mod(count)
      weight = distance(cells[item], cell, step)
      keep_lightest(edit nearest, Link { from: u32(item), to: items[cell], weight })
    }
  })

  links
}

fn distance(cell: Size, other: Size, step: [Int; 3]) -> F64 {
  var squares = 0.0
  for axis in 0..3 {
    gap = F64(step[axis]) + offset(other, axis) - offset(cell, axis)
    squares += gap * gap
  }

  squares.sqrt()
}

fn offset(cell: Size, axis: Size) -> F64 {
  F64((splitmix.mix(u64(cell)) >> (21 * axis)) % (1 << 21)) / F64(1 << 21)
}

fn keep_lightest(edit sorted: [Link], link: Link) {
  var at = sorted.size
  while at > 0 and link.weight < sorted[at - 1].weight {
    if at < sorted.size { sorted[at] = sorted[at - 1] }
    at -= 1
  }

  if at < sorted.size { sorted[at] = link }
}

fn cable_map(side: Size) -> List<Link> {
  var links = List<Link>(), rng = random.new(2)
  links.reserve(2 * side * side)
  for site in 0..side * side {
    for (next, exists) in [
      (site + 1, site % side < side - 1),
      (site + side, site / side < side - 1),
    ] {
      if exists {
        links.push(Link { from: u32(site), to: u32(next), weight: F64(1 + rng.below(1000)) })
      }
    }
  }

  links
}

// The clumps differ in spread, and a point's number doesn't say which one it's in.
fn clumped_points(count: Size) -> List<Link> {
  var rng = random.new(3)
  points = List.filled_by(count, _ => {
    clump = rng.below(20)
    spread = 5.0 + F64(clump) / 2.0
    (F64(clump % 5 * 200) + spread * rng.normal(), F64(clump / 5 * 200) + spread * rng.normal())
  })

  var links = List<Link>()
  links.reserve(count * (count - 1) / 2)
  for from, (x, y) in points {
    for to in from + 1..count {
      (east, north) = (points[to].0 - x, points[to].1 - y)
      links.push(Link {
        from: u32(from),
        to: u32(to),
        weight: (east * east + north * north).sqrt(),
      })
    }
  }

  links
}
