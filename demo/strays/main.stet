// Finds five clumps of points among strays, and shows what the two settings and a trim do.

import forest { Link }
import random

data Point { east: F64, north: F64 }

// Each clump has 100 points, and is wider than the one before. The 60 strays are anywhere.
fn scatter() -> List<Point> {
  var rng = random.new(1), points = List<Point>()
  for clump in 0..5 {
    (middle, width) = (10.0 + 20.0 * F64(clump), 1.0 + 0.5 * F64(clump))
    for _ in 0..100 {
      points.push(Point { east: middle + width * rng.normal(), north: 50.0 + width * rng.normal() })
    }
  }

  for _ in 0..60 {
    points.push(Point { east: 100.0 * rng.float(), north: 100.0 * rng.float() })
  }

  points
}

fn distances(points: [Point]) -> List<Link> {
  var links = List<Link>()
  for to, one in points {
    for from, other in points[..to] {
      weight = (one.east - other.east).hypot(one.north - other.north)
      links.push(Link { from: u32(from), to: u32(to), weight })
    }
  }

  links
}

fn main() {
  points = scatter()
  found = forest.connect(points.size, distances(points))

  cut = found.cut_into(5) else panic("the history has this many clusters")
  Console.print("A cut into 5 has clusters of {cut.members().map(nodes => nodes.size)}")

  lasting = found.lasting_clusters(20, 0.01)
  Console.print(
    "\nThere are {lasting.count} lasting clusters, and {lasting.noise.size} points are noise:"
  )
  for one in lasting.clusters {
    Console.print(
      "  {one.members.size} points, from {one.start.to_fixed(2)} to {one.end.to_fixed(2)}"
    )
  }

  Console.print("\nWith other settings:")
  for (least_size, resolution) in [
    (2, 0.01),
    (10, 0.01),
    (80, 0.01),
    (150, 0.01),
    (20, 1.0),
    (20, 10.0),
  ] {
    count = found.lasting_clusters(least_size, resolution).count
    Console.print("  least size {least_size} and resolution {resolution} give {count}")
  }

  Console.print("\nWith a trim:")
  for trim in [0, 5, 10, 20] {
    noise = found.trimmed_clusters(20, 0.01, trim).noise
    strays = noise.count(node => node >= 500)
    Console.print(
      "  {trim} percent makes noise of {strays} strays and {noise.size - strays} others"
    )
  }
}
