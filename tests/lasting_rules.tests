// Tries the rules for lasting clusters on generated networks.

import math
import random
import ./plain_lasting
import ./readings { outlines, rows }
import ./samples { Exponent, Shape, SmallLink, Survey, small_count }
import ../forest { LastingClusters, Link }

fn Survey.lasting_clusters(self, links: [Link]) -> LastingClusters {
  forest.connect(@node_count, links).lasting_clusters(@least_size, @resolution())
}

fn Survey.trimmed_clusters(self, links: [Link], trim: Int) -> LastingClusters {
  forest.connect(@node_count, links).trimmed_clusters(@least_size, @resolution(), trim)
}

fn Survey.plain_candidates(self, links: [Link]) -> List<plain_lasting.Candidate> {
  plain_lasting.candidates(@node_count, links, @least_size, @resolution())
}

fn expect_plain_answer(survey: Survey) {
  links = survey.round_links()
  chosen = plain_lasting.choose(survey.plain_candidates(links))
  expect_answer(survey.lasting_clusters(links), survey.node_count, chosen)
  for trim in 0..=50 {
    expect_answer(
      survey.trimmed_clusters(links, trim),
      survey.node_count,
      plain_lasting.trimmed(chosen, trim),
    )
  }
}

fn expect_answer(made: LastingClusters, node_count: Size, chosen: [plain_lasting.Candidate]) {
  expect rows(made) == chosen.map(one => (one.members(), one.start, one.end, one.score))

  nodes = List.filled_by(node_count, node => u32(node))
  labels = nodes.map(node => chosen.find_where(one => one.entries.has(node)).map(at => u32(at)))
  expect made.count == chosen.size and made.labels == labels
  expect made.noise == nodes.filter(node => labels[node] is none)
}

test "lasting clusters are the plain version's, at every trim" (survey: Survey) {
  expect_plain_answer(survey)
}

test "lasting clusters are the plain version's for networks of every shape" {
  expect_plain_answer(Survey {
    shape: each(Shape.all),
    node_count: 60,
    least_size: each(2, 3, 5),
    seed: u16(each(0..12)),
  })
}

// Trying every choice takes twice as long for each candidate.
type FewNodes = Int where 1 <= it <= 30

test "no other choice of candidates has a greater total score" (
  shape: Shape,
  node_count: FewNodes,
  seed: u16,
) {
  survey = Survey { shape, node_count, least_size: each(2, 3), seed }
  links = survey.rough_links()
  all = survey.plain_candidates(links)
  best = plain_lasting.best_total(plain_lasting.eligible(all))
  total = math.sum_of(survey.lasting_clusters(links).clusters, one => one.score)
  expect (total - best).abs() <= 1e-12 * best
}

fn expect_clusters_of_cuts(node_count: Size, links: [Link], least_size: Int, resolution: F64) {
  found = forest.connect(node_count, links)
  made = found.lasting_clusters(least_size, resolution)
  for one in made.clusters {
    just_before_end = F64.from_bits(one.end.bits() - 1)
    expect one.members.size >= least_size and found.cut(just_before_end).members().has(one.members)
    expect resolution <= one.start < one.end and one.score >= 0.0 and one.score.is_finite()
  }

  expect (made.clusters.flat_map(one => one.members) + made.noise).sorted()
    == List.filled_by(node_count, node => u32(node))
}

test "each lasting cluster is large, is one of a cut's, and shares no node" (survey: Survey) {
  expect_clusters_of_cuts(
    survey.node_count,
    survey.rough_links(),
    survey.least_size,
    survey.resolution(),
  )
}

test "lasting clusters are large, separate clusters of cuts at extreme weights and resolutions" (
  drawn: List<SmallLink>,
) {
  links = samples.small(drawn).filter(link => link.weight >= 0.0)
  for resolution in [F64.from_bits(1), 0.5, 1.0, F64.max_value()] {
    expect_clusters_of_cuts(small_count, links, 2, resolution)
  }
}

// The same links in another order, with some of them the other way around.
fn reordered(links: [Link], edit rng: random.Rng) -> List<Link> {
  var others = links.map(link => if rng.below(2) == 0 {
    link
  } else {
    Link { ..link, from: link.to, to: link.from }
  })

  rng.shuffle(edit others)
  others
}

test "the order of the links doesn't change the lasting clusters" (survey: Survey) {
  var rng = random.new(survey.seed)
  links = survey.rough_links()
  expect survey.lasting_clusters(reordered(links, edit rng)) == survey.lasting_clusters(links)
}

// Twelve pairs join at once, at weights from where the whole ties with them to where it just loses.
// So some choice would change if their scores were added up in the order of the links.
test "the order of the links doesn't settle a near tie" (seed: u16) {
  var rng = random.new(seed)
  starts = List.filled_by(12, _ => 1.0 + rng.float() / 2.0)
  tie = 24.0 / math.sum_of(starts, start => 1.0 / start)
  end = F64.from_bits(tie.bits() + u64(each(0..24)))

  // A pair that's apart keeps the exception from applying.
  var links: List<Link> = [Link { from: 24, to: 25, weight: 1.0 }]
  for pair, start in starts {
    links.push(Link { from: u32(2 * pair), to: u32(2 * pair + 1), weight: start })
    links.push(Link { from: u32(2 * pair), to: u32((2 * pair + 2) % 24), weight: end })
  }

  expected = forest.connect(26, links).lasting_clusters(2, 1.0)
  for _ in 0..8 {
    expect forest.connect(26, reordered(links, edit rng)).lasting_clusters(2, 1.0) == expected
  }
}

type Trim = Int where 0 <= it <= 50

test "the order of the links changes nothing under a trim" (survey: Survey, trim: Trim) {
  var rng = random.new(survey.seed)
  links = survey.rough_links()
  expect survey.trimmed_clusters(reordered(links, edit rng), trim)
    == survey.trimmed_clusters(links, trim)
}

fn expect_harmless_trim(
  node_count: Size,
  links: [Link],
  least_size: Int,
  resolution: F64,
  trim: Trim,
) {
  found = forest.connect(node_count, links)
  untrimmed = found.lasting_clusters(least_size, resolution)
  made = found.trimmed_clusters(least_size, resolution, trim)
  all = plain_lasting.candidates(node_count, links, least_size, resolution)
  expect made.count == untrimmed.count
  for original in untrimmed.clusters {
    one = made.clusters.first_where(other => other.members.all(node => original.members.has(node)))
      else panic("a cluster is lost, or has gained a member")
    lost = original.members.filter(node => not one.members.has(node))
    expect 100 * lost.size <= trim * original.members.size
      and lost.all(node => made.noise.has(node))
    expect (one.start, one.end, one.score) == (original.start, original.end, original.score)
    expect one.members.size >= least_size
    expect links.any(link => found.cut(link.weight).members().has(one.members))

    entries = all.first_where(other => other.members() == original.members)?.entries
      else panic("a cluster isn't a candidate")
    expect one.members.all(node => lost.all(other => entries[node] < entries[other]))
  }
}

test "a trim takes only a few of the last to enter, and leaves large clusters of cuts" (
  survey: Survey,
  trim: Trim,
) {
  expect_harmless_trim(
    survey.node_count,
    survey.rough_links(),
    survey.least_size,
    survey.resolution(),
    trim,
  )
}

test "a trim takes only a few of the last to enter, at extreme weights and resolutions" (
  drawn: List<SmallLink>,
) {
  links = samples.small(drawn).filter(link => link.weight >= 0.0)
  for resolution in [F64.from_bits(1), 0.5, 1.0, F64.max_value()] {
    for trim in [25, 50] {
      expect_harmless_trim(small_count, links, 2, resolution, trim)
    }
  }
}

fn expect_same_at_finer_resolutions(node_count: Size, links: [Link], least_size: Int, trim: Trim) {
  found = forest.connect(node_count, links)
  lightest = links.map(link => link.weight).min() else panic("there's a link")
  expected = outlines(found.trimmed_clusters(least_size, lightest, trim))
  for resolution in [lightest.nextafter(0.0), 1.0, 0.1, 0.01, 0.001, 1e-300, F64.from_bits(1)] {
    if resolution > lightest { continue }
    expect outlines(found.trimmed_clusters(least_size, resolution, trim)) == expected
  }
}

test "all resolutions up to the lightest weight give the same clusters" (
  survey: Survey,
  one: Exponent,
  other: Exponent,
  trim: Trim,
) {
  links = survey.whole_links([one, each(one, other)])
  expect_same_at_finer_resolutions(survey.node_count, links, survey.least_size, trim)
}

test "finer resolutions give the same clusters in large grids with whole weights" {
  seed = each(0..4)
  var rng = random.new(seed), links = samples.shaped(:grid, :equal, 10_000, 20_000, seed)
  for edit link in links { link.weight = F64(1 + rng.below(30)) }
  expect_same_at_finer_resolutions(10_000, links, 2, each(0, 30))
}
