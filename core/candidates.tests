import ./network { Link }
import ../forest
import ../tests/plain_lasting
import ../tests/samples { Survey, links_of }

// Each candidate's size, start, end and score, in order.
fn figures(
  node_count: Size,
  links: [Link],
  least_size: Int,
  resolution: F64,
) -> List<(Int, F64, F64, F64)> {
  merges = forest.connect(node_count, links).merges
  all = of_history(node_count, merges, least_size, resolution)
  (all.winners + all.losers)
    .map(one => (Int(merges[one.last_merge].size), one.start, one.end, one.score))
    .sorted_by(row => row)
}

test "a node that's taken in as a candidate ends isn't its member" {
  links = links_of([(0, 1, 1.0), (3, 4, 1.0), (1, 2, 4.0), (2, 3, 4.0)])
  expect figures(5, links, 2, 1.0)
    == [(2, 1.0, 4.0, 1.5), (2, 1.0, 4.0, 1.5), (5, 4.0, F64.infinity(), 1.25)]
}

test "the candidates are the plain version's" (survey: Survey) {
  (links, resolution) = (survey.round_links(), survey.resolution())
  expect figures(survey.node_count, links, survey.least_size, resolution)
    == plain_lasting.candidates(survey.node_count, links, survey.least_size, resolution)
      .map(one => (Int(one.entries.size), one.start, one.end, one.score))
      .sorted_by(row => row)
}

test "a score keeps its digits when the end is just above the start" {
  links = links_of([(0, 1, 3e15), (2, 3, 3e15), (1, 2, 3e15 + 1.0)])
  (_, _, _, score) = figures(4, links, 2, 1.0)[0]
  expect (score / (2.0 / 9e30) - 1.0).abs() < 1e-14
}
