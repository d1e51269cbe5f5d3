// Judges scores, and the choices that they decide, by arithmetic that never rounds.

import big { Integer }
import ./chains { chain }
import ./plain_lasting
import ./readings { member_lists }
import ./samples { Exponent, Shape, SmallLink, Survey, small_count }
import ./ties { Inside }
import ../core/candidates
import ../forest { Link }

data Fraction { top: Integer, bottom: Integer }

// The exact value of a finite float.
fn Fraction.of(number: F64) -> Fraction {
  (digits, exponent) = number.frexp()
  Fraction {
    top: Integer.from_int(Int(digits.ldexp(53))).shl(max(exponent, 0)),
    bottom: Integer.from_int(1).shl(53 + max(-exponent, 0)),
  }
}

// Each candidate's score, as a whole number of parts, and how many parts make a score of 1.
fn exact_scores(all: [plain_lasting.Candidate], resolution: F64) -> (List<Integer>, Integer) {
  var levels = all.flat_map(one => one.entries.values()).sorted()
  levels.dedup()

  // Each level divides this.
  var common = Integer.from_int(1).shl(1024)
  for level in levels { common = common.mul_int(Int(level.frexp().0.ldexp(53))) }

  scores = all.map(one => {
    var sum = divided(common, one.end).mul_int(-one.entries.size)
    for entry in one.entries.values() { sum = sum.add(divided(common, entry)) }
    sum.mul(Fraction.of(resolution).top)
  })

  (scores, common.mul(Fraction.of(resolution).bottom))
}

fn divided(multiple: Integer, level: F64) -> Integer {
  if not level.is_finite() { return Integer.from_int(0) }
  Fraction { top, bottom } = Fraction.of(level)
  division = multiple.mul(bottom).div_rem_floor(top) else panic("a level is above 0")
  expect division.remainder.is_zero()
  division.quotient
}

// It falls short by at least one part in 10^14.
fn is_clearly_less(score: Integer, other: Integer) -> Bool {
  other.sub(score).mul_int(100_000_000_000_000).compare(other) >= 0
}

fn expect_right_choices(node_count: Size, links: [Link], least_size: Int, resolution: F64) {
  found = forest.connect(node_count, links)
  given = candidates.of_history(node_count, found.merges, least_size, resolution)
  all = plain_lasting.candidates(node_count, links, least_size, resolution)
  (scores, parts) = exact_scores(all, resolution)

  // These are places in `all`. The exception can only leave out its last.
  var chosen = List<Size>()
  for at, one in plain_lasting.eligible(all) {
    members = one.members()
    made = (given.winners + given.losers).first_where(
      other => other.start == one.start and found.merges[other.last_merge].kept == members[0]
    ) else panic("a candidate is missing")
    score = scores[at].divide_to_float(parts) else panic("a score fits a float")
    expect made.score.is_near(score, 1e-15 * score + F64.from_bits(1))

    var inner = Integer.from_int(0)
    for other in chosen {
      if all[other].overlaps(members) { inner = inner.add(scores[other]) }
    }

    wins = given.winners.has(made)
    if scores[at].compare(inner) >= 0 { expect wins }
    if is_clearly_less(scores[at], inner) { expect not wins }
    if wins {
      chosen.retain(other => not all[other].overlaps(members))
      chosen.push(at)
    }
  }

  expect member_lists(found.lasting_clusters(least_size, resolution))
    == chosen.map(at => all[at].members()).sorted()
}

fn expect_right_choices_at_any_resolution(survey: Survey, one: Exponent, other: Exponent) {
  links = survey.whole_links([one, other])
  for resolution in [F64.from_bits(1), 0.001, 1.0, 3.0.ldexp(one), 4.5.ldexp(other)] {
    expect_right_choices(survey.node_count, links, survey.least_size, resolution)
  }
}

test "choices follow the exact scores, for weights of any size" (
  survey: Survey,
  one: Exponent,
  other: Exponent,
) {
  expect_right_choices_at_any_resolution(survey, one, other)
}

test "choices follow the exact scores in networks of every shape" {
  survey = Survey { shape: each(Shape.all), node_count: 60, least_size: 2, seed: u16(each(0..8)) }
  (one, other) = each((0, 0), (1019, 1019), (-1074, -1074), (-1074, 1019), (-1026, -1024))
  expect_right_choices_at_any_resolution(survey, one, other)
}

test "choices follow the exact scores for extreme weights" (drawn: List<SmallLink>) {
  links = samples.small(drawn).filter(link => link.weight >= 0.0)
  for resolution in [F64.from_bits(1), 0.5, 1.0, F64.max_value()] {
    expect_right_choices(small_count, links, 2, resolution)
  }
}

test "choices follow the exact scores wherever two pairs join, at whole weights up to 20" {
  end = each(3..21)
  join = each(2..end)
  for one in 1..join {
    for other in one..join {
      weights = [one, join, other, end, 1].map(weight => F64(weight))
      expect_right_choices(6, chain(weights), 2, 0.01)
    }
  }
}

test "a tie of long sums goes to the outer candidate, and a slight shortfall doesn't" {
  (inside, count, seed) = (each(Inside.all), each(3, 300, 30_000), each(0..4))
  inner_count = if inside is :growing { 2 } else { count }
  for (shortfall, expected) in [(0.0, 2), (2e-14, inner_count + 1)] {
    links = ties.links(inside, count, seed, shortfall)
    expect forest.connect(links.size + 1, links).lasting_clusters(2, 0.001).count == expected
  }
}
