// Examples of divisions.

import tracking { CloseCall, Division, DivisionOptions, Kin, Lineage, Link, Options, Place }
import ./helpers { apart, at, divide, off_center, paths, steady, still, usual, usual_dividing }

// Like `divide`, but every pair has this score.
fn divide_at(lists: [List<F64>], score: F64, limit: F64 = 1.0) -> Lineage<F64> {
  tracking.link_dividing(lists, usual, DivisionOptions { limit }, apart, (_, _, _) => score)
}

test "a mother's track ends, and each of her daughters starts one" {
  lists: List<List<F64>> = [[10.0], [8.0, 11.5], [7.0, 12.0]]
  options = Options { limit: 3.0, rival_margin: 1.0 }
  found = divide(lists, options)
  expect paths(found.tracking) == [[10.0], [8.0, 7.0], [11.5, 12.0]]
  expect found.divisions == [Division { mother: 0, daughters: [1, 2], score: 0.25 }]
  daughter = Kin { mother: 0, founder: 0, generation: 1 }
  expect found.kin == [Kin { daughters: [1, 2], founder: 0 }, daughter, daughter]
  expect found.tracking.close_calls.is_empty()

  plain = tracking.link(lists, options, apart)
  expect paths(plain) == [[10.0, 11.5, 12.0], [8.0, 7.0]]
  expect plain.close_calls.map(call => (call.link.from, call.link.to)) == [(at(0, 0), at(1, 1))]
}

test "a division may be at the limit and the division limit, and not past either" {
  expect divide([[10.0], [9.0, 13.0]]).divisions
    == [Division { mother: 0, daughters: [1, 2], score: 1.0 }]
  expect divide([[10.0], [9.5, 13.0]]).divisions.is_empty()
  expect divide([[10.0], [8.0, 13.5]]).divisions.is_empty()
}

test "a negative or NaN score fails, and names the mother and both items, if it's asked for" {
  bad = each(F64.nan(), -5e-324, -F64.infinity())
  expect divide_at([[10.0], [each(9.0, 9.5), 13.0]], bad) fails :bad_score(
    Place { list: 0, index: 0 },
    Place { list: 1, index: 0 },
    Place { list: 1, index: 1 },
  )

  expect divide_at([[10.0], [50.0, 10.0], [13.0, 50.0, 9.0]], bad) fails :bad_score(
    Place { list: 1, index: 1 },
    Place { list: 2, index: 2 },
    Place { list: 2, index: 0 },
  )

  expect paths(divide_at([[10.0], [8.0, 13.5]], bad).tracking) == [[10.0, 8.0], [13.5]]
}

test "of two choices that cost the same, the one with more divisions is taken" {
  lists: List<List<F64>> = [[0.0, 4.0], [-1.5, -0.5, 1.5, 4.5]]
  both = divide(lists, dividing: DivisionOptions { limit: 1.5 })
  expect paths(both.tracking) == [[0.0], [4.0], [-1.5], [-0.5], [1.5], [4.5]]
  expect both.divisions == [
    Division { mother: 0, daughters: [2, 3], score: 1.0 },
    Division { mother: 1, daughters: [4, 5], score: 1.0 },
  ]

  rival = Link { from: at(0, 0), to: at(1, 2), distance: 1.5 }
  expect both.tracking.close_calls == [
    CloseCall { link: Link { from: at(0, 0), to: at(1, 0), distance: 1.5 }, rival },
    CloseCall { link: Link { from: at(0, 1), to: at(1, 2), distance: 2.5 }, rival },
  ]

  one = divide(lists, dividing: DivisionOptions { limit: 1.25 })
  expect paths(one.tracking) == [[0.0], [4.0, 4.5], [-1.5], [-0.5], [1.5]]
  expect one.divisions == [Division { mother: 0, daughters: [3, 4], score: 0.5 }]
  expect one.kin[2] == Kin { founder: 2 }
}

test "a track that was joined may divide, and a join comes before a division" {
  options = Options { limit: 3.0, max_gap: 1 }
  expect divide([[10.0], [], [8.0, 11.5]], options).divisions
    == [Division { mother: 0, daughters: [1, 2], score: 0.25 }]

  joined = divide([[10.0, 7.0], [10.0], [8.0, 11.5]], options)
  expect paths(joined.tracking) == [[10.0, 10.0, 11.5], [7.0, 8.0]] and joined.divisions.is_empty()
}

test "a daughter can't divide before the shortest cycle, but a track with no mother can" {
  lists: List<List<F64>> = [[10.0], [8.0, 11.5], [8.0, 11.5], [7.0, 9.25, 11.5]]
  found = divide(lists, dividing: DivisionOptions { limit: 1.0, shortest_cycle: 2 })
  expect paths(found.tracking) == [[10.0], [8.0, 8.0], [11.5, 11.5, 11.5], [7.0], [9.25]]
  expect found.divisions.map(each => (each.mother, each.daughters)) == [(0, [1, 2]), (1, [3, 4])]
  granddaughter = Kin { mother: 1, founder: 0, generation: 2 }
  expect found.kin[3..] == [granddaughter, granddaughter]

  slower = divide(lists, dividing: DivisionOptions { limit: 1.0, shortest_cycle: each(3, 1 << 56) })
  expect paths(slower.tracking) == [[10.0], [8.0, 8.0, 7.0], [11.5, 11.5, 11.5], [9.25]]
  expect slower.divisions.map(each => (each.mother, each.daughters)) == [(0, [1, 2])]
  expect slower.kin[3] == Kin { founder: 3 }
}

test "by default, a daughter can divide in the next list" {
  expect divide([[10.0], [8.0, 11.5], [7.0, 8.5, 11.5]]).kin.map(kin => kin.generation)
    == [0, 1, 1, 2, 2]
}

test "the cycle counts lists, including those that a daughter was missing from" {
  lists: List<List<F64>> = [[10.0], [8.0, 11.5], [], [7.0, 9.25, 11.5]]
  dividing = DivisionOptions { limit: 1.0, shortest_cycle: 2 }
  expect divide(lists, Options { limit: 3.0, max_gap: 1 }, dividing).divisions.size == 2
}

test "a mother is never joined to a later item" {
  found = divide(
    [[10.0], [8.0, 11.5], [8.0, 10.0, 11.5]],
    Options { limit: 3.0, max_gap: 2 },
    DivisionOptions { limit: 1.0, shortest_cycle: 2 },
  )

  expect paths(found.tracking) == [[10.0], [8.0, 8.0], [11.5, 11.5], [10.0]]
  expect found.kin[3] == Kin { founder: 3 }
}

test "nor is she a rival for one, though she's nearer to it" {
  found = divide([[10.0], [8.0, 11.5], [9.5, 11.5]], Options { limit: 3.0, max_gap: 1 })
  expect paths(found.tracking) == [[10.0], [8.0, 9.5], [11.5, 11.5]]
  expect found.divisions.size == 1 and found.tracking.close_calls.is_empty()
}

test "of two leftovers that score the same, the earlier is the daughter" {
  found = divide([[10.0], [8.0, 10.5, 11.0]])
  expect paths(found.tracking) == [[10.0], [8.0], [10.5], [11.0]]
  expect found.divisions == [Division { mother: 0, daughters: [1, 2], score: 0.75 }]
  expect found.kin[3] == Kin { founder: 3 }
}

test "of two tracks that score the same, the one that started first divides" {
  side = each(-2.0, 2.0)
  found = divide_at([[side], [-side, side], [-side, 0.0, side]], 0.5)
  expect found.divisions == [Division { mother: 0, daughters: [2, 3], score: 0.5 }]
}

// This is the example in NOTES.md's rule on such ties. Items 3 and 4 are its A and B.
test "where the earlier track and the earlier item clash, a tie goes as it would for links" {
  far = F64.infinity()
  costs: List<List<F64>> = [[1.0, far], [far, 1.0], [0.0, 0.0]]
  linking: List<List<Size>> = [[0, 1, 2], [3, 4]]
  expect tracking.link(linking, usual, (track, item) => costs[track][item - 3]).track_of[1]
    == [2, 1]

  lists: List<List<Size>> = [[0, 1, 2], [0, 1, 2, 3, 4]]
  found = tracking.link_dividing(
    lists,
    usual,
    DivisionOptions { limit: usual.limit },
    (a, b) => if a == b { 0.0 } else { 1.0 },
    (_, got, second) => costs[got.item][second.item - 3],
  )

  expect found.tracking.track_of[1][3..].map(id => found.kin[id].mother) == [2, 1]
}

test "divisions are in the order of their first daughters, and not their mothers or seconds" {
  found = divide([[10.0, 20.0], [20.0, 9.0, 10.0, 21.0]])
  expect found.divisions.map(each => (each.mother, each.daughters)) == [(1, [2, 5]), (0, [3, 4])]
}

test "daughters are measured from their mother's prediction, and don't inherit her speed" {
  lists: List<List<F64>> = [[0.0], [3.0], [6.0], [8.0, 10.5], [8.5, 11.0]]
  found =
    tracking.link_predicted_dividing(lists, usual, usual_dividing, steady, apart, (_, _, _) => 0.0)
  expect paths(found.tracking) == [[0.0, 3.0, 6.0], [8.0, 8.5], [10.5, 11.0]]
  expect found.divisions == [Division { mother: 0, daughters: [1, 2], score: 0.0 }]
}

test "an infinite score forbids a division, even with no division limit" {
  lists: List<List<F64>> = [[10.0], [9.0, 11.0]]
  expect divide_at(lists, F64.infinity(), F64.infinity()).divisions.is_empty()
  expect divide_at(lists, F64.max_value(), F64.infinity()).divisions.size == 1
  expect divide_at(lists, each(0.0, -0.0), each(0.0, -0.0)).divisions.size == 1
}

// Items 0, 1 and 2 are each linked to themselves, and 3, 4 and 5 are left over.
test "scores are added up exactly, so a huge one doesn't hide the difference between small ones" {
  huge = each(1e20, 1e300)
  never_divides = F64.infinity()
  scores: List<List<F64>> = [
    [1.0, 2.0, never_divides],
    [2.0, 3.0000000000000004, never_divides],
    [never_divides, never_divides, huge],
  ]

  lists: List<List<Size>> = [[0, 1, 2], [0, 1, 2, 3, 4, 5]]
  found = tracking.link_dividing(
    lists,
    usual,
    DivisionOptions { limit: each(huge, F64.infinity()) },
    (a, b) => if a == b { 0.0 } else { 1.0 },
    (_, got, second) => scores[got.item][second.item - 3],
  )

  expect found.divisions.map(division => division.score) == [2.0, 2.0, huge]
}

test "a negative or NaN division limit is refused, even with no lists" {
  lists = List.filled(each(0, 2), [0.0].list())
  bad = each(-5e-324, -F64.infinity(), F64.nan())
  dividing = DivisionOptions { limit: bad }
  expect divide(lists, usual, dividing) fails :bad_division_limit
  expect divide(lists, Options { limit: bad }, dividing) fails :bad_limit
  expect divide(lists, Options { limit: 1.0, rival_margin: bad }, dividing) fails :bad_rival_margin
}

expect "{tracking.DivisionProblem.bad_division_limit}"
  == "the division limit is negative or not a number"

expect "{tracking.DivisionProblem.bad_score(at(0, 2), at(1, 3), at(1, 0))}"
  == "the score for dividing item 2 of list 0 into item 3 of list 1 and item 0 of list 1 is "
    + "negative or not a number"

data Canceled {}
data Blurred {}

test "the score's own failure is passed on, even if the distance fails with another type" {
  expect tracking.link_dividing(
    [[10.0], [9.0, 11.0]],
    usual,
    usual_dividing,
    (a, b) => if b < 0.0 { fail Blurred {} } else { apart(a, b) },
    (_, _, _) => fail Canceled {},
  ) fails Canceled {}
}

test "the distance's or the prediction's own failure is passed on after a division" {
  lists: List<List<F64>> = [[10.0], [8.0, 11.5], [7.0, 12.0]]
  expect tracking.link_dividing(
    lists,
    usual,
    usual_dividing,
    (a, b) => if b == 12.0 { fail Canceled {} } else { apart(a, b) },
    off_center,
  ) fails Canceled {}

  expect tracking.link_predicted_dividing(
    lists,
    usual,
    usual_dividing,
    (seen, list) => if list == 2 { fail Canceled {} } else { still(seen, list) },
    apart,
    off_center,
  ) fails Canceled {}
}

test "a call without divisions passes on a distance's failure, even if that's a DivisionProblem" {
  expect tracking.link([[0.0], [1.0]], usual, (_, _) => {
    fail tracking.DivisionProblem.bad_division_limit
  }) fails :bad_division_limit
}
