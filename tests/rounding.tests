// Distances become whole-number costs before the search. These tests look for answers that
// rounding them would change.

import random
import tracking { Options }
import ./helpers { items_for }

// The distance from each track to each item, or none if they may never be linked.
type Distances = List<List<Int?>>

fn random_distances(edit rng: random.Rng, draw: fn(edit random.Rng) -> Int) -> Distances {
  item_count = rng.between(1, 5)
  List.filled_by(rng.between(1, 5), _ => {
    List.filled_by(item_count, _ => if rng.chance(0.8) { draw(edit rng) } else { none })
  })
}

// Like `items_for`, but the distances and the limit are multiplied by `unit`.
fn items_in_units(distances: Distances, limit: Int?, unit: F64, gap: Size) -> List<Size?> {
  scaled = distances.map(row => row.map(length => in_units(length, unit)))
  items_for(scaled, in_units(limit, unit), gap)
}

fn in_units(length: Int?, unit: F64) -> F64 {
  if length is some(whole) { F64(whole) * unit } else { F64.infinity() }
}

fn lowest_cost(distances: [List<Int?>], taken: [Size], limit: Int) -> Int {
  row = distances.first() else return 0
  var lowest = limit + lowest_cost(distances[1..], taken, limit)
  for item, distance in row {
    if distance is some(length) and length <= limit and not taken.has(item) {
      lowest = min(lowest, length + lowest_cost(distances[1..], taken + [item], limit))
    }
  }

  lowest
}

test "totals that differ only in the sixteenth digit are told apart" (seed: u32) {
  var rng = random.new(seed)

  // These stay under 2^53, so an F64 holds them exactly, and so it does when they're scaled.
  step = 1 << 50
  distances = random_distances(edit rng, (edit source) => source.below(3) * step + source.below(4))
  limit: Int? = if rng.chance(0.3) { none } else { rng.between(1, 7) * step + rng.below(4) }
  unit = 1.0.ldexp([-1074, -53, 0, 970][rng.below(4)])

  // No total of distances comes near 2^58, so that stands in for an infinite limit.
  skip_cost = limit else (1 << 58)
  var cost = 0
  for track, choice in items_in_units(distances, limit, unit, rng.below(2)) {
    cost += if choice is some(item) {
      distances[track][item] else panic("forbidden")
    } else {
      skip_cost
    }
  }

  expect cost == lowest_cost(distances, [], skip_cost)
}

// The first of `count` tracks chooses among items at `longest`, at `small` and at no distance. It
// would take the one at `small`, which comes earlier, if that were rounded to nothing.
fn tells_from_nothing(small: F64, longest: F64, limit: F64, count: Size) -> Bool {
  lists: List<List<F64>> = [List.filled_by(count, track => F64(track)), [longest, small, 0.0]]
  found = tracking.link(lists, Options { limit }, (from, to) => {
    if from == 0.0 { to } else { F64.infinity() }
  })

  found.track_of[1][2] == 0
}

test "any distance above 0 counts beside the limit, however many tracks there are" {
  limit = each(1e-200, 0.99, 1.0, 3.0, 1e200)
  small = each(limit * 1e-17, limit * 1e-100, 5e-324)
  expect tells_from_nothing(small, limit, limit, each(1, 1000))
}

test "under a huge limit, any distance above 0 counts beside the longest" {
  count = each(1, 2, 7, 8, 1000)
  longest = each(1e-200, 0.99, 1.0, 1e200)
  limit = each(F64.max_value(), F64.infinity())
  small = each(longest * F64(count) * 1e-17, longest * 1e-100, 5e-324)
  expect tells_from_nothing(small, longest, limit, count)
}

// Both ways of linking cost the same here, so the first track should always keep its nearest item.
test "rounding never settles a tie between whole distances" {
  limit: Int? = each(30, 31, 100, none)
  for base in 0..10 {
    for track_step in 1..10 {
      for item_step in 1..10 {
        distances: Distances = [
          [base, base + item_step],
          [base + track_step, base + track_step + item_step],
        ]
        expect items_in_units(distances, limit, 1.0, 0) == [0, 1]
      }
    }
  }
}

test "no mix of extreme distances and limits panics, or leaves a lone pair unlinked" {
  extremes = [-0.0, 5e-324, F64.smallest_normal(), 1.0, 1e300, F64.max_value(), F64.infinity()]
  for limit in extremes {
    for first in extremes {
      for second in extremes {
        lists: List<List<F64>> = [[first, second], [first, second]]
        found = tracking.link(lists, Options { limit }, (from, to) => {
          if from == to { to } else { F64.infinity() }
        })

        expect found.tracks.size == 4 - lists[1].count(to => to.is_finite() and to <= limit)
      }
    }
  }
}

test "an item that's far away doesn't change how the near ones are linked" {
  lists: List<List<F64>> = [[0.0, 10.0], [11.0, 1.0, each(1e10, 1e20, 1e150)]]
  options = Options { limit: each(1e300, F64.infinity()) }
  expect tracking.link(lists, options, (a, b) => (a - b).powi(2)).track_of[1] == [1, 0, 2]
}

test "nor does a distance that grows steeply" {
  lists: List<List<F64>> = [[0.0, 2.0, 9.0], [2.1, 0.1, 9.1]]
  found = tracking.link(lists, Options { limit: F64.infinity() }, (a, b) => (a - b).powi(2).exp())
  expect found.track_of[1] == [1, 0, 2]
}
