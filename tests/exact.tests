// Distances of very different sizes, judged by trying every way to link, in exact arithmetic.

import big { Integer }
import random
import ./helpers { items_for }

// This many times 2^exponent of the smallest F64. An F64 can hold it exactly.
data Length { digits: Int, exponent: Size }

fn Length.exact(self) -> Integer { Integer.from_int(@digits).shl(@exponent) }

fn as_float(length: Length?) -> F64 {
  finite = length else return F64.infinity()
  F64(finite.digits).ldexp(finite.exponent - 1074)
}

// `distances` is by track and then by item. None stands for infinity.
data Scene { distances: List<List<Length?>>, limit: Length?, gap: Size }

// A scene's lengths come in three sizes, which may be close or far apart. Those of one size often
// tie, or differ only in their last digit, which leaves the choice to the smaller ones.
fn random_scene(seed: u32) -> Scene {
  var rng = random.new(seed)
  spread = [2, 60, 80, 140, 2045][rng.below(5)]
  lowest = [0, 2045 - spread, rng.between(0, 2045 - spread)][rng.below(3)]
  exponents: List<Size> = [lowest, lowest + rng.between(0, spread), lowest + spread - rng.below(3)]
  item_count = rng.between(1, 5)
  distances = List.filled_by(rng.between(1, 5), _ => {
    List.filled_by(item_count, _ => random_length(edit rng, exponents))
  })

  Scene { distances, limit: random_length(edit rng, exponents), gap: rng.below(2) }
}

fn random_length(edit rng: random.Rng, exponents: [Size]) -> Length? {
  if rng.chance(0.25) { return none }
  digits = [0, 1 << 52, (1 << 53) - 4][rng.below(3)] + rng.below(4)
  Length { digits, exponent: exponents[rng.below(exponents.size)] }
}

// Returns the item that each track gets.
fn Scene.run(self) -> List<Size?> {
  items_for(@distances.map(row => row.map(as_float)), as_float(@limit), @gap)
}

// The total cost, and the number of tracks that got no item.
fn Scene.score(self, choices: [Size?]) -> (Integer, Int) {
  // No total of distances here comes near 2^3000, so that stands in for an infinite limit.
  skipped = @limit else Length { digits: 1, exponent: 3000 }
  var total = Integer.from_int(0)
  for track, choice in choices {
    paid = if choice is some(item) {
      @distances[track][item] else panic("forbidden")
    } else {
      skipped
    }

    total = total.add(paid.exact())
  }

  (total, choices.count(choice => choice is none))
}

// Every way to go on from the choices of the first few tracks.
fn Scene.ways(self, choices: List<Size?>) -> List<List<Size?>> {
  row = @distances.get(choices.size) else return [choices]
  var ways = @ways(choices + [none])
  for item, distance in row {
    if distance is not none and as_float(distance) <= as_float(@limit) and not choices.has(item) {
      ways.append(@ways(choices + [item]))
    }
  }

  ways
}

test "no way of linking costs less, or as little with more links" (seed: u32) {
  scene = random_scene(seed)
  made = scene.run()
  ways = scene.ways([])
  expect ways.has(made)

  (total, skips) = scene.score(made)
  for way in ways {
    (other_total, other_skips) = scene.score(way)
    expect (total.compare(other_total), skips) <= (0, other_skips)
  }
}
