// Pins some of a result's own links, in crowded scenes of whole numbers, which are full of ties.

import random
import tracking { DivisionOptions, Lineage, Options, Pin, Sighting }
import ./pin_helpers

data Scene { lists: List<List<Int>>, options: Options, is_predicted: Bool, is_dividing: Bool }

fn random_scene(edit rng: random.Rng) -> Scene {
  width = rng.between(2, 20)
  most = rng.between(3, 25)
  Scene {
    lists: List.filled_by(rng.between(2, 6), _ => {
      List.filled_by(rng.below(most), _ => Int(rng.below(width)))
    }),
    options: Options {
      limit: if rng.chance(0.2) { F64.infinity() } else { F64(rng.below(8)) },
      max_gap: rng.below(3),
    },
    is_predicted: rng.chance(0.5),
    is_dividing: rng.chance(0.5),
  }
}

fn apart(a: Int, b: Int) -> F64 { F64((a - b).abs()) }

// Keeps the latest step, or expects no move after one sighting.
fn steady(seen: [Sighting<Int>], _list: Size) -> Int {
  last = seen[seen.size - 1].item
  2 * last - (seen.get(seen.size - 2)?.item else last)
}

fn off_center(seen: [Sighting<Int>], got: Sighting<Int>, second: Sighting<Int>) -> F64 {
  apart(2 * seen[seen.size - 1].item, got.item + second.item)
}

fn Scene.run(self, pins: [Pin]) -> Lineage<Int> {
  options = Options { ..@options, pins }
  dividing = DivisionOptions { limit: 3.0 }
  match (@is_predicted, @is_dividing) {
    (false, false) => Lineage { tracking: tracking.link(@lists, options, apart) }
    (true, false) => Lineage { tracking: tracking.link_predicted(@lists, options, steady, apart) }
    (false, true) => tracking.link_dividing(@lists, options, dividing, apart, off_center)
    (true, true) =>
      tracking.link_predicted_dividing(@lists, options, dividing, steady, apart, off_center)
  }
}

test "pinning any of a result's links changes no track or division, beside any other pins" (
  seed: u32,
) {
  var rng = random.new(seed)
  scene = random_scene(edit rng)
  sizes: List<Size> = scene.lists.map(items => items.size)
  drawn = pin_helpers.random_pins(edit rng, sizes, scene.options.max_gap)
  kept = pin_helpers.without_refused(each([], drawn), tried => { _ = scene.run(tried) })
  found = scene.run(kept)

  for share in [0.1, 0.3, 0.6, 0.9] {
    again = scene.run(kept + pin_helpers.links_of(found.tracking).filter(_ => rng.chance(share)))
    expect again.tracking.tracks == found.tracking.tracks
    expect again.kin == found.kin and again.divisions == found.divisions
  }
}
