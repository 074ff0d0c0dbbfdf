// Helpers that draw pins for a scene, and judge whether a result follows them.

import random
import tracking { Link, Pin, Place, Problem, Tracking }

// Returns a few pins between real items, which lead forward within `max_gap`. They may still clash,
// or be out of reach.
pub fn random_pins(edit rng: random.Rng, sizes: [Size], max_gap: Size) -> List<Pin> {
  var pins = List<Pin>()
  for list, size in sizes {
    for index in 0..size {
      later = list + 1 + rng.below(max_gap + 1)
      if later < sizes.size and sizes[later] > 0 and rng.chance(0.3) {
        pins.push(Pin {
          from: Place { list, index },
          to: Place { list: later, index: rng.below(sizes[later]) },
        })
      }
    }
  }

  rng.shuffle(edit pins)
  pins
}

// Returns a pin for each step from one sighting of a track to its next.
pub fn links_of<T: Copy + Owned>(found: Tracking<T>) -> List<Pin> {
  found.tracks.flat_map(track => List.filled_by(track.sightings.size - 1, at => {
    Pin { from: track.sightings[at].place, to: track.sightings[at + 1].place }
  }))
}

// Drops each pin that `attempt` refuses, until it succeeds. rules.tests judges the refusals.
pub fn without_refused<E>(take pins: List<Pin>, attempt: fn([Pin]) fails Problem | E) -> List<Pin> {
  loop {
    attempt(pins) catch :bad_pin(bad, _) {
      expect pins.has(bad)
      pins.retain(pin => pin != bad)
      continue
    }

    return pins
  }
}

// A pinned track takes no other item, and a pinned item goes to no other track.
pub fn is_ruled_out(link: Link, pins: [Pin]) -> Bool {
  pins.any(pin => pin.from == link.from and pin.to != link.to)
    or pins.any(pin => pin.to == link.to and pin.from != link.from)
}

// Each pin's two items are consecutive sightings of one track, and no close call touches it.
pub fn expect_followed<T: Copy + Owned>(found: Tracking<T>, pins: [Pin]) {
  for pin in pins {
    track = found.tracks[found.track_of[pin.from.list][pin.from.index]]
    places = track.sightings.map(sighting => sighting.place)
    expect places.find(pin.from) is some(at) and places.get(at + 1) == pin.to
    for call in found.close_calls {
      expect [call.link, call.rival].all(link => link.from != pin.from and link.to != pin.to)
    }
  }
}
