// Saves pins and places as a caller would, in a record of its own.

import bytes { Bytes }
import json { Json }
import tracking { Options, Pin, Place }

data Saved is Json, Bytes { pins: List<Pin> }

test "a record of pins loads as it was saved, in both forms, and its pins are followed" {
  saved = Saved {
    pins: [Pin { from: Place { list: 0, index: 0 }, to: Place { list: 1, index: 1 } }],
  }

  text = `{"pins":[{"from":{"list":0,"index":0},"to":{"list":1,"index":1}}]}`
  expect json.encode(saved) == text

  loaded = each(json.decode<Saved>(text), try bytes.try_decode<Saved>(bytes.encode(saved)))
  expect loaded == saved

  options = Options { limit: 3.0, pins: loaded.pins }
  found = tracking.link([[0.0, 2.0], [0.75, 1.25]], options, (a, b) => (a - b).abs())
  expect found.tracks.map(track => track.sightings.map(sighting => sighting.item))
    == [[0.0, 1.25], [2.0, 0.75]]
}
