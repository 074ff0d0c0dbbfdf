// Saves pins and places as a caller would, in a record of its own.

import bytes { Bytes }
import json { Json }
import tracking { DivisionOptions, Lineage, Options, Pin, Place }
import ./helpers { apart, at, paths, usual }

data Saved is Json, Bytes { pins: List<Pin> }

test "a record of pins loads as it was saved, in both forms, and its pins are followed" {
  saved = Saved {
    pins: [Pin { from: Place { list: 0, index: 0 }, to: Place { list: 1, index: 1 } }],
  }

  text = `{"pins":[{"from":{"list":0,"index":0},"to":{"list":1,"index":1}}]}`
  expect json.encode(saved) == text

  loaded = each(json.decode<Saved>(text), try bytes.try_decode<Saved>(bytes.encode(saved)))
  expect loaded == saved

  options = Options { limit: 3.0, pins: loaded.pins }
  found = tracking.link([[0.0, 2.0], [0.75, 1.25]], options, apart)
  expect paths(found) == [[0.0, 1.25], [2.0, 0.75]]
}

test "any pins or places load as they were saved, alone or in a list" (
  pins: List<Pin>,
  place: Place,
) {
  expect json.try_decode<List<Pin>>(json.encode(pins)) == pins
  expect bytes.try_decode<List<Pin>>(bytes.encode(pins)) == pins
  expect json.try_decode<Place>(json.encode(place)) == place
  expect bytes.try_decode<Place>(bytes.encode(place)) == place
}

test "JSON with a negative index or a missing place doesn't load as a pin" {
  text = each(
    `{"from":{"list":0,"index":-1},"to":{"list":1,"index":0}}`,
    `{"from":{"list":0,"index":0}}`,
  )

  expect json.try_decode<Pin>(text) is none
}

test "a pin that leads backward loads, and is only refused when it's used" {
  pin = json.decode<Pin>(`{"from":{"list":1,"index":0},"to":{"list":0,"index":0}}`)
  expect pin == Pin { from: at(1, 0), to: at(0, 0) }
  options = Options { ..usual, pins: [pin] }
  expect tracking.link([[0.0], [1.0]], options, apart) fails :bad_pin(_, :not_forward)
}

test "a pin keeps the bytes that callers have already saved" {
  pin = Pin { from: at(1, 2), to: at(3, 300) }
  saved: List<u8> = [
    130, 97, 10, 184, 21, 130, 122, 84, 161, 160, 3, 25, 44, 1, 130, 122, 84, 161, 160, 1, 2,
  ]
  expect bytes.try_decode<Pin>(saved) == pin and bytes.encode(pin) == saved
}

data Session is Json, Bytes { options: Options, found: Lineage<F64> }

test "so do the options and results that hold them" {
  lists: List<List<F64>> = [[0.0, 10.0], [0.5, 8.5, 11.75, 12.0]]
  pin = Pin { from: Place { list: 0, index: 0 }, to: Place { list: 1, index: 0 } }
  options = Options { limit: each(3.0, F64.infinity()), pins: [pin] }
  dividing = DivisionOptions { limit: 1.0 }
  found = tracking.link_dividing(lists, options, dividing, apart, (_, _, _) => 0.5)
  session = Session { options, found }
  expect json.try_decode<Session>(json.encode(session)) == session
  expect bytes.try_decode<Session>(bytes.encode(session)) == session
}
