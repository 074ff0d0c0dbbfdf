// Scenes that are too large to search exhaustively, but whose right answers are known.

import random
import tracking { Options }

data Cell { id: Int, x: F64, y: F64 }

fn apart(a: Cell, b: Cell) -> F64 { ((a.x - b.x).powi(2) + (a.y - b.y).powi(2)).sqrt() }

test "400 cells that jitter and blink are each followed through 40 pictures" {
  var rng = random.new(7)
  lists = List.filled_by(40, picture => {
    var cells = List.filled_by(400, id => Cell {
      id,
      x: F64(id % 20) * 10.0 + rng.float() * 3.0,
      y: F64(id / 20) * 10.0 + rng.float() * 3.0,
    })

    rng.shuffle(edit cells)
    cells.filter(cell => (cell.id + picture) % 9 >= 2)
  })

  found = tracking.link(lists, Options { limit: 5.0, max_gap: 2 }, apart)
  expect found.tracks.size == 400 and found.close_calls.is_empty()
  for track in found.tracks {
    expect track.sightings.all(sighting => sighting.item.id == track.start().item.id)
  }
}

// This doesn't look at how the margin is worked out. Each cell moves by about one unit, and is over
// a hundred from the others, so only a cell that has a twin can be in doubt.
test "with the default margin, only the cells that have a twin are close calls" (seed: u32) {
  var rng = random.new(seed)
  unit = 1.0.ldexp(rng.between(-100, 100))
  before = List.filled_by(rng.between(1, 10), id => Cell { id, x: F64(id) * 200.0 * unit, y: 0.0 })
  twinned = before.filter(_ => rng.chance(0.3))
  after = (before + twinned).map(cell => Cell { ..cell, y: (1.0 + rng.float() * 0.05) * unit })

  limit = if rng.chance(0.5) { F64.infinity() } else { F64(rng.between(2, 1000)) * unit }
  found = tracking.link([before, after], Options { limit }, apart)
  expect found.close_calls.map(call => before[call.link.from.index].id).sorted()
    == twinned.map(cell => cell.id)
}

// When a whole crowd moves by one step, the true links have the lowest total of squared distances,
// although most cells land nearer to where some other cell was.
test "a crowd of 600 that drifts past itself is untangled" {
  var rng = random.new(7)
  before = List.filled_by(600, id => Cell { id, x: rng.float() * 25.0, y: rng.float() * 25.0 })
  var after = before.map(cell => Cell { ..cell, x: cell.x + 3.0 })
  rng.shuffle(edit after)

  options = Options { limit: each(1000.0, F64.infinity()) }
  found = tracking.link([before, after], options, (a, b) => apart(a, b).powi(2))
  expect found.tracks.size == 600
  expect found.tracks.all(track => track.start().item.id == track.end().item.id)
}

// Each item is at no distance from the track before its own, and at `length` from its own. So all
// the tracks are only linked if every one of them gives up a free link for a long one.
fn links_whole_chain(count: Size, length: F64, limit: F64) -> Bool {
  ids: List<Size> = List.filled_by(count, id => id)
  found = tracking.link([ids, ids], Options { limit }, (from, to) => match to - from {
    0 => length
    1 => 0.0
    else => F64.infinity()
  })

  found.track_of == [ids, ids]
}

test "with no limit, every track is linked, however long the chain that has to shift" {
  length = each(5e-324, 0.1, 1.0, 1.9999999999999998, F64.max_value())
  for count in 1..=70 { expect links_whole_chain(count, length, F64.infinity()) }
  expect links_whole_chain(each(1023, 1025), length, F64.infinity())
}

test "a chain shifts only if the limit is at least what that costs" {
  count = each(2, 4, 64, 512)
  expect links_whole_chain(count, 3.0, F64.max_value())
  expect links_whole_chain(count, 3.0, 3.0 * F64(count))
  expect not links_whole_chain(count, 3.0, 3.0 * F64(count) - 0.001)
}
