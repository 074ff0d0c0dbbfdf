// Scenes that are too large to search exhaustively, but whose right answers are known.

import random
import tracking { Options }

data Cell { id: Int, x: F64, y: F64 }

fn apart(a: Cell, b: Cell) -> F64 { ((a.x - b.x).powi(2) + (a.y - b.y).powi(2)).sqrt() }

test "400 cells that jitter and blink are each followed through 40 pictures" {
  var rng = random.new(7)
  lists = List.filled_by(40, picture => {
    var cells = List.filled_by(400, id => Cell {
      id,
      x: F64(id % 20) * 10.0 + rng.float() * 3.0,
      y: F64(id / 20) * 10.0 + rng.float() * 3.0,
    })

    rng.shuffle(edit cells)
    cells.filter(cell => (cell.id + picture) % 9 >= 2)
  })

  found = tracking.link(lists, Options { limit: 5.0, max_gap: 2 }, apart)
  expect found.tracks.size == 400 and found.close_calls.is_empty()
  for track in found.tracks {
    expect track.sightings.all(sighting => sighting.item.id == track.start().item.id)
  }
}

// When a whole crowd moves by one step, the true links have the lowest total of squared distances,
// although most cells land nearer to where some other cell was.
test "a crowd of 600 that drifts past itself is untangled" {
  var rng = random.new(7)
  before = List.filled_by(600, id => Cell { id, x: rng.float() * 25.0, y: rng.float() * 25.0 })
  var after = before.map(cell => Cell { ..cell, x: cell.x + 3.0 })
  rng.shuffle(edit after)

  options = Options { limit: each(1000.0, F64.infinity()) }
  found = tracking.link([before, after], options, (a, b) => apart(a, b).powi(2))
  expect found.tracks.size == 600
  expect found.tracks.all(track => track.start().item.id == track.end().item.id)
}
