// Scenes that are too large to search exhaustively, but whose right answers are known.

import random
import tracking { DivisionOptions, Options, Pin, Place }

data Cell { id: Int, x: F64, y: F64 }

fn apart(a: Cell, b: Cell) -> F64 { ((a.x - b.x).powi(2) + (a.y - b.y).powi(2)).sqrt() }

test "400 cells that jitter and blink are each followed through 40 pictures" {
  var rng = random.new(7)
  lists = List.filled_by(40, picture => {
    var cells = List.filled_by(400, id => Cell {
      id,
      x: F64(id % 20) * 10.0 + rng.float() * 3.0,
      y: F64(id / 20) * 10.0 + rng.float() * 3.0,
    })

    rng.shuffle(edit cells)
    cells.filter(cell => (cell.id + picture) % 9 >= 2)
  })

  found = tracking.link(lists, Options { limit: 5.0, max_gap: 2 }, apart)
  expect found.tracks.size == 400 and found.close_calls.is_empty()
  for track in found.tracks {
    expect track.sightings.all(sighting => sighting.item.id == track.start().item.id)
  }
}

// This doesn't look at how the margin is worked out. Each cell moves by about one unit, and is over
// a hundred from the others, so only a cell that has a twin can be in doubt.
test "with the default margin, only the cells that have a twin are close calls" (seed: u32) {
  var rng = random.new(seed)
  unit = 1.0.ldexp(rng.between(-100, 100))
  before = List.filled_by(rng.between(1, 10), id => Cell { id, x: F64(id) * 200.0 * unit, y: 0.0 })
  twinned = before.filter(_ => rng.chance(0.3))
  after = (before + twinned).map(cell => Cell { ..cell, y: (1.0 + rng.float() * 0.05) * unit })

  limit = if rng.chance(0.5) { F64.infinity() } else { F64(rng.between(2, 1000)) * unit }
  found = tracking.link([before, after], Options { limit }, apart)
  expect found.close_calls.map(call => before[call.link.from.index].id).sorted()
    == twinned.map(cell => cell.id)
}

// When a whole crowd moves by one step, the true links have the lowest total of squared distances,
// although most cells land nearer to where some other cell was.
test "a crowd of 600 that drifts past itself is untangled" {
  var rng = random.new(7)
  before = List.filled_by(600, id => Cell { id, x: rng.float() * 25.0, y: rng.float() * 25.0 })
  var after = before.map(cell => Cell { ..cell, x: cell.x + 3.0 })
  rng.shuffle(edit after)

  options = Options { limit: each(1000.0, F64.infinity()) }
  found = tracking.link([before, after], options, (a, b) => apart(a, b).powi(2))
  expect found.tracks.size == 600
  expect found.tracks.all(track => track.start().item.id == track.end().item.id)
}

// Each item is at no distance from the track before its own, and at `length` from its own. So all
// the tracks are only linked if every one of them gives up a free link for a long one.
fn links_whole_chain(count: Size, length: F64, limit: F64) -> Bool {
  ids: List<Size> = List.filled_by(count, id => id)
  found = tracking.link([ids, ids], Options { limit }, (from, to) => match to - from {
    0 => length
    1 => 0.0
    else => F64.infinity()
  })

  found.track_of == [ids, ids]
}

test "with no limit, every track is linked, however long the chain that has to shift" {
  length = each(5e-324, 0.1, 1.0, 1.9999999999999998, F64.max_value())
  for count in 1..=70 { expect links_whole_chain(count, length, F64.infinity()) }
  expect links_whole_chain(each(1023, 1025), length, F64.infinity())
}

test "a chain shifts only if the limit is at least what that costs" {
  count = each(2, 4, 64, 512)
  expect links_whole_chain(count, 3.0, F64.max_value())
  expect links_whole_chain(count, 3.0, 3.0 * F64(count))
  expect not links_whole_chain(count, 3.0, 3.0 * F64(count) - 0.001)
}

// Cell n has the daughters 2n and 2n + 1, so the ids give the true family tree. Each cell lives for
// three to five pictures, and its daughters appear on either side of it, along each axis in turn.
// They get nearer with each generation, and so do the wrong pairs.
fn add_family(edit film: [List<Cell>], edit rng: random.Rng, cell: Cell, born: Size, reach: F64) {
  divides = born + rng.between(3, 5)
  for list in born..min(divides, film.size) { film[list].push(cell) }
  if divides >= film.size { return }
  for side in 0..2 {
    step = if side == 0 { -reach } else { reach }
    (x, y) = if cell.id.bit_width() % 2 == 0 { (step, 0.0) } else { (0.0, step) }
    daughter = Cell { id: 2 * cell.id + side, x: cell.x + x, y: cell.y + y }
    add_family(edit film, edit rng, daughter, divides, reach * 0.7)
  }
}

test "the family trees of 64 founders are recovered, with no distance measured twice" {
  var rng = random.new(7), film = List.filled(16, List<Cell>())
  for n in 0..64 {
    founder = Cell { id: 64 + n, x: F64(n % 8) * 100.0, y: F64(n / 8) * 100.0 }
    add_family(edit film, edit rng, founder, 0, 8.0)
  }

  for edit cells in film { rng.shuffle(edit cells) }

  var measured = 0
  found = tracking.link_dividing(
    film,
    Options { limit: 9.0 },
    DivisionOptions { limit: 0.5, shortest_cycle: 3 },
    (a, b) => {
      measured += 1
      apart(a, b)
    },
    (seen, a, b) => {
      middle = Cell { id: 0, x: (a.item.x + b.item.x) / 2.0, y: (a.item.y + b.item.y) / 2.0 }
      apart(seen[seen.size - 1].item, middle)
    },
  )

  ids = found.tracking.tracks.map(track => track.start().item.id)
  expect ids.sorted() == Set.of(film.flat_map(cells => cells.map(cell => cell.id))).keys().sorted()
  for track, kin in found.kin {
    expect kin.mother.map(mother => ids[mother])
      == if ids[track] >= 128 { ids[track] / 2 } else { none }
    expect ids[kin.founder] == ids[track] >> kin.generation and ids[kin.founder] < 128
  }

  expect found.divisions.size > 400
  expect measured
    == List.filled_by(film.size - 1, list => film[list].size * film[list + 1].size).sum()
}

// Each cell swaps places with its neighbor, so left to itself, every link would be wrong.
test "3,000 pins mend just their own links and their neighbors', among 10,000 cells" {
  before = List.filled_by(10_000, id => F64(id / 2 * 10 + id % 2))
  after = List.filled_by(10_000, id => F64(id / 2 * 10 + 1 - id % 2))
  pins = List.filled_by(3_000, pair => Pin {
    from: Place { list: 0, index: 2 * pair },
    to: Place { list: 1, index: 2 * pair },
  })

  options = Options { limit: 3.0, rival_margin: 1.0, pins }
  found = tracking.link([before, after], options, (a, b) => (a - b).abs())
  for id, track in found.track_of[1] {
    expect track == if id < 6_000 { id } else { id ^ 1 }
  }

  expect found.close_calls.size == 4_000
}
