// Times scenes in which cells vanish, and the same pictures in the other order.

import random
import tracking { Options, Tracking }

data Cell { x: F64, y: F64 }

fn apart(a: Cell, b: Cell) -> F64 { ((a.x - b.x).powi(2) + (a.y - b.y).powi(2)).sqrt() }

fn scattered(edit rng: random.Rng, count: Size, side: F64) -> List<Cell> {
  List.filled_by(count, _ => Cell { x: rng.float() * side, y: rng.float() * side })
}

fn moved(edit rng: random.Rng, cells: [Cell]) -> List<Cell> {
  cells.map(cell => Cell { x: cell.x + rng.normal(), y: cell.y + rng.normal() })
}

data Failed { why: Text }

fn check(holds: Bool, why: Str) {
  if not holds { fail Failed { why } }
}

fn timed<E>(work: fn() fails E) -> Duration fails E {
  started = Clock.monotonic()
  work()
  Clock.monotonic() - started
}

// Links the pictures, and fails if either order takes much longer than linking the first picture to
// itself. The bound leaves room for a busy machine.
fn link_quickly(name: Str, before: List<Cell>, after: List<Cell>, limit: F64) -> Tracking<Cell> {
  options = Options { limit }
  var found = Tracking<Cell> {}
  still = timed(() => { _ = tracking.link([before, before], options, apart) })
  gaining = timed(() => { _ = tracking.link([after, before], options, apart) })
  losing = timed(() => { found = tracking.link([before, after], options, apart) })
  report = "{name}: {losing.ms()} ms, {gaining.ms()} ms reversed, {still.ms()} ms with no change"
  Console.print(report)
  check(max(losing, gaining) <= still * 6 + 2s, report)
  found
}

fn lose_the_start_of_a_row() {
  before = List.filled_by(5_000, i => Cell { x: 30.0 * F64(i), y: 0.0 })
  after = before[500..].map(cell => Cell { ..cell, x: cell.x + 1.0 })
  found = link_quickly("a row of 5,000", before, after, F64.infinity())
  check(found.track_of[1] == found.track_of[0][500..], "a link in the row is wrong")
  check(found.close_calls.is_empty(), "the row has a close call")
}

fn lose_an_edge_of_a_picture() {
  var rng = random.new(1)
  before = scattered(edit rng, 4_000, 1_900.0)
  after = moved(edit rng, before.filter(cell => cell.x <= 1_710.0))
  found = link_quickly("a picture of 4,000", before, after, F64.infinity())
  check(found.tracks.size == before.size, "an item of the second picture wasn't linked")
}

// Any side of the picture, or its middle, loses any share of its cells, and a few may appear.
fn lose_a_region(seed: Int) {
  var rng = random.new(seed), before = scattered(edit rng, 2_500, 1_500.0)
  if rng.chance(0.5) { before.sort_by(cell => cell.x) }

  spot = Cell { x: 750.0 * F64(rng.below(3)), y: 750.0 * F64(rng.below(3)) }
  lost = [50, 250, 800][rng.below(3)]
  radius = before.map(cell => apart(cell, spot)).sorted_by(length => length)[lost]
  kept = moved(edit rng, before.filter(cell => apart(cell, spot) >= radius))
  after = kept + scattered(edit rng, [0, 5][rng.below(2)], 1_500.0)
  limit = [F64.infinity(), 1e9, 1_500.0, 800.0][seed % 4]
  _ = link_quickly("{lost} lost around ({spot.x}, {spot.y}), limit {limit}", before, after, limit)
}

// Each item is as good as the next here, so it's slow to search from the items, even though they're
// the fewer.
fn gather_at_one_spot() {
  before = List.filled_by(2_001, i => Cell { x: F64(i), y: 0.0 })
  _ = link_quickly("a row that gathers", before, List.filled(2_000, before[0]), F64.infinity())
}

fn main() {
  for seed in 0..8 { lose_a_region(seed) }
  gather_at_one_spot()
  lose_an_edge_of_a_picture()
  lose_the_start_of_a_row()
}
