// Times scenes in which cells vanish, beside the same pictures in the other order.

import random
import tracking { Options, Tracking }

data Cell { x: F64, y: F64 }

fn apart(a: Cell, b: Cell) -> F64 { ((a.x - b.x).powi(2) + (a.y - b.y).powi(2)).sqrt() }

fn scattered(edit rng: random.Rng, count: Size, side: F64) -> List<Cell> {
  List.filled_by(count, _ => Cell { x: rng.float() * side, y: rng.float() * side })
}

fn moved(edit rng: random.Rng, cells: [Cell]) -> List<Cell> {
  cells.map(cell => Cell { x: cell.x + rng.normal(), y: cell.y + rng.normal() })
}

data Failed { why: Text }

fn check(holds: Bool, why: Str) {
  if not holds { fail Failed { why } }
}

// Links the pictures, and fails if that takes much longer than it does in the other order. The
// bound leaves room for a busy machine.
fn link_as_fast(name: Str, before: [Cell], after: [Cell], limit: F64) -> Tracking<Cell> {
  started = Clock.monotonic()
  _ = tracking.link([copy after, copy before], Options { limit }, apart)
  reversed = Clock.monotonic() - started
  found = tracking.link([copy before, copy after], Options { limit }, apart)
  elapsed = Clock.monotonic() - started - reversed
  report = "{name}: {elapsed.ms()} ms, and {reversed.ms()} ms in the other order"
  Console.print(report)
  check(elapsed <= reversed * 4 + 2s, report)
  found
}

fn lose_the_start_of_a_row() {
  before = List.filled_by(5_000, i => Cell { x: 30.0 * F64(i), y: 0.0 })
  after = before[500..].map(cell => Cell { ..cell, x: cell.x + 1.0 })
  found = link_as_fast("a row of 5,000", before, after, F64.infinity())
  check(found.track_of[1] == found.track_of[0][500..], "a link in the row is wrong")
  check(found.close_calls.is_empty(), "the row has a close call")
}

fn lose_an_edge_of_a_picture() {
  var rng = random.new(1)
  before = scattered(edit rng, 4_000, 1_900.0)
  after = moved(edit rng, before.filter(cell => cell.x <= 1_710.0))
  found = link_as_fast("a picture of 4,000", before, after, F64.infinity())
  check(found.tracks.size == before.size, "an item of the second picture wasn't linked")
}

fn main() {
  lose_an_edge_of_a_picture()
  lose_the_start_of_a_row()
}
