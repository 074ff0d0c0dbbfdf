// Times the package on large scenes, and on some that are awkward for it.

import random
import tracking { DivisionOptions, Options, Pin, Place, Sighting }

data Cell { id: Int, x: F64, y: F64 }

fn apart(a: Cell, b: Cell) -> F64 { ((a.x - b.x).powi(2) + (a.y - b.y).powi(2)).sqrt() }

// Cells about `spacing` apart wander by `step` in each picture, and each picture misses 2% of them.
fn wandering(count: Size, pictures: Size, spacing: F64, step: F64) -> List<List<Cell>> {
  var rng = random.new(1)
  width = spacing * F64(count).sqrt()
  var cells =
    List.filled_by(count, id => Cell { id, x: rng.float() * width, y: rng.float() * width })
  List.filled_by(pictures, _ => {
    for edit cell in cells {
      cell.x += rng.normal() * step
      cell.y += rng.normal() * step
    }

    rng.shuffle(edit cells)
    cells.filter(_ => rng.chance(0.98))
  })
}

// A row of cells moves by half its length, so nearly every way of linking them costs the same.
fn shifted_row(count: Size) -> List<List<Cell>> {
  [0, count / 2].map(shift => List.filled_by(count, id => Cell { id, x: F64(id + shift), y: 0.0 }))
}

// The first picture loses this share of its width on the left, and the second on the right.
fn cropped(count: Size, left: F64, right: F64) -> List<List<Cell>> {
  width = 30.0 * F64(count).sqrt()
  var rng = random.new(1)
  cells = List.filled_by(count, id => Cell { id, x: rng.float() * width, y: rng.float() * width })
  kept = cells.filter(cell => cell.x <= (1.0 - right) * width)
  [
    cells.filter(cell => cell.x >= left * width),
    kept.map(cell => Cell { ..cell, x: cell.x + rng.normal(), y: cell.y + rng.normal() }),
  ]
}

// One cell in each picture is so far off that the costs don't fit in an i128.
fn with_stray(lists: [List<Cell>]) -> List<List<Cell>> {
  lists.map(cells => cells + [Cell { id: -1, x: 1e30, y: 0.0 }])
}

// Wandering cells, of which this share divides in each picture. Daughters keep their mother's id.
fn growing(count: Size, pictures: Size, spacing: F64, share: F64) -> List<List<Cell>> {
  var rng = random.new(1), cells = wandering(count, 1, spacing, 1.0)[0]
  List.filled_by(pictures, picture => {
    cells = cells.flat_map(cell => {
      moved = Cell { ..cell, x: cell.x + rng.normal(), y: cell.y + rng.normal() }
      if picture == 0 or not rng.chance(share) { return [moved] }
      [Cell { ..moved, x: moved.x - 2.0 }, Cell { ..moved, x: moved.x + 2.0 }]
    })

    rng.shuffle(edit cells)
    cells
  })
}

fn off_center(seen: [Sighting<Cell>], got: Sighting<Cell>, second: Sighting<Cell>) -> F64 {
  (a, b) = (got.item, second.item)
  apart(seen[seen.size - 1].item, Cell { ..a, x: (a.x + b.x) / 2.0, y: (a.y + b.y) / 2.0 })
}

fn report(name: Str, lists: [List<Cell>], limit: F64) {
  started = Clock.monotonic()
  found = tracking.link(lists, Options { limit, max_gap: 3 }, apart)
  elapsed = Clock.monotonic() - started

  var links = 0, wrong = 0
  for track in found.tracks {
    for i in 1..track.sightings.size {
      links += 1
      wrong += Int(track.sightings[i].item.id != track.sightings[i - 1].item.id)
    }
  }

  Console.print("{name}: {elapsed.ms()} ms, {links} links, {wrong} to another cell")
}

fn report_divisions(
  name: Str,
  lists: [List<Cell>],
  limit: F64,
  score: fn([Sighting<Cell>], Sighting<Cell>, Sighting<Cell>) -> F64,
) {
  options = Options { limit, max_gap: 3 }
  dividing = DivisionOptions { limit: F64.infinity() }
  started = Clock.monotonic()
  _ = tracking.link(lists, options, apart)
  without = Clock.monotonic() - started
  count = tracking.link_dividing(lists, options, dividing, apart, score).divisions.size
  elapsed = Clock.monotonic() - started - without
  Console.print("{name}: {elapsed.ms()} ms with {count} divisions, {without.ms()} ms without")
}

// Pins the true link of each cell whose id is below `count`, from each picture to the next.
fn true_pins(lists: [List<Cell>], count: Size) -> List<Pin> {
  var pins = List<Pin>(), last_seen = Map<Int, Place>()
  for list, cells in lists {
    for index, cell in cells {
      if cell.id >= count { continue }
      to = Place { list, index }
      if last_seen.get(cell.id) is some(from) and from.list == list - 1 {
        pins.push(Pin { from, to })
      }

      last_seen[cell.id] = to
    }
  }

  pins
}

fn report_pins(name: Str, lists: [List<Cell>], limit: F64, pinned_cells: Size) {
  pins = true_pins(lists, pinned_cells)
  started = Clock.monotonic()
  _ = tracking.link(lists, Options { limit, max_gap: 3 }, apart)
  without = Clock.monotonic() - started
  _ = tracking.link(lists, Options { limit, max_gap: 3, pins }, apart)
  elapsed = Clock.monotonic() - started - without
  Console.print("{name}: {elapsed.ms()} ms with {pins.size} pins, {without.ms()} ms without")
}

fn main() {
  report("1,000 cells in 1,000 pictures", wandering(1_000, 1_000, 30.0, 1.0), 6.0)
  report("10,000 cells in 20 pictures", wandering(10_000, 20, 30.0, 1.0), 6.0)
  report("10,000 crowded cells in 5 pictures", wandering(10_000, 5, 2.0, 1.0), 10.0)
  report("2 cells in 500,000 pictures", wandering(2, 500_000, 30.0, 1.0), 6.0)
  report("2,000 cells in 5 pictures, no limit", wandering(2_000, 5, 30.0, 1.0), F64.infinity())
  report("the same with a stray cell", with_stray(wandering(2_000, 5, 30.0, 1.0)), F64.infinity())
  report("2,000 cells at one spot, twice", wandering(2_000, 2, 0.0, 0.0), 1.0)
  report("a row of 2,000 that shifts, no limit", shifted_row(2_000), F64.infinity())
  for limit in [1_000.0, F64.infinity()] {
    report("10,000 cells gain an edge, limit {limit}", cropped(10_000, 0.1, 0.0), limit)
    report("10,000 cells lose an edge, limit {limit}", cropped(10_000, 0.0, 0.1), limit)
  }

  for limit in [300.0, 1_000.0] {
    report("4,000 cells do both, limit {limit}", cropped(4_000, 0.1, 0.1), limit)
  }

  report_divisions("10,000 cells in 10 pictures", growing(10_000, 10, 30.0, 0.02), 6.0, off_center)
  report_divisions("10,000 that all divide", growing(10_000, 2, 30.0, 1.0), 6.0, off_center)
  report_divisions("10,000 crowded cells", growing(10_000, 5, 2.0, 0.02), 10.0, off_center)
  crowd = growing(10_000, 2, 2.0, 0.9)
  report_divisions("10,000 crowded cells that mostly divide", crowd, 10.0, off_center)
  report_divisions("the same, scored by the second item alone", crowd, 10.0, (_, _, second) => {
    F64(second.place.index)
  })

  report_pins("10,000 cells in 10 pictures", wandering(10_000, 10, 30.0, 1.0), 6.0, 500)
  report_pins("the same, all pinned", wandering(10_000, 10, 30.0, 1.0), 6.0, 10_000)
  report_pins("10,000 crowded cells", wandering(10_000, 5, 2.0, 1.0), 10.0, 1_000)
  report_pins("2,000 cells, no limit", wandering(2_000, 5, 30.0, 1.0), F64.infinity(), 10)
}
