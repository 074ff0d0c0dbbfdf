// Follows cells through five pictures. Two of them pass each other, one drops out of focus for a
// picture, and one divides at the end, which makes a close call.

import tracking { Options, Sighting }

data Cell { x: F64, y: F64 }

fn apart(a: Cell, b: Cell) -> F64 { ((a.x - b.x).powi(2) + (a.y - b.y).powi(2)).sqrt() }

// Expects a cell to keep its latest velocity. It goes by the numbers of the lists, since the cell
// may have been missing from some.
fn keep_moving(seen: [Sighting<Cell>], list: Size) -> Cell {
  last = seen[seen.size - 1]
  before = seen.get(seen.size - 2) else return last.item
  steps = F64(list - last.place.list) / F64(last.place.list - before.place.list)
  Cell {
    x: last.item.x + (last.item.x - before.item.x) * steps,
    y: last.item.y + (last.item.y - before.item.y) * steps,
  }
}

fn cell(x: F64, y: F64) -> Cell { Cell { x, y } }

fn main() {
  pictures: List<List<Cell>> = [
    [cell(0.0, 0.0), cell(12.0, 1.0), cell(0.0, 20.0)],
    [cell(8.0, 1.0), cell(3.0, 20.0), cell(4.0, 0.0)],
    [cell(4.0, 1.0), cell(8.0, 0.0)],
    [cell(9.0, 20.0), cell(12.0, 0.0), cell(0.0, 1.0)],
    [cell(16.0, 0.0), cell(12.0, 21.0), cell(12.0, 18.75)],
  ]

  found = tracking.link_predicted(pictures, Options { limit: 5.0, max_gap: 1 }, keep_moving, apart)
  for id, track in found.tracks {
    path = track.sightings.map(sighting => "({sighting.item.x}, {sighting.item.y})").join(" ")
    Console.print(
      "Track {id}, pictures {track.start().place.list} to {track.end().place.list}: {path}"
    )
  }

  for call in found.close_calls {
    Console.print("Close call: {call.link.from} went to {call.link.to}, at {call.link.distance}")
    Console.print("  but {call.rival.from} to {call.rival.to} was {call.rival.distance}")
  }
}
