// Follows cells through five pictures. Two of them pass each other, one drops out of focus for a
// picture, and one divides at the end, which makes a close call. It pins that call's rival, and
// links again. Then it asks for the divisions in a second film, and prints its family trees.

import tracking { DivisionOptions, Lineage, Options, Pin, Sighting, Track }

data Cell { x: F64, y: F64, area: F64 }

fn apart(a: Cell, b: Cell) -> F64 { ((a.x - b.x).powi(2) + (a.y - b.y).powi(2)).sqrt() }

// Expects a cell to keep its latest velocity. It goes by the numbers of the lists, since the cell
// may have been missing from some.
fn keep_moving(seen: [Sighting<Cell>], list: Size) -> Cell {
  last = seen[seen.size - 1]
  before = seen.get(seen.size - 2) else return last.item
  steps = F64(list - last.place.list) / F64(last.place.list - before.place.list)
  Cell {
    ..last.item,
    x: last.item.x + (last.item.x - before.item.x) * steps,
    y: last.item.y + (last.item.y - before.item.y) * steps,
  }
}

fn cell(x: F64, y: F64, area: F64 = 100.0) -> Cell { Cell { x, y, area } }

fn print_track(id: Size, track: Track<Cell>) {
  path = track.sightings.map(sighting => "({sighting.item.x}, {sighting.item.y})").join(" ")
  Console.print(
    "Track {id}, pictures {track.start().place.list} to {track.end().place.list}: {path}"
  )
}

fn show_tracks() {
  pictures: List<List<Cell>> = [
    [cell(0.0, 0.0), cell(12.0, 1.0), cell(0.0, 20.0)],
    [cell(8.0, 1.0), cell(3.0, 20.0), cell(4.0, 0.0)],
    [cell(4.0, 1.0), cell(8.0, 0.0)],
    [cell(9.0, 20.0), cell(12.0, 0.0), cell(0.0, 1.0)],
    [cell(16.0, 0.0), cell(12.0, 21.0), cell(12.0, 18.75)],
  ]

  var options = Options { limit: 5.0, max_gap: 1 }
  found = tracking.link_predicted(pictures, options, keep_moving, apart)
  for id, track in found.tracks { print_track(id, track) }
  for call in found.close_calls {
    Console.print("Close call: {call.link.from} went to {call.link.to}, at {call.link.distance}")
    Console.print("  but {call.rival.from} to {call.rival.to} was {call.rival.distance}")
  }

  // The pictures show that the rival was right.
  rival = found.close_calls[0].rival
  options.pins.push(Pin { from: rival.from, to: rival.to })
  mended = tracking.link_predicted(pictures, options, keep_moving, apart)
  Console.print("With the rival pinned, there are {mended.close_calls.size} close calls:")
  id = mended.track_of[rival.to.list][rival.to.index]
  print_track(id, mended.tracks[id])
}

// Daughters share their mother's area about evenly, and a speck of debris is far too small.
fn by_area(seen: [Sighting<Cell>], got: Sighting<Cell>, second: Sighting<Cell>) -> F64 {
  mother = seen[seen.size - 1].item.area
  (a, b) = (got.item.area, second.item.area)
  if min(a, b) <= mother / 4.0 { return F64.infinity() }
  ((a + b - mother).abs() + (a - b).abs()) / mother
}

// Links are made before any score is asked for, so the distance has to keep debris out of those.
fn apart_if_alike(a: Cell, b: Cell) -> F64 {
  if min(a.area, b.area) <= max(a.area, b.area) / 4.0 { F64.infinity() } else { apart(a, b) }
}

// allow(may-not-terminate): daughters are later tracks than their mother.
fn print_tree(found: Lineage<Cell>, id: Size) {
  track = found.tracking.tracks[id]
  indent = "  ".repeat(found.kin[id].generation)
  areas = track.sightings.map(sighting => sighting.item.area)
  Console.print("{indent}Track {id}, from picture {track.start().place.list}, areas {areas}")
  if found.kin[id].daughters is some(daughters) {
    for daughter in daughters { print_tree(found, daughter) }
  }
}

// A cell divides, and later so does one of its daughters. A speck shows up beside it for a while.
fn show_families() {
  pictures: List<List<Cell>> = [
    [cell(0.0, 0.0, 96.0)],
    [cell(0.0, 0.5, 100.0), cell(2.0, 0.0, 6.0)],
    [cell(-3.0, 0.5, 52.0), cell(2.0, 0.5, 6.0), cell(3.0, 1.0, 48.0)],
    [cell(-3.5, 0.5, 80.0), cell(4.0, 1.0, 60.0)],
    [cell(-3.5, 3.0, 44.0), cell(4.5, 1.0, 75.0), cell(-4.0, -2.0, 40.0)],
  ]

  dividing = DivisionOptions { limit: 0.5, shortest_cycle: 2 }
  found =
    tracking.link_dividing(pictures, Options { limit: 5.0 }, dividing, apart_if_alike, by_area)
  for id, kin in found.kin {
    if kin.mother is none { print_tree(found, id) }
  }

  for division in found.divisions {
    Console.print(
      "Track {division.mother} divided into {division.daughters}, scoring {division.score}"
    )
  }
}

fn main() {
  show_tracks()
  Console.print("")
  show_families()
}
