// What several test files share. In most examples, the items are numbers on a line.

import tracking { DivisionOptions, Lineage, Options, Place, Sighting, Tracking }

pub const usual = Options { limit: 3.0 }
pub const usual_dividing = DivisionOptions { limit: 1.0 }

pub fn apart(a: F64, b: F64) -> F64 { (a - b).abs() }

// Expects no move.
pub fn still(seen: [Sighting<F64>], _list: Size) -> F64 { seen[seen.size - 1].item }

// Keeps the latest velocity, or expects no move after one sighting.
pub fn steady(seen: [Sighting<F64>], list: Size) -> F64 {
  last = seen[seen.size - 1]
  before = seen.get(seen.size - 2) else return last.item
  speed = (last.item - before.item) / F64(last.place.list - before.place.list)
  last.item + speed * F64(list - last.place.list)
}

// How far the track's last item is from the midpoint of the two.
pub fn off_center(seen: [Sighting<F64>], got: Sighting<F64>, second: Sighting<F64>) -> F64 {
  apart(seen[seen.size - 1].item, (got.item + second.item) / 2.0)
}

pub fn divide(
  lists: [List<F64>],
  options: Options = usual,
  dividing: DivisionOptions = usual_dividing,
) -> Lineage<F64> {
  tracking.link_dividing(lists, options, dividing, apart, off_center)
}

// Returns the items of each track.
pub fn paths<T: Copy + Owned>(found: Tracking<T>) -> List<List<T>> {
  found.tracks.map(track => track.sightings.map(sighting => sighting.item))
}

pub fn at(list: Size, index: Size) -> Place { Place { list, index } }

// Returns the item that each track gets, after it has been missing from `gap` lists. `distances` is
// by track and then by item.
pub fn items_for(distances: [List<F64>], limit: F64, gap: Size) -> List<Size?> {
  var lists: List<List<Size>> = [List.filled_by(distances.size, track => track)]
  lists.grow_by(gap, [])
  lists.push(List.filled_by(distances[0].size, item => item))
  options = Options { limit, max_gap: gap }
  found = tracking.link(lists, options, (track, item) => distances[track][item])
  List.filled_by(distances.size, track => found.track_of[gap + 1].find(track))
}
