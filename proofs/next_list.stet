// What adding one list does to the tracks, and why that keeps the rules.

part of tracking

spec fn is_ascending_below(ids: [Size], bound: Int) -> Bool {
  every at, id in ids {
    id < bound and every earlier in 0..at { ids[earlier] < id }
  }
}

spec fn holds_one_each(holders: [Size?], row_count: Int) -> Bool {
  every index, holder in holders {
    if holder is some(row) {
      row < row_count and every other in 0..index { holders[other] != holder }
    }
  }
}

// The first few items were added to the tracks that `ids` names, and nothing else changed.
spec fn has_added<T: Copy + Owned>(
  before: [Track<T>],
  after: [Track<T>],
  list: Size,
  items: [T],
  ids: [Size],
) -> Bool {
  before.size <= after.size
    and ids.size <= items.size
    and (every index, id in ids {
      id < after.size
        and identical(
          after[id].sightings,
          (if id < before.size { before[id].sightings } else { [] })
            + [Sighting { place: Place { list, index }, item: items[index] }],
        )
    })
    and every id, track in after {
      ids.has(id) or (id < before.size and identical(track, before[id]))
    }
}

spec fn follows_holders(ids: [Size], holders: [Size?], live: [Size], track_count: Int) -> Bool {
  ids.size <= holders.size and every index, id in ids {
    if holders[index] is some(row) {
      row < live.size and id == live[row]
    } else {
      id >= track_count
    }
  }
}

proof fn adding_stays_within<T: Copy + Owned, P: Owned, E>(
  before: [Track<T>],
  after: [Track<T>],
  list: Size,
  items: [T],
  ids: [Size],
  limit: F64,
  predict: fn([Sighting<T>], Size) -> P fails E,
  distance: fn(P, T) -> F64 fails E,
) {
  require has_added(before, after, list, items, ids)
  require every track in before { track.stays_within(limit, predict, distance) }
  require every index, id in ids {
    if id < before.size {
      predict(before[id].sightings, list) returns expected
        and distance(expected, items[index]) returns length
        and length <= limit
    }
  }

  claim every track in after { track.stays_within(limit, predict, distance) }
}
