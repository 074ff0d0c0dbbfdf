// The terms that `link` and `link_predicted` use in their claims.

part of tracking

// Every item is in the track that `track_of` names and in no other, and the tracks hold nothing
// else.
pub spec fn Tracking.has_each_item_once(self, lists: [List<T>]) -> Bool {
  @track_of.size == lists.size
    and (every list, ids in @track_of {
      ids.size == lists[list].size
        and every index, id in ids { id < @tracks.size and @tracks[id].has_place(list, index) }
    })
    and every id, track in @tracks {
      every sighting in track.sightings {
        sighting.place.list < lists.size
          and sighting.place.index < lists[sighting.place.list].size
          and @track_of[sighting.place.list][sighting.place.index] == id
          and identical(sighting.item, lists[sighting.place.list][sighting.place.index])
      }
    }
}

pub spec fn Track.has_place(self, list: Int, index: Int) -> Bool {
  any sighting in @sightings {
    sighting.place.list == list and sighting.place.index == index
  }
}

// Each sighting is from a later list than all those before it, so no list has two.
pub spec fn Track.is_in_order(self) -> Bool {
  every later in 0..@sightings.size {
    every earlier in 0..later {
      @sightings[earlier].place.list < @sightings[later].place.list
    }
  }
}

pub spec fn Track.bridges_at_most(self, max_gap: Int) -> Bool {
  every at in 1..@sightings.size {
    @sightings[at].place.list - @sightings[at - 1].place.list - 1 <= max_gap
  }
}

// Each sighting but the first is within the limit of where the earlier ones said to expect it.
pub spec fn Track.stays_within<T: Copy + Owned, P: Owned, E>(
  self,
  limit: F64,
  predict: fn([Sighting<T>], Size) -> P fails E,
  distance: fn(P, T) -> F64 fails E,
) -> Bool {
  every at in 1..@sightings.size {
    predict(@sightings[..at], @sightings[at].place.list) returns expected
      and distance(expected, @sightings[at].item) returns length
      and length <= limit
  }
}

// No way of linking the open tracks costs less, and nor does any way of joining the absent ones to
// the items that those left. `holders` has each item's row, and so has each other way.
spec fn is_cheapest_in_turn(
  rows: [List<Candidate>],
  is_open: [Bool],
  holders: [Size?],
  scale: Scale,
) -> Bool {
  opaque

  links = only_where(holders, is_open, true)
  joins = only_where(holders, is_open, false)
  (every other: List<Size?> {
    if matching.is_matching(rows, other)
        and (every holder in other {
          if holder is some(row) { is_open.get(row) == true }
        }) {
      matching.total(rows, links, scale) <= matching.total(rows, other, scale)
    }
  })
    and every other: List<Size?> {
      if matching.is_matching(rows, other)
          and (every index, holder in other {
            if holder is some(row) {
              is_open.get(row) == false and index < links.size and links[index] is none
            }
          }) {
        matching.total(rows, joins, scale) <= matching.total(rows, other, scale)
      }
    }
}

spec fn only_where(holders: [Size?], is_open: [Bool], wanted: Bool) -> [Size?] {
  holders.map(holder => if holder is some(row) and is_open.get(row) == wanted {
    holder
  } else {
    none
  })
}
