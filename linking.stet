// Builds the tracks, a list at a time.

part of tracking

// Notes the close calls of the list that's about to be added.
fn Tracking.add_close_calls<T: Copy + Owned>(edit self, contests: [Contest], live: [Size]) {
  claim adds_calls(old self, self, contests, live, @track_of.size)

  for contest in contests {
    @close_calls.push(CloseCall {
      link: @link_for(contest.chosen, live),
      rival: @link_for(contest.rival, live),
    })
  }
}

// Returns the link that a pair stands for, in the list that's about to be added.
fn Tracking.link_for(self, pair: Pair, live: [Size]) -> Link {
  Link {
    from: @tracks[live[pair.row]].end().place,
    to: Place { list: @track_of.size, index: pair.column },
    distance: pair.distance,
  }
}

// Adds each item to the track `live[row]`, or if it has no row, to a new live track. Returns the
// number of each item's track.
fn add_items<T: Copy + Owned>(
  edit tracks: List<Track<T>>,
  edit live: List<Size>,
  list: Size,
  items: [T],
  row_of: [Size?],
) -> List<Size> {
  proved require are_ids_in_order(live, tracks.size)
  proved require row_of.size == items.size and holds_one_each(row_of, live.size)
  claim result.size == items.size and has_added(old tracks, tracks, list, items, result)
  claim follows_rows(result, row_of, old live, old tracks.size)
  claim starts_in_order(result, old tracks.size)
  claim are_ids_in_order(live, tracks.size)
    and gains_new_tracks(old live, live, old tracks.size, tracks.size)

  var ids = List<Size>()
  for index, item in items {
    invariant ids.size == index and has_added(old tracks, tracks, list, items, ids)
    invariant follows_rows(ids, row_of, old live, old tracks.size)

    // New tracks go at the end, so each row still names the track that it was matched with.
    invariant (old live).is_prefix_of(live) and are_ids_in_order(live, tracks.size)

    sighting = Sighting { place: Place { list, index }, item }
    if row_of[index] is some(row) {
      ids.push(live[row])
      tracks[live[row]].sightings.push(sighting)
    } else {
      ids.push(tracks.size)
      live.push(tracks.size)
      tracks.push(Track { sightings: [sighting] })
    }
  }

  ids
}
