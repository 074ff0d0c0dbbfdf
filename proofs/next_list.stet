// What adding one list does to the tracks, and why that keeps the rules.

part of tracking

spec fn are_ids_in_order(ids: [Size], bound: Int) -> Bool {
  every at, id in ids {
    id < bound and every earlier in 0..at { ids[earlier] < id }
  }
}

spec fn holds_one_each(row_of: [Size?], row_count: Int) -> Bool {
  every index, holder in row_of {
    if holder is some(row) {
      row < row_count and every other in 0..index { row_of[other] != holder }
    }
  }
}

// The first few items were added to the tracks that `ids` names, and nothing else changed.
spec fn has_added<T: Copy + Owned>(
  before: [Track<T>],
  after: [Track<T>],
  list: Size,
  items: [T],
  ids: [Size],
) -> Bool {
  before.size <= after.size
    and ids.size <= items.size
    and (every index, id in ids {
      id < after.size
        and identical(
          after[id].sightings,
          (if id < before.size { before[id].sightings } else { [] })
            + [Sighting { place: Place { list, index }, item: items[index] }],
        )
    })
    and every id, track in after {
      ids.has(id) or (id < before.size and identical(track, before[id]))
    }
}

spec fn follows_rows(ids: [Size], row_of: [Size?], live: [Size], track_count: Int) -> Bool {
  ids.size <= row_of.size and every index, id in ids {
    if row_of[index] is some(row) { row < live.size and id == live[row] } else { id >= track_count }
  }
}

// The new tracks are numbered in the order of their items.
spec fn starts_in_order(ids: [Size], track_count: Int) -> Bool {
  every index, id in ids {
    every earlier in 0..index { id < track_count or ids[earlier] < id }
  }
}

spec fn are_in_range(found: [Candidate], item_count: Int, max_penalty: F64) -> Bool {
  matching.is_ascending_below(found, item_count) and every each in found {
    0.0 <= each.penalty <= max_penalty and each.penalty.is_finite()
  }
}

// The part of `are_candidates` that holds even if the caller's functions have effects.
spec fn are_allowed(
  found: [Candidate],
  end: Place,
  list: Int,
  item_count: Int,
  options: Options,
) -> Bool {
  are_in_range(found, item_count, options.limit)
    and (every each in found { not is_ruled_out(options.pins, end, list, each.column) })
    and has_pinned_item(found, options.pins, end, list)
}

spec fn are_allowed_rows<T: Copy + Owned>(
  rows: [List<Candidate>],
  live: [Size],
  tracks: [Track<T>],
  list: Int,
  item_count: Int,
  options: Options,
) -> Bool {
  rows.size == live.size and every row, id in live {
    id < tracks.size and are_allowed(rows[row], tracks[id].end().place, list, item_count, options)
  }
}

spec fn LinkChoice.is_valid(self, row_count: Int, item_count: Int) -> Bool {
  @is_open.size == row_count
    and @rows.size == row_count
    and @linked_row_of.size == item_count
    and matching.is_in_column_order(@rows, item_count)
    and matching.is_matching(@rows, @linked_row_of)
    and every candidates in @rows {
      every candidate in candidates { candidate.penalty >= 0.0 }
    }
}

spec fn gains_new_tracks(before: [Size], after: [Size], old_count: Int, new_count: Int) -> Bool {
  before.is_prefix_of(after) and every id in old_count..new_count {
    any each in after { each == id }
  }
}

// These are the numbers of just the tracks that can continue in this list.
spec fn are_live<T: Copy + Owned>(
  live: [Size],
  tracks: [Track<T>],
  list: Int,
  max_gap: Int,
  kin: [Kin],
) -> Bool {
  are_ids_in_order(live, tracks.size) and every id, track in tracks {
    live.has(id)
      == (was_seen_within(track.sightings, list, max_gap) and daughters_of(kin, id) is none)
  }
}

spec fn are_all_before<T: Copy + Owned>(tracks: [Track<T>], list: Int) -> Bool {
  every track in tracks {
    every sighting in track.sightings { sighting.place.list < list }
  }
}

proof fn stay_live<T: Copy + Owned>(
  before: [Track<T>],
  after: [Track<T>],
  was_live: [Size],
  grown: [Size],
  live: [Size],
  list: Size,
  items: [T],
  ids: [Size],
  max_gap: Int,
  old_kin: [Kin],
  kin: [Kin],
) {
  require has_added(before, after, list, items, ids),
    are_live(was_live, before, list, max_gap, old_kin)
  require extends_kin(old_kin, kin, before.size)
  require every id in ids { id >= before.size or was_live.has(id) }
  require are_ids_in_order(grown, after.size),
    gains_new_tracks(was_live, grown, before.size, after.size)
  require are_ids_in_order(live, after.size)
  require every id, track in after {
    live.has(id)
      == (grown.has(id)
        and was_seen_within(track.sightings, list + 1, max_gap)
        and daughters_of(kin, id) is none)
  }

  claim are_live(live, after, list + 1, max_gap, kin)
}

// `after` is `before` with the items of one more list.
spec fn adds_list<T: Copy + Owned>(
  before: Tracking<T>,
  after: Tracking<T>,
  list: Size,
  items: [T],
) -> Bool {
  before.track_of.size == list
    and after.track_of.size == list + 1
    and before.track_of.is_prefix_of(after.track_of)
    and after.track_of[list].size == items.size
    and has_added(before.tracks, after.tracks, list, items, after.track_of[list])
}

// The same, and no track that got an item had been missing for too long.
spec fn adds_list_within<T: Copy + Owned>(
  before: Tracking<T>,
  after: Tracking<T>,
  list: Size,
  items: [T],
  max_gap: Int,
) -> Bool {
  opaque

  adds_list(before, after, list, items) and every id in after.track_of[list] {
    if id < before.tracks.size { was_seen_within(before.tracks[id].sightings, list, max_gap) }
  }
}

proof fn adding_stays_well_formed<T: Copy + Owned>(
  before: Tracking<T>,
  after: Tracking<T>,
  lists: [List<T>],
  list: Size,
  max_gap: Int,
) {
  require list < lists.size, adds_list_within(before, after, list, lists[list], max_gap)
  require before.is_well_formed(lists[..list], max_gap)
  claim after.is_well_formed(lists[..=list], max_gap)
}

// The first `count` tracks keep their mothers and daughters, and only gain later tracks as
// daughters.
spec fn extends_kin(before: [Kin], after: [Kin], count: Int) -> Bool {
  every id in 0..count {
    mother_of(after, id) == mother_of(before, id)
      and (daughters_of(after, id) == daughters_of(before, id)
        or (daughters_of(before, id) is none
          and daughters_of(after, id) is some(daughters)
          and daughters[0] >= count))
  }
}

// One more list was added, and the new links keep the rules.
spec fn is_next<T: Copy + Owned, P: Owned, E>(
  before: Tracking<T>,
  after: Tracking<T>,
  list: Size,
  items: [T],
  options: Options,
  predict: fn([Sighting<T>], Size) -> P fails E,
  distance: fn(P, T) -> F64 fails E,
  old_kin: [Kin],
  kin: [Kin],
) -> Bool {
  opaque

  adds_list(before, after, list, items)
    and extends_kin(old_kin, kin, before.tracks.size)
    and (every index, id in after.track_of[list] {
      if id < before.tracks.size {
        predict(before.tracks[id].sightings, list) returns expected
          and distance(expected, items[index]) returns length
          and length <= options.limit
      }
    })
    and before.close_calls.is_prefix_of(after.close_calls)
    and (every call in after.close_calls[before.close_calls.size..] { call.link.to.list == list })
    and any round: Round {
      after.had_round(round, list, items, options, predict, distance, kin)
        and round.is_cheapest(options.limit)
        and round.has_just_the_close_contests(options)
        and if are_in_list_order(before.close_calls, list) { after.reports(round, list) }
    }
}

proof fn adding_keeps_the_rules<T: Copy + Owned, P: Owned, E>(
  before: Tracking<T>,
  after: Tracking<T>,
  lists: [List<T>],
  list: Size,
  options: Options,
  predict: fn([Sighting<T>], Size) -> P fails E,
  distance: fn(P, T) -> F64 fails E,
  old_kin: [Kin],
  kin: [Kin],
) {
  require list < lists.size,
    is_next(before, after, list, lists[list], options, predict, distance, old_kin, kin)
  require before.has_each_item_once(lists[..list])
  claim if every track in before.tracks { track.stays_within(options.limit, predict, distance) } {
    every track in after.tracks { track.stays_within(options.limit, predict, distance) }
  }

  claim if before.links_at_lowest_cost_among(lists[..list], options, predict, distance, old_kin) {
    after.links_at_lowest_cost_among(lists[..=list], options, predict, distance, kin)
  } by {
    keeps_rounds(before, after, lists, list, options, predict, distance, old_kin, kin)
  }

  claim if before.has_just_the_close_calls_among(
    lists[..list],
    options,
    predict,
    distance,
    old_kin,
  ) {
    after.has_just_the_close_calls_among(lists[..=list], options, predict, distance, kin)
  } by {
    keeps_rounds(before, after, lists, list, options, predict, distance, old_kin, kin)
    keeps_reports(before, after, list, lists[list])
  }
}
