// What adding one list does to the tracks, and why that keeps the rules.

part of tracking

spec fn are_ids_in_order(ids: [Size], bound: Int) -> Bool {
  every at, id in ids {
    id < bound and every earlier in 0..at { ids[earlier] < id }
  }
}

spec fn holds_one_each(row_of: [Size?], row_count: Int) -> Bool {
  every index, holder in row_of {
    if holder is some(row) {
      row < row_count and every other in 0..index { row_of[other] != holder }
    }
  }
}

// The first few items were added to the tracks that `ids` names, and nothing else changed.
spec fn has_added<T: Copy + Owned>(
  before: [Track<T>],
  after: [Track<T>],
  list: Size,
  items: [T],
  ids: [Size],
) -> Bool {
  before.size <= after.size
    and ids.size <= items.size
    and (every index, id in ids {
      id < after.size
        and identical(
          after[id].sightings,
          (if id < before.size { before[id].sightings } else { [] })
            + [Sighting { place: Place { list, index }, item: items[index] }],
        )
    })
    and every id, track in after {
      ids.has(id) or (id < before.size and identical(track, before[id]))
    }
}

spec fn follows_rows(ids: [Size], row_of: [Size?], live: [Size], track_count: Int) -> Bool {
  ids.size <= row_of.size and every index, id in ids {
    if row_of[index] is some(row) { row < live.size and id == live[row] } else { id >= track_count }
  }
}

// The new tracks are numbered in the order of their items.
spec fn starts_in_order(ids: [Size], track_count: Int) -> Bool {
  every index, id in ids {
    every earlier in 0..index { id < track_count or ids[earlier] < id }
  }
}

spec fn are_in_range(found: [Candidate], item_count: Int, max_penalty: F64) -> Bool {
  matching.is_ascending_below(found, item_count) and every each in found {
    0.0 <= each.penalty <= max_penalty and each.penalty.is_finite()
  }
}

// The part of `are_candidates` that holds even if the caller's functions have effects.
spec fn are_allowed(
  found: [Candidate],
  end: Place,
  list: Int,
  item_count: Int,
  options: Options,
) -> Bool {
  are_in_range(found, item_count, options.limit)
    and (every each in found { not is_ruled_out(options.pins, end, list, each.column) })
    and has_pinned_item(found, options.pins, end, list)
}

spec fn are_allowed_rows<T: Copy + Owned>(
  rows: [List<Candidate>],
  live: [Size],
  tracks: [Track<T>],
  list: Int,
  item_count: Int,
  options: Options,
) -> Bool {
  rows.size == live.size and every row, id in live {
    id < tracks.size and are_allowed(rows[row], tracks[id].end().place, list, item_count, options)
  }
}

spec fn LinkChoice.is_valid(self, row_count: Int, item_count: Int) -> Bool {
  @is_open.size == row_count
    and @rows.size == row_count
    and @linked_row_of.size == item_count
    and matching.is_in_column_order(@rows, item_count)
    and matching.is_matching(@rows, @linked_row_of)
    and every candidates in @rows {
      every candidate in candidates { candidate.penalty >= 0.0 }
    }
}

// What's known of a choice even if the caller's functions have effects.
spec fn LinkChoice.is_allowed_and_cheapest<T: Copy + Owned>(
  self,
  live: [Size],
  tracks: [Track<T>],
  list: Int,
  item_count: Int,
  options: Options,
) -> Bool {
  @is_valid(live.size, item_count)
    and is_cheapest_in_turn(@rows, @is_open, @linked_row_of, options.limit)
    and are_allowed_rows(@rows, live, tracks, list, item_count, options)
    and every row, id in live {
      @is_open[row] == was_seen_within(tracks[id].sightings, list, 0)
    }
}

// Each row has just the items that the caller's functions and pins allow its track.
spec fn are_measured_rows<T: Copy + Owned, P: Owned, E>(
  rows: [List<Candidate>],
  live: [Size],
  tracks: [Track<T>],
  list: Int,
  items: [T],
  options: Options,
  predict: fn([Sighting<T>], Size) -> P fails E,
  distance: fn(P, T) -> F64 fails E,
) -> Bool {
  rows.size == live.size and every row, found in rows {
    live[row] < tracks.size
      and are_candidates(
        found,
        tracks[live[row]].sightings,
        list,
        items,
        options.limit,
        options.pins,
        predict,
        distance,
      )
  }
}

spec fn gains_new_tracks(before: [Size], after: [Size], old_count: Int, new_count: Int) -> Bool {
  before.is_prefix_of(after) and every id in old_count..new_count {
    any each in after { each == id }
  }
}

// These are the numbers of just the tracks that can continue in this list.
spec fn are_live<T: Copy + Owned>(
  live: [Size],
  tracks: [Track<T>],
  list: Int,
  max_gap: Int,
  kin: [Kin],
) -> Bool {
  are_ids_in_order(live, tracks.size) and every id, track in tracks {
    live.has(id)
      == (was_seen_within(track.sightings, list, max_gap) and daughters_of(kin, id) is none)
  }
}

spec fn are_all_before<T: Copy + Owned>(tracks: [Track<T>], list: Int) -> Bool {
  every track in tracks {
    every sighting in track.sightings { sighting.place.list < list }
  }
}

// `grown` has the step's live tracks and its new ones, and `live` has those that can go on.
proof fn stay_live<T: Copy + Owned>(step: Step<T>, grown: [Size], live: [Size]) {
  spec before = step.before.tracking.tracks
  spec after = step.after.tracking.tracks

  require step.makes_its_links()
  require are_ids_in_order(grown, after.size),
    gains_new_tracks(step.live, grown, before.size, after.size)
  require are_ids_in_order(live, after.size)
  require every id, track in after {
    live.has(id)
      == (grown.has(id)
        and was_seen_within(track.sightings, step.list + 1, step.options.max_gap)
        and daughters_of(step.after.kin, id) is none)
  }

  claim are_live(live, after, step.list + 1, step.options.max_gap, step.after.kin)
}

// `after` is `before` with the items of one more list.
spec fn adds_items<T: Copy + Owned>(
  before: Tracking<T>,
  after: Tracking<T>,
  list: Size,
  items: [T],
) -> Bool {
  before.track_of.size == list
    and after.track_of.size == list + 1
    and before.track_of.is_prefix_of(after.track_of)
    and after.track_of[list].size == items.size
    and has_added(before.tracks, after.tracks, list, items, after.track_of[list])
}

proof fn stays_well_formed<T: Copy + Owned>(step: Step<T>, lists: [List<T>]) {
  require step.is_for(lists), step.makes_its_links()
  require step.before.tracking.is_well_formed(lists[..step.list], step.options.max_gap)
  claim step.after.tracking.is_well_formed(lists[..=step.list], step.options.max_gap)
}

// The first `count` tracks keep their mothers and daughters, and only gain later tracks as
// daughters.
spec fn extends_kin(before: [Kin], after: [Kin], count: Int) -> Bool {
  every id in 0..count {
    mother_of(after, id) == mother_of(before, id)
      and (daughters_of(after, id) == daughters_of(before, id)
        or (daughters_of(before, id) is none
          and daughters_of(after, id) is some(daughters)
          and daughters[0] >= count))
  }
}

proof fn keeps_measured_links<T: Copy + Owned, P: Owned, E>(
  step: Step<T>,
  lists: [List<T>],
  predict: fn([Sighting<T>], Size) -> P fails E,
  distance: fn(P, T) -> F64 fails E,
) {
  spec after = step.after.tracking
  spec done = lists[..=step.list]

  require step.is_for(lists), step.makes_its_links(), step.is_measured_by(predict, distance)
  require step.before.keeps_the_link_rules(lists[..step.list], step.options, predict, distance)

  claim every track in after.tracks {
    track.stays_within(step.options.limit, predict, distance)
  } by {
    unfold step.makes_its_links()
    prove every index, id in step.ids() {
      if id < step.before.tracking.tracks.size {
        predict(step.before.tracking.tracks[id].sightings, step.list) returns expected
          and distance(expected, step.items[index]) returns length
          and length <= step.options.limit
      }
    }
  }

  claim after.links_at_lowest_cost_among(done, step.options, predict, distance, step.after.kin) by {
    adds_measured_round(step, predict, distance)
    keeps_measured_rounds(step, lists, predict, distance)
  }

  claim after.has_just_the_close_calls_among(
    done, step.options, predict, distance, step.after.kin,
  ) by {
    adds_measured_round(step, predict, distance)
    keeps_measured_rounds(step, lists, predict, distance)
    adds_reports(step)
    keeps_reports(step)
  }
}
