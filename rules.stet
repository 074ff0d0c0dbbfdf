// The terms that `link` and `link_predicted` use in their claims. The calls that follow divisions
// use them too, with their `kin`.
//
// A claim that names the caller's `predict`, `distance` or `score` says nothing if that function
// has effects. So the rules that hold regardless have terms and claims of their own.

part of tracking

// The kin of tracks that can't divide. None has a mother or daughters.
const no_kin: List<Kin> = []

spec fn Options.has_bad_margin(self) -> Bool {
  @rival_margin is some(margin) and not (margin >= 0.0)
}

// The caller's function gave the item at this place a distance that's negative or NaN.
spec fn Place.has_bad_distance<T: Copy + Owned, P: Owned, E>(
  self,
  lists: [List<T>],
  distance: fn(P, T) -> F64 fails E,
) -> Bool {
  @list < lists.size and is_badly_measured(lists[@list], @index, distance)
}

spec fn is_badly_measured<T: Copy + Owned, P: Owned, E>(
  items: [T],
  index: Size,
  distance: fn(P, T) -> F64 fails E,
) -> Bool {
  index < items.size and any expected: P {
    distance(expected, items[index]) returns length and not (length >= 0.0)
  }
}

// Every item is in the track that `track_of` names and in no other, and the tracks hold nothing
// else.
pub spec fn Tracking.has_each_item_once(self, lists: [List<T>]) -> Bool {
  @track_of.size == lists.size
    and (every list, ids in @track_of {
      ids.size == lists[list].size
        and every index, id in ids { id < @tracks.size and @tracks[id].has_place(list, index) }
    })
    and every id, track in @tracks {
      every sighting in track.sightings {
        sighting.place.list < lists.size
          and sighting.place.index < lists[sighting.place.list].size
          and @track_of[sighting.place.list][sighting.place.index] == id
          and identical(sighting.item, lists[sighting.place.list][sighting.place.index])
      }
    }
}

// The rules on tracks that hold whatever the caller's functions do.
pub spec fn Tracking.is_well_formed(self, lists: [List<T>], max_gap: Int) -> Bool {
  @has_each_item_once(lists)
    and every track in @tracks { track.is_in_order() and track.bridges_at_most(max_gap) }
}

pub spec fn Track.has_place(self, list: Int, index: Int) -> Bool {
  any sighting in @sightings {
    sighting.place.list == list and sighting.place.index == index
  }
}

// Each sighting is from a later list than all those before it, so no list has two.
pub spec fn Track.is_in_order(self) -> Bool {
  every later in 0..@sightings.size {
    every earlier in 0..later {
      @sightings[earlier].place.list < @sightings[later].place.list
    }
  }
}

pub spec fn Track.bridges_at_most(self, max_gap: Int) -> Bool {
  every at in 1..@sightings.size {
    @sightings[at].place.list - @sightings[at - 1].place.list - 1 <= max_gap
  }
}

// Each sighting but the first is within the limit of where the earlier ones said to expect it.
pub spec fn Track.stays_within<T: Copy + Owned, P: Owned, E>(
  self,
  limit: F64,
  predict: fn([Sighting<T>], Size) -> P fails E,
  distance: fn(P, T) -> F64 fails E,
) -> Bool {
  every at in 1..@sightings.size {
    predict(@sightings[..at], @sightings[at].place.list) returns expected
      and distance(expected, @sightings[at].item) returns length
      and length <= limit
  }
}

// No track ends while an item that it could have continued with starts another.
pub spec fn Tracking.breaks_no_track<T: Copy + Owned, P: Owned, E>(
  self,
  options: Options,
  predict: fn([Sighting<T>], Size) -> P fails E,
  distance: fn(P, T) -> F64 fails E,
) -> Bool {
  @breaks_no_track_among(options, predict, distance, no_kin)
}

// The same, among tracks that may divide. It concerns those without daughters, and starts without a
// mother.
pub spec fn Tracking.breaks_no_track_among<T: Copy + Owned, P: Owned, E>(
  self,
  options: Options,
  predict: fn([Sighting<T>], Size) -> P fails E,
  distance: fn(P, T) -> F64 fails E,
  kin: [Kin],
) -> Bool {
  every earlier_id, earlier in @tracks {
    every later_id, later in @tracks {
      if 0 <= later.start().place.list - earlier.end().place.list - 1 <= options.max_gap
          and daughters_of(kin, earlier_id) is none
          and mother_of(kin, later_id) is none {
        is_out_of_reach(earlier, later.start(), options.limit, predict, distance)
      }
    }
  }
}

spec fn is_out_of_reach<T: Copy + Owned, P: Owned, E>(
  track: Track<T>,
  next: Sighting<T>,
  limit: F64,
  predict: fn([Sighting<T>], Size) -> P fails E,
  distance: fn(P, T) -> F64 fails E,
) -> Bool {
  opaque

  predict(track.sightings, next.place.list) returns expected
    and distance(expected, next.item) returns length
    and (length > limit or not length.is_finite())
}

// No way of linking the open tracks costs less, and nor does any way of joining the absent ones to
// the items that those left. Each other way has a row for each item, as `linked_row_of` does.
spec fn is_cheapest_in_turn(
  rows: [List<Candidate>],
  is_open: [Bool],
  linked_row_of: [Size?],
  limit: F64,
) -> Bool {
  opaque

  links = only_where(linked_row_of, is_open, true)
  joins = only_where(linked_row_of, is_open, false)
  (every other: List<Size?> {
    if matching.is_matching(rows, other)
        and (every holder in other {
          if holder is some(row) { is_open.get(row) == true }
        }) {
      matching.is_as_good(rows, links, other, limit)
    }
  })
    and every other: List<Size?> {
      if matching.is_matching(rows, other)
          and (every index, holder in other {
            if holder is some(row) {
              is_open.get(row) == false and index < links.size and links[index] is none
            }
          }) {
        matching.is_as_good(rows, joins, other, limit)
      }
    }
}

spec fn only_where(row_of: [Size?], is_open: [Bool], wanted: Bool) -> [Size?] {
  row_of.map(holder => if holder is some(row) and is_open.get(row) == wanted {
    holder
  } else {
    none
  })
}

// The choice that one list posed, and how it was settled. Only claims use this.
data Round {
  live: List<Size>,             // By row: the number of a track that could continue.
  is_open: List<Bool>,          // By row: whether that track was in the previous list.
  rows: List<List<Candidate>>,  // By row: the items within its limit that no pin ruled out.
  linked_row_of: List<Size?>,   // By item: the row that it went to, by a link or a join.
  source_row_of: List<Size?>,   // By item: the same, or else the row that took it to divide.
  contests: List<Contest>,      // The close calls, by their rows and items.
}

// Each list was linked to the open tracks at the lowest cost, and what was left of it was joined to
// the absent tracks at the lowest cost. The distances are added up exactly.
pub spec fn Tracking.links_at_lowest_cost<T: Copy + Owned, P: Owned, E>(
  self,
  lists: [List<T>],
  options: Options,
  predict: fn([Sighting<T>], Size) -> P fails E,
  distance: fn(P, T) -> F64 fails E,
) -> Bool {
  @links_at_lowest_cost_among(lists, options, predict, distance, no_kin)
}

// The same, among tracks that may divide.
pub spec fn Tracking.links_at_lowest_cost_among<T: Copy + Owned, P: Owned, E>(
  self,
  lists: [List<T>],
  options: Options,
  predict: fn([Sighting<T>], Size) -> P fails E,
  distance: fn(P, T) -> F64 fails E,
  kin: [Kin],
) -> Bool {
  opaque

  every list in 0..lists.size {
    any round: Round {
      @had_round(round, list, lists[list], options, predict, distance, kin)
        and round.is_cheapest(options.limit)
    }
  }
}

spec fn Round.is_cheapest(self, limit: F64) -> Bool {
  matching.is_matching(@rows, @linked_row_of)
    and is_cheapest_in_turn(@rows, @is_open, @linked_row_of, limit)
}

// The close calls are just the links that had a rival within the margin, each with its nearest one,
// in the order of the items that they lead to.
pub spec fn Tracking.has_just_the_close_calls<T: Copy + Owned, P: Owned, E>(
  self,
  lists: [List<T>],
  options: Options,
  predict: fn([Sighting<T>], Size) -> P fails E,
  distance: fn(P, T) -> F64 fails E,
) -> Bool {
  @has_just_the_close_calls_among(lists, options, predict, distance, no_kin)
}

// The same, among tracks that may divide.
pub spec fn Tracking.has_just_the_close_calls_among<T: Copy + Owned, P: Owned, E>(
  self,
  lists: [List<T>],
  options: Options,
  predict: fn([Sighting<T>], Size) -> P fails E,
  distance: fn(P, T) -> F64 fails E,
  kin: [Kin],
) -> Bool {
  opaque

  are_in_list_order(@close_calls, lists.size) and every list in 0..lists.size {
    any round: Round {
      @had_round(round, list, lists[list], options, predict, distance, kin)
        and round.has_just_the_close_contests(options)
        and @reports(round, list)
    }
  }
}

spec fn are_in_list_order(calls: [CloseCall], list_count: Int) -> Bool {
  every at, call in calls {
    call.link.to.list < list_count
      and every earlier in 0..at { calls[earlier].link.to.list <= call.link.to.list }
  }
}

spec fn Round.has_just_the_close_contests(self, options: Options) -> Bool {
  margin: Margin = match options.rival_margin {
    some(length) => :fixed(length)
    none if options.limit.is_finite() => :fixed(options.limit / 10.0)
    none => :tenth_of_match
  }

  rivals.are_the_close_contests(@rows, @source_row_of, margin, @contests)
}

// The close calls that lead to this list are the round's contests.
spec fn Tracking.reports(self, round: Round, list: Int) -> Bool {
  opaque

  calls = @close_calls.filter(call => call.link.to.list == list)
  calls.size == round.contests.size and every at, contest in round.contests {
    @is_link_for(calls[at].link, contest.chosen, round.live, list)
      and @is_link_for(calls[at].rival, contest.rival, round.live, list)
  }
}

spec fn Tracking.is_link_for(self, link: Link, pair: Pair, live: [Size], list: Int) -> Bool {
  live.get(pair.row) is some(id)
    and id < @tracks.size
    and @tracks[id].seen_before(list).last() is some(end)
    and link.from == end.place
    and link.to.list == list
    and link.to.index == pair.column
    and identical(link.distance, pair.distance)
}

// The round is the one that the finished tracks show for this list. It leaves out no track that
// could have continued, and no item that was within the limit of one, unless a pin ruled that pair
// out.
spec fn Tracking.had_round<T: Copy + Owned, P: Owned, E>(
  self,
  round: Round,
  list: Int,
  items: [T],
  options: Options,
  predict: fn([Sighting<T>], Size) -> P fails E,
  distance: fn(P, T) -> F64 fails E,
  kin: [Kin],
) -> Bool {
  opaque

  0 <= list < @track_of.size
    and are_ids_in_order(round.live, @tracks.size)
    and (every id, track in @tracks {
      round.live.has(id)
        == (was_seen_within(track.seen_before(list), list, options.max_gap)
          and not @has_divided_before(kin, id, list))
    })
    and round.is_open.size == round.live.size
    and round.rows.size == round.live.size
    and (every row, id in round.live {
      seen = @tracks[id].seen_before(list)
      round.is_open[row] == was_seen_within(seen, list, 0)
        and are_candidates(
          round.rows[row],
          seen,
          list,
          items,
          options.limit,
          options.pins,
          predict,
          distance,
        )
    })
    and (every id in @track_of[list] { id < @tracks.size })
    and round.leads_to(@track_of[list], kin)
}

// `ids` has each item's track. An item with a source continues that row's track or is its daughter,
// and one with none starts a track without a mother.
spec fn Round.leads_to(self, ids: [Size], kin: [Kin]) -> Bool {
  @linked_row_of.size == ids.size and @source_row_of.size == ids.size and every index, id in ids {
    from: Size? = if @live.has(id) { id } else { mother_of(kin, id) }
    (if @source_row_of[index] is some(row) {
      row < @live.size and from == @live[row]
    } else {
      from is none
    })
      and if @linked_row_of[index] is none {
        not @live.has(id)
      } else {
        @source_row_of[index] == @linked_row_of[index]
      }
  }
}

spec fn mother_of(kin: [Kin], id: Int) -> Size? { (try kin.get(id)).mother }
spec fn daughters_of(kin: [Kin], id: Int) -> [Size; 2]? { (try kin.get(id)).daughters }

spec fn Tracking.has_divided_before(self, kin: [Kin], id: Int, list: Int) -> Bool {
  daughters_of(kin, id) is some(daughters)
    and daughters[0] < @tracks.size
    and @tracks[daughters[0]].seen_before(list).size > 0
}

spec fn Track.seen_before(self, list: Int) -> [Sighting<T>] {
  @sightings.filter(sighting => sighting.place.list < list)
}

// Whether at most `gap` lists lie between the last of these sightings and this list.
spec fn was_seen_within<T: Copy + Owned>(seen: [Sighting<T>], list: Int, gap: Int) -> Bool {
  seen.size > 0 and list - seen[seen.size - 1].place.list - 1 <= gap
}

spec fn are_candidates<T: Copy + Owned, P: Owned, E>(
  found: [Candidate],
  seen: [Sighting<T>],
  list: Int,
  items: [T],
  limit: F64,
  pins: [Pin],
  predict: fn([Sighting<T>], Size) -> P fails E,
  distance: fn(P, T) -> F64 fails E,
) -> Bool {
  opaque

  Size.of(list) is some(number)
    and seen.last() is some(end)
    and predict(seen, number) returns expected
    and are_within_limit(found, expected, end.place, list, items, limit, pins, distance)
    and has_pinned_item(found, pins, end.place, list)
}

spec fn has_pinned_item(found: [Candidate], pins: [Pin], end: Place, list: Int) -> Bool {
  every pin in pins {
    if pin.from == end and pin.to.list == list {
      any candidate in found { candidate.column == pin.to.index }
    }
  }
}

// No item's distance is negative or NaN, and `found` has just those that are finite and within the
// limit, and that no pin rules out for the track that ends at `end`.
spec fn are_within_limit<T: Copy + Owned, P: Owned, E>(
  found: [Candidate],
  expected: P,
  end: Place,
  list: Int,
  items: [T],
  limit: F64,
  pins: [Pin],
  distance: fn(P, T) -> F64 fails E,
) -> Bool {
  matching.is_ascending_below(found, items.size)
    and (every candidate in found {
      distance(expected, items[candidate.column]) returns length
        and identical(candidate.penalty, length)
        and 0.0 <= length <= limit
        and length.is_finite()
        and not is_ruled_out(pins, end, list, candidate.column)
    })
    and every index, item in items {
      distance(expected, item) returns length
        and length >= 0.0
        and if length <= limit and length.is_finite() and not is_ruled_out(pins, end, list, index) {
          any candidate in found { candidate.column == index }
        }
    }
}
