// Chooses the links and joins of one list. Each live track has a row of the items that it may take.

part of tracking

// The links and joins that a list offers the live tracks, and those that were chosen.
data LinkChoice {
  is_open: List<Bool>,          // By row: whether its track was in the previous list.
  rows: List<List<Candidate>>,  // By row: the items within its limit that no pin rules out.
  linked_row_of: List<Size?>,   // By item: the row that it goes to.
}

fn Tracking.choose_links<T: Copy + Owned, P: Owned, E>(
  self,
  live: [Size],
  list: Size,
  items: [T],
  options: Options,
  pins: PinIndex,
  predict: fn([Sighting<T>], Size) -> P fails E,
  distance: fn(P, T) -> F64 fails E,
) -> LinkChoice fails Problem | E {
  proved require options.limit >= 0.0 and are_ids_in_order(live, @tracks.size)
  proved require are_all_before(@tracks, list) and pins.is_for(options)
  claim never fails :bad_limit, not fails :bad_rival_margin
  claim if fails :bad_distance(_, to) {
    to.list == list and is_badly_measured(items, to.index, distance)
  }

  claim if fails :bad_pin(pin, fault) {
    fault is :out_of_reach
      and options.pins.has(pin)
      and pin.to.list == list
      and any track in @tracks {
        pin.is_missed_by(track, items, options.limit, predict, distance)
      }
  }

  claim if succeeds {
    result.is_allowed_and_cheapest(live, @tracks, list, items.size, options)
  }

  claim if succeeds {
    are_measured_rows(result.rows, live, @tracks, list, items, options, predict, distance)
  }

  // A proof can't follow `map` through a closure that has effects.
  var rows = List<List<Candidate>>()
  for row, id in live {
    end = @tracks[id].end().place
    var found = within_limit(@tracks[id], list, items, options.limit, predict, distance)
    spec near = found
    pins.narrow(edit found, end, list)
    if found.is_empty() and pins.due(end, list) is some(missed) {
      first = @first_out_of_reach(missed, live[row + 1..], items, options, pins, predict, distance)
      fail :bad_pin(first, :out_of_reach)
    }

    prove is_narrowed(near, found, options.pins, end, list)
    prove are_allowed(found, end, list, items.size, options)
    prove are_candidates(
      found,
      @tracks[id].sightings,
      list,
      items,
      options.limit,
      options.pins,
      predict,
      distance,
    )
    rows.push(found)
  }

  is_open = live.map(id => @tracks[id].gap_before(list) == 0)
  linked_row_of = link_then_join(rows, is_open, items.size, options.limit)
  LinkChoice { is_open, rows, linked_row_of }
}

// Returns the items of a list that are within the limit of where a track is expected.
fn within_limit<T: Copy + Owned, P: Owned, E>(
  track: Track<T>,
  list: Size,
  items: [T],
  limit: F64,
  predict: fn([Sighting<T>], Size) -> P fails E,
  distance: fn(P, T) -> F64 fails E,
) -> List<Candidate> fails Problem | E {
  proved require limit >= 0.0
  claim if succeeds { are_in_range(result, items.size, limit) }
  claim if succeeds {
    are_candidates(result, track.sightings, list, items, limit, no_pins, predict, distance)
  }

  expected = predict(track.sightings, list)
  var found = List<Candidate>()
  for index, item in items {
    length = distance(expected, item)
    if is_too_far(length, limit) { continue }
    if not (length >= 0.0) {
      fail Problem.bad_distance(track.end().place, Place { list, index })
    }

    found.push(Candidate { column: index, penalty: length })
  }

  found
}

// An infinite distance forbids a link even with no limit. NaN isn't too far, since it's an error.
fn is_too_far(length: F64, limit: F64) -> Bool { length > min(limit, F64.max_value()) }

// Returns the row that each item goes to. The open tracks, which were in the previous list, choose
// first. The absent ones are then joined to the items that would otherwise start new tracks.
fn link_then_join(
  rows: [List<Candidate>],
  is_open: [Bool],
  item_count: Size,
  limit: F64,
) -> List<Size?> {
  proved require is_open.size == rows.size and matching.is_in_column_order(rows, item_count)
  claim result.size == item_count and matching.is_matching(rows, result)
  claim is_cheapest_in_turn(rows, is_open, result, limit)

  links = matching.cheapest(rows, item_count, limit, (row, _) => is_open[row])
  joins = matching.cheapest(rows, item_count, limit, (row, index) => {
    not is_open[row] and links[index] is none
  })

  linked_row_of = List.filled_by(item_count, index => links[index] else joins[index])

  // Merging loses neither, since they share no row and no item.
  prove identical(only_where(linked_row_of, is_open, true), links)
    and identical(only_where(linked_row_of, is_open, false), joins)
  linked_row_of
}
