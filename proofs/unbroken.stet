// Why no track ends while an item within its limit starts another. Linking the two would have cost
// less.

part of tracking

proof fn leaves_no_pair_unlinked(round: Round, limit: F64, row: Size, index: Size) {
  require round.is_cheapest(limit), round.is_open.size == round.rows.size
  require row < round.rows.size, any candidate in round.rows[row] { candidate.column == index }
  require every candidate in round.rows[row] { 0.0 <= candidate.penalty <= limit }
  require index < round.linked_row_of.size
  claim round.linked_row_of[index] is not none or round.linked_row_of.has(row)

  if round.linked_row_of[index] is none and not round.linked_row_of.has(row) {
    spec row_of = only_where(round.linked_row_of, round.is_open, round.is_open[row])
    matching.one_more_is_better(round.rows, row_of, limit, row, index)
  }
}

proof fn lowest_cost_breaks_no_track<T: Copy + Owned, P: Owned, E>(
  tracking: Tracking<T>,
  lists: [List<T>],
  options: Options,
  predict: fn([Sighting<T>], Size) -> P fails E,
  distance: fn(P, T) -> F64 fails E,
  kin: [Kin],
) {
  require tracking.has_each_item_once(lists), every track in tracking.tracks { track.is_in_order() }
  require options.limit >= 0.0, is_family_tree(kin), tracking.follows_pins(options.pins)
  require tracking.links_at_lowest_cost_among(lists, options, predict, distance, kin)
  claim tracking.breaks_no_track_among(options, predict, distance, kin)

  prove every earlier in 0..tracking.tracks.size {
    every later in 0..tracking.tracks.size {
      every round: Round {
        start = tracking.tracks[later].start()
        if 0 <= start.place.list - tracking.tracks[earlier].end().place.list - 1 <= options.max_gap
            and tracking.had_round(
              round,
              start.place.list,
              lists[start.place.list],
              options,
              predict,
              distance,
              kin,
            )
            and daughters_of(kin, earlier) is none
            and mother_of(kin, later) is none
            and round.is_cheapest(options.limit) {
          is_out_of_reach(tracking.tracks[earlier], start, options.limit, predict, distance)
        }
      }
    }
  } by {
    starts_out_of_reach(tracking, lists, round, earlier, later, options, predict, distance, kin)
  }
}

proof fn starts_out_of_reach<T: Copy + Owned, P: Owned, E>(
  tracking: Tracking<T>,
  lists: [List<T>],
  round: Round,
  earlier: Int,
  later: Int,
  options: Options,
  predict: fn([Sighting<T>], Size) -> P fails E,
  distance: fn(P, T) -> F64 fails E,
  kin: [Kin],
) {
  require tracking.has_each_item_once(lists), every track in tracking.tracks { track.is_in_order() }
  require options.limit >= 0.0, is_family_tree(kin), tracking.follows_pins(options.pins)
  require 0 <= earlier < tracking.tracks.size, 0 <= later < tracking.tracks.size
  require daughters_of(kin, earlier) is none, mother_of(kin, later) is none

  spec ended = tracking.tracks[earlier]
  spec start = tracking.tracks[later].start()
  spec list = start.place.list

  require 0 <= list - ended.end().place.list - 1 <= options.max_gap
  require tracking.had_round(round, list, lists[list], options, predict, distance, kin),
    round.is_cheapest(options.limit)

  claim is_out_of_reach(ended, start, options.limit, predict, distance)

  filter_all(ended.sightings, sighting => sighting.place.list < list)

  // Each pin was followed, so none leads from a track's end, or to a track's start.
  prove every pin in options.pins { pin.from != ended.end().place and pin.to != start.place }

  // The item started a track, so it went to no row. The track that ended had a row, and got no
  // item.
  prove round.linked_row_of[start.place.index] is none and round.live.has(earlier)
  if round.live.find(earlier) is some(row) {
    prove not round.linked_row_of.has(row)
    prove are_candidates(
      round.rows[row],
      ended.sightings,
      list,
      lists[list],
      options.limit,
      options.pins,
      predict,
      distance,
    )
    if round.rows[row].any(candidate => candidate.column == start.place.index) {
      leaves_no_pair_unlinked(round, options.limit, row, start.place.index)
    }
  }
}
