// Why the finished tracks show the round that each list had. Adding a list records its round, and
// leaves what the tracks show of the earlier ones as it was.

part of tracking

proof fn keeps_the_past<T: Copy + Owned>(
  before: Tracking<T>,
  after: Tracking<T>,
  list: Size,
  items: [T],
  earlier: Int,
) {
  require adds_list(before, after, list, items), earlier <= list
  claim every id, track in after.tracks {
    if id < before.tracks.size {
      identical(track.seen_before(earlier), before.tracks[id].seen_before(earlier))
    } else {
      track.seen_before(earlier).size == 0
    }
  }
}

proof fn keeps_rounds<T: Copy + Owned, P: Owned, E>(
  before: Tracking<T>,
  after: Tracking<T>,
  lists: [List<T>],
  list: Size,
  options: Options,
  predict: fn([Sighting<T>], Size) -> P fails E,
  distance: fn(P, T) -> F64 fails E,
) {
  require list < lists.size, adds_list(before, after, list, lists[list])
  claim every earlier in 0..list {
    every round: Round {
      if before.had_round(round, earlier, lists[earlier], options, predict, distance) {
        after.had_round(round, earlier, lists[earlier], options, predict, distance)
      }
    }
  } by {
    keeps_the_past(before, after, list, lists[list], earlier)
  }
}

proof fn adds_round<T: Copy + Owned, P: Owned, E>(
  before: Tracking<T>,
  after: Tracking<T>,
  round: Round,
  list: Size,
  items: [T],
  options: Options,
  predict: fn([Sighting<T>], Size) -> P fails E,
  distance: fn(P, T) -> F64 fails E,
) {
  require adds_list(before, after, list, items), are_all_before(before.tracks, list)
  require are_live(round.live, before.tracks, list, options.max_gap)
  require round.is_open.size == round.live.size, round.rows.size == round.live.size
  require every row, id in round.live {
    seen = before.tracks[id].sightings
    round.is_open[row] == was_seen_within(seen, list, 0)
      and are_candidates(round.rows[row], seen, list, items, options.limit, predict, distance)
  }

  require round.holders.size == items.size, round.is_cheapest(options.limit)
  require follows_holders(after.track_of[list], round.holders, round.live, before.tracks.size)
  claim is_next(before, after, list, items, options, predict, distance)

  keeps_the_past(before, after, list, items, list)
  prove every track in before.tracks { identical(track.seen_before(list), track.sightings) }
  prove after.had_round(round, list, items, options, predict, distance)
}
