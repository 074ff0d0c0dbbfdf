// Why the finished tracks show the round that each list had. Adding a list records its round, and
// leaves what the tracks show of the earlier ones as it was.

part of tracking

proof fn keeps_the_past<T: Copy + Owned>(
  before: Tracking<T>,
  after: Tracking<T>,
  list: Size,
  items: [T],
  earlier: Int,
) {
  require adds_list(before, after, list, items), earlier <= list
  claim every id, track in after.tracks {
    if id < before.tracks.size {
      identical(track.seen_before(earlier), before.tracks[id].seen_before(earlier))
    } else {
      track.seen_before(earlier).size == 0
    }
  }
}

proof fn keeps_rounds<T: Copy + Owned, P: Owned, E>(
  before: Tracking<T>,
  after: Tracking<T>,
  lists: [List<T>],
  list: Size,
  options: Options,
  predict: fn([Sighting<T>], Size) -> P fails E,
  distance: fn(P, T) -> F64 fails E,
  old_kin: [Kin],
  kin: [Kin],
) {
  require list < lists.size, adds_list(before, after, list, lists[list])
  require extends_kin(old_kin, kin, before.tracks.size)
  claim every earlier in 0..list {
    every round: Round {
      if before.had_round(round, earlier, lists[earlier], options, predict, distance, old_kin) {
        after.had_round(round, earlier, lists[earlier], options, predict, distance, kin)
      }
    }
  }
}

proof fn keeps_reports<T: Copy + Owned>(
  before: Tracking<T>,
  after: Tracking<T>,
  list: Size,
  items: [T],
) {
  require adds_list(before, after, list, items), before.close_calls.is_prefix_of(after.close_calls)
  require every call in after.close_calls[before.close_calls.size..] { call.link.to.list == list }
  claim every earlier in 0..list {
    every round: Round {
      if before.reports(round, earlier) { after.reports(round, earlier) }
    }
  }
}

// A close call was added for each contest, with the ends that the tracks had before.
spec fn adds_calls<T: Copy + Owned>(
  before: Tracking<T>,
  after: Tracking<T>,
  contests: [Contest],
  live: [Size],
  list: Size,
) -> Bool {
  before.close_calls.is_prefix_of(after.close_calls)
    and after.close_calls.size == before.close_calls.size + contests.size
    and every at, contest in contests {
      call = after.close_calls[before.close_calls.size + at]
      leaves_end(call.link, contest.chosen, before.tracks, live, list)
        and leaves_end(call.rival, contest.rival, before.tracks, live, list)
    }
}

spec fn leaves_end<T: Copy + Owned>(
  link: Link,
  pair: Pair,
  tracks: [Track<T>],
  live: [Size],
  list: Size,
) -> Bool {
  live.get(pair.row) is some(id) and id < tracks.size and identical(link, Link {
    from: tracks[id].end().place,
    to: Place { list, index: pair.column },
    distance: pair.distance,
  })
}

proof fn adds_reports<T: Copy + Owned>(
  before: Tracking<T>,
  after: Tracking<T>,
  round: Round,
  list: Size,
  items: [T],
) {
  require adds_list(before, after, list, items), are_all_before(before.tracks, list)
  require are_in_list_order(before.close_calls, list),
    adds_calls(before, after, round.contests, round.live, list)
  claim after.reports(round, list)

  keeps_the_past(before, after, list, items, list)
  prove every track in before.tracks { identical(track.seen_before(list), track.sightings) }
  spec added = after.close_calls[before.close_calls.size..]
  prove identical(after.close_calls, before.close_calls + added)
}

proof fn adds_round<T: Copy + Owned, P: Owned, E>(
  before: Tracking<T>,
  after: Tracking<T>,
  round: Round,
  list: Size,
  items: [T],
  options: Options,
  predict: fn([Sighting<T>], Size) -> P fails E,
  distance: fn(P, T) -> F64 fails E,
  old_kin: [Kin],
  kin: [Kin],
) {
  require adds_list(before, after, list, items), are_all_before(before.tracks, list)
  require are_live(round.live, before.tracks, list, options.max_gap, old_kin)
  require extends_kin(old_kin, kin, before.tracks.size)
  require every each in old_kin {
    if each.daughters is some(daughters) { daughters[0] < before.tracks.size }
  }

  require round.is_open.size == round.live.size, round.rows.size == round.live.size
  require every row, id in round.live {
    seen = before.tracks[id].sightings
    round.is_open[row] == was_seen_within(seen, list, 0)
      and are_candidates(
        round.rows[row],
        seen,
        list,
        items,
        options.limit,
        options.pins,
        predict,
        distance,
      )
  }

  require round.linked_row_of.size == items.size, round.is_cheapest(options.limit)
  require round.leads_to(after.track_of[list], kin)
  require every id in after.track_of[list] { id >= before.tracks.size or round.live.has(id) }
  require round.has_just_the_close_contests(options),
    adds_calls(before, after, round.contests, round.live, list)
  claim after.had_round(round, list, items, options, predict, distance, kin)
  claim is_next(before, after, list, items, options, predict, distance, old_kin, kin)

  keeps_the_past(before, after, list, items, list)
  prove every track in before.tracks { identical(track.seen_before(list), track.sightings) }
  prove if are_in_list_order(before.close_calls, list) { after.reports(round, list) } by {
    adds_reports(before, after, round, list, items)
  }
}
