// Why each division is allowed, and why the finished tracks show the choice of divisions that each
// list had. Later lists change neither, since a mother is never continued.

part of tracking

// Just the rows that took a second item split, each with that item's score.
spec fn Splitting.has_splits(self, splits: [Split?]) -> Bool {
  splits.size == @scores.size
    and (every row, each in splits {
      if each is some(split) {
        any second in @scores[row] { identical(second.penalty, split.score) }
      }
    })
    and every row, found in @scores {
      every second in found {
        if second.column < @seconds.size and @seconds[second.column] == row {
          splits[row] is some(split) and identical(second.penalty, split.score)
        }
      }
    }
}

spec fn is_old_enough<T: Copy + Owned>(
  track: Track<T>,
  mother: Size?,
  list: Int,
  dividing: DivisionOptions,
) -> Bool {
  mother is none or list - track.start().place.list >= dividing.shortest_cycle
}

// The part of `are_offered` that holds of each row even if the caller's score has effects.
spec fn may_divide<T: Copy + Owned>(
  scores: [List<Candidate>],
  live: [Size],
  lineage: Lineage<T>,
  list: Int,
  item_count: Int,
  dividing: DivisionOptions,
) -> Bool {
  scores.size == live.size and every row, id in live {
    id < lineage.tracking.tracks.size
      and are_in_range(scores[row], item_count, dividing.limit)
      and (scores[row].size == 0
        or is_old_enough(lineage.tracking.tracks[id], mother_of(lineage.kin, id), list, dividing))
  }
}

// One more list was added, and each of its divisions is allowed.
spec fn adds_allowed_divisions<T: Copy + Owned, P: Owned, E>(
  before: Lineage<T>,
  after: Lineage<T>,
  list: Size,
  items: [T],
  options: Options,
  dividing: DivisionOptions,
  predict: fn([Sighting<T>], Size) -> P fails E,
  distance: fn(P, T) -> F64 fails E,
) -> Bool {
  opaque

  follows(before, after, list, items) and every at in before.divisions.size..after.divisions.size {
    after.allows(after.divisions[at], options, dividing, predict, distance)
  }
}

// One more list was added, and its divisions are the cheapest.
spec fn divides_next<T: Copy + Owned, P: Owned, E>(
  before: Lineage<T>,
  after: Lineage<T>,
  list: Size,
  items: [T],
  options: Options,
  dividing: DivisionOptions,
  predict: fn([Sighting<T>], Size) -> P fails E,
  distance: fn(P, T) -> F64 fails E,
  score: fn([Sighting<T>], Sighting<T>, Sighting<T>) -> F64 fails E,
) -> Bool {
  opaque

  follows(before, after, list, items) and any round: Round {
    any splitting: Splitting {
      after.tracking.had_round(round, list, items, options, predict, distance, after.kin)
        and round.is_cheapest(options.limit)
        and after.had_splitting(splitting, round, list, items, dividing, score)
        and splitting.is_cheapest(dividing.limit)
    }
  }
}

// `after` is `before` with one more list, which continues no mother.
spec fn follows<T: Copy + Owned>(
  before: Lineage<T>,
  after: Lineage<T>,
  list: Size,
  items: [T],
) -> Bool {
  adds_list(before.tracking, after.tracking, list, items)
    and extends_kin(before.kin, after.kin, before.tracking.tracks.size)
    and before.divisions.is_prefix_of(after.divisions)
    and every id in after.tracking.track_of[list] { daughters_of(before.kin, id) is none }
}

proof fn new_divisions_are_allowed<T: Copy + Owned, P: Owned, E>(
  before: Lineage<T>,
  after: Lineage<T>,
  round: Round,
  splitting: Splitting,
  splits: [Split?],
  list: Size,
  items: [T],
  options: Options,
  dividing: DivisionOptions,
  predict: fn([Sighting<T>], Size) -> P fails E,
  distance: fn(P, T) -> F64 fails E,
) {
  require follows(before, after, list, items), are_all_before(before.tracking.tracks, list)

  spec tracks = before.tracking.tracks
  spec ids = after.tracking.track_of[list]

  require before.kin.size == tracks.size,
    are_live(round.live, tracks, list, options.max_gap, before.kin)
  require round.rows.size == round.live.size, round.sources.size == items.size
  require every index, source in round.sources {
    if source is some(row) {
      row < round.rows.size and any near in round.rows[row] { near.column == index }
    }
  }

  require every row, id in round.live {
    seen = tracks[id].sightings
    are_candidates(
      round.rows[row],
      seen,
      list,
      items,
      options.limit,
      options.pins,
      predict,
      distance,
    )
  }

  require may_divide(splitting.scores, round.live, before, list, items.size, dividing)
  require splitting.has_splits(splits), are_splits(splits, round.sources)
  require every row, each in splits {
    if each is some(split) {
      ids[split.first] >= tracks.size
        and ids[split.last] >= tracks.size
        and not ids.has(round.live[row])
    }
  }

  require has_made_splits(before, after, round.live, round.sources, splits, ids, ids.size)

  claim adds_allowed_divisions(before, after, list, items, options, dividing, predict, distance)

  // An item is within reach of its source. This package proves without this step and the next, but
  // some of its callers' functions don't.
  prove every index, source in round.sources {
    if source is some(row) {
      next = Sighting { place: Place { list, index }, item: items[index] }
      is_within_reach(tracks[round.live[row]].sightings, next, options.limit, predict, distance)
    }
  }

  // A split was one of those on offer, so its score and its mother's age are allowed.
  prove every row, each in splits {
    if each is some(split) {
      id = round.live[row]
      0.0 <= split.score <= dividing.limit
        and split.score.is_finite()
        and (mother_of(before.kin, id) is none
          or list - tracks[id].start().place.list >= dividing.shortest_cycle)
    }
  }

  // So the division that was made for each split is allowed.
  prove every division in after.divisions {
    every row, each in splits {
      if each is some(split) and is_division_for(division, split, round.live[row], ids) {
        after.allows(division, options, dividing, predict, distance)
      }
    }
  }
}

proof fn adds_divisions<T: Copy + Owned, P: Owned, E>(
  before: Lineage<T>,
  after: Lineage<T>,
  round: Round,
  splitting: Splitting,
  splits: [Split?],
  list: Size,
  items: [T],
  options: Options,
  dividing: DivisionOptions,
  predict: fn([Sighting<T>], Size) -> P fails E,
  distance: fn(P, T) -> F64 fails E,
  score: fn([Sighting<T>], Sighting<T>, Sighting<T>) -> F64 fails E,
) {
  require follows(before, after, list, items), are_all_before(before.tracking.tracks, list)

  spec tracks = before.tracking.tracks
  spec ids = after.tracking.track_of[list]

  require before.kin.size == tracks.size,
    are_live(round.live, tracks, list, options.max_gap, before.kin)
  require after.tracking.had_round(round, list, items, options, predict, distance, after.kin)
  require round.is_cheapest(options.limit), splitting.is_cheapest(dividing.limit)
  require round.rows.size == round.live.size, splitting.scores.size == round.live.size
  require round.holders.size == items.size,
    round.sources.size == items.size,
    splitting.seconds.size == items.size
  require every index, source in round.sources {
    source == (round.holders[index] else splitting.seconds[index])
  }

  require every row, id in round.live {
    are_offered(
      splitting.scores[row],
      tracks[id].sightings,
      mother_of(before.kin, id),
      row,
      round.rows[row],
      round.holders,
      list,
      items,
      dividing,
      score,
    )
  }

  require splitting.has_splits(splits), are_splits(splits, round.sources)
  require has_made_splits(before, after, round.live, round.sources, splits, ids, ids.size)

  claim divides_next(before, after, list, items, options, dividing, predict, distance, score)

  prove every track in tracks { identical(track.seen_before(list), track.sightings) }
  prove after.had_splitting(splitting, round, list, items, dividing, score)
}

proof fn divisions_stay_allowed<T: Copy + Owned, P: Owned, E>(
  before: Lineage<T>,
  after: Lineage<T>,
  list: Size,
  items: [T],
  options: Options,
  dividing: DivisionOptions,
  predict: fn([Sighting<T>], Size) -> P fails E,
  distance: fn(P, T) -> F64 fails E,
) {
  require before.has_family_trees()
  require adds_allowed_divisions(before, after, list, items, options, dividing, predict, distance)
  require every division in before.divisions {
    before.allows(division, options, dividing, predict, distance)
  }

  claim every division in after.divisions {
    after.allows(division, options, dividing, predict, distance)
  }
}

proof fn dividing_keeps_the_rules<T: Copy + Owned, P: Owned, E>(
  before: Lineage<T>,
  after: Lineage<T>,
  lists: [List<T>],
  list: Size,
  options: Options,
  dividing: DivisionOptions,
  predict: fn([Sighting<T>], Size) -> P fails E,
  distance: fn(P, T) -> F64 fails E,
  score: fn([Sighting<T>], Sighting<T>, Sighting<T>) -> F64 fails E,
) {
  require list < lists.size, before.has_family_trees()
  require divides_next(
    before,
    after,
    list,
    lists[list],
    options,
    dividing,
    predict,
    distance,
    score,
  )
  require before.divides_at_lowest_cost(lists[..list], options, dividing, predict, distance, score)
  claim after.divides_at_lowest_cost(
    lists[..=list],
    options,
    dividing,
    predict,
    distance,
    score,
  ) by {
    keeps_rounds(
      before.tracking, after.tracking, lists, list, options, predict, distance, before.kin,
      after.kin,
    )
    keeps_splittings(before, after, lists, list, dividing, score)
  }
}

proof fn keeps_splittings<T: Copy + Owned, E>(
  before: Lineage<T>,
  after: Lineage<T>,
  lists: [List<T>],
  list: Size,
  dividing: DivisionOptions,
  score: fn([Sighting<T>], Sighting<T>, Sighting<T>) -> F64 fails E,
) {
  require list < lists.size, follows(before, after, list, lists[list])
  claim every earlier in 0..list {
    every round: Round {
      every splitting: Splitting {
        if before.had_splitting(splitting, round, earlier, lists[earlier], dividing, score) {
          after.had_splitting(splitting, round, earlier, lists[earlier], dividing, score)
        }
      }
    }
  }
}
