// Why each division is allowed, and why the finished tracks show the choice of divisions that each
// list had. Later lists change neither, since a mother is never continued.

part of tracking

// Just the rows that took a second item divide, each with that item's score.
spec fn DivisionChoice.has_daughter_items(self, daughter_items: [DaughterItems?]) -> Bool {
  daughter_items.size == @scores.size
    and (every row, each in daughter_items {
      if each is some(pair) {
        any second in @scores[row] { identical(second.penalty, pair.score) }
      }
    })
    and every row, found in @scores {
      every second in found {
        if second.column < @second_row_of.size and @second_row_of[second.column] == row {
          daughter_items[row] is some(pair) and identical(second.penalty, pair.score)
        }
      }
    }
}

spec fn is_old_enough<T: Copy + Owned>(
  track: Track<T>,
  mother: Size?,
  list: Int,
  dividing: DivisionOptions,
) -> Bool {
  mother is none or list - track.start().place.list >= dividing.shortest_cycle
}

// The part of `are_offered` that holds of each row even if the caller's score has effects.
spec fn may_divide<T: Copy + Owned>(
  scores: [List<Candidate>],
  live: [Size],
  lineage: Lineage<T>,
  list: Int,
  item_count: Int,
  dividing: DivisionOptions,
) -> Bool {
  scores.size == live.size and every row, id in live {
    id < lineage.tracking.tracks.size
      and are_in_range(scores[row], item_count, dividing.limit)
      and (scores[row].size == 0
        or is_old_enough(lineage.tracking.tracks[id], mother_of(lineage.kin, id), list, dividing))
  }
}

// One more list was added, and each of its divisions is allowed.
spec fn adds_allowed_divisions<T: Copy + Owned, P: Owned, E>(
  before: Lineage<T>,
  after: Lineage<T>,
  list: Size,
  items: [T],
  options: Options,
  dividing: DivisionOptions,
  predict: fn([Sighting<T>], Size) -> P fails E,
  distance: fn(P, T) -> F64 fails E,
) -> Bool {
  opaque

  follows(before, after, list, items) and every at in before.divisions.size..after.divisions.size {
    after.allows(after.divisions[at], options, dividing, predict, distance)
  }
}

// One more list was added, and its divisions are the cheapest.
spec fn divides_next<T: Copy + Owned, P: Owned, E>(
  before: Lineage<T>,
  after: Lineage<T>,
  list: Size,
  items: [T],
  options: Options,
  dividing: DivisionOptions,
  predict: fn([Sighting<T>], Size) -> P fails E,
  distance: fn(P, T) -> F64 fails E,
  score: fn([Sighting<T>], Sighting<T>, Sighting<T>) -> F64 fails E,
) -> Bool {
  opaque

  follows(before, after, list, items) and any round: Round {
    any choice: DivisionChoice {
      after.tracking.had_round(round, list, items, options, predict, distance, after.kin)
        and round.is_cheapest(options.limit)
        and after.had_division_choice(choice, round, list, items, dividing, score)
        and choice.is_cheapest(dividing.limit)
    }
  }
}

// `after` is `before` with one more list, which continues no mother.
spec fn follows<T: Copy + Owned>(
  before: Lineage<T>,
  after: Lineage<T>,
  list: Size,
  items: [T],
) -> Bool {
  adds_list(before.tracking, after.tracking, list, items)
    and extends_kin(before.kin, after.kin, before.tracking.tracks.size)
    and before.divisions.is_prefix_of(after.divisions)
    and every id in after.tracking.track_of[list] { daughters_of(before.kin, id) is none }
}

proof fn new_divisions_are_allowed<T: Copy + Owned, P: Owned, E>(
  before: Lineage<T>,
  after: Lineage<T>,
  round: Round,
  choice: DivisionChoice,
  daughter_items: [DaughterItems?],
  list: Size,
  items: [T],
  options: Options,
  dividing: DivisionOptions,
  predict: fn([Sighting<T>], Size) -> P fails E,
  distance: fn(P, T) -> F64 fails E,
) {
  require follows(before, after, list, items), are_all_before(before.tracking.tracks, list)

  spec tracks = before.tracking.tracks
  spec ids = after.tracking.track_of[list]

  require before.kin.size == tracks.size,
    are_live(round.live, tracks, list, options.max_gap, before.kin)
  require round.rows.size == round.live.size, round.source_row_of.size == items.size
  require every index, source in round.source_row_of {
    if source is some(row) {
      row < round.rows.size and any near in round.rows[row] { near.column == index }
    }
  }

  require every row, id in round.live {
    seen = tracks[id].sightings
    are_candidates(
      round.rows[row],
      seen,
      list,
      items,
      options.limit,
      options.pins,
      predict,
      distance,
    )
  }

  require may_divide(choice.scores, round.live, before, list, items.size, dividing)
  require choice.has_daughter_items(daughter_items),
    are_daughter_items(daughter_items, round.source_row_of)
  require every row, each in daughter_items {
    if each is some(pair) {
      ids[pair.first] >= tracks.size
        and ids[pair.last] >= tracks.size
        and not ids.has(round.live[row])
    }
  }

  require has_made_divisions(
    before, after, round.live, round.source_row_of, daughter_items, ids, ids.size,
  )

  claim adds_allowed_divisions(before, after, list, items, options, dividing, predict, distance)

  // An item is within reach of its source. This package proves without this step and the next, but
  // some of its callers' functions don't.
  prove every index, source in round.source_row_of {
    if source is some(row) {
      next = Sighting { place: Place { list, index }, item: items[index] }
      is_within_reach(tracks[round.live[row]].sightings, next, options.limit, predict, distance)
    }
  }

  // Each pair was one of those on offer, so its score and its mother's age are allowed.
  prove every row, each in daughter_items {
    if each is some(pair) {
      id = round.live[row]
      0.0 <= pair.score <= dividing.limit
        and pair.score.is_finite()
        and (mother_of(before.kin, id) is none
          or list - tracks[id].start().place.list >= dividing.shortest_cycle)
    }
  }

  // So the division that was made for each pair is allowed.
  prove every division in after.divisions {
    every row, each in daughter_items {
      if each is some(pair) and is_division_for(division, pair, round.live[row], ids) {
        after.allows(division, options, dividing, predict, distance)
      }
    }
  }
}

proof fn adds_divisions<T: Copy + Owned, P: Owned, E>(
  before: Lineage<T>,
  after: Lineage<T>,
  round: Round,
  choice: DivisionChoice,
  daughter_items: [DaughterItems?],
  list: Size,
  items: [T],
  options: Options,
  dividing: DivisionOptions,
  predict: fn([Sighting<T>], Size) -> P fails E,
  distance: fn(P, T) -> F64 fails E,
  score: fn([Sighting<T>], Sighting<T>, Sighting<T>) -> F64 fails E,
) {
  require follows(before, after, list, items), are_all_before(before.tracking.tracks, list)

  spec tracks = before.tracking.tracks
  spec ids = after.tracking.track_of[list]

  require before.kin.size == tracks.size,
    are_live(round.live, tracks, list, options.max_gap, before.kin)
  require after.tracking.had_round(round, list, items, options, predict, distance, after.kin)
  require round.is_cheapest(options.limit), choice.is_cheapest(dividing.limit)
  require round.rows.size == round.live.size, choice.scores.size == round.live.size
  require round.linked_row_of.size == items.size,
    round.source_row_of.size == items.size,
    choice.second_row_of.size == items.size
  require every index, source in round.source_row_of {
    source == (round.linked_row_of[index] else choice.second_row_of[index])
  }

  require every row, id in round.live {
    are_offered(
      choice.scores[row],
      tracks[id].sightings,
      mother_of(before.kin, id),
      row,
      round.rows[row],
      round.linked_row_of,
      list,
      items,
      dividing,
      score,
    )
  }

  require choice.has_daughter_items(daughter_items),
    are_daughter_items(daughter_items, round.source_row_of)
  require has_made_divisions(
    before, after, round.live, round.source_row_of, daughter_items, ids, ids.size,
  )

  claim divides_next(before, after, list, items, options, dividing, predict, distance, score)

  prove every track in tracks { identical(track.seen_before(list), track.sightings) }
  prove after.had_division_choice(choice, round, list, items, dividing, score)
}

proof fn divisions_stay_allowed<T: Copy + Owned, P: Owned, E>(
  before: Lineage<T>,
  after: Lineage<T>,
  list: Size,
  items: [T],
  options: Options,
  dividing: DivisionOptions,
  predict: fn([Sighting<T>], Size) -> P fails E,
  distance: fn(P, T) -> F64 fails E,
) {
  require before.has_family_trees()
  require adds_allowed_divisions(before, after, list, items, options, dividing, predict, distance)
  require every division in before.divisions {
    before.allows(division, options, dividing, predict, distance)
  }

  claim every division in after.divisions {
    after.allows(division, options, dividing, predict, distance)
  }
}

proof fn dividing_keeps_the_rules<T: Copy + Owned, P: Owned, E>(
  before: Lineage<T>,
  after: Lineage<T>,
  lists: [List<T>],
  list: Size,
  options: Options,
  dividing: DivisionOptions,
  predict: fn([Sighting<T>], Size) -> P fails E,
  distance: fn(P, T) -> F64 fails E,
  score: fn([Sighting<T>], Sighting<T>, Sighting<T>) -> F64 fails E,
) {
  require list < lists.size, before.has_family_trees()
  require divides_next(
    before,
    after,
    list,
    lists[list],
    options,
    dividing,
    predict,
    distance,
    score,
  )
  require before.divides_at_lowest_cost(lists[..list], options, dividing, predict, distance, score)
  claim after.divides_at_lowest_cost(
    lists[..=list],
    options,
    dividing,
    predict,
    distance,
    score,
  ) by {
    keeps_rounds(
      before.tracking, after.tracking, lists, list, options, predict, distance, before.kin,
      after.kin,
    )
    keeps_division_choices(before, after, lists, list, dividing, score)
  }
}

proof fn keeps_division_choices<T: Copy + Owned, E>(
  before: Lineage<T>,
  after: Lineage<T>,
  lists: [List<T>],
  list: Size,
  dividing: DivisionOptions,
  score: fn([Sighting<T>], Sighting<T>, Sighting<T>) -> F64 fails E,
) {
  require list < lists.size, follows(before, after, list, lists[list])
  claim every earlier in 0..list {
    every round: Round {
      every choice: DivisionChoice {
        if before.had_division_choice(choice, round, earlier, lists[earlier], dividing, score) {
          after.had_division_choice(choice, round, earlier, lists[earlier], dividing, score)
        }
      }
    }
  }
}
