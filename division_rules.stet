// The terms that `link_dividing` and `link_predicted_dividing` use in their claims, beside those in
// rules.stet.

part of tracking

// Four of those claims in one, for callers to claim. The lowest cost is that of the links and
// joins, before any track divided, and the close calls are those of all links, including both from
// each mother.
pub spec fn Lineage.keeps_the_link_rules<T: Copy + Owned, P: Owned, E>(
  self,
  lists: [List<T>],
  options: Options,
  predict: fn([Sighting<T>], Size) -> P fails E,
  distance: fn(P, T) -> F64 fails E,
) -> Bool {
  @tracking.is_well_formed(lists, options.max_gap)
    and (every track in @tracking.tracks { track.stays_within(options.limit, predict, distance) })
    and @tracking.links_at_lowest_cost_among(lists, options, predict, distance, @kin)
    and @tracking.has_just_the_close_calls_among(lists, options, predict, distance, @kin)
}

pub spec fn Lineage.has_family_trees(self) -> Bool {
  @kin.size == @tracking.tracks.size
    and is_family_tree(@kin)
    and are_the_divisions(@divisions, @kin)
}

// A track's daughters are two later tracks, in order, and just those name it as their mother. They
// have its founder, and are a generation on. A track with no mother is its own founder.
spec fn is_family_tree(kin: [Kin]) -> Bool {
  opaque

  every id, each in kin {
    (if each.daughters is some(daughters) {
      id < daughters[0] < daughters[1] < kin.size
        and kin[daughters[0]].mother == id
        and kin[daughters[1]].mother == id
    })
      and if each.mother is some(mother) {
        mother < id
          and kin[mother].daughters is some(sisters)
          and (sisters[0] == id or sisters[1] == id)
          and each.founder == kin[mother].founder
          and each.generation == kin[mother].generation + 1
      } else {
        each.founder == id and each.generation == 0
      }
  }
}

// There's one division for each track with daughters, in the order of the first daughters.
spec fn are_the_divisions(divisions: [Division], kin: [Kin]) -> Bool {
  opaque

  (every at, division in divisions {
    daughters_of(kin, division.mother) == division.daughters
      and every earlier in 0..at { divisions[earlier].daughters[0] < division.daughters[0] }
  })
    and every id, each in kin {
      if each.daughters is not none {
        any division in divisions { division.mother == id }
      }
    }
}

// The daughters start together, within the allowed gap after their mother's end and within the
// distance limit of where she was expected. The score is within the division limit, and if the
// mother is a daughter herself, she has waited out the shortest cycle.
pub spec fn Lineage.allows<T: Copy + Owned, P: Owned, E>(
  self,
  division: Division,
  options: Options,
  dividing: DivisionOptions,
  predict: fn([Sighting<T>], Size) -> P fails E,
  distance: fn(P, T) -> F64 fails E,
) -> Bool {
  opaque

  tracks = @tracking.tracks
  mother = tracks.get(division.mother) else return false
  first = tracks.get(division.daughters[0]) else return false
  last = tracks.get(division.daughters[1]) else return false
  list = first.start().place.list
  last.start().place.list == list
    and 0 <= list - mother.end().place.list - 1 <= options.max_gap
    and is_within_reach(mother.sightings, first.start(), options.limit, predict, distance)
    and is_within_reach(mother.sightings, last.start(), options.limit, predict, distance)
    and 0.0 <= division.score <= dividing.limit
    and division.score.is_finite()
    and (mother_of(@kin, division.mother) is none
      or list - mother.start().place.list >= dividing.shortest_cycle)
}

spec fn is_within_reach<T: Copy + Owned, P: Owned, E>(
  seen: [Sighting<T>],
  next: Sighting<T>,
  distance_limit: F64,
  predict: fn([Sighting<T>], Size) -> P fails E,
  distance: fn(P, T) -> F64 fails E,
) -> Bool {
  opaque

  predict(seen, next.place.list) returns expected
    and distance(expected, next.item) returns length
    and length <= distance_limit
    and length.is_finite()
}

// Once each list was linked and joined at the lowest cost, no other choice of its divisions cost
// less, or the same with more divisions. Each is reported with the score that it was chosen by.
pub spec fn Lineage.divides_at_lowest_cost<T: Copy + Owned, P: Owned, E>(
  self,
  lists: [List<T>],
  options: Options,
  dividing: DivisionOptions,
  predict: fn([Sighting<T>], Size) -> P fails E,
  distance: fn(P, T) -> F64 fails E,
  score: fn([Sighting<T>], Sighting<T>, Sighting<T>) -> F64 fails E,
) -> Bool {
  opaque

  every list in 0..lists.size {
    any round: Round {
      any choice: DivisionChoice {
        @tracking.had_round(round, list, lists[list], options, predict, distance, @kin)
          and round.is_cheapest(options.limit)
          and @had_division_choice(choice, round, list, lists[list], dividing, score)
          and choice.is_cheapest(dividing.limit)
      }
    }
  }
}

spec fn DivisionChoice.is_cheapest(self, division_limit: F64) -> Bool {
  opaque

  matching.is_matching(@scores, @second_row_of) and every other: List<Size?> {
    if matching.is_matching(@scores, other) {
      matching.is_as_good(@scores, @second_row_of, other, division_limit)
    }
  }
}

// The choice has all the divisions that the round offered, and chose those that were made.
spec fn Lineage.had_division_choice<T: Copy + Owned, E>(
  self,
  choice: DivisionChoice,
  round: Round,
  list: Int,
  items: [T],
  dividing: DivisionOptions,
  score: fn([Sighting<T>], Sighting<T>, Sighting<T>) -> F64 fails E,
) -> Bool {
  opaque

  choice.scores.size == round.live.size
    and round.rows.size == round.live.size
    and choice.second_row_of.size == round.linked_row_of.size
    and round.source_row_of.size == round.linked_row_of.size
    and (every index, source in round.source_row_of {
      source == (round.linked_row_of[index] else choice.second_row_of[index])
    })
    and (every row, id in round.live {
      id < @tracking.tracks.size
        and are_offered(
          choice.scores[row],
          @tracking.tracks[id].seen_before(list),
          mother_of(@kin, id),
          row,
          round.rows[row],
          round.linked_row_of,
          list,
          items,
          dividing,
          score,
        )
    })
    and every row, id in round.live {
      every second in choice.scores[row] {
        if second.column < choice.second_row_of.size
            and choice.second_row_of[second.column] == row {
          any division in @divisions {
            division.mother == id and identical(division.score, second.penalty)
          }
        }
      }
    }
}

// `found` has the second items that a row may take, from those that are `near` it. There are none
// unless it got an item, and has no mother or has waited out the shortest cycle.
spec fn are_offered<T: Copy + Owned, E>(
  found: [Candidate],
  seen: [Sighting<T>],
  mother: Size?,
  row: Int,
  near: [Candidate],
  linked_row_of: [Size?],
  list: Int,
  items: [T],
  dividing: DivisionOptions,
  score: fn([Sighting<T>], Sighting<T>, Sighting<T>) -> F64 fails E,
) -> Bool {
  opaque

  start = seen.first() else return false
  got = linked_row_of.find_where(holder => holder is some(taker) and taker == row)
    else return found.size == 0
  if mother is not none and list - start.place.list < dividing.shortest_cycle {
    return found.size == 0
  }

  matching.is_ascending_below(found, items.size)
    and are_scored(found, seen, got, near, linked_row_of, list, items, dividing.limit, score)
}

// No leftover that's near has a negative or NaN score, and `found` has just those whose scores are
// finite and within the division limit.
spec fn are_scored<T: Copy + Owned, E>(
  found: [Candidate],
  seen: [Sighting<T>],
  got: Int,
  near: [Candidate],
  linked_row_of: [Size?],
  list: Int,
  items: [T],
  division_limit: F64,
  score: fn([Sighting<T>], Sighting<T>, Sighting<T>) -> F64 fails E,
) -> Bool {
  (every second in found {
    second.column < linked_row_of.size
      and linked_row_of[second.column] is none
      and (any each in near { each.column == second.column })
      and score_for(seen, got, second.column, list, items, score) is some(value)
      and identical(second.penalty, value)
      and 0.0 <= value <= division_limit
      and value.is_finite()
  })
    and every each in near {
      if each.column < linked_row_of.size and linked_row_of[each.column] is none {
        score_for(seen, got, each.column, list, items, score) is some(value)
          and value >= 0.0
          and if value <= division_limit and value.is_finite() {
            any second in found { second.column == each.column }
          }
      }
    }
}

// What the caller's score returns for these two items of a list.
spec fn score_for<T: Copy + Owned, E>(
  seen: [Sighting<T>],
  got: Int,
  second: Int,
  list: Int,
  items: [T],
  score: fn([Sighting<T>], Sighting<T>, Sighting<T>) -> F64 fails E,
) -> F64? {
  if not (0 <= got < items.size and 0 <= second < items.size) { return none }
  number = try Size.of(list)
  a = Sighting { place: Place { list: number, index: try Size.of(got) }, item: items[got] }
  b = Sighting { place: Place { list: number, index: try Size.of(second) }, item: items[second] }
  if score(seen, a, b) returns value { value } else { none }
}

// The caller's function gave these two items a score that's negative or NaN, for a track that ends
// at `mother`.
spec fn has_bad_score<T: Copy + Owned, E>(
  mother: Place,
  got: Place,
  second: Place,
  items: [T],
  score: fn([Sighting<T>], Sighting<T>, Sighting<T>) -> F64 fails E,
) -> Bool {
  got.list == second.list and any track: Track<T> {
    track.end().place == mother
      and score_for(track.sightings, got.index, second.index, got.list, items, score) is some(value)
      and not (value >= 0.0)
  }
}
