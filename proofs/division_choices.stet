// Why each division is allowed, and why the finished tracks show the choice of divisions that each
// list had. Later lists change neither, since a mother is never continued.

part of tracking

// Just the rows that took a second item divide, each with that item's score.
spec fn DivisionChoice.has_daughter_items(self, daughter_items: [DaughterItems?]) -> Bool {
  daughter_items.size == @scores.size
    and (every row, each in daughter_items {
      if each is some(pair) {
        any second in @scores[row] { identical(second.penalty, pair.score) }
      }
    })
    and every row, found in @scores {
      every second in found {
        if second.column < @second_row_of.size and @second_row_of[second.column] == row {
          daughter_items[row] is some(pair) and identical(second.penalty, pair.score)
        }
      }
    }
}

spec fn is_old_enough<T: Copy + Owned>(
  track: Track<T>,
  mother: Size?,
  list: Int,
  dividing: DivisionOptions,
) -> Bool {
  mother is none or list - track.start().place.list >= dividing.shortest_cycle
}

// The part of `are_offered` that holds of each row even if the caller's score has effects.
spec fn may_divide<T: Copy + Owned>(
  scores: [List<Candidate>],
  live: [Size],
  lineage: Lineage<T>,
  list: Int,
  item_count: Int,
  dividing: DivisionOptions,
) -> Bool {
  scores.size == live.size and every row, id in live {
    id < lineage.tracking.tracks.size
      and are_in_range(scores[row], item_count, dividing.limit)
      and (scores[row].size == 0
        or is_old_enough(lineage.tracking.tracks[id], mother_of(lineage.kin, id), list, dividing))
  }
}

// Each row has just the second items that the caller's score allows its track.
spec fn are_scored_rows<T: Copy + Owned, E>(
  scores: [List<Candidate>],
  live: [Size],
  lineage: Lineage<T>,
  links: LinkChoice,
  list: Int,
  items: [T],
  dividing: DivisionOptions,
  score: fn([Sighting<T>], Sighting<T>, Sighting<T>) -> F64 fails E,
) -> Bool {
  scores.size == live.size and links.rows.size == live.size and every row, id in live {
    id < lineage.tracking.tracks.size
      and are_offered(
        scores[row],
        lineage.tracking.tracks[id].sightings,
        mother_of(lineage.kin, id),
        row,
        links.rows[row],
        links.linked_row_of,
        list,
        items,
        dividing,
        score,
      )
  }
}

// The step's new divisions are allowed, and the earlier ones still are.
proof fn keeps_measured_divisions<T: Copy + Owned, P: Owned, E>(
  step: Step<T>,
  dividing: DivisionOptions,
  predict: fn([Sighting<T>], Size) -> P fails E,
  distance: fn(P, T) -> F64 fails E,
) {
  spec before = step.before
  spec after = step.after
  spec tracks = before.tracking.tracks
  spec options = step.options

  require step.makes_its_links(), step.is_measured_by(predict, distance)
  require step.divisions is some(choice)
    and step.makes_divisions(choice)
    and may_divide(choice.scores, step.live, before, step.list, step.items.size, dividing)
  require every division in before.divisions {
    before.allows(division, options, dividing, predict, distance)
  }

  claim every division in after.divisions {
    after.allows(division, options, dividing, predict, distance)
  }

  if step.divisions is some(choice) { unfold step.makes_divisions(choice) }

  // No mother is continued, so the earlier divisions stay as they were.
  prove every division in before.divisions {
    after.allows(division, options, dividing, predict, distance)
  }

  // An item is within reach of its source. This package proves without this step and the next, but
  // some of its callers' functions don't.
  prove every index, source in step.source_row_of {
    if source is some(row) {
      next = Sighting { place: Place { list: step.list, index }, item: step.items[index] }
      is_within_reach(tracks[step.live[row]].sightings, next, options.limit, predict, distance)
    }
  }

  // Each pair was one of those on offer, so its score and its mother's age are allowed.
  prove every row, each in step.daughter_items {
    if each is some(pair) {
      id = step.live[row]
      0.0 <= pair.score <= dividing.limit
        and pair.score.is_finite()
        and (mother_of(before.kin, id) is none
          or step.list - tracks[id].start().place.list >= dividing.shortest_cycle)
    }
  }

  // So the division that was made for each pair is allowed.
  prove every division in after.divisions {
    every row, each in step.daughter_items {
      if each is some(pair) and is_division_for(division, pair, step.live[row], step.ids()) {
        after.allows(division, options, dividing, predict, distance)
      }
    }
  }
}

// The step's divisions are the cheapest, and the finished tracks still show the earlier choices.
proof fn keeps_scored_divisions<T: Copy + Owned, P: Owned, E>(
  step: Step<T>,
  lists: [List<T>],
  dividing: DivisionOptions,
  predict: fn([Sighting<T>], Size) -> P fails E,
  distance: fn(P, T) -> F64 fails E,
  score: fn([Sighting<T>], Sighting<T>, Sighting<T>) -> F64 fails E,
) {
  require step.is_for(lists), step.makes_its_links(), step.is_measured_by(predict, distance)
  require step.divisions is some(choice)
    and step.makes_divisions(choice)
    and choice.is_cheapest(dividing.limit)
    and step.is_scored_by(choice, dividing, score)
  require step.before.divides_at_lowest_cost(
    lists[..step.list],
    step.options,
    dividing,
    predict,
    distance,
    score,
  )
  claim step.after.divides_at_lowest_cost(
    lists[..=step.list],
    step.options,
    dividing,
    predict,
    distance,
    score,
  )

  adds_measured_round(step, predict, distance)
  keeps_measured_rounds(step, lists, predict, distance)
  if step.divisions is some(choice) {
    adds_scored_choice(step, choice, dividing, score)
    keeps_scored_choices(step, choice, lists, dividing, score)
  }
}

proof fn adds_scored_choice<T: Copy + Owned, E>(
  step: Step<T>,
  choice: DivisionChoice,
  dividing: DivisionOptions,
  score: fn([Sighting<T>], Sighting<T>, Sighting<T>) -> F64 fails E,
) {
  require step.makes_its_links(),
    step.makes_divisions(choice),
    step.is_scored_by(choice, dividing, score)
  claim step.after.had_division_choice(choice, step.round(), step.list, step.items, dividing, score)

  keeps_the_past(step, step.list)
  prove every track in step.before.tracking.tracks {
    identical(track.seen_before(step.list), track.sightings)
  }
}

proof fn keeps_scored_choices<T: Copy + Owned, E>(
  step: Step<T>,
  latest: DivisionChoice,
  lists: [List<T>],
  dividing: DivisionOptions,
  score: fn([Sighting<T>], Sighting<T>, Sighting<T>) -> F64 fails E,
) {
  require step.is_for(lists), step.makes_its_links(), step.makes_divisions(latest)
  claim every list in 0..step.list {
    every round: Round {
      every choice: DivisionChoice {
        if step.before.had_division_choice(choice, round, list, lists[list], dividing, score) {
          step.after.had_division_choice(choice, round, list, lists[list], dividing, score)
        }
      }
    }
  }
}
