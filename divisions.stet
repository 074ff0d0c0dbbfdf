// Follows tracks through their divisions. These calls have their own result and failure types, so
// that nothing changes for a program that builds a Track or matches each Problem.

part of tracking

pub data DivisionOptions {
  // The highest score that a division may have. It's also the cost of each item that's left over.
  // It may be infinite.
  limit: F64,

  // A daughter can't divide until this many lists after the list of her start. It doesn't restrain
  // a track with no mother, whose age is unknown.
  shortest_cycle: Size = 0,
}

// A track's place in its family. Tracks are named by their numbers.
pub data Kin {
  mother: Size? = none,
  daughters: [Size; 2]? = none,  // These are in order.
  founder: Size,                 // A track with no mother is its own founder, in generation 0.
  generation: Size = 0,
}

pub data Division { mother: Size, daughters: [Size; 2], score: F64 }

pub data Lineage<T> {
  tracking: Tracking<T> = Tracking {},

  // `kin[id]` is that of `tracking.tracks[id]`.
  kin: List<Kin> = [],

  // These are in the order of their first daughters.
  divisions: List<Division> = [],
}

// Each of these is a number that was negative or NaN. A score's places are those of the mother's
// last sighting, the item that she got, and the second item.
pub type DivisionProblem = bad_division_limit | bad_score(Place, Place, Place)

DivisionProblem is Shown {
  fn text(self) -> Text {
    match self {
      :bad_division_limit => "the division limit is negative or not a number"
      :bad_score(mother, got, second) =>
        "the score for dividing {mother} into {got} and {second} is negative or not a number"
    }
  }
}

// Like `link`, but a track that gets an item may take a leftover one too, and divide. `score` is
// given the track's sightings before this list, the item that it got, and the second item. Lower is
// likelier, and infinity forbids the division.
pub fn link_dividing<T: Copy + Owned, E>(
  lists: [List<T>],
  options: Options,
  dividing: DivisionOptions,
  distance: fn(T, T) -> F64 fails E,
  score: fn([Sighting<T>], Sighting<T>, Sighting<T>) -> F64 fails E,
) -> Lineage<T> fails Problem | DivisionProblem | E {
  claim (fails :bad_limit) == not (options.limit >= 0.0)
  claim (fails :bad_rival_margin) == (options.limit >= 0.0 and options.has_bad_margin())
  claim (fails :bad_division_limit)
    == (options.limit >= 0.0 and not options.has_bad_margin() and not (dividing.limit >= 0.0))
  claim if fails :bad_distance(_, to) { to.has_bad_distance(lists, distance) }

  claim if fails :bad_score(mother, got, second) {
    got.list < lists.size and has_bad_score(mother, got, second, lists[got.list], score)
  }

  claim if fails :bad_pin(pin, fault) { pin.has_fault(fault, lists, options, last_item, distance) }
  claim if succeeds { result.tracking.follows_pins(options.pins) }
  claim if succeeds { result.tracking.doubts_no_pin(options.pins) }
  claim if succeeds { result.tracking.is_well_formed(lists, options.max_gap) }
  claim if succeeds {
    every track in result.tracking.tracks { track.stays_within(options.limit, last_item, distance) }
  }

  claim if succeeds {
    result.tracking.links_at_lowest_cost_among(lists, options, last_item, distance, result.kin)
  }

  claim if succeeds {
    result.tracking.has_just_the_close_calls_among(lists, options, last_item, distance, result.kin)
  }

  claim if succeeds {
    result.tracking.breaks_no_track_among(options, last_item, distance, result.kin)
  }

  claim if succeeds { result.has_family_trees() }
  claim if succeeds {
    every division in result.divisions {
      result.allows(division, options, dividing, last_item, distance)
    }
  }

  claim if succeeds {
    result.divides_at_lowest_cost(lists, options, dividing, last_item, distance, score)
  }

  link_predicted_dividing(lists, options, dividing, last_item, distance, score)
}

// Like `link_dividing`, but distances are measured as in `link_predicted`. `predict` and `score`
// are given only a daughter's own sightings, and not her mother's.
pub fn link_predicted_dividing<T: Copy + Owned, P: Owned, E>(
  lists: [List<T>],
  options: Options,
  dividing: DivisionOptions,
  predict: fn([Sighting<T>], Size) -> P fails E,
  distance: fn(P, T) -> F64 fails E,
  score: fn([Sighting<T>], Sighting<T>, Sighting<T>) -> F64 fails E,
) -> Lineage<T> fails Problem | DivisionProblem | E {
  claim (fails :bad_limit) == not (options.limit >= 0.0)
  claim (fails :bad_rival_margin) == (options.limit >= 0.0 and options.has_bad_margin())
  claim (fails :bad_division_limit)
    == (options.limit >= 0.0 and not options.has_bad_margin() and not (dividing.limit >= 0.0))
  claim if fails :bad_distance(_, to) { to.has_bad_distance(lists, distance) }

  claim if fails :bad_score(mother, got, second) {
    got.list < lists.size and has_bad_score(mother, got, second, lists[got.list], score)
  }

  claim if fails :bad_pin(pin, fault) { pin.has_fault(fault, lists, options, predict, distance) }
  claim if succeeds { result.tracking.follows_pins(options.pins) }
  claim if succeeds { result.tracking.doubts_no_pin(options.pins) }
  claim if succeeds { result.tracking.is_well_formed(lists, options.max_gap) }
  claim if succeeds {
    every track in result.tracking.tracks { track.stays_within(options.limit, predict, distance) }
  }

  claim if succeeds {
    result.tracking.links_at_lowest_cost_among(lists, options, predict, distance, result.kin)
  }

  claim if succeeds {
    result.tracking.has_just_the_close_calls_among(lists, options, predict, distance, result.kin)
  }

  claim if succeeds {
    result.tracking.breaks_no_track_among(options, predict, distance, result.kin)
  }

  claim if succeeds { result.has_family_trees() }
  claim if succeeds {
    every division in result.divisions {
      result.allows(division, options, dividing, predict, distance)
    }
  }

  claim if succeeds {
    result.divides_at_lowest_cost(lists, options, dividing, predict, distance, score)
  }

  link_lists(lists, options, dividing, predict, distance, score)
}

// The divisions that a list offers the live tracks, and those that were chosen.
data DivisionChoice {
  scores: List<List<Candidate>>,  // By row: the items that it may take as well, with their scores.
  second_row_of: List<Size?>,     // By item: the row that takes it as well.
}

// Charging the division limit for each row that doesn't divide, as `cheapest` does, ranks the
// choices just as charging it for each leftover item would. A division saves one of either.
fn Lineage.choose_divisions<T: Copy + Owned, E>(
  self,
  live: [Size],
  links: LinkChoice,
  list: Size,
  items: [T],
  dividing: DivisionOptions,
  score: fn([Sighting<T>], Sighting<T>, Sighting<T>) -> F64 fails E,
) -> DivisionChoice fails DivisionProblem | E {
  proved require links.is_valid(live.size, items.size)
  claim never fails :bad_division_limit
  claim if fails :bad_score(mother, got, second) {
    got.list == list and has_bad_score(mother, got, second, items, score)
  }

  claim if succeeds {
    result.is_valid(links) and result.is_cheapest(dividing.limit)
  }

  claim if succeeds {
    may_divide(result.scores, live, self, list, items.size, dividing)
  }

  claim if succeeds {
    are_scored_rows(result.scores, live, self, links, list, items, dividing, score)
  }

  // A proof can't follow `map` through a closure that has effects.
  var scores = List<List<Candidate>>()
  for row, id in live {
    track = @tracking.tracks[id]
    scores.push(score_leftovers(track, @kin[id], row, links, list, items, dividing, score))
  }

  DivisionChoice {
    scores,
    second_row_of: matching.cheapest(scores, items.size, dividing.limit, (_, _) => true),
  }
}

// Returns the leftover items that are within a track's distance limit, and score within the
// division limit beside the item that it got, unless it's too young to divide. It goes by the
// track's row, so no distance is measured again.
fn score_leftovers<T: Copy + Owned, E>(
  track: Track<T>,
  kin: Kin,
  row: Size,
  links: LinkChoice,
  list: Size,
  items: [T],
  dividing: DivisionOptions,
  score: fn([Sighting<T>], Sighting<T>, Sighting<T>) -> F64 fails E,
) -> List<Candidate> fails DivisionProblem | E {
  proved require row < links.rows.size and links.is_valid(links.rows.size, items.size)
  claim never fails :bad_division_limit
  claim if fails :bad_score(mother, got, second) {
    got.list == list and has_bad_score(mother, got, second, items, score)
  }

  claim if succeeds {
    are_leftovers(result, row, links)
      and are_in_range(result, items.size, dividing.limit)
      and (result.is_empty() or is_old_enough(track, kin.mother, list, dividing))
  }

  claim if succeeds {
    are_offered(
      result,
      track.sightings,
      kin.mother,
      row,
      links.rows[row],
      links.linked_row_of,
      list,
      items,
      dividing,
      score,
    )
  }

  age = list - track.start().place.list
  if kin.mother is not none and age < dividing.shortest_cycle { return [] }

  held = held_in(links.rows, links.linked_row_of, row) else return []
  got = sighting_at(list, items, held.column)
  var found = List<Candidate>()
  for at, candidate in links.rows[row] {
    invariant are_leftovers(found, row, links)
      and are_in_range(found, items.size, dividing.limit)
      and every each in found {
        any near in links.rows[row][..at] { near.column == each.column }
      }

    invariant are_scored(
      found,
      track.sightings,
      held.column,
      links.rows[row][..at],
      links.linked_row_of,
      list,
      items,
      dividing.limit,
      score,
    )

    if links.linked_row_of[candidate.column] is not none { continue }

    second = sighting_at(list, items, candidate.column)
    value = score(track.sightings, got, second)
    if not (value >= 0.0) {
      fail DivisionProblem.bad_score(track.end().place, got.place, second.place)
    }

    if value <= dividing.limit and value.is_finite() {
      found.push(Candidate { column: candidate.column, penalty: value })
    }
  }

  found
}

// Returns the candidate whose item went to this row, if any did.
fn held_in(rows: [List<Candidate>], row_of: [Size?], row: Size) -> Candidate? {
  rows[row].first_where(candidate => row_of[candidate.column] == row)
}

fn sighting_at<T: Copy + Owned>(list: Size, items: [T], index: Size) -> Sighting<T> {
  Sighting { place: Place { list, index }, item: items[index] }
}

// The indexes of the two items that a row divides into, in order, and their score. They become a
// `Division` once they have tracks.
data DaughterItems { first: Size, last: Size, score: F64 }

fn DivisionChoice.daughter_items_of(self, row: Size, links: LinkChoice) -> DaughterItems? {
  second = try held_in(@scores, @second_row_of, row)
  got = held_in(links.rows, links.linked_row_of, row)
    else panic("only a row with an item is scored")
  DaughterItems {
    first: min(got.column, second.column),
    last: max(got.column, second.column),
    score: second.penalty,
  }
}

// Where a list's items go, once its divisions are chosen.
data Routes {
  daughter_items: List<DaughterItems?>,  // By row.

  // By item: the row that it's linked from. Both steps from a mother are links.
  source_row_of: List<Size?>,

  // By item: the row whose track it continues. A mother keeps neither item, so each starts a track.
  continued_row_of: List<Size?>,
}

fn DivisionChoice.routes(self, links: LinkChoice) -> Routes {
  proved require links.is_valid(links.rows.size, links.linked_row_of.size) and @is_valid(links)
  claim result.are_for(links, self)

  daughter_items = List.filled_by(links.rows.size, row => @daughter_items_of(row, links))
  source_row_of = List.filled_by(@second_row_of.size, index => {
    links.linked_row_of[index] else @second_row_of[index]
  })

  continued_row_of = links.linked_row_of.map(linked => {
    if linked is some(row) and daughter_items[row] is none { linked } else { none }
  })

  Routes { daughter_items, source_row_of, continued_row_of }
}

// Gives each new track its kin, and records the divisions. `ids` has each item's track.
fn Lineage.add_kin<T: Copy + Owned>(
  edit self,
  live: [Size],
  source_row_of: [Size?],
  daughter_items: [DaughterItems?],
  ids: [Size],
) {
  spec count = old @kin.size
  proved require @kin.size <= @tracking.tracks.size
    and is_family_tree(@kin)
    and are_the_divisions(@divisions, @kin)
  proved require are_daughter_items(daughter_items, source_row_of)
    and can_divide(daughter_items, live, ids, @kin, @tracking.tracks.size)
    and ids.size == source_row_of.size
  claim identical(@tracking, old @tracking) and @has_family_trees()
  claim has_made_divisions(old self, self, live, source_row_of, daughter_items, ids, ids.size)

  for id in @kin.size..@tracking.tracks.size {
    invariant @kin.size == id and (old @kin).is_prefix_of(@kin)
    invariant every each in count..id { identical(@kin[each], Kin { founder: each }) }

    @kin.push(Kin { founder: id })
  }

  for index, source in source_row_of {
    invariant has_made_divisions(old self, self, live, source_row_of, daughter_items, ids, index)

    if source is some(row) and daughter_items[row] is some(pair) and pair.first == index {
      daughters = [ids[pair.first], ids[pair.last]]
      @add_division(Division { mother: live[row], daughters, score: pair.score })
    }
  }
}

fn Lineage.add_division<T: Copy + Owned>(edit self, division: Division) {
  proved require @has_family_trees() and is_next_division(division, @divisions, @kin)
  claim @has_family_trees() and adds_division(old self, self, division)

  edit mother = @kin[division.mother]
  mother.daughters = division.daughters
  daughter = Kin {
    mother: division.mother,
    founder: mother.founder,
    generation: mother.generation + 1,
  }

  for id in division.daughters { @kin[id] = daughter }
  @divisions.push(division)
}
