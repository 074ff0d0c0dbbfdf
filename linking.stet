// Builds the tracks for all four calls, a list at a time.

part of tracking

// If `dividing` is none, no track divides, `score` is never called, and the result has no kin.
fn link_lists<T: Copy + Owned, P: Owned, E>(
  lists: [List<T>],
  options: Options,
  dividing: DivisionOptions?,
  predict: fn([Sighting<T>], Size) -> P fails E,
  distance: fn(P, T) -> F64 fails E,
  score: fn([Sighting<T>], Sighting<T>, Sighting<T>) -> F64 fails E,
) -> Lineage<T> fails Problem | DivisionProblem | E {
  claim (fails :bad_limit) == not (options.limit >= 0.0)
  claim (fails :bad_rival_margin) == (options.limit >= 0.0 and options.has_bad_margin())
  claim (fails :bad_division_limit)
    == (options.limit >= 0.0
      and not options.has_bad_margin()
      and dividing is some(rules)
      and not (rules.limit >= 0.0))
  claim if fails :bad_distance(_, to) { to.has_bad_distance(lists, distance) }

  claim if fails :bad_score(mother, got, second) {
    got.list < lists.size and has_bad_score(mother, got, second, lists[got.list], score)
  }

  claim if dividing is none { never fails DivisionProblem(_) }
  claim if fails :bad_pin(pin, fault) { pin.has_fault(fault, lists, options, predict, distance) }
  claim if succeeds {
    result.tracking.is_well_formed(lists, options.max_gap)
      and result.tracking.follows_pins(options.pins)
      and result.tracking.doubts_no_pin(options.pins)
      and result.has_right_kin(dividing is not none)
  }

  claim if succeeds {
    result.keeps_the_link_rules(lists, options, predict, distance)
      and result.tracking.breaks_no_track_among(options, predict, distance, result.kin)
  }

  claim if succeeds and dividing is some(rules) {
    every division in result.divisions {
      result.allows(division, options, rules, predict, distance)
    }
  }

  claim if succeeds and dividing is some(rules) {
    result.divides_at_lowest_cost(lists, options, rules, predict, distance, score)
  }

  options.check()
  if dividing is some(rules) and not (rules.limit >= 0.0) {
    fail DivisionProblem.bad_division_limit
  }

  pins = index_pins(lists, options)

  // `live` has the numbers of the tracks that can still continue. A track's row is its index there.
  var lineage = Lineage<T> {}, live = List<Size>()
  for list, items in lists {
    // Each rule holds of the lists so far. Those that name the caller's functions are kept apart.
    invariant lineage.tracking.is_well_formed(lists[..list], options.max_gap)
      and lineage.tracking.doubts_no_pin(options.pins)
      and lineage.has_right_kin(dividing is not none)
      and are_live(live, lineage.tracking.tracks, list, options.max_gap, lineage.kin)
      and keep_pins_before(lineage.tracking.tracks, lineage.kin, options.pins, list)
    invariant lineage.keeps_the_link_rules(lists[..list], options, predict, distance)
    invariant if dividing is some(rules) {
      every division in lineage.divisions {
        lineage.allows(division, options, rules, predict, distance)
      }
    }

    // Only this one names `score`, so the others hold even if that has effects.
    invariant if dividing is some(rules) {
      lineage.divides_at_lowest_cost(lists[..list], options, rules, predict, distance, score)
    }

    links = lineage.tracking.choose_links(live, list, items, options, pins, predict, distance)
    divisions = if dividing is some(rules) {
      lineage.choose_divisions(live, links, list, items, rules, score)
    } else {
      none
    }

    step = lineage.add_list(edit live, list, items, options, links, divisions)

    // Adding the list kept each of those rules.
    proof {
      stays_well_formed(step, lists)
      keeps_the_pins(step)
      pins_have_no_rivals(step)
    }

    proof keeps_measured_links(step, lists, predict, distance)
    proof if dividing is some(rules) { keeps_measured_divisions(step, rules, predict, distance) }
    proof if dividing is some(rules) {
      keeps_scored_divisions(step, lists, rules, predict, distance, score)
    }
  }

  proof no_pin_is_left(lineage.tracking, lists, lineage.kin, options.pins)
  proof lowest_cost_breaks_no_track(
    lineage.tracking, lists, options, predict, distance, lineage.kin,
  )
  lineage
}

// Makes a list's links and any divisions, and notes its close calls. The result is only for proofs.
fn Lineage.add_list<T: Copy + Owned>(
  edit self,
  edit live: List<Size>,
  list: Size,
  items: [T],
  options: Options,
  links: LinkChoice,
  divisions: DivisionChoice?,
) -> ProofOnly<Step<T>> {
  proved require @tracking.track_of.size == list and @has_right_kin(divisions is not none)
  proved require are_live(live, @tracking.tracks, list, options.max_gap, @kin)
    and are_all_before(@tracking.tracks, list)
  proved require links.is_allowed_and_cheapest(live, @tracking.tracks, list, items.size, options)
    and if divisions is some(choice) { choice.is_valid(links) }
  claim identical(result, Step {
    ..result,
    before: old self,
    after: self,
    live: old live,
    list,
    items,
    options,
    links,
    divisions,
  })

  claim result.makes_its_links()
  claim if divisions is some(choice) { result.makes_divisions(choice) }
  claim @has_right_kin(divisions is not none)
  claim are_live(live, @tracking.tracks, list + 1, options.max_gap, @kin)

  // With no divisions, each item just continues the row that it's linked from.
  routes = if divisions is some(choice) { choice.routes(links) } else { none }
  source_row_of = routes?.source_row_of else links.linked_row_of
  continued_row_of = routes?.continued_row_of else links.linked_row_of

  contests = rivals.close_contests(links.rows, source_row_of, options.margin())
  @tracking.add_close_calls(contests, live)
  ids = add_items(edit @tracking.tracks, edit live, list, items, continued_row_of)
  if routes is some(Routes { daughter_items, .. }) {
    @add_kin(live, source_row_of, daughter_items, ids)
  }

  @tracking.track_of.push(ids)
  spec grown = live
  live.retain(id => @can_continue(id, list + 1, options.max_gap))

  spec step = Step {
    before: old self,
    after: self,
    live: old live,
    list,
    items,
    options,
    links,
    divisions,
    source_row_of,
    daughter_items: routes?.daughter_items else [],
    contests,
  }

  proof stay_live(step, grown, live)
  proof_only(step)
}

fn Lineage.can_continue(self, id: Size, list: Size, max_gap: Size) -> Bool {
  @kin.get(id)?.daughters is none and @tracking.tracks[id].gap_before(list) <= max_gap
}

// Notes the close calls of the list that's about to be added.
fn Tracking.add_close_calls<T: Copy + Owned>(edit self, contests: [Contest], live: [Size]) {
  claim adds_calls(old self, self, contests, live, @track_of.size)

  for contest in contests {
    @close_calls.push(CloseCall {
      link: @link_for(contest.chosen, live),
      rival: @link_for(contest.rival, live),
    })
  }
}

// Returns the link that a pair stands for, in the list that's about to be added.
fn Tracking.link_for(self, pair: Pair, live: [Size]) -> Link {
  Link {
    from: @tracks[live[pair.row]].end().place,
    to: Place { list: @track_of.size, index: pair.column },
    distance: pair.distance,
  }
}

// Adds each item to the track `live[row]`, or if it has no row, to a new live track. Returns the
// number of each item's track.
fn add_items<T: Copy + Owned>(
  edit tracks: List<Track<T>>,
  edit live: List<Size>,
  list: Size,
  items: [T],
  row_of: [Size?],
) -> List<Size> {
  proved require are_ids_in_order(live, tracks.size)
  proved require row_of.size == items.size and holds_one_each(row_of, live.size)
  claim result.size == items.size and has_added(old tracks, tracks, list, items, result)
  claim follows_rows(result, row_of, old live, old tracks.size)
  claim starts_in_order(result, old tracks.size)
  claim are_ids_in_order(live, tracks.size)
    and gains_new_tracks(old live, live, old tracks.size, tracks.size)

  var ids = List<Size>()
  for index, item in items {
    invariant ids.size == index and has_added(old tracks, tracks, list, items, ids)
    invariant follows_rows(ids, row_of, old live, old tracks.size)

    // New tracks go at the end, so each row still names the track that it was matched with.
    invariant (old live).is_prefix_of(live) and are_ids_in_order(live, tracks.size)

    sighting = Sighting { place: Place { list, index }, item }
    if row_of[index] is some(row) {
      ids.push(live[row])
      tracks[live[row]].sightings.push(sighting)
    } else {
      ids.push(tracks.size)
      live.push(tracks.size)
      tracks.push(Track { sightings: [sighting] })
    }
  }

  ids
}
