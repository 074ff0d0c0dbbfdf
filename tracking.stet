// Links unlabeled items across a series of lists into tracks, such as the cells in each picture
// from a microscope. Lists, items and tracks are all numbered from 0.

pub module

import bytes { Bytes }
import json { Json }
import ./matching { Candidate }
import ./rivals { Contest, Margin, Pair }

part divisions
part division_rules
part pin_rules
part pins
part rules
part proofs/families
part proofs/next_list
part proofs/pinned
part proofs/rounds
part proofs/division_choices
part proofs/unbroken

pub data Options {
  // The longest distance that a link may have. It's also the cost of leaving a track without an
  // item. It may be infinite.
  limit: F64,

  // How many lists in a row a track may be missing from, and still continue.
  max_gap: Size = 0,

  // How much longer than a link its rival may be, and still make it a close call. If this is none,
  // it's a tenth of the limit, or if that's infinite, a tenth of the link.
  rival_margin: F64? = none,

  // Links that have to be made. Their order doesn't matter, and a repeated one counts once.
  pins: List<Pin> = [],
}

fn Options.check(self) {
  if not (@limit >= 0.0) { fail Problem.bad_limit }
  if @rival_margin is some(margin) and not (margin >= 0.0) { fail Problem.bad_rival_margin }
}

fn Options.margin(self) -> Margin {
  if @rival_margin is some(length) { return :fixed(length) }
  if @limit.is_finite() { :fixed(@limit / 10.0) } else { :tenth_of_match }
}

// Where an item is in the caller's lists, as in `lists[list][index]`.
pub data Place is Json, Bytes { list: Size, index: Size }

pub data Sighting<T> { place: Place, item: T }

// The sightings are in the order of their lists.
pub data Track<T> { sightings: List<Sighting<T>> } where sightings.size > 0

pub fn Track.start(self) -> read Sighting<T> { @sightings[0] }
pub fn Track.end(self) -> read Sighting<T> { @sightings[@sightings.size - 1] }

// Returns how many lists a link from the track's end to this list would bridge.
fn Track.gap_before(self, list: Size) -> Int { list - @end().place.list - 1 }

// A step from the end of a track to an item of a later list.
pub data Link { from: Place, to: Place, distance: F64 }

// A link that was made, and the shortest one that wasn't, among those within the limit that have
// the same `from` or the same `to`. The rival may be the shorter, if making it cost more elsewhere.
pub data CloseCall { link: Link, rival: Link }

pub data Tracking<T> {
  // These are in the order of their starts.
  tracks: List<Track<T>> = [],

  // `lists[list][index]` is in `tracks[track_of[list][index]]`.
  track_of: List<List<Size>> = [],

  // These are in the order of the items that their links lead to.
  close_calls: List<CloseCall> = [],
}

// Each of these is a number that was negative or NaN, or else a pin that can't be followed.
pub type Problem =
  | bad_limit
  | bad_rival_margin
  | bad_distance(Place, Place)
  | bad_pin(Pin, PinFault)

Problem is Shown {
  fn text(self) -> Text {
    match self {
      :bad_limit => "the limit is negative or not a number"
      :bad_rival_margin => "the rival margin is negative or not a number"
      :bad_distance(from, to) => "the distance from {from} to {to} is negative or not a number"
      :bad_pin(pin, fault) => "{pin} can't be followed, since {fault}"
    }
  }
}

Place is Shown {
  fn text(self) -> Text { "item {@index} of list {@list}" }
}

// Links the lists into tracks. `distance` is given a track's last item and a later one. It can
// return infinity to say that the two must never be linked.
pub fn link<T: Copy + Owned, E>(
  lists: [List<T>],
  options: Options,
  distance: fn(T, T) -> F64 fails E,
) -> Tracking<T> fails Problem | E {
  claim (fails :bad_limit) == not (options.limit >= 0.0)
  claim (fails :bad_rival_margin) == (options.limit >= 0.0 and options.has_bad_margin())
  claim if fails :bad_distance(_, to) {
    to.list < lists.size and has_bad_distance(lists[to.list], to.index, distance)
  }

  claim if fails :bad_pin(pin, fault) { pin.has_fault(fault, lists, options, last_item, distance) }
  claim if succeeds { result.follows_pins(options.pins) }
  claim if succeeds { result.doubts_no_pin(options.pins) }
  claim if succeeds { result.is_well_formed(lists, options.max_gap) }
  claim if succeeds {
    every track in result.tracks {
      every at in 1..track.sightings.size {
        distance(track.sightings[at - 1].item, track.sightings[at].item) returns length
          and length <= options.limit
      }
    }
  }

  claim if succeeds {
    result.links_at_lowest_cost(lists, options, last_item, distance)
  }

  claim if succeeds {
    result.has_just_the_close_calls(lists, options, last_item, distance)
  }

  // No track ends while an item within its limit starts another.
  claim if succeeds {
    every earlier in result.tracks {
      every later in result.tracks {
        if 0 <= later.start().place.list - earlier.end().place.list - 1 <= options.max_gap {
          distance(earlier.end().item, later.start().item) returns length
            and (length > options.limit or not length.is_finite())
        }
      }
    }
  }

  link_predicted(lists, options, last_item, distance)
}

fn last_item<T: Copy + Owned>(seen: [Sighting<T>], _list: Size) -> T { seen[seen.size - 1].item }

// Like `link`, but distances are measured from where each track is expected to be. `predict` is
// given all of a track's sightings so far, of which there's at least one, and the number of the
// list that's being linked. It can return any type, which `distance` then compares with each item.
pub fn link_predicted<T: Copy + Owned, P: Owned, E>(
  lists: [List<T>],
  options: Options,
  predict: fn([Sighting<T>], Size) -> P fails E,
  distance: fn(P, T) -> F64 fails E,
) -> Tracking<T> fails Problem | E {
  claim (fails :bad_limit) == not (options.limit >= 0.0)
  claim (fails :bad_rival_margin) == (options.limit >= 0.0 and options.has_bad_margin())
  claim if fails :bad_distance(_, to) {
    to.list < lists.size and has_bad_distance(lists[to.list], to.index, distance)
  }

  claim if fails :bad_pin(pin, fault) { pin.has_fault(fault, lists, options, predict, distance) }
  claim if succeeds { result.follows_pins(options.pins) }
  claim if succeeds { result.doubts_no_pin(options.pins) }
  claim if succeeds { result.is_well_formed(lists, options.max_gap) }
  claim if succeeds {
    every track in result.tracks { track.stays_within(options.limit, predict, distance) }
  }

  claim if succeeds {
    result.links_at_lowest_cost(lists, options, predict, distance)
  }

  claim if succeeds {
    result.has_just_the_close_calls(lists, options, predict, distance)
  }

  claim if succeeds { result.breaks_no_track(options, predict, distance) }

  options.check()
  pins = index_pins(lists, options)
  var tracking = Tracking<T> {}

  // The numbers of the tracks that can still continue. Each has a row of candidates in each list.
  var live = List<Size>()
  for list, items in lists {
    // Each rule holds of the lists so far.
    invariant tracking.is_well_formed(lists[..list], options.max_gap)
      and tracking.doubts_no_pin(options.pins)

    // A line that names one of the caller's functions says nothing if that has effects, so the
    // rules that do are kept apart.
    invariant tracking.links_at_lowest_cost(lists[..list], options, predict, distance)
      and tracking.has_just_the_close_calls(lists[..list], options, predict, distance)
      and every track in tracking.tracks { track.stays_within(options.limit, predict, distance) }

    // No track that could continue has been dropped.
    invariant are_live(live, tracking.tracks, list, options.max_gap, [])

    // Each pin from an earlier list has been followed, or else its track is waiting.
    invariant keep_pins_before(tracking.tracks, [], options.pins, list)

    spec before = tracking
    tracking.add_list(edit live, list, items, options, pins, predict, distance)
    proof adding_stays_well_formed(before, tracking, lists, list, options.max_gap)
    proof adding_keeps_the_rules(before, tracking, lists, list, options, predict, distance, [], [])
  }

  proof no_pin_is_left(tracking, lists, [], options.pins)
  proof lowest_cost_breaks_no_track(tracking, lists, options, predict, distance, [])
  tracking
}

// Links one more list to the live tracks, and notes its close calls.
fn Tracking.add_list<T: Copy + Owned, P: Owned, E>(
  edit self,
  edit live: List<Size>,
  list: Size,
  items: [T],
  options: Options,
  pins: PinIndex,
  predict: fn([Sighting<T>], Size) -> P fails E,
  distance: fn(P, T) -> F64 fails E,
) fails Problem | E {
  proved require options.limit >= 0.0 and @track_of.size == list
  proved require are_live(live, @tracks, list, options.max_gap, [])
    and are_all_before(@tracks, list)
  proved require pins.is_for(options)
    and have_distinct_ends(@tracks)
    and keep_pins_before(@tracks, [], options.pins, list)
  claim never fails :bad_limit, not fails :bad_rival_margin
  claim if fails :bad_distance(_, to) {
    to.list == list and has_bad_distance(items, to.index, distance)
  }

  claim if fails :bad_pin(pin, fault) {
    fault is :out_of_reach
      and options.pins.has(pin)
      and pin.to.list == list
      and any track in old @tracks {
        pin.is_missed_by(track, items, options.limit, predict, distance)
      }
  }

  claim if succeeds { keep_pins_before(@tracks, [], options.pins, list + 1) }
  claim if succeeds and (old self).doubts_no_pin(options.pins) { @doubts_no_pin(options.pins) }
  claim if succeeds { are_live(live, @tracks, list + 1, options.max_gap, []) }
  claim if succeeds {
    adds_list_within(old self, self, list, items, options.max_gap)
  }

  claim if succeeds {
    is_next(old self, self, list, items, options, predict, distance, [], [])
  }

  LinkChoice { is_open, rows, linked_row_of } =
    @choose_links(live, list, items, options, pins, predict, distance)
  contests = rivals.close_contests(rows, linked_row_of, options.margin())
  spec round = Round { live, is_open, rows, linked_row_of, source_row_of: linked_row_of, contests }
  @add_close_calls(contests, live)
  ids = add_items(edit @tracks, edit live, list, items, linked_row_of)
  @track_of.push(ids)
  proof adds_round(old self, self, round, list, items, options, predict, distance, [], [])
  proof adding_keeps_the_pins(
    old @tracks,
    @tracks,
    round,
    list,
    items,
    @track_of[list],
    options,
    [],
    [],
  )
  proof pins_have_no_rivals(old self, self, round, list, options)
  spec grown = live
  live.retain(id => @tracks[id].gap_before(list + 1) <= options.max_gap)
  proof stay_live(
    old @tracks,
    @tracks,
    old live,
    grown,
    live,
    list,
    items,
    @track_of[list],
    options.max_gap,
    [],
    [],
  )
}

// The links and joins that a list offers the live tracks, and those that were chosen.
data LinkChoice {
  is_open: List<Bool>,          // By row: whether its track was in the previous list.
  rows: List<List<Candidate>>,  // By row: the items within its limit that no pin rules out.
  linked_row_of: List<Size?>,   // By item: the row that it goes to.
}

fn Tracking.choose_links<T: Copy + Owned, P: Owned, E>(
  self,
  live: [Size],
  list: Size,
  items: [T],
  options: Options,
  pins: PinIndex,
  predict: fn([Sighting<T>], Size) -> P fails E,
  distance: fn(P, T) -> F64 fails E,
) -> LinkChoice fails Problem | E {
  proved require options.limit >= 0.0 and are_ids_in_order(live, @tracks.size)
  proved require are_all_before(@tracks, list) and pins.is_for(options)
  claim never fails :bad_limit, not fails :bad_rival_margin
  claim if fails :bad_distance(_, to) {
    to.list == list and has_bad_distance(items, to.index, distance)
  }

  claim if fails :bad_pin(pin, fault) {
    fault is :out_of_reach
      and options.pins.has(pin)
      and pin.to.list == list
      and any track in @tracks {
        pin.is_missed_by(track, items, options.limit, predict, distance)
      }
  }

  claim if succeeds {
    result.is_valid(live.size, items.size)
      and is_cheapest_in_turn(result.rows, result.is_open, result.linked_row_of, options.limit)
      and are_allowed_rows(result.rows, live, @tracks, list, items.size, options)
      and every row, id in live {
        result.is_open[row] == was_seen_within(@tracks[id].sightings, list, 0)
      }
  }

  claim if succeeds {
    result.rows.size == live.size and every row, found in result.rows {
      seen = @tracks[live[row]].sightings
      are_candidates(found, seen, list, items, options.limit, options.pins, predict, distance)
    }
  }

  // A proof can't follow `map` through a closure that has effects.
  var rows = List<List<Candidate>>()
  for row, id in live {
    end = @tracks[id].end().place
    var found = within_limit(@tracks[id], list, items, options.limit, predict, distance)
    spec near = found
    pins.narrow(edit found, end, list)
    if found.is_empty() and pins.due(end, list) is some(missed) {
      first = @first_out_of_reach(missed, live[row + 1..], items, options, pins, predict, distance)
      fail :bad_pin(first, :out_of_reach)
    }

    prove is_narrowed(near, found, options.pins, end, list)
    prove are_allowed(found, end, list, items.size, options)
    prove are_candidates(
      found,
      @tracks[id].sightings,
      list,
      items,
      options.limit,
      options.pins,
      predict,
      distance,
    )
    rows.push(found)
  }

  is_open = live.map(id => @tracks[id].gap_before(list) == 0)
  linked_row_of = link_then_join(rows, is_open, items.size, options.limit)
  LinkChoice { is_open, rows, linked_row_of }
}

// Returns the items of a list that are within the limit of where a track is expected.
fn within_limit<T: Copy + Owned, P: Owned, E>(
  track: Track<T>,
  list: Size,
  items: [T],
  limit: F64,
  predict: fn([Sighting<T>], Size) -> P fails E,
  distance: fn(P, T) -> F64 fails E,
) -> List<Candidate> fails Problem | E {
  proved require limit >= 0.0
  claim never fails :bad_limit, not fails :bad_rival_margin, not fails :bad_pin(_, _)
  claim if fails :bad_distance(_, to) {
    to.list == list and has_bad_distance(items, to.index, distance)
  }

  claim if succeeds { are_in_range(result, items.size, limit) }
  claim if succeeds {
    are_candidates(result, track.sightings, list, items, limit, no_pins, predict, distance)
  }

  expected = predict(track.sightings, list)
  var found = List<Candidate>()
  for index, item in items {
    length = distance(expected, item)
    if is_too_far(length, limit) { continue }
    if not (length >= 0.0) {
      fail Problem.bad_distance(track.end().place, Place { list, index })
    }

    found.push(Candidate { column: index, penalty: length })
  }

  found
}

// An infinite distance forbids a link even with no limit. NaN isn't too far, since it's an error.
fn is_too_far(length: F64, limit: F64) -> Bool { length > min(limit, F64.max_value()) }

// Returns the row that each item goes to. The open tracks, which were in the previous list, choose
// first. The absent ones are then joined to the items that would otherwise start new tracks.
fn link_then_join(
  rows: [List<Candidate>],
  is_open: [Bool],
  item_count: Size,
  limit: F64,
) -> List<Size?> {
  proved require is_open.size == rows.size and matching.is_in_column_order(rows, item_count)
  claim result.size == item_count and matching.is_matching(rows, result)
  claim is_cheapest_in_turn(rows, is_open, result, limit)

  links = matching.cheapest(rows, item_count, limit, (row, _) => is_open[row])
  joins = matching.cheapest(rows, item_count, limit, (row, index) => {
    not is_open[row] and links[index] is none
  })

  linked_row_of = List.filled_by(item_count, index => links[index] else joins[index])

  // Merging loses neither, since they share no row and no item.
  prove identical(only_where(linked_row_of, is_open, true), links)
    and identical(only_where(linked_row_of, is_open, false), joins)
  linked_row_of
}

// Notes the close calls of the list that's about to be added.
fn Tracking.add_close_calls<T: Copy + Owned>(edit self, contests: [Contest], live: [Size]) {
  claim adds_calls(old self, self, contests, live, @track_of.size)

  for contest in contests {
    @close_calls.push(CloseCall {
      link: @link_for(contest.chosen, live),
      rival: @link_for(contest.rival, live),
    })
  }
}

// Returns the link that a pair stands for, in the list that's about to be added.
fn Tracking.link_for(self, pair: Pair, live: [Size]) -> Link {
  Link {
    from: @tracks[live[pair.row]].end().place,
    to: Place { list: @track_of.size, index: pair.column },
    distance: pair.distance,
  }
}

// Adds each item to the track `live[row]`, or if it has no row, to a new live track. Returns the
// number of each item's track.
fn add_items<T: Copy + Owned>(
  edit tracks: List<Track<T>>,
  edit live: List<Size>,
  list: Size,
  items: [T],
  row_of: [Size?],
) -> List<Size> {
  proved require are_ids_in_order(live, tracks.size)
  proved require row_of.size == items.size and holds_one_each(row_of, live.size)
  claim result.size == items.size and has_added(old tracks, tracks, list, items, result)
  claim follows_rows(result, row_of, old live, old tracks.size)
  claim starts_in_order(result, old tracks.size)
  claim are_ids_in_order(live, tracks.size)
    and gains_new_tracks(old live, live, old tracks.size, tracks.size)

  var ids = List<Size>()
  for index, item in items {
    invariant ids.size == index and has_added(old tracks, tracks, list, items, ids)
    invariant follows_rows(ids, row_of, old live, old tracks.size)

    // New tracks go at the end, so each row still names the track that it was matched with.
    invariant (old live).is_prefix_of(live) and are_ids_in_order(live, tracks.size)

    sighting = Sighting { place: Place { list, index }, item }
    if row_of[index] is some(row) {
      ids.push(live[row])
      tracks[live[row]].sightings.push(sighting)
    } else {
      ids.push(tracks.size)
      live.push(tracks.size)
      tracks.push(Track { sightings: [sighting] })
    }
  }

  ids
}
