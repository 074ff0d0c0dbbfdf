// Links unlabeled items across a series of lists into tracks, such as the cells in each picture
// from a microscope. Lists, items and tracks are all numbered from 0.

pub module

import bytes { Bytes }
import json { Json }
import ./matching { Candidate }
import ./rivals { Contest, Margin, Pair }

part divisions
part division_rules
part link_choice
part linking
part pin_rules
part pins
part rules
part proofs/families
part proofs/next_list
part proofs/pinned
part proofs/rounds
part proofs/division_choices
part proofs/unbroken

pub data Options {
  // The longest distance that a link may have. It's also the cost of leaving a track without an
  // item. It may be infinite.
  limit: F64,

  // How many lists in a row a track may be missing from, and still continue.
  max_gap: Size = 0,

  // How much longer than a link its rival may be, and still make it a close call. If this is none,
  // it's a tenth of the limit, or if that's infinite, a tenth of the link.
  rival_margin: F64? = none,

  // Links that have to be made. Their order doesn't matter, and a repeated one counts once.
  pins: List<Pin> = [],
}

fn Options.check(self) {
  if not (@limit >= 0.0) { fail Problem.bad_limit }
  if @rival_margin is some(margin) and not (margin >= 0.0) { fail Problem.bad_rival_margin }
}

fn Options.margin(self) -> Margin {
  if @rival_margin is some(length) { return :fixed(length) }
  if @limit.is_finite() { :fixed(@limit / 10.0) } else { :tenth_of_match }
}

// Where an item is in the caller's lists, as in `lists[list][index]`.
pub data Place is Json, Bytes { list: Size, index: Size }

pub data Sighting<T> { place: Place, item: T }

// The sightings are in the order of their lists.
pub data Track<T> { sightings: List<Sighting<T>> } where sightings.size > 0

pub fn Track.start(self) -> read Sighting<T> { @sightings[0] }
pub fn Track.end(self) -> read Sighting<T> { @sightings[@sightings.size - 1] }

// Returns how many lists a link from the track's end to this list would bridge.
fn Track.gap_before(self, list: Size) -> Int { list - @end().place.list - 1 }

// A step from the end of a track to an item of a later list.
pub data Link { from: Place, to: Place, distance: F64 }

// A link that was made, and the shortest one that wasn't, among those within the limit that have
// the same `from` or the same `to`. The rival may be the shorter, if making it cost more elsewhere.
pub data CloseCall { link: Link, rival: Link }

pub data Tracking<T> {
  // These are in the order of their starts.
  tracks: List<Track<T>> = [],

  // `lists[list][index]` is in `tracks[track_of[list][index]]`.
  track_of: List<List<Size>> = [],

  // These are in the order of the items that their links lead to.
  close_calls: List<CloseCall> = [],
}

// Each of these is a number that was negative or NaN, or else a pin that can't be followed.
pub type Problem =
  | bad_limit
  | bad_rival_margin
  | bad_distance(Place, Place)
  | bad_pin(Pin, PinFault)

Problem is Shown {
  fn text(self) -> Text {
    match self {
      :bad_limit => "the limit is negative or not a number"
      :bad_rival_margin => "the rival margin is negative or not a number"
      :bad_distance(from, to) => "the distance from {from} to {to} is negative or not a number"
      :bad_pin(pin, fault) => "{pin} can't be followed, since {fault}"
    }
  }
}

Place is Shown {
  fn text(self) -> Text { "item {@index} of list {@list}" }
}

// Links the lists into tracks. `distance` is given a track's last item and a later one. It can
// return infinity to say that the two must never be linked.
pub fn link<T: Copy + Owned, E>(
  lists: [List<T>],
  options: Options,
  distance: fn(T, T) -> F64 fails E,
) -> Tracking<T> fails Problem | E {
  claim (fails :bad_limit) == not (options.limit >= 0.0)
  claim (fails :bad_rival_margin) == (options.limit >= 0.0 and options.has_bad_margin())
  claim if fails :bad_distance(_, to) {
    to.list < lists.size and has_bad_distance(lists[to.list], to.index, distance)
  }

  claim if fails :bad_pin(pin, fault) { pin.has_fault(fault, lists, options, last_item, distance) }
  claim if succeeds { result.follows_pins(options.pins) }
  claim if succeeds { result.doubts_no_pin(options.pins) }
  claim if succeeds { result.is_well_formed(lists, options.max_gap) }
  claim if succeeds {
    every track in result.tracks {
      every at in 1..track.sightings.size {
        distance(track.sightings[at - 1].item, track.sightings[at].item) returns length
          and length <= options.limit
      }
    }
  }

  claim if succeeds {
    result.links_at_lowest_cost(lists, options, last_item, distance)
  }

  claim if succeeds {
    result.has_just_the_close_calls(lists, options, last_item, distance)
  }

  // No track ends while an item within its limit starts another.
  claim if succeeds {
    every earlier in result.tracks {
      every later in result.tracks {
        if 0 <= later.start().place.list - earlier.end().place.list - 1 <= options.max_gap {
          distance(earlier.end().item, later.start().item) returns length
            and (length > options.limit or not length.is_finite())
        }
      }
    }
  }

  link_predicted(lists, options, last_item, distance)
}

fn last_item<T: Copy + Owned>(seen: [Sighting<T>], _list: Size) -> T { seen[seen.size - 1].item }

// Like `link`, but distances are measured from where each track is expected to be. `predict` is
// given all of a track's sightings so far, of which there's at least one, and the number of the
// list that's being linked. It can return any type, which `distance` then compares with each item.
pub fn link_predicted<T: Copy + Owned, P: Owned, E>(
  lists: [List<T>],
  options: Options,
  predict: fn([Sighting<T>], Size) -> P fails E,
  distance: fn(P, T) -> F64 fails E,
) -> Tracking<T> fails Problem | E {
  claim (fails :bad_limit) == not (options.limit >= 0.0)
  claim (fails :bad_rival_margin) == (options.limit >= 0.0 and options.has_bad_margin())
  claim if fails :bad_distance(_, to) {
    to.list < lists.size and has_bad_distance(lists[to.list], to.index, distance)
  }

  claim if fails :bad_pin(pin, fault) { pin.has_fault(fault, lists, options, predict, distance) }
  claim if succeeds { result.follows_pins(options.pins) }
  claim if succeeds { result.doubts_no_pin(options.pins) }
  claim if succeeds { result.is_well_formed(lists, options.max_gap) }
  claim if succeeds {
    every track in result.tracks { track.stays_within(options.limit, predict, distance) }
  }

  claim if succeeds {
    result.links_at_lowest_cost(lists, options, predict, distance)
  }

  claim if succeeds {
    result.has_just_the_close_calls(lists, options, predict, distance)
  }

  claim if succeeds { result.breaks_no_track(options, predict, distance) }

  options.check()
  pins = index_pins(lists, options)
  var tracking = Tracking<T> {}

  // The numbers of the tracks that can still continue. Each has a row of candidates in each list.
  var live = List<Size>()
  for list, items in lists {
    // Each rule holds of the lists so far.
    invariant tracking.is_well_formed(lists[..list], options.max_gap)
      and tracking.doubts_no_pin(options.pins)

    // A line that names one of the caller's functions says nothing if that has effects, so the
    // rules that do are kept apart.
    invariant tracking.links_at_lowest_cost(lists[..list], options, predict, distance)
      and tracking.has_just_the_close_calls(lists[..list], options, predict, distance)
      and every track in tracking.tracks { track.stays_within(options.limit, predict, distance) }

    // No track that could continue has been dropped.
    invariant are_live(live, tracking.tracks, list, options.max_gap, [])

    // Each pin from an earlier list has been followed, or else its track is waiting.
    invariant keep_pins_before(tracking.tracks, [], options.pins, list)

    spec before = tracking
    tracking.add_list(edit live, list, items, options, pins, predict, distance)
    proof adding_stays_well_formed(before, tracking, lists, list, options.max_gap)
    proof adding_keeps_the_rules(before, tracking, lists, list, options, predict, distance, [], [])
  }

  proof no_pin_is_left(tracking, lists, [], options.pins)
  proof lowest_cost_breaks_no_track(tracking, lists, options, predict, distance, [])
  tracking
}

// Links one more list to the live tracks, and notes its close calls.
fn Tracking.add_list<T: Copy + Owned, P: Owned, E>(
  edit self,
  edit live: List<Size>,
  list: Size,
  items: [T],
  options: Options,
  pins: PinIndex,
  predict: fn([Sighting<T>], Size) -> P fails E,
  distance: fn(P, T) -> F64 fails E,
) fails Problem | E {
  proved require options.limit >= 0.0 and @track_of.size == list
  proved require are_live(live, @tracks, list, options.max_gap, [])
    and are_all_before(@tracks, list)
  proved require pins.is_for(options)
    and have_distinct_ends(@tracks)
    and keep_pins_before(@tracks, [], options.pins, list)
  claim never fails :bad_limit, not fails :bad_rival_margin
  claim if fails :bad_distance(_, to) {
    to.list == list and has_bad_distance(items, to.index, distance)
  }

  claim if fails :bad_pin(pin, fault) {
    fault is :out_of_reach
      and options.pins.has(pin)
      and pin.to.list == list
      and any track in old @tracks {
        pin.is_missed_by(track, items, options.limit, predict, distance)
      }
  }

  claim if succeeds { keep_pins_before(@tracks, [], options.pins, list + 1) }
  claim if succeeds and (old self).doubts_no_pin(options.pins) { @doubts_no_pin(options.pins) }
  claim if succeeds { are_live(live, @tracks, list + 1, options.max_gap, []) }
  claim if succeeds {
    adds_list_within(old self, self, list, items, options.max_gap)
  }

  claim if succeeds {
    is_next(old self, self, list, items, options, predict, distance, [], [])
  }

  LinkChoice { is_open, rows, linked_row_of } =
    @choose_links(live, list, items, options, pins, predict, distance)
  contests = rivals.close_contests(rows, linked_row_of, options.margin())
  spec round = Round { live, is_open, rows, linked_row_of, source_row_of: linked_row_of, contests }
  @add_close_calls(contests, live)
  ids = add_items(edit @tracks, edit live, list, items, linked_row_of)
  @track_of.push(ids)
  proof adds_round(old self, self, round, list, items, options, predict, distance, [], [])
  proof adding_keeps_the_pins(
    old @tracks,
    @tracks,
    round,
    list,
    items,
    @track_of[list],
    options,
    [],
    [],
  )
  proof pins_have_no_rivals(old self, self, round, list, options)
  spec grown = live
  live.retain(id => @tracks[id].gap_before(list + 1) <= options.max_gap)
  proof stay_live(
    old @tracks,
    @tracks,
    old live,
    grown,
    live,
    list,
    items,
    @track_of[list],
    options.max_gap,
    [],
    [],
  )
}
