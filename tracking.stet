// Links unlabeled items across a series of lists into tracks, such as the cells in each picture
// from a microscope. Lists, items and tracks are all numbered from 0.

pub module

import bytes { Bytes }
import json { Json }
import ./matching { Candidate }
import ./rivals { Contest, Margin, Pair }

part divisions
part division_rules
part link_choice
part linking
part pin_rules
part pins
part rules
part proofs/families
part proofs/next_list
part proofs/pinned
part proofs/rounds
part proofs/division_choices
part proofs/steps
part proofs/unbroken

pub data Options {
  // The longest distance that a link may have. It's also the cost of leaving a track without an
  // item. It may be infinite.
  limit: F64,

  // How many lists in a row a track may be missing from, and still continue.
  max_gap: Size = 0,

  // How much longer than a link its rival may be, and still make it a close call. If this is none,
  // it's a tenth of the limit, or if that's infinite, a tenth of the link.
  rival_margin: F64? = none,

  // Links that have to be made. Their order doesn't matter, and a repeated one counts once.
  pins: List<Pin> = [],
}

fn Options.check(self) {
  if not (@limit >= 0.0) { fail Problem.bad_limit }
  if @rival_margin is some(margin) and not (margin >= 0.0) { fail Problem.bad_rival_margin }
}

fn Options.margin(self) -> Margin {
  if @rival_margin is some(length) { return :fixed(length) }
  if @limit.is_finite() { :fixed(@limit / 10.0) } else { :tenth_of_match }
}

// Where an item is in the caller's lists, as in `lists[list][index]`.
pub data Place is Json, Bytes { list: Size, index: Size }

pub data Sighting<T> { place: Place, item: T }

// The sightings are in the order of their lists.
pub data Track<T> { sightings: List<Sighting<T>> } where sightings.size > 0

pub fn Track.start(self) -> read Sighting<T> { @sightings[0] }
pub fn Track.end(self) -> read Sighting<T> { @sightings[@sightings.size - 1] }

// Returns how many lists a link from the track's end to this list would bridge.
fn Track.gap_before(self, list: Size) -> Int { list - @end().place.list - 1 }

// A step from the end of a track to an item of a later list.
pub data Link { from: Place, to: Place, distance: F64 }

// A link that was made, and the shortest one that wasn't, among those within the limit that have
// the same `from` or the same `to`. The rival may be the shorter, if making it cost more elsewhere.
pub data CloseCall { link: Link, rival: Link }

pub data Tracking<T> {
  // These are in the order of their starts.
  tracks: List<Track<T>> = [],

  // `lists[list][index]` is in `tracks[track_of[list][index]]`.
  track_of: List<List<Size>> = [],

  // These are in the order of the items that their links lead to.
  close_calls: List<CloseCall> = [],
}

// Each of these is a number that was negative or NaN, or else a pin that can't be followed.
pub type Problem =
  | bad_limit
  | bad_rival_margin
  | bad_distance(Place, Place)
  | bad_pin(Pin, PinFault)

Problem is Shown {
  fn text(self) -> Text {
    match self {
      :bad_limit => "the limit is negative or not a number"
      :bad_rival_margin => "the rival margin is negative or not a number"
      :bad_distance(from, to) => "the distance from {from} to {to} is negative or not a number"
      :bad_pin(pin, fault) => "{pin} can't be followed, since {fault}"
    }
  }
}

Place is Shown {
  fn text(self) -> Text { "item {@index} of list {@list}" }
}

// Links the lists into tracks. `distance` is given a track's last item and a later one. It can
// return infinity to say that the two must never be linked.
pub fn link<T: Copy + Owned, E>(
  lists: [List<T>],
  options: Options,
  distance: fn(T, T) -> F64 fails E,
) -> Tracking<T> fails Problem | E {
  claim (fails :bad_limit) == not (options.limit >= 0.0)
  claim (fails :bad_rival_margin) == (options.limit >= 0.0 and options.has_bad_margin())
  claim if fails :bad_distance(_, to) { to.has_bad_distance(lists, distance) }

  claim if fails :bad_pin(pin, fault) { pin.has_fault(fault, lists, options, last_item, distance) }
  claim if succeeds { result.follows_pins(options.pins) }
  claim if succeeds { result.doubts_no_pin(options.pins) }
  claim if succeeds { result.is_well_formed(lists, options.max_gap) }
  claim if succeeds {
    every track in result.tracks {
      every at in 1..track.sightings.size {
        distance(track.sightings[at - 1].item, track.sightings[at].item) returns length
          and length <= options.limit
      }
    }
  }

  claim if succeeds {
    result.links_at_lowest_cost(lists, options, last_item, distance)
  }

  claim if succeeds {
    result.has_just_the_close_calls(lists, options, last_item, distance)
  }

  // No track ends while an item within its limit starts another.
  claim if succeeds {
    every earlier in result.tracks {
      every later in result.tracks {
        if 0 <= later.start().place.list - earlier.end().place.list - 1 <= options.max_gap {
          distance(earlier.end().item, later.start().item) returns length
            and (length > options.limit or not length.is_finite())
        }
      }
    }
  }

  link_predicted(lists, options, last_item, distance)
}

fn last_item<T: Copy + Owned>(seen: [Sighting<T>], _list: Size) -> T { seen[seen.size - 1].item }

// Like `link`, but distances are measured from where each track is expected to be. `predict` is
// given all of a track's sightings so far, of which there's at least one, and the number of the
// list that's being linked. It can return any type, which `distance` then compares with each item.
pub fn link_predicted<T: Copy + Owned, P: Owned, E>(
  lists: [List<T>],
  options: Options,
  predict: fn([Sighting<T>], Size) -> P fails E,
  distance: fn(P, T) -> F64 fails E,
) -> Tracking<T> fails Problem | E {
  claim (fails :bad_limit) == not (options.limit >= 0.0)
  claim (fails :bad_rival_margin) == (options.limit >= 0.0 and options.has_bad_margin())
  claim if fails :bad_distance(_, to) { to.has_bad_distance(lists, distance) }

  claim if fails :bad_pin(pin, fault) { pin.has_fault(fault, lists, options, predict, distance) }
  claim if succeeds { result.follows_pins(options.pins) }
  claim if succeeds { result.doubts_no_pin(options.pins) }
  claim if succeeds { result.is_well_formed(lists, options.max_gap) }
  claim if succeeds {
    every track in result.tracks { track.stays_within(options.limit, predict, distance) }
  }

  claim if succeeds {
    result.links_at_lowest_cost(lists, options, predict, distance)
  }

  claim if succeeds {
    result.has_just_the_close_calls(lists, options, predict, distance)
  }

  claim if succeeds { result.breaks_no_track(options, predict, distance) }

  lineage = link_lists(lists, options, none, predict, distance, no_score) catch DivisionProblem(_) {
    panic("only a call with divisions has their problems")
  }

  take lineage.tracking
}

// Stands in for a score where there are no divisions, and so is never called.
fn no_score<T: Copy + Owned>(_seen: [Sighting<T>], _got: Sighting<T>, _second: Sighting<T>) -> F64 {
  F64.infinity()
}
