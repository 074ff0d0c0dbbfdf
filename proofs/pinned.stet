// Why each pin is followed. Its track has no candidate until the pin's list, and then just the one,
// which no other track has. So the cheapest choice links the two.

part of tracking

// The index has just these pins. So no two of them clash.
spec fn PinIndex.has_just(self, pins: [Pin]) -> Bool {
  (every pin in pins { @by_from.get(pin.from) == pin and @by_to.get(pin.to) == pin })
    and (every place, pin in @by_from { pins.has(pin) and pin.from == place })
    and every place, pin in @by_to { pins.has(pin) and pin.to == place }
}

spec fn PinIndex.is_for(self, options: Options) -> Bool {
  opaque

  @has_just(options.pins)
    and every pin in options.pins { 0 <= pin.to.list - pin.from.list - 1 <= options.max_gap }
}

// `found` has just those of `near` that no pin rules out, and has the track's pinned item if that's
// in this list.
spec fn is_narrowed(
  near: [Candidate],
  found: [Candidate],
  pins: [Pin],
  end: Place,
  list: Int,
) -> Bool {
  (every each in found {
    not is_ruled_out(pins, end, list, each.column) and any other in near { identical(other, each) }
  })
    and (every other in near {
      is_ruled_out(pins, end, list, other.column)
        or any each in found { each.column == other.column }
    })
    and has_pinned_item(found, pins, end, list)
}

spec fn have_distinct_ends<T: Copy + Owned>(tracks: [Track<T>]) -> Bool {
  opaque

  every id, track in tracks {
    every other in 0..id { tracks[other].end().place != track.end().place }
  }
}

// Each pin that leads to an earlier list was followed, and each other pin's track is waiting.
spec fn keep_pins_before<T: Copy + Owned>(
  tracks: [Track<T>],
  kin: [Kin],
  pins: [Pin],
  list: Int,
) -> Bool {
  opaque

  every pin in pins {
    every id, track in tracks {
      every at, sighting in track.sightings {
        if sighting.place == pin.from {
          if pin.to.list < list {
            at + 1 < track.sightings.size and track.sightings[at + 1].place == pin.to
          } else {
            at + 1 == track.sightings.size and daughters_of(kin, id) is none
          }
        }
      }
    }
  }
}

// `ids` has each item's track, and none of those has divided. A row's track only divided if it had
// two candidates, and otherwise has just the item that it holds.
spec fn Round.continues(self, ids: [Size], kin: [Kin]) -> Bool {
  @linked_row_of.size == ids.size
    and @rows.size == @live.size
    and (every id in ids { daughters_of(kin, id) is none })
    and every row, id in @live {
      if daughters_of(kin, id) is none {
        every index, holder in @linked_row_of { (ids[index] == id) == (holder == row) }
      } else {
        any one in @rows[row] {
          any other in @rows[row] { one.column != other.column }
        }
      }
    }
}

proof fn holds_pinned_item<T: Copy + Owned>(
  tracks: [Track<T>],
  round: Round,
  list: Size,
  items: [T],
  options: Options,
  pin: Pin,
  row: Size,
) {
  require have_distinct_ends(tracks), are_ids_in_order(round.live, tracks.size)
  require round.is_open.size == round.live.size, round.rows.size == round.live.size
  require round.linked_row_of.size == items.size, round.is_cheapest(options.limit)
  require are_allowed_rows(round.rows, round.live, tracks, list, items.size, options)
  require options.pins.has(pin),
    row < round.live.size,
    tracks[round.live[row]].end().place == pin.from
  claim every each in round.rows[row] { pin.to.list == list and each.column == pin.to.index }
  claim if pin.to.list == list {
    pin.to.index < items.size and round.linked_row_of[pin.to.index] == row
  }

  if pin.to.list == list {
    leaves_no_pair_unlinked(round, options.limit, row, pin.to.index)
  }
}

proof fn keeps_the_pins<T: Copy + Owned>(step: Step<T>) {
  spec before = step.before.tracking.tracks
  spec pins = step.options.pins

  require step.makes_its_links(), have_distinct_ends(before)
  require every pin in pins { 0 <= pin.to.list - pin.from.list - 1 <= step.options.max_gap }
  require keep_pins_before(before, step.before.kin, pins, step.list)

  claim keep_pins_before(step.after.tracking.tracks, step.after.kin, pins, step.list + 1)

  unfold step.makes_its_links()
  prove every pin in pins {
    every row in 0..step.live.size {
      id = step.live[row]
      if before[id].end().place == pin.from {
        daughters_of(step.after.kin, id) is none
          and if pin.to.list == step.list {
            step.ids().get(pin.to.index) == id
          } else {
            not step.ids().has(id)
          }
      }
    }
  } by {
    holds_pinned_item(before, step.round(), step.list, step.items, step.options, pin, row)
  }
}

// After the last list, no track is still waiting.
proof fn no_pin_is_left<T: Copy + Owned>(
  tracking: Tracking<T>,
  lists: [List<T>],
  kin: [Kin],
  pins: [Pin],
) {
  require tracking.has_each_item_once(lists), every pin in pins { pin.names_items(lists) }
  require keep_pins_before(tracking.tracks, kin, pins, lists.size)
  claim tracking.follows_pins(pins)

  prove every pin in pins {
    track = tracking.tracks[tracking.track_of[pin.from.list][pin.from.index]]
    track.has_place(pin.from.list, pin.from.index) and any at in 1..track.sightings.size {
      track.sightings[at - 1].place == pin.from and track.sightings[at].place == pin.to
    }
  }
}

// A pinned pair is alone in its row and its column, so it's in no contest.
proof fn pins_have_no_rivals<T: Copy + Owned>(step: Step<T>) {
  require step.makes_its_links(), have_distinct_ends(step.before.tracking.tracks)
  require step.before.tracking.doubts_no_pin(step.options.pins)
  claim step.after.tracking.doubts_no_pin(step.options.pins)
}
