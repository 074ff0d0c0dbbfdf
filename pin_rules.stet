// The terms that the claims about pins use.

part of tracking

// Each pin's two items are consecutive sightings of one track.
pub spec fn Tracking.follows_pins(self, pins: [Pin]) -> Bool {
  every pin in pins {
    any track in @tracks {
      any at in 1..track.sightings.size {
        track.sightings[at - 1].place == pin.from and track.sightings[at].place == pin.to
      }
    }
  }
}

// No close call's link or rival leads from a pin's first item or to its second. So it's neither
// pinned nor ruled out.
pub spec fn Tracking.doubts_no_pin(self, pins: [Pin]) -> Bool {
  opaque

  every call in @close_calls {
    every pin in pins { call.link.is_clear_of(pin) and call.rival.is_clear_of(pin) }
  }
}

spec fn Link.is_clear_of(self, pin: Pin) -> Bool { @from != pin.from and @to != pin.to }

// A pin that's saved loads as the same pin, in either form.
pub proof fn loads_as_saved(pin: Pin) {
  claim json.try_decode<Pin>(json.encode(pin)) == pin
  claim bytes.try_decode<Pin>(bytes.encode(pin)) == pin
}

const no_pins: List<Pin> = []

// A pinned track takes no other item, and a pinned item goes to no other track.
spec fn is_ruled_out(pins: [Pin], from: Place, list: Int, index: Int) -> Bool {
  any pin in pins {
    (pin.from == from) != (pin.to.list == list and pin.to.index == index)
  }
}

// The pin is one of the caller's, and the fault is true of it.
pub spec fn Pin.has_fault<T: Copy + Owned, P: Owned, E>(
  self,
  fault: PinFault,
  lists: [List<T>],
  options: Options,
  predict: fn([Sighting<T>], Size) -> P fails E,
  distance: fn(P, T) -> F64 fails E,
) -> Bool {
  options.pins.has(self)
    and if fault is :out_of_reach {
      @names_items(lists) and any track: Track<T> {
        identical(track.end().item, lists[@from.list][@from.index])
          and @is_missed_by(track, lists[@to.list], options.limit, predict, distance)
      }
    } else {
      @is_malformed(fault, lists, options)
    }
}

spec fn Pin.is_malformed<T: Copy + Owned>(
  self,
  fault: PinFault,
  lists: [List<T>],
  options: Options,
) -> Bool {
  match fault {
    :no_such_item => not @names_items(lists)
    :not_forward => @to.list <= @from.list
    :gap_too_long => @to.list > @from.list + 1 + options.max_gap
    :clashes_with(other) => options.pins.has(other) and (other.from == @from) != (other.to == @to)
    :out_of_reach => false
  }
}

spec fn Pin.names_items<T: Copy + Owned>(self, lists: [List<T>]) -> Bool {
  @from.list < lists.size
    and @from.index < lists[@from.list].size
    and @to.list < lists.size
    and @to.index < lists[@to.list].size
}

// The track ends at the pin's first item, and can't reach its second, which is among `items`.
spec fn Pin.is_missed_by<T: Copy + Owned, P: Owned, E>(
  self,
  track: Track<T>,
  items: [T],
  limit: F64,
  predict: fn([Sighting<T>], Size) -> P fails E,
  distance: fn(P, T) -> F64 fails E,
) -> Bool {
  track.end().place == @from
    and if items.get(@to.index) is some(item) {
      is_out_of_reach(track, Sighting { place: @to, item }, limit, predict, distance)
    }
}
