// Links that the caller has settled, such as those that were checked by eye.

part of tracking

// Says that the item at `to` is the very next sighting of the one at `from`.
pub data Pin is Json, Bytes { from: Place, to: Place }

// Why a pin can't be followed.
pub type PinFault =
  | no_such_item
  | not_forward        // `to` isn't in a later list than `from`.
  | gap_too_long       // It bridges more than `max_gap` lists.
  | clashes_with(Pin)  // The two have the same `from` or the same `to`, but not both.
  | out_of_reach       // Its distance is over the limit, or infinite.

PinFault is Shown {
  fn text(self) -> Text {
    match self {
      :no_such_item => "there's no such item"
      :not_forward => "it doesn't lead to a later list"
      :gap_too_long => "it bridges more lists than allowed"
      :clashes_with(other) => "it clashes with {other}"
      :out_of_reach => "its distance is over the limit or infinite"
    }
  }
}

Pin is Shown {
  fn text(self) -> Text { "the pin from {@from} to {@to}" }
}

// Of several bad pins, a failure names the first in this order, and not in the caller's.
fn Pin.rank(self) -> (Size, Size, Size, Size) { (@from.list, @from.index, @to.list, @to.index) }

// The caller's pins, by each of their ends.
data PinIndex { by_from: Map<Place, Pin> = Map(), by_to: Map<Place, Pin> = Map() }

// Fails if a pin couldn't be followed whatever its distance.
fn index_pins<T: Copy + Owned>(lists: [List<T>], options: Options) -> PinIndex fails Problem {
  claim if fails { fails :bad_pin(_, _) }
  claim if fails :bad_pin(pin, fault) {
    options.pins.has(pin) and pin.is_malformed(fault, lists, options)
  }

  claim if succeeds {
    result.is_for(options) and every pin in options.pins { pin.names_items(lists) }
  }

  pins = options.pins.sorted_by(pin => pin.rank())
  var index = PinIndex {}
  for at, pin in pins {
    invariant index.has_just(pins[..at])
    invariant every each in pins[..at] {
      each.names_items(lists) and 0 <= each.to.list - each.from.list - 1 <= options.max_gap
    }

    if not (pin.from.is_in(lists) and pin.to.is_in(lists)) { fail :bad_pin(pin, :no_such_item) }

    gap = pin.to.list - pin.from.list - 1
    if gap < 0 { fail :bad_pin(pin, :not_forward) }
    if gap > options.max_gap { fail :bad_pin(pin, :gap_too_long) }
    if (index.by_from.get(pin.from) else index.by_to.get(pin.to)) is some(other) and other != pin {
      fail :bad_pin(pin, :clashes_with(other))
    }

    index.by_from[pin.from] = pin
    index.by_to[pin.to] = pin
  }

  index
}

fn Place.is_in<T: Copy + Owned>(self, lists: [List<T>]) -> Bool {
  @list < lists.size and @index < lists[@list].size
}

// Drops the candidates that a pin rules out, for the track that ends at `end`. A pinned pair that's
// within reach is left alone in its row and its column. So the later steps can ignore pins: that
// pair is always linked, has no rival, and offers no second item to divide with.
fn PinIndex.narrow(self, edit found: List<Candidate>, end: Place, list: Size) {
  if @by_from.get(end) is some(pin) {
    found.retain(candidate => pin.to == Place { list, index: candidate.column })
  } else if not @by_to.is_empty() {
    found.retain(candidate => not @by_to.has(Place { list, index: candidate.column }))
  }
}

// Returns the pin that a track which ends at `end` has to follow into this list, if there is one.
fn PinIndex.due(self, end: Place, list: Size) -> Pin? {
  pin = try @by_from.get(end)
  if pin.to.list == list { pin } else { none }
}

// Tracks are measured in the order of their starts, so a track that's still unmeasured may miss a
// pin that ranks before the one that was missed. This measures just those pins' own pairs, since a
// bad distance or a failure in any other pair mustn't replace the refusal.
fn Tracking.first_out_of_reach<T: Copy + Owned, P: Owned, E>(
  self,
  missed: Pin,
  unmeasured: [Size],
  items: [T],
  options: Options,
  pins: PinIndex,
  predict: fn([Sighting<T>], Size) -> P fails E,
  distance: fn(P, T) -> F64 fails E,
) -> Pin fails E {
  proved require pins.is_for(options)
  claim if succeeds and result != missed {
    options.pins.has(result) and result.to.list == missed.to.list and any track in @tracks {
      result.is_missed_by(track, items, options.limit, predict, distance)
    }
  }

  var first = missed
  for id in unmeasured {
    pin = pins.due(@tracks[id].end().place, missed.to.list) else continue
    if pin.rank() >= first.rank() { continue }

    expected = predict(@tracks[id].sightings, pin.to.list)
    if is_too_far(distance(expected, items[pin.to.index]), options.limit) { first = pin }
  }

  first
}
