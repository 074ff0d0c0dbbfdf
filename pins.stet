// Links that the caller has settled, such as those that were checked by eye.

part of tracking

// Says that the item at `to` is the very next sighting of the one at `from`.
pub data Pin is Json, Bytes { from: Place, to: Place }

// Why a pin can't be followed.
pub type PinFault =
  | no_such_item
  | not_forward        // `to` isn't in a later list than `from`.
  | gap_too_long       // It bridges more than `max_gap` lists.
  | clashes_with(Pin)  // The two have the same `from` or the same `to`, but not both.
  | out_of_reach       // Its distance is over the limit, or infinite.

PinFault is Shown {
  fn text(self) -> Text {
    match self {
      :no_such_item => "there's no such item"
      :not_forward => "it doesn't lead to a later list"
      :gap_too_long => "it bridges more lists than allowed"
      :clashes_with(other) => "it clashes with {other}"
      :out_of_reach => "its distance is over the limit or infinite"
    }
  }
}

Pin is Shown {
  fn text(self) -> Text { "the pin from {@from} to {@to}" }
}

// The caller's pins, by each of their ends.
data PinIndex { by_from: Map<Place, Pin> = Map(), by_to: Map<Place, Pin> = Map() }

// Fails if a pin couldn't be followed whatever its distance.
fn index_pins<T: Copy + Owned>(lists: [List<T>], options: Options) -> PinIndex fails Problem {
  claim if fails { fails :bad_pin(_, _) }
  claim if fails :bad_pin(pin, fault) {
    options.pins.has(pin) and pin.is_malformed(fault, lists, options)
  }

  claim if succeeds {
    result.is_for(options) and every pin in options.pins { pin.names_items(lists) }
  }

  // They're sorted so that the caller's order doesn't decide which one a failure names.
  pins = options.pins.sorted_by(pin => (pin.from.list, pin.from.index, pin.to.list, pin.to.index))
  var index = PinIndex {}
  for at, pin in pins {
    invariant index.has_just(pins[..at])
    invariant every each in pins[..at] {
      each.names_items(lists) and 0 <= each.to.list - each.from.list - 1 <= options.max_gap
    }

    if not (pin.from.is_in(lists) and pin.to.is_in(lists)) { fail :bad_pin(pin, :no_such_item) }

    gap = pin.to.list - pin.from.list - 1
    if gap < 0 { fail :bad_pin(pin, :not_forward) }
    if gap > options.max_gap { fail :bad_pin(pin, :gap_too_long) }
    if (index.by_from.get(pin.from) else index.by_to.get(pin.to)) is some(other) and other != pin {
      fail :bad_pin(pin, :clashes_with(other))
    }

    index.by_from[pin.from] = pin
    index.by_to[pin.to] = pin
  }

  index
}

fn Place.is_in<T: Copy + Owned>(self, lists: [List<T>]) -> Bool {
  @list < lists.size and @index < lists[@list].size
}

// Drops the candidates that a pin rules out, for the track that ends at `end`. Nothing else has to
// know of pins: a pinned pair is left alone in its row and its column, so it's always linked, has
// no rival, and offers no second item to divide with.
fn PinIndex.narrow(self, edit found: List<Candidate>, end: Place, list: Size) fails Problem {
  if @by_from.get(end) is some(pin) {
    found.retain(candidate => pin.to == Place { list, index: candidate.column })
    if pin.to.list == list and found.is_empty() { fail :bad_pin(pin, :out_of_reach) }
  } else if not @by_to.is_empty() {
    found.retain(candidate => not @by_to.has(Place { list, index: candidate.column }))
  }
}

// Tracks are measured in the order of their starts, but a failure names the pin from the first
// place. So once a pin is missed, this tries the earlier ones into its list, among the tracks that
// are left to measure.
fn Tracking.first_out_of_reach<T: Copy + Owned, P: Owned, E>(
  self,
  missed: Pin,
  unmeasured: [Size],
  items: [T],
  options: Options,
  pins: PinIndex,
  predict: fn([Sighting<T>], Size) -> P fails E,
  distance: fn(P, T) -> F64 fails E,
) -> Pin fails E {
  proved require pins.is_for(options)
  claim if succeeds and result != missed {
    options.pins.has(result) and result.to.list == missed.to.list and any track in @tracks {
      result.is_missed_by(track, items, options.limit, predict, distance)
    }
  }

  var first = missed
  for id in unmeasured {
    pin = pins.by_from.get(@tracks[id].end().place) else continue
    if pin.to.list != missed.to.list or not pin.from.is_before(first.from) { continue }

    length = distance(predict(@tracks[id].sightings, pin.to.list), items[pin.to.index])
    if length > options.limit or length == F64.infinity() { first = pin }
  }

  first
}

fn Place.is_before(self, other: Place) -> Bool { (@list, @index) < (other.list, other.index) }
