// Judges the results for random scenes by the rules in NOTES.md. The judge only sees what a caller
// would, and finds the lowest cost by trying every way to link.

import random
import tracking { Link, Options, Pin, PinFault, Place, Sighting, Tracking }
import ./pin_helpers

// Positions are small whole numbers, so ties are common and sums of distances are exact.
data Point { x: Int, y: Int }
data Scene { lists: List<List<Point>>, options: Options, is_predicted: Bool }

// Each scene is judged without pins, and then with some that can be followed.
fn random_scene(seed: u32) -> Scene {
  var rng = random.new(seed)
  scene = unpinned_scene(edit rng)
  if each(true, false) { return scene }

  pins = scene.random_pins(edit rng)
  scene.pinned(pin_helpers.without_refused(pins, tried => { _ = scene.pinned(tried).run() }))
}

fn Scene.random_pins(self, edit rng: random.Rng) -> List<Pin> {
  pin_helpers.random_pins(edit rng, @lists.map(items => items.size), @options.max_gap)
}

fn Scene.pinned(self, pins: [Pin]) -> Scene {
  Scene { ..self, options: Options { ..@options, pins } }
}

fn unpinned_scene(edit rng: random.Rng) -> Scene {
  width = rng.between(1, 8)
  lists = List.filled_by(rng.below(8), _ => {
    List.filled_by(rng.below(5), _ => Point { x: rng.below(width), y: rng.below(width) })
  })

  options = Options {
    limit: if rng.chance(0.1) { F64.infinity() } else { F64(rng.below(14)) / 2.0 },
    max_gap: rng.below(4),
    rival_margin: if rng.chance(0.2) { none } else { F64(rng.below(3)) },
  }

  Scene { lists, options, is_predicted: rng.chance(0.5) }
}

// The distance depends on the direction, so it shows whether the arguments were swapped.
fn distance(from: Point, to: Point) -> F64 {
  if to.x - from.x == 3 { return F64.infinity() }
  F64((to.x - from.x).abs() + (to.y - from.y).abs() + Int(to.y > from.y))
}

// The prediction depends on all that it's given.
fn Scene.expected(self, seen: [Sighting<Point>], list: Size) -> Point {
  last = seen[seen.size - 1]
  if not @is_predicted { return last.item }
  Point {
    x: last.item.x + list - last.place.list - 1,
    y: seen.sum(each => each.item.y) / seen.size,
  }
}

fn Scene.run(self) -> Tracking<Point> {
  if not @is_predicted { return tracking.link(@lists, @options, distance) }
  tracking.link_predicted(@lists, @options, (seen, list) => @expected(seen, list), distance)
}

// A track that could continue in some list, the links that it could have had, and the one it got.
data Chance { gap: Int, allowed: List<Link>, made: Link? }

fn Scene.chances(self, found: Tracking<Point>, list: Size) -> List<Chance> {
  found.tracks.filter_map(track => {
    seen = track.sightings.filter(sighting => sighting.place.list < list)
    from = (try seen.last()).place
    links = List.filled_by(@lists[list].size, index => Link {
      from,
      to: Place { list, index },
      distance: distance(@expected(seen, list), @lists[list][index]),
    })

    Chance {
      gap: list - from.list - 1,
      allowed: links.filter(link => {
        link.distance.is_finite()
          and link.distance <= @options.limit
          and list - from.list - 1 <= @options.max_gap
          and not pin_helpers.is_ruled_out(link, @options.pins)
      }),
      made: links.first_where(link => track.sightings.any(sighting => sighting.place == link.to)),
    }
  })
}

test "every item is in exactly one track, which has at most one from each list" (seed: u32) {
  scene = random_scene(seed)
  found = scene.run()
  expect found.tracks.sum(track => track.sightings.size) == scene.lists.sum(items => items.size)
  for list, items in scene.lists {
    for index, item in items {
      track = found.tracks[found.track_of[list][index]]
      expect track.sightings.filter(sighting => sighting.place.list == list)
        == [Sighting { place: Place { list, index }, item }]
    }
  }

  expect found.tracks.all(track => track.sightings.map(each => each.place.list).is_sorted())
  expect found.tracks
    .map(track => (track.start().place.list, track.start().place.index))
    .is_sorted()
}

test "no link is longer than the limit, or bridges too many lists" (seed: u32) {
  scene = random_scene(seed)
  found = scene.run()
  for list in 0..scene.lists.size {
    for chance in scene.chances(found, list) {
      if chance.made is some(link) { expect chance.allowed.has(link) }
    }
  }
}

fn lowest_cost(chances: [Chance], taken: [Place], skip_cost: F64) -> F64 {
  chance = chances.first() else return 0.0
  var lowest = skip_cost + lowest_cost(chances[1..], taken, skip_cost)
  for link in chance.allowed {
    if taken.has(link.to) { continue }
    lowest = min(lowest, link.distance + lowest_cost(chances[1..], taken + [link.to], skip_cost))
  }

  lowest
}

fn actual_cost(chances: [Chance], skip_cost: F64) -> F64 {
  var cost = 0.0
  for chance in chances { cost += chance.made?.distance else skip_cost }
  cost
}

test "the open tracks are linked at the lowest cost, and then the absent ones are" (seed: u32) {
  scene = random_scene(seed)
  found = scene.run()

  // No total of distances here comes near 1000, so that stands in for an infinite limit.
  skip_cost = min(scene.options.limit, 1000.0)
  for list in 0..scene.lists.size {
    chances = scene.chances(found, list)
    open = chances.filter(chance => chance.gap == 0)
    absent = chances.filter(chance => chance.gap > 0)
    taken = open.filter_map(chance => chance.made?.to)
    expect actual_cost(open, skip_cost) == lowest_cost(open, [], skip_cost)
    expect actual_cost(absent, skip_cost) == lowest_cost(absent, taken, skip_cost)
  }
}

test "the close calls are just the links that had a rival nearly as good" (seed: u32) {
  scene = random_scene(seed)
  found = scene.run()
  limit = scene.options.limit
  var reported = 0
  for list in 0..scene.lists.size {
    chances = scene.chances(found, list)
    allowed = chances.flat_map(chance => chance.allowed)
    for link in chances.filter_map(chance => chance.made).sorted_by(link => link.to.index) {
      margin = scene.options.rival_margin
        else ((if limit.is_finite() { limit } else { link.distance }) / 10.0)
      rivals = allowed.filter(other => (other.from == link.from) != (other.to == link.to))
      if not rivals.any(rival => rival.distance <= link.distance + margin) { continue }

      call = found.close_calls[reported]
      expect call.link == link and rivals.has(call.rival)
      expect rivals.all(rival => call.rival.distance <= rival.distance)
      expect call.rival == rivals.first_where(rival => rival.distance == call.rival.distance)
      reported += 1
    }
  }

  expect found.close_calls.size == reported
}

test "a tie goes to the track that started first, and to the earlier item" (seed: u32) {
  scene = random_scene(seed)
  found = scene.run()
  for list in 0..scene.lists.size {
    chances = scene.chances(found, list)
    for at, chance in chances {
      link = chance.made else continue

      // Open tracks only tie with open ones, and absent tracks with absent ones.
      for earlier in chances[..at] {
        if earlier.made is not none or (earlier.gap == 0) != (chance.gap == 0) { continue }
        expect not earlier.allowed.any(other => {
          other.to == link.to and other.distance == link.distance
        })
      }

      for other in chance.allowed {
        if other.to.index >= link.to.index or other.distance != link.distance { continue }
        expect chances.any(taker => {
          taker.made?.to == other.to and (taker.gap == 0 or chance.gap > 0)
        })
      }
    }
  }
}

test "each pin is followed, and is in no close call" (seed: u32) {
  scene = random_scene(seed)
  pin_helpers.expect_followed(scene.run(), scene.options.pins)
}

type Outcome = linked(Tracking<Point>) | refused(Pin, PinFault)

fn Scene.outcome(self) -> Outcome {
  :linked(@run() catch :bad_pin(pin, fault) { return :refused(pin, fault) })
}

fn Scene.item(self, place: Place) -> Point? { (try @lists.get(place.list)).get(place.index) }

// Returns where the track that ends at the pin's first item was expected in its second item's list.
fn Scene.expected_for(self, pin: Pin) -> Point? {
  var found: Point? = none
  _ = tracking.link_predicted(@lists, @options, (seen, list) => {
    if seen.last()?.place == pin.from and list == pin.to.list { found = @expected(seen, list) }
    @expected(seen, list)
  }, distance) catch _ {
    return found
  }

  found
}

fn any_place(edit rng: random.Rng) -> Place { Place { list: rng.below(6), index: rng.below(3) } }

test "a pin is only refused for a true reason, whatever the order of the pins" (seed: u32) {
  var rng = random.new(seed)
  plain = unpinned_scene(edit rng)
  var pins = plain.random_pins(edit rng)
  for _ in 0..rng.below(3) {
    pins.push(Pin { from: any_place(edit rng), to: any_place(edit rng) })
  }

  loop {
    scene = plain.pinned(pins)
    var again = pins + pins.filter(_ => rng.chance(0.5))
    rng.shuffle(edit again)
    expect plain.pinned(again).outcome() == scene.outcome()

    :refused(pin, fault) = scene.outcome() else break
    expect pins.has(pin)
    match fault {
      :no_such_item => expect scene.item(pin.from) is none or scene.item(pin.to) is none
      :not_forward => expect pin.to.list <= pin.from.list
      :gap_too_long => expect pin.to.list > pin.from.list + 1 + scene.options.max_gap
      :clashes_with(other) =>
        expect pins.has(other) and (other.from == pin.from) != (other.to == pin.to)
      :out_of_reach => {
        expected = scene.expected_for(pin) else panic("the track wasn't waiting")
        length = distance(expected, scene.lists[pin.to.list][pin.to.index])
        expect length > scene.options.limit or not length.is_finite()
      }
    }

    pins.retain(each => each != pin)
  }

  pin_helpers.expect_followed(plain.pinned(pins).run(), pins)
}

// Returns the pins into a list that are out of reach, if the lists before it can be linked. Every
// distance into that list counts as 0, so that each track is predicted.
fn Scene.out_of_reach_in(self, list: Size) -> List<Pin> {
  var missed = List<Pin>()
  _ = tracking.link_predicted(
    @lists,
    @options,
    (seen, number) => {
      expected = @expected(seen, number)
      missed.append(@options.pins.filter(pin => {
        if number != list or pin.to.list != list or pin.from != seen.last()?.place { return false }
        length = distance(expected, @lists[list][pin.to.index])
        length > @options.limit or not length.is_finite()
      }))

      (expected, number)
    },
    ((expected, number), item) => if number == list { 0.0 } else { distance(expected, item) },
  ) catch :bad_pin(_, _) {
    return missed
  }

  missed
}

test "of the pins into a list that are out of reach, the one from the first place is named" (
  seed: u32,
) {
  var rng = random.new(seed), scene = unpinned_scene(edit rng)
  scene.options.pins = scene.random_pins(edit rng) + scene.random_pins(edit rng)
  while scene.outcome() is :refused(named, fault) {
    if fault is :out_of_reach {
      missed = scene.out_of_reach_in(named.to.list)
      expect missed.min_by(pin => (pin.from.list, pin.from.index)) == named
    }

    scene.options.pins.retain(pin => pin != named)
  }
}

test "any one close call's rival can be pinned" (seed: u32) {
  var rng = random.new(seed)
  scene = unpinned_scene(edit rng)
  for call in scene.run().close_calls {
    pins = [Pin { from: call.rival.from, to: call.rival.to }]
    pin_helpers.expect_followed(scene.pinned(pins).run(), pins)
  }
}

test "pinning every link that was made changes no track, and leaves no close call" (seed: u32) {
  scene = random_scene(seed)
  found = scene.run()
  expect scene.pinned(pin_helpers.links_of(found)).run() == Tracking { ..found, close_calls: [] }
}
