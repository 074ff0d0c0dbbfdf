// Judges the divisions in random scenes by the rules in NOTES.md. The judge only sees what a caller
// would, and finds the lowest cost by trying every way to divide.

import random
import tracking { DivisionOptions, Kin, Lineage, Link, Options, Place, Sighting, Track }
import ./pin_helpers

// Items and scores are small whole numbers, so ties are common and sums are exact.
data Scene { lists: List<List<Int>>, options: Options, dividing: DivisionOptions, salt: Int }

fn random_scene(seed: u32, is_pinned: Bool) -> Scene {
  var rng = random.new(seed)
  width = rng.between(1, 12)
  lists = List.filled_by(rng.below(8), list => {
    List.filled_by(rng.below(min(list + 4, 8)), _ => Int(rng.below(width)))
  })

  options = Options {
    limit: random_limit(edit rng),
    max_gap: rng.below(3),
    rival_margin: if rng.chance(0.2) { none } else { F64(rng.below(3)) },
  }

  dividing = DivisionOptions { limit: random_limit(edit rng), shortest_cycle: rng.below(4) }
  var scene = Scene { lists, options, dividing, salt: rng.below(100) }
  if not is_pinned { return scene }

  pins = pin_helpers.random_pins(edit rng, lists.map(items => items.size), options.max_gap)
  scene.options.pins = pin_helpers.without_refused(pins, tried => {
    _ = Scene { ..scene, options: Options { ..options, pins: tried } }.run()
  })

  scene
}

fn random_limit(edit rng: random.Rng) -> F64 {
  if rng.chance(0.2) { F64.infinity() } else { F64(rng.below(12)) / 2.0 }
}

// The prediction, the distance and the score each depend on all that they're given.
fn expected(seen: [Sighting<Int>], list: Size) -> Int {
  seen.sum(each => each.item) / seen.size + list - seen[seen.size - 1].place.list - 1
}

fn distance(from: Int, to: Int) -> F64 {
  if to - from == 3 { F64.infinity() } else { F64((to - from).abs() + Int(to > from)) }
}

fn Scene.score(self, seen: [Sighting<Int>], got: Sighting<Int>, second: Sighting<Int>) -> F64 {
  mixed = @salt + seen.size + got.place.index + 2 * got.item + 3 * second.item + second.place.list
  if mixed % 7 == 6 { F64.infinity() } else { F64(mixed % 7 % (2 + @salt % 5)) }
}

// One call of the score.
data Question { seen: List<Sighting<Int>>, got: Sighting<Int>, second: Sighting<Int> }
data Run { scene: Scene, found: Lineage<Int>, asked: List<Question> }

// Each scene is judged without pins, and then with some that can be followed.
fn run(seed: u32) -> Run { random_scene(seed, each(false, true)).run() }

fn Scene.run(self) -> Run {
  var asked = List<Question>()
  found = tracking.link_predicted_dividing(
    @lists,
    @options,
    @dividing,
    expected,
    distance,
    (seen, got, second) => {
      asked.push(Question { seen, got, second })
      @score(seen, got, second)
    },
  )

  Run { scene: self, found, asked }
}

// A track that could continue in some list, the links that it could have had, and those it got. A
// mother has two, and the first is to the item that the score was told she got.
data Chance { id: Size, seen: List<Sighting<Int>>, gap: Int, allowed: List<Link>, made: List<Link> }

fn Run.chances(self, list: Size) -> List<Chance> {
  tracks = @found.tracking.tracks
  var chances = List<Chance>()
  for id, track in tracks {
    seen = track.sightings.filter(sighting => sighting.place.list < list)
    from = seen.last()?.place else continue
    daughters =
      @found.kin[id].daughters.map(pair => pair.map(each => tracks[each].start().place)) else []
    gap = list - from.list - 1
    if gap > @scene.options.max_gap or daughters.any(start => start.list < list) { continue }

    links = List.filled_by(@scene.lists[list].size, index => Link {
      from,
      to: Place { list, index },
      distance: distance(expected(seen, list), @scene.lists[list][index]),
    })

    reached = track.sightings.map(sighting => sighting.place) + daughters
    allowed = links
      .filter(link => link.distance.is_finite() and link.distance <= @scene.options.limit)
      .filter(link => not pin_helpers.is_ruled_out(link, @scene.options.pins))
    made = links
      .filter(link => reached.has(link.to))
      .sorted_by(link => { not @asked.any(question => question.got.place == link.to) })

    chances.push(Chance { id, seen, gap, allowed, made })
  }

  chances
}

fn Run.sighting(self, place: Place) -> Sighting<Int> {
  Sighting { place, item: @scene.lists[place.list][place.index] }
}

// What the score should be asked about a track, given the items that links and joins took.
fn Run.questions(self, chance: Chance, taken: [Place]) -> List<Question> {
  got = chance.made.first()?.to else return []
  age = got.list - chance.seen[0].place.list
  if @found.kin[chance.id].generation > 0 and age < @scene.dividing.shortest_cycle { return [] }
  chance.allowed
    .filter(link => not taken.has(link.to))
    .map(link => Question { seen: chance.seen, got: @sighting(got), second: @sighting(link.to) })
}

fn linked_items(chances: [Chance]) -> List<Place> {
  chances.filter_map(chance => chance.made.first()?.to)
}

test "with divisions too, every item is in exactly one track, and the tracks are in order" (
  seed: u32,
) {
  Run { scene, found, .. } = run(seed)
  tracks = found.tracking.tracks
  expect tracks.sum(track => track.sightings.size) == scene.lists.sum(items => items.size)
  for list, items in scene.lists {
    for index, item in items {
      expect tracks[found.tracking.track_of[list][index]].sightings.filter(
        each => each.place.list == list
      ) == [Sighting { place: Place { list, index }, item }]
    }
  }

  expect tracks.map(track => (track.start().place.list, track.start().place.index)).is_sorted()
  for track in tracks {
    for at in 1..track.sightings.size {
      gap = track.sightings[at].place.list - track.sightings[at - 1].place.list - 1
      expect 0 <= gap <= scene.options.max_gap
    }
  }
}

test "mothers, daughters, founders, generations and divisions all agree" (seed: u32) {
  Run { scene, found, .. } = run(seed)
  tracks = found.tracking.tracks
  expect found.kin.size == tracks.size
  for id, kin in found.kin {
    var founder = id, generation = 0
    while found.kin[founder].mother is some(mother) {
      founder = mother
      generation += 1
    }

    expect kin.founder == founder and kin.generation == generation

    daughters =
      List.filled_by(tracks.size, each => each).filter(each => found.kin[each].mother == id)
    expect daughters == (kin.daughters.map(pair => pair.list()) else [])
    expect found.divisions.filter(each => each.mother == id).flat_map(each => each.daughters.list())
      == daughters
    if daughters is [first, last] {
      list = tracks[first].start().place.list
      expect tracks[last].start().place.list == list
      expect 0 <= list - tracks[id].end().place.list - 1 <= scene.options.max_gap
    }
  }

  expect found.divisions.map(division => division.daughters[0]).is_sorted()
}

test "the score is asked once about each pair that could divide, and no other" (seed: u32) {
  result = run(seed)
  var wanted = List<Question>()
  for list in 0..result.scene.lists.size {
    chances = result.chances(list)
    for chance in chances {
      wanted.append(result.questions(chance, linked_items(chances)))
    }
  }

  expect result.asked == wanted
}

// What one track could take, at what cost, and what it took.
data Choice { offers: List<(Place, F64)>, made: Place? }

// Returns the lowest cost of any way to choose, and then the fewest tracks that go without. Each
// item that's taken saves `saving`.
fn lowest(choices: [Choice], taken: [Place], saving: F64) -> (F64, Int) {
  choice = choices.first() else return (0.0, 0)
  (cost, skips) = lowest(choices[1..], taken, saving)
  var best = (cost, skips + 1)
  for (place, price) in choice.offers {
    if taken.has(place) { continue }
    (rest, rest_skips) = lowest(choices[1..], taken + [place], saving)
    if (price - saving + rest, rest_skips) < best { best = (price - saving + rest, rest_skips) }
  }

  best
}

fn expect_best(choices: [Choice], limit: F64) {
  // No total here comes near 1000, so that stands in for an infinite limit.
  saving = min(limit, 1000.0)
  made = choices.filter_map(choice => choice.made)
  var cost = 0.0
  for at, choice in choices {
    place = choice.made else continue
    (_, price) = choice.offers.first_where(offer => offer.0 == place) else panic("not allowed")
    cost += price - saving

    // In a tie, neither an earlier track nor an earlier item goes without.
    expect not choices[..at].any(
      earlier => earlier.made is none and earlier.offers.has((place, price))
    )
    expect choice.offers.all(
      offer => offer.1 != price or offer.0.index > place.index or made.has(offer.0)
    )
  }

  expect (cost, choices.size - made.size) == lowest(choices, [], saving)
}

fn link_choices(chances: [Chance], taken: [Place]) -> List<Choice> {
  chances.map(chance => Choice {
    offers: chance.allowed
      .filter(link => not taken.has(link.to))
      .map(link => (link.to, link.distance)),
    made: chance.made.first()?.to,
  })
}

test "links, then joins, and then divisions are each chosen at the lowest cost" (seed: u32) {
  result = run(seed)
  scene = result.scene
  for list in 0..scene.lists.size {
    chances = result.chances(list)
    open = chances.filter(chance => chance.gap == 0)
    expect_best(link_choices(open, []), scene.options.limit)
    absent = chances.filter(chance => chance.gap > 0)
    expect_best(link_choices(absent, linked_items(open)), scene.options.limit)

    choices = chances.map(chance => Choice {
      offers: result.questions(chance, linked_items(chances))
        .map(each => (each.second.place, scene.score(each.seen, each.got, each.second)))
        .filter(((_, score)) => score.is_finite() and score <= scene.dividing.limit),
      made: chance.made.get(1)?.to,
    })

    expect_best(choices, scene.dividing.limit)
    for chance in chances {
      [got, second] = chance.made else continue
      division = result.found.divisions.first_where(each => each.mother == chance.id)
      expect division?.score
        == scene.score(chance.seen, result.sighting(got.to), result.sighting(second.to))
    }
  }
}

test "both of a mother's links are judged for close calls, but not against each other" (seed: u32) {
  result = run(seed)
  limit = result.scene.options.limit
  var wanted = List<(Link, Link)>()
  for list in 0..result.scene.lists.size {
    chances = result.chances(list)
    made = chances.flat_map(chance => chance.made)
    unmade = chances.flat_map(chance => chance.allowed).filter(link => not made.has(link))
    for link in made.sorted_by(link => link.to.index) {
      margin = result.scene.options.rival_margin
        else ((if limit.is_finite() { limit } else { link.distance }) / 10.0)
      rivals = unmade.filter(other => other.from == link.from or other.to == link.to)
      rival = rivals.min_by(each => each.distance) else continue
      if rival.distance <= link.distance + margin { wanted.push((link, rival)) }
    }
  }

  expect result.found.tracking.close_calls.map(call => (call.link, call.rival)) == wanted
}

test "no track without daughters ends while an item within reach starts one without a mother" (
  seed: u32,
) {
  Run { scene, found, .. } = run(seed)
  for id, ended in found.tracking.tracks {
    for later, started in found.tracking.tracks {
      if found.kin[id].daughters is not none or found.kin[later].mother is not none { continue }
      list = started.start().place.list
      if 0 <= list - ended.end().place.list - 1 <= scene.options.max_gap {
        length = distance(expected(ended.sightings, list), started.start().item)
        expect length > scene.options.limit or not length.is_finite()
      }
    }
  }
}

test "with divisions too, each pin is followed, and is in no close call" (seed: u32) {
  Run { scene, found, .. } = run(seed)
  pin_helpers.expect_followed(found.tracking, scene.options.pins)
}

test "a score that forbids every division changes nothing" (seed: u32) {
  Scene { lists, options, dividing, .. } = random_scene(seed, false)
  found = tracking.link_dividing(lists, options, dividing, distance, (_, _, _) => F64.infinity())
  expect found.tracking == tracking.link(lists, options, distance) and found.divisions.is_empty()
}

test "the scenes have divisions of daughters, divisions after an absence, and contested ones" {
  is_pinned = each(false, true)
  runs = List.filled_by(100, seed => random_scene(u32(seed), is_pinned).run())
  expect runs.any(each => each.found.kin.any(kin => kin.generation >= 2))
  expect runs.any(
    each => each.asked.any(a => each.asked.any(b => a.second == b.second and a.got != b.got))
  )
  expect runs.any(
    each => List
      .filled_by(each.scene.lists.size, list => each.chances(list))
      .any(chances => chances.any(chance => chance.gap > 0 and chance.made.size == 2))
  )
}

test "the scenes have pins that wait, pins from daughters, and pins just before a division" {
  runs = List.filled_by(100, seed => random_scene(u32(seed), true).run())
  expect runs.any(each => each.scene.options.pins.any(pin => pin.to.list > pin.from.list + 1))
  expect runs.any(each => each.found.divisions.any(division => {
    daughter = each.found.tracking.tracks[division.daughters[0]]
    each.scene.options.pins.any(pin => pin.from == daughter.start().place)
  }))

  expect runs.any(each => each.found.divisions.any(division => {
    mother = each.found.tracking.tracks[division.mother]
    each.scene.options.pins.any(pin => pin.to == mother.end().place)
  }))
}
