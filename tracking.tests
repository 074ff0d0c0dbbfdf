fn apart(a: F64, b: F64) -> F64 { (a - b).abs() }

fn Tracking.paths<T: Copy + Owned>(self) -> List<List<T>> {
  @tracks.map(track => track.sightings.map(sighting => sighting.item))
}

fn at(list: Size, index: Size) -> Place { Place { list, index } }

test "items are followed whatever their order in each list" {
  found = link([[0.0, 10.0], [11.0, 1.0], [2.0, 12.0]], Options { limit: 3.0 }, apart)
  expect found.paths() == [[0.0, 1.0, 2.0], [10.0, 11.0, 12.0]]
  expect found.track_of == [[0, 1], [1, 0], [0, 1]]
}

test "tracks say where they start and end, and an item with no link is a track by itself" {
  found = link([[0.0], [50.0, 1.0, 20.0], [21.0]], Options { limit: 3.0 }, apart)
  expect found.tracks.map(track => (track.start().place, track.end().place))
    == [(at(0, 0), at(1, 1)), (at(1, 0), at(1, 0)), (at(1, 2), at(2, 0))]
}

test "no lists, or empty ones, make no tracks" {
  lists = List.filled(each(0, 1, 3), List<F64>())
  found = link(lists, Options { limit: 1.0 }, apart)
  expect found.tracks.is_empty() and found.track_of.size == lists.size
}

test "the nearest pair isn't linked if that would cost more overall" {
  found = link([[0.0, 3.0], [2.0, 5.0]], Options { limit: 4.0 }, apart)
  expect found.paths() == [[0.0, 2.0], [3.0, 5.0]]
}

test "one cell leaving and another arriving don't shift the cells between them" {
  found = link([[0.0, 2.0, 4.0], [2.0, 4.0, 6.0]], Options { limit: 2.5 }, apart)
  expect found.paths() == [[0.0], [2.0, 2.0], [4.0, 4.0], [6.0]]
}

test "a link may be as long as the limit, and no longer" {
  expect link([[0.0], [3.0]], Options { limit: 3.0 }, apart).tracks.size == 1
  expect link([[0.0], [3.0000000000000004]], Options { limit: 3.0 }, apart).tracks.size == 2
}

test "an infinite distance forbids a link, even with no limit" {
  lists: List<List<Text>> = [["red", "blue"], ["green", "red"]]
  found = link(lists, Options { limit: F64.infinity() }, (a, b) => if a == b {
    1.0
  } else {
    F64.infinity()
  })

  expect found.paths() == [["red", "red"], ["blue"], ["green"]]
}

test "a negative or NaN limit or distance is refused" {
  bad = each(-0.5, -F64.infinity(), 0.0 / 0.0)
  expect link([[0.0]], Options { limit: bad }, apart) fails :bad_limit
  expect link([[0.0], [1.0, 2.0]], Options { limit: 5.0 }, (_, b) => if b == 2.0 {
    bad
  } else {
    b
  }) fails :bad_distance(Place { list: 0, index: 0 }, Place { list: 1, index: 1 })
}

expect "{Problem.bad_distance(at(0, 2), at(1, 3))}"
  == "the distance from item 2 of list 0 to item 3 of list 1 is negative or not a number"

data Canceled {}

test "the caller's own failure is passed on" {
  expect link([[0.0], [1.0]], Options { limit: 5.0 }, (_, _) => fail Canceled {}) fails Canceled {}
}

test "an absence of up to max_gap lists is bridged, and a longer one isn't" {
  missing = each(0..5)
  max_gap = each(0, 1, 3, 1 << 56)
  var lists: List<List<F64>> = [[0.0]]
  lists.grow_by(missing, [])
  lists.push([1.0])
  found = link(lists, Options { limit: 2.0, max_gap }, apart)
  expect found.tracks.size == if missing <= max_gap { 1 } else { 2 }
}

test "a track can be joined again and again" {
  found = link([[0.0], [], [1.0], [], [2.0], [3.0]], Options { limit: 1.0, max_gap: 1 }, apart)
  expect found.paths() == [[0.0, 1.0, 2.0, 3.0]]
}

test "the limit doesn't grow during an absence" {
  expect link([[0.0], [], [2.5]], Options { limit: 2.0, max_gap: 1 }, apart).tracks.size == 2
}

test "an open track chooses before an absent one, even a nearer one" {
  found = link([[0.0, 3.0], [0.0], [2.0]], Options { limit: 2.5, max_gap: 1 }, apart)
  expect found.paths() == [[0.0, 0.0, 2.0], [3.0]]
}

test "tracks that went missing at different times are joined at the lowest total cost" {
  found = link([[0.0, 3.0], [3.0], [], [5.0, 2.0]], Options { limit: 4.0, max_gap: 2 }, apart)
  expect found.paths() == [[0.0, 2.0], [3.0, 3.0, 5.0]]
}
