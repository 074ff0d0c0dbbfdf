import ./tests/helpers { apart, at, paths, steady }

test "items are followed whatever their order in each list" {
  found = link([[0.0, 10.0], [11.0, 1.0], [2.0, 12.0]], Options { limit: 3.0 }, apart)
  expect paths(found) == [[0.0, 1.0, 2.0], [10.0, 11.0, 12.0]]
  expect found.track_of == [[0, 1], [1, 0], [0, 1]]
}

test "tracks say where they start and end, and an item with no link is a track by itself" {
  found = link([[0.0], [50.0, 1.0, 20.0], [21.0]], Options { limit: 3.0 }, apart)
  expect found.tracks.map(track => (track.start().place, track.end().place))
    == [(at(0, 0), at(1, 1)), (at(1, 0), at(1, 0)), (at(1, 2), at(2, 0))]
}

test "no lists, or empty ones, make no tracks" {
  lists = List.filled(each(0, 1, 3), List<F64>())
  found = link(lists, Options { limit: 1.0 }, apart)
  expect found.tracks.is_empty() and found.track_of.size == lists.size
}

test "the nearest pair isn't linked if that would cost more overall" {
  found = link([[0.0, 3.0], [2.0, 5.0]], Options { limit: 4.0 }, apart)
  expect paths(found) == [[0.0, 2.0], [3.0, 5.0]]
}

test "one cell leaving and another arriving don't shift the cells between them" {
  found = link([[0.0, 2.0, 4.0], [2.0, 4.0, 6.0]], Options { limit: 2.5 }, apart)
  expect paths(found) == [[0.0], [2.0, 2.0], [4.0, 4.0], [6.0]]
}

test "a link may be as long as the limit, and no longer" {
  expect link([[0.0], [3.0]], Options { limit: 3.0 }, apart).tracks.size == 1
  expect link([[0.0], [3.0000000000000004]], Options { limit: 3.0 }, apart).tracks.size == 2
}

test "an infinite distance forbids a link, even with no limit" {
  lists: List<List<Text>> = [["red", "blue"], ["green", "red"]]
  found = link(lists, Options { limit: F64.infinity() }, (a, b) => if a == b {
    1.0
  } else {
    F64.infinity()
  })

  expect paths(found) == [["red", "red"], ["blue"], ["green"]]
}

test "a negative or NaN limit, margin or distance is refused" {
  bad = each(-0.5, -F64.infinity(), 0.0 / 0.0)
  expect link([[0.0]], Options { limit: bad }, apart) fails :bad_limit
  expect link([[0.0]], Options { limit: 1.0, rival_margin: bad }, apart) fails :bad_rival_margin
  expect link([[0.0], [1.0, 2.0]], Options { limit: 5.0 }, (_, b) => if b == 2.0 {
    bad
  } else {
    b
  }) fails :bad_distance(Place { list: 0, index: 0 }, Place { list: 1, index: 1 })
}

test "a bad distance is refused for an absent track too, and names the track's latest sighting" {
  lists: List<List<F64>> = [[0.0], [9.0, 1.0], [], [2.0, 5.0]]
  options = Options { limit: 2.0, max_gap: 1 }
  expect link_predicted(lists, options, steady, (expected, item) => {
    if expected == 3.0 and item == 5.0 { F64.nan() } else { apart(expected, item) }
  }) fails :bad_distance(Place { list: 1, index: 1 }, Place { list: 3, index: 1 })
}

test "the options are checked even if there's nothing to link" {
  lists = List.filled(each(0, 2), List<F64>())
  bad = each(-5e-324, -F64.infinity(), F64.nan())
  bad_limit = Options { limit: bad, rival_margin: 1.0 }
  bad_margin = Options { limit: 1.0, rival_margin: bad }
  expect link(lists, bad_limit, apart) fails :bad_limit
  expect link(lists, bad_margin, apart) fails :bad_rival_margin
  expect link_predicted(lists, bad_limit, steady, apart) fails :bad_limit
  expect link_predicted(lists, bad_margin, steady, apart) fails :bad_rival_margin
}

expect "{Problem.bad_limit}" == "the limit is negative or not a number"
expect "{Problem.bad_rival_margin}" == "the rival margin is negative or not a number"

expect "{Problem.bad_distance(at(0, 2), at(1, 3))}"
  == "the distance from item 2 of list 0 to item 3 of list 1 is negative or not a number"

data Canceled {}

test "the caller's own failure is passed on" {
  expect link([[0.0], [1.0]], Options { limit: 5.0 }, (_, _) => fail Canceled {}) fails Canceled {}
}

test "an absence of up to max_gap lists is bridged, and a longer one isn't" {
  missing = each(0..5)
  max_gap = each(0, 1, 3, 1 << 56)
  var lists: List<List<F64>> = [[0.0]]
  lists.grow_by(missing, [])
  lists.push([1.0])
  found = link(lists, Options { limit: 2.0, max_gap }, apart)
  expect found.tracks.size == if missing <= max_gap { 1 } else { 2 }
}

test "a track can be joined again and again" {
  found = link([[0.0], [], [1.0], [], [2.0], [3.0]], Options { limit: 1.0, max_gap: 1 }, apart)
  expect paths(found) == [[0.0, 1.0, 2.0, 3.0]]
}

test "the limit doesn't grow during an absence" {
  expect link([[0.0], [], [2.5]], Options { limit: 2.0, max_gap: 1 }, apart).tracks.size == 2
}

test "a join doesn't wait for a better item in a later list" {
  found = link([[0.0], [], [1.9], [-0.5]], Options { limit: 2.0, max_gap: 2 }, apart)
  expect paths(found) == [[0.0, 1.9], [-0.5]] and found.close_calls.is_empty()
}

test "an open track chooses before an absent one, even a nearer one" {
  found = link([[0.0, 3.0], [0.0], [2.0]], Options { limit: 2.5, max_gap: 1 }, apart)
  expect paths(found) == [[0.0, 0.0, 2.0], [3.0]]
}

test "tracks that went missing at different times are joined at the lowest total cost" {
  found = link([[0.0, 3.0], [3.0], [], [5.0, 2.0]], Options { limit: 4.0, max_gap: 2 }, apart)
  expect paths(found) == [[0.0, 2.0], [3.0, 3.0, 5.0]]
}

test "of two items that are as near to a track, it takes the first" {
  side = each(-1.0, 1.0)
  gap = each(0, 1)
  var lists: List<List<F64>> = [[0.0]]
  lists.grow_by(gap, [])
  lists.push([side, -side])
  expect paths(link(lists, Options { limit: 2.0, max_gap: 1 }, apart)) == [[0.0, side], [-side]]
}

test "of two tracks that are as near to an item, the one that started first takes it" {
  side = each(-1.0, 1.0)
  options = Options { limit: 1.5, max_gap: 1 }
  expect paths(link([[side, -side], [0.0]], options, apart)) == [[side, 0.0], [-side]]
  expect paths(link([[side, -side], [], [0.0]], options, apart)) == [[side, 0.0], [-side]]

  // It's the start that counts, and not the place in the latest list.
  expect paths(link([[side], [-side, side], [0.0]], options, apart)) == [[side, side, 0.0], [-side]]
}

test "so it does when a third track has taken the item that it liked best" {
  found = link([[0.0, 0.0, 1.0], [1.0, -2.0]], Options { limit: 2.5 }, apart)
  expect paths(found) == [[0.0, -2.0], [0.0], [1.0, 1.0]]
}

test "of many ways that cost the same, each item in turn gets the nearest track that it can" {
  lists: List<List<F64>> = [[0.0, 1.0, 2.0, 3.0], [2.0, 3.0, 4.0, 5.0]]
  options = Options { limit: F64.infinity() }
  expect paths(link(lists, options, apart)) == [[0.0, 5.0], [1.0, 4.0], [2.0, 2.0], [3.0, 3.0]]
  expect paths(link(lists, options, (a, b) => (a - b).powi(2)))
    == [[0.0, 2.0], [1.0, 3.0], [2.0, 4.0], [3.0, 5.0]]
}

test "items that are all at one spot are linked in order" {
  before = each(1..6)
  after = each(1..6)
  limit = each(0.0, 1.0, F64.infinity())
  found = link([List.filled(before, 0.0), List.filled(after, 0.0)], Options { limit }, apart)
  expect found.track_of[1] == List.filled_by(after, index => Size(index))
}

test "of two ways that cost the same, the one with more links is taken" {
  lists: List<List<F64>> = [[0.0, 3.0], [1.0, -2.0]]
  expect paths(link(lists, Options { limit: 3.0 }, apart)) == [[0.0, -2.0], [3.0, 1.0]]
  expect paths(link(lists, Options { limit: 2.999 }, apart)) == [[0.0, 1.0], [3.0], [-2.0]]
}

test "a prediction carries two tracks through a crossing" {
  lists: List<List<F64>> = [[0.0, 9.0], [3.0, 6.0], [3.0, 6.0], [0.0, 9.0]]
  expect paths(link(lists, Options { limit: 3.0 }, apart))[0] == [0.0, 3.0, 3.0, 0.0]
  expect paths(link_predicted(lists, Options { limit: 3.0 }, steady, apart))
    == [[0.0, 3.0, 6.0, 9.0], [9.0, 6.0, 3.0, 0.0]]
}

test "a track keeps its speed across absences, even when that's above the limit" {
  lists: List<List<F64>> = [[0.0], [2.0], [6.0], [], [14.0], [], [22.0], [26.0]]
  found = link_predicted(lists, Options { limit: 2.0, max_gap: 1 }, steady, apart)
  expect paths(found) == [[0.0, 2.0, 6.0, 14.0, 22.0, 26.0]]
}

test "a prediction can have its own type, and is asked for once for each live track and list" {
  var asked = List<(Size, Size)>()
  found = link_predicted(
    [[0.0], [1.0, 9.0], [2.0], [3.0], [4.0]],
    Options { limit: 0.0, max_gap: 1 },
    (seen, list) => {
      asked.push((seen.size, list))
      (seen[0].item, seen[0].item + 5.0)
    },
    ((low, high), x) => if low <= x <= high { 0.0 } else { 1.0 },
  )

  expect paths(found) == [[0.0, 1.0, 2.0, 3.0, 4.0], [9.0]]
  expect asked == [(1, 1), (2, 2), (1, 2), (3, 3), (1, 3), (4, 4)]
}

fn cancel(_seen: [Sighting<F64>], _list: Size) -> F64 { fail Canceled {} }

expect link_predicted([[0.0], [1.0]], Options { limit: 5.0 }, cancel, apart) fails Canceled {}

test "a second item that's nearly as close to a track makes a close call" {
  found = link([[0.0], [-3.0, 2.0, -2.5]], Options { limit: 10.0 }, apart)
  expect found.close_calls == [
    CloseCall {
      link: Link { from: at(0, 0), to: at(1, 1), distance: 2.0 },
      rival: Link { from: at(0, 0), to: at(1, 2), distance: 2.5 },
    },
  ]
}

test "so does a second track that's nearly as close to an item" {
  found = link([[-2.5, 2.0], [0.0]], Options { limit: 10.0 }, apart)
  expect found.close_calls.map(call => (call.link.from, call.rival.from)) == [(at(0, 1), at(0, 0))]
}

test "an absent track is a rival for an item that an open one took" {
  found = link([[0.0, 3.0], [0.0], [2.0]], Options { limit: 2.5, max_gap: 1 }, apart)
  expect found.close_calls.map(call => call.rival)
    == [Link { from: at(0, 1), to: at(2, 0), distance: 1.0 }]
}

fn rivals_in(lists: [List<F64>]) -> List<(Place, Place)> {
  found = link(lists, Options { limit: 1.5, rival_margin: 1.0 }, apart)
  found.close_calls.map(call => (call.rival.from, call.rival.to))
}

test "of two equal rivals, the one from the earlier track is named, or else to the earlier item" {
  side = each(-1.0, 1.0)
  expect rivals_in([[0.0], [side, 0.0, -side]]) == [(at(0, 0), at(1, 0))]
  expect rivals_in([[side, 0.0, -side], [0.0]]) == [(at(0, 0), at(1, 0))]

  // One rival shares the link's item, and the other shares its track.
  expect rivals_in([[side, 0.0], [-side, 0.0]]) == [(at(0, 0), at(1, 1))]
  expect rivals_in([[0.0, side], [0.0, -side]]) == [(at(0, 0), at(1, 1))]
}

fn is_close_call(rival: F64, options: Options) -> Bool {
  not link([[0.0], [2.0, -rival]], options, apart).close_calls.is_empty()
}

test "a rival has to be within the margin and the limit" {
  expect is_close_call(3.0, Options { limit: 10.0 })
  expect not is_close_call(3.01, Options { limit: 10.0 })
  expect is_close_call(2.0, Options { limit: 10.0, rival_margin: 0.0 })
  expect not is_close_call(2.01, Options { limit: 10.0, rival_margin: 0.0 })
  expect is_close_call(10.0, Options { limit: 10.0, rival_margin: 50.0 })
  expect not is_close_call(10.01, Options { limit: 10.0, rival_margin: 50.0 })
}

test "with no limit, a rival that's a million times as far isn't nearly as good" {
  expect not is_close_call(2e6, Options { limit: F64.infinity() })
}

test "with no limit, the margin is a tenth of the link, unless it's given" {
  expect is_close_call(2.2, Options { limit: F64.infinity() })
  expect not is_close_call(2.21, Options { limit: F64.infinity() })
  expect is_close_call(2e6, Options { limit: F64.infinity(), rival_margin: F64.infinity() })
}

test "a huge limit makes a huge margin" { expect is_close_call(1e6, Options { limit: 1e9 }) }

test "of two links that could be swapped at no cost, only the longer may be a close call" {
  found = link([[0.0, 5.0], [0.0, -5.0]], Options { limit: 20.0 }, apart)
  expect paths(found) == [[0.0, 0.0], [5.0, -5.0]]
  expect found.close_calls.map(call => call.link.distance) == [10.0]
}
