// Examples of pins.

import tracking {
  CloseCall, Division, DivisionOptions, Link, Options, Pin, PinFault, Place, Problem,
}
import ./helpers { apart, at, divide, off_center, paths, steady, still, usual, usual_dividing }
import ./pin_helpers { links_of }

fn pin(from: Place, to: Place) -> Pin { Pin { from, to } }

// Returns the options with these pins, which are written by their items in place of their places.
fn with_pins(lists: [List<F64>], pairs: [(F64, F64)], options: Options = usual) -> Options {
  pins = pairs.map(((from, to)) => pin(place_of(lists, from), place_of(lists, to)))
  Options { ..options, pins }
}

fn place_of(lists: [List<F64>], item: F64) -> Place {
  list = lists.find_where(items => items.has(item)) else panic("the item is in no list")
  at(list, lists[list].find(item) else panic("the list has the item"))
}

test "a pinned link is made though it costs more, and the pairs that it rules out are no rivals" {
  lists: List<List<F64>> = [[0.0, 2.0, 10.0], [0.75, 1.25, 9.0, 11.5]]
  options = Options { limit: 3.0, rival_margin: 1.0 }
  plain = tracking.link(lists, options, apart)
  expect paths(plain) == [[0.0, 0.75], [2.0, 1.25], [10.0, 9.0], [11.5]]
  expect plain.close_calls.size == 3

  found = tracking.link(lists, with_pins(lists, [(0.0, 1.25)], options), apart)
  expect paths(found) == [[0.0, 1.25], [2.0, 0.75], [10.0, 9.0], [11.5]]
  expect found.close_calls == [
    CloseCall {
      link: Link { from: at(0, 2), to: at(1, 2), distance: 1.0 },
      rival: Link { from: at(0, 2), to: at(1, 3), distance: 1.5 },
    },
  ]
}

test "a pinned link is made even if that leaves another track with no item" {
  lists: List<List<F64>> = [[0.0, 5.0], [1.0, 2.5]]
  found = tracking.link(lists, with_pins(lists, [(0.0, 2.5)]), apart)
  expect paths(found) == [[0.0, 2.5], [5.0], [1.0]] and found.close_calls.is_empty()
}

const with_gap = Options { limit: 3.0, max_gap: 1 }

test "a pinned track waits for its item, and an open track can't take that first" {
  lists: List<List<F64>> = [[0.0], [0.5], [1.0]]
  found = tracking.link(lists, with_pins(lists, [(0.0, 1.0)], with_gap), apart)
  expect paths(found) == [[0.0, 1.0], [0.5]] and found.close_calls.is_empty()
}

test "a waiting track is still predicted and measured in each list" {
  lists: List<List<F64>> = [[0.0], [0.5], [1.0]]
  var asked = List<(F64, Size)>(), measured = 0
  found = tracking.link_predicted(
    lists,
    with_pins(lists, [(0.0, 1.0)], with_gap),
    (seen, list) => {
      asked.push((seen[0].item, list))
      still(seen, list)
    },
    (a, b) => {
      measured += 1
      apart(a, b)
    },
  )

  expect paths(found) == [[0.0, 1.0], [0.5]]
  expect asked == [(0.0, 1), (0.0, 2), (0.5, 2)] and measured == 3
}

test "pins can follow on from each other, come in any order and be repeated" {
  lists: List<List<F64>> = [[0.0, 2.0], [0.75, 1.25], [0.5, 1.5]]
  found = tracking.link(lists, with_pins(lists, [(1.25, 0.5), (0.0, 1.25), (0.0, 1.25)]), apart)
  expect paths(found) == [[0.0, 1.25, 0.5], [2.0, 0.75, 1.5]]
}

test "a prediction sees a pinned sighting, so the correction carries on" {
  lists: List<List<F64>> = [[0.0, 4.0], [1.5, 2.5], [-1.0, 1.0, 3.0, 5.0]]
  expect paths(tracking.link_predicted(lists, usual, steady, apart))
    == [[0.0, 1.5, 3.0], [4.0, 2.5, 1.0], [-1.0], [5.0]]
  expect paths(tracking.link_predicted(lists, with_pins(lists, [(0.0, 2.5)]), steady, apart))
    == [[0.0, 2.5, 5.0], [4.0, 1.5, -1.0], [1.0], [3.0]]
}

test "pinning a link that was made doesn't flip a tie between two other tracks" {
  lists: List<List<F64>> = [[3.0, 2.0, 4.0], [2.0, 4.0, 1.0]]
  plain = tracking.link(lists, usual, apart)
  pinned = tracking.link(lists, Options { ..usual, pins: [pin(at(0, 2), at(1, 1))] }, apart)
  expect paths(plain) == [[3.0, 1.0], [2.0, 2.0], [4.0, 4.0]]
  expect pinned.tracks == plain.tracks
}

test "any of a result's links can be pinned together, though a prediction follows a tie" {
  lists: List<List<F64>> = [[6.0, 3.0, 8.0], [8.0, 2.0, 1.0], [8.0, 4.0]]
  plain = tracking.link_predicted(lists, Options { limit: 5.0 }, steady, apart)
  expect paths(plain) == [[6.0, 1.0], [3.0, 2.0, 4.0], [8.0, 8.0, 8.0]]

  pins = links_of(plain).filter(_ => each(false, true))
  expect tracking.link_predicted(lists, Options { limit: 5.0, pins }, steady, apart).tracks
    == plain.tracks
}

test "a track doesn't divide at a pinned step, but a pin may start at a daughter" {
  lists: List<List<F64>> = [[10.0], [8.0, 11.5], [7.0, 12.0]]
  whole = divide(lists, with_pins(lists, [(10.0, 8.0)]))
  expect paths(whole.tracking) == [[10.0, 8.0, 7.0], [11.5, 12.0]] and whole.divisions.is_empty()

  split = divide(lists, with_pins(lists, [(8.0, 7.0)]))
  expect paths(split.tracking) == [[10.0], [8.0, 7.0], [11.5, 12.0]]
  expect split.divisions == [Division { mother: 0, daughters: [1, 2], score: 0.25 }]
}

test "pinning the rival of a mother's step removes her division" {
  lists: List<List<F64>> = [[10.0], [8.5, 11.75, 12.0]]
  plain = divide(lists, usual)
  expect plain.divisions.size == 1

  rival = plain.tracking.close_calls[0].rival
  found = divide(lists, Options { ..usual, pins: [pin(rival.from, rival.to)] })
  expect paths(found.tracking) == [[10.0, 12.0], [8.5], [11.75]] and found.divisions.is_empty()
}

test "a pinned item isn't another track's daughter" {
  lists: List<List<F64>> = [[10.0, 6.0], [6.5, 8.0, 11.5]]
  plain = divide(lists, usual)
  expect paths(plain.tracking) == [[10.0], [6.0, 6.5], [8.0], [11.5]]
  expect plain.divisions == [Division { mother: 0, daughters: [2, 3], score: 0.25 }]

  found = divide(lists, with_pins(lists, [(6.0, 8.0)]))
  expect paths(found.tracking) == [[10.0, 11.5], [6.0, 8.0], [6.5]] and found.divisions.is_empty()
}

test "a track doesn't divide while it waits, but may after its pinned step" {
  lists: List<List<F64>> = [[10.0], [9.0, 11.0], [10.5], [9.0, 10.25, 10.75, 11.0]]
  found = divide(lists, with_pins(lists, [(10.0, 10.5)], with_gap))
  expect paths(found.tracking) == [[10.0, 10.5], [9.0, 9.0], [11.0, 11.0], [10.25], [10.75]]
  expect found.divisions == [Division { mother: 0, daughters: [3, 4], score: 0.0 }]
}

test "a pin may be as long as the limit, and no longer" {
  lists: List<List<F64>> = [[0.0], [0.5, 3.0, 3.0000000000000004]]
  expect paths(tracking.link(lists, with_pins(lists, [(0.0, 3.0)]), apart))[0] == [0.0, 3.0]

  options = with_pins(lists, [(0.0, 3.0000000000000004)])
  expect_refusal(lists, options, options.pins[0], :out_of_reach)
}

test "a pin whose distance is infinite is refused, even with no limit and after a wait" {
  bad = pin(at(0, 0), at(2, 0))
  options = Options { limit: F64.infinity(), max_gap: 1, pins: [bad] }
  expect_refusal([[0.0], [0.0], [F64.infinity()]], options, bad, :out_of_reach)
}

test "a pin's distance is measured from the prediction, which an earlier pin can change" {
  lists: List<List<F64>> = [[0.0], [2.0, -2.5], [6.0]]
  expect paths(tracking.link_predicted(lists, with_pins(lists, [(2.0, 6.0)]), steady, apart))
    == [[0.0, 2.0, 6.0], [-2.5]]
  expect tracking.link_predicted(
    lists,
    with_pins(lists, [(2.0, 6.0), (0.0, -2.5)]),
    steady,
    apart,
  ) fails :bad_pin(Pin { from: Place { list: 1, index: 0 }, .. }, :out_of_reach)
}

test "a bad distance is refused whether its pair is pinned or ruled out" {
  lists: List<List<F64>> = [[0.0, 1.0], [2.0, 3.0]]
  bad = each((0.0, 2.0), (0.0, 3.0), (1.0, 2.0))
  expect tracking.link(lists, with_pins(lists, [(0.0, 2.0)]), (a, b) => if (a, b) == bad {
    F64.nan()
  } else {
    1.0
  }) fails :bad_distance(_, _)
}

// All four calls have to refuse this pin, for this reason.
fn expect_refusal(lists: [List<F64>], options: Options, bad: Pin, fault: PinFault) {
  {
    match each(0..4) {
      0 => _ = tracking.link(lists, options, apart)
      1 => _ = tracking.link_predicted(lists, options, steady, apart)
      2 => _ = divide(lists, options)
      else => _ =
        tracking.link_predicted_dividing(lists, options, usual_dividing, steady, apart, off_center)
    }
  } catch :bad_pin(named, why) {
    expect named == bad and why == fault
    return
  }

  panic("the pin wasn't refused")
}

test "a pin that names no item is refused, even with no lists" {
  bad = pin(at(0, 0), at(1, 1))
  expect_refusal([[0.0], [1.0]], Options { limit: 3.0, pins: [bad] }, bad, :no_such_item)
  expect_refusal([], Options { limit: 3.0, pins: [bad] }, bad, :no_such_item)
}

test "either end of a pin may be the one that's missing, among good pins" {
  missing = each(at(0, 2), at(1, 2), at(2, 0), at(3, 0), at(1 << 56, 1 << 56))
  bad = each(pin(missing, at(1, 1)), pin(at(0, 1), missing))
  options = Options { limit: 3.0, max_gap: 9, pins: [pin(at(0, 0), at(1, 0)), bad] }
  expect_refusal([[0.0, 1.0], [0.0, 1.0], []], options, bad, :no_such_item)
}

test "a pin has to lead to a later list" {
  bad = pin(at(1, 0), each(at(1, 0), at(1, 1), at(0, 0)))
  expect_refusal([[0.0], [1.0, 2.0]], Options { limit: 3.0, pins: [bad] }, bad, :not_forward)
}

test "a pin can't bridge more lists than allowed" {
  max_gap = each(0..3)
  bad = pin(at(0, 0), at(max_gap + 2, 0))
  lists = List.filled(5, [0.0].list())
  expect_refusal(lists, Options { limit: 3.0, max_gap, pins: [bad] }, bad, :gap_too_long)
}

test "of two pins that share one end, the later is refused, whichever was given first" {
  first = pin(at(0, 0), at(2, 0))
  later = each(pin(at(0, 0), at(2, 1)), pin(at(0, 1), at(2, 0)), pin(at(1, 0), at(2, 0)))
  pins: List<Pin> = each([first, later, first], [later, later, first])
  lists = List.filled(3, [0.0, 1.0].list())
  expect_refusal(lists, Options { limit: 3.0, max_gap: 1, pins }, later, :clashes_with(first))
}

test "of two pins into one list that are out of reach, the one from the earlier item is named" {
  earlier = pin(at(1, 0), at(2, 0))
  later = pin(at(1, 1), at(2, 1))
  options = Options { limit: 3.0, pins: each([earlier, later], [later, earlier]) }
  expect_refusal([[0.0, 10.0], [10.0, 0.0], [100.0, 200.0]], options, earlier, :out_of_reach)
}

test "so is the one from the earlier list, though its track started later" {
  lists: List<List<F64>> = [[0.0, 10.0], [1.0], [100.0, 200.0]]
  options = with_pins(lists, [(1.0, 100.0), (10.0, 200.0)], with_gap)
  expect_refusal(lists, options, pin(at(0, 1), at(2, 1)), :out_of_reach)
}

test "of two pins into different lists, the one whose list is linked first is named" {
  lists: List<List<F64>> = [[0.0, 10.0], [20.0], [100.0]]
  options = with_pins(lists, [(0.0, 100.0), (10.0, 20.0)], with_gap)
  expect_refusal(lists, options, pin(at(0, 1), at(1, 0)), :out_of_reach)
}

test "a pin that names no item is named before an earlier one that's out of reach" {
  bad = pin(at(1, 0), at(2, 5))
  options = Options { limit: 3.0, pins: [pin(at(0, 0), at(1, 0)), bad] }
  expect_refusal([[0.0], [10.0], [11.0]], options, bad, :no_such_item)
}

data Canceled {}

// The track of 1 is measured first, and misses its pin. The pin from 10 has the earlier place.
test "once a pin is missed, only an earlier pin's own pair is measured, and may fail the call" {
  lists: List<List<F64>> = [[0.0, 10.0], [1.0], [100.0, 200.0]]
  options = with_pins(lists, [(1.0, 100.0), (10.0, 200.0)], with_gap)
  cancel = each(100.0, 200.0)
  bad = each(F64.nan(), -F64.infinity())
  _ = tracking.link(lists, options, (a, b) => {
    if a != 10.0 or b < 100.0 { return apart(a, b) }
    if b == cancel { fail Canceled {} }
    bad
  }) catch failure {
    expect if cancel == 200.0 {
      failure is Canceled {}
    } else {
      failure is Problem.bad_pin(named, :out_of_reach) and named == options.pins[0]
    }

    return
  }

  panic("the call didn't fail")
}

test "a pin that's out of reach is still named if a later track has a bad distance" {
  lists: List<List<F64>> = [[0.0, 10.0], [100.0]]
  options = with_pins(lists, [(0.0, 100.0)])
  expect tracking.link(lists, options, (a, b) => if a == 10.0 {
    F64.nan()
  } else {
    apart(a, b)
  }) fails :bad_pin(_, :out_of_reach)
}

test "the other options are checked before the pins" {
  pins: List<Pin> = [pin(at(0, 0), at(1, 0))]
  expect divide([], Options { limit: -1.0, pins }) fails :bad_limit
  expect divide([], Options { limit: 1.0, rival_margin: -1.0, pins }) fails :bad_rival_margin
  bad = DivisionOptions { limit: -1.0 }
  expect tracking.link_dividing(
    [],
    Options { limit: 1.0, pins },
    bad,
    apart,
    off_center,
  ) fails :bad_division_limit
}

test "a refusal's message names the pin, and says why" {
  (fault, why): (PinFault, Str) = each(
    (:no_such_item, "there's no such item"),
    (:not_forward, "it doesn't lead to a later list"),
    (:gap_too_long, "it bridges more lists than allowed"),
    (:out_of_reach, "its distance is over the limit or infinite"),
    (
      :clashes_with(pin(at(0, 1), at(1, 3))),
      "it clashes with the pin from item 1 of list 0 to item 3 of list 1",
    ),
  )

  expect "{Problem.bad_pin(pin(at(0, 2), at(1, 3)), fault)}"
    == "the pin from item 2 of list 0 to item 3 of list 1 can't be followed, since {why}"
}
