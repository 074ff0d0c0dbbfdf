// Examples of pins, including the cases of the ticket that asked for them.

import tracking { DivisionOptions, Lineage, Options, Pin, PinFault, Place, Problem, Sighting }

fn apart(a: F64, b: F64) -> F64 { (a - b).abs() }

// Keeps the latest velocity, or expects no move after one sighting.
fn steady(seen: [Sighting<F64>], list: Size) -> F64 {
  last = seen[seen.size - 1]
  before = seen.get(seen.size - 2) else return last.item
  speed = (last.item - before.item) / F64(last.place.list - before.place.list)
  last.item + speed * F64(list - last.place.list)
}

// How far the track's last item is from the midpoint of the two.
fn off_center(seen: [Sighting<F64>], got: Sighting<F64>, second: Sighting<F64>) -> F64 {
  apart(seen[seen.size - 1].item, (got.item + second.item) / 2.0)
}

const usual_dividing = DivisionOptions { limit: 1.0 }

fn divide(lists: [List<F64>], options: Options) -> Lineage<F64> {
  tracking.link_dividing(lists, options, usual_dividing, apart, off_center)
}

fn at(list: Size, index: Size) -> Place { Place { list, index } }
fn pin(from: Place, to: Place) -> Pin { Pin { from, to } }

// All four calls have to refuse this pin, for this reason.
fn expect_refusal(lists: [List<F64>], options: Options, bad: Pin, fault: PinFault) {
  {
    match each(0..4) {
      0 => _ = tracking.link(lists, options, apart)
      1 => _ = tracking.link_predicted(lists, options, steady, apart)
      2 => _ = divide(lists, options)
      else => _ =
        tracking.link_predicted_dividing(lists, options, usual_dividing, steady, apart, off_center)
    }
  } catch :bad_pin(named, why) {
    expect named == bad and why == fault
    return
  }

  panic("the pin wasn't refused")
}

test "a pin that names no item is refused, even with no lists" {
  bad = pin(at(0, 0), at(1, 1))
  expect_refusal([[0.0], [1.0]], Options { limit: 3.0, pins: [bad] }, bad, :no_such_item)
  expect_refusal([], Options { limit: 3.0, pins: [bad] }, bad, :no_such_item)
}

test "either end of a pin may be the one that's missing, among good pins" {
  missing = each(at(0, 2), at(1, 2), at(2, 0), at(3, 0), at(1 << 56, 1 << 56))
  bad = each(pin(missing, at(1, 1)), pin(at(0, 1), missing))
  options = Options { limit: 3.0, max_gap: 9, pins: [pin(at(0, 0), at(1, 0)), bad] }
  expect_refusal([[0.0, 1.0], [0.0, 1.0], []], options, bad, :no_such_item)
}

test "a pin has to lead to a later list" {
  bad = pin(at(1, 0), each(at(1, 0), at(1, 1), at(0, 0)))
  expect_refusal([[0.0], [1.0, 2.0]], Options { limit: 3.0, pins: [bad] }, bad, :not_forward)
}

test "a pin can't bridge more lists than allowed" {
  max_gap = each(0..3)
  bad = pin(at(0, 0), at(max_gap + 2, 0))
  lists = List.filled(5, [0.0].list())
  expect_refusal(lists, Options { limit: 3.0, max_gap, pins: [bad] }, bad, :gap_too_long)
}

test "of two pins that share one end, the later is refused, whichever was given first" {
  first = pin(at(0, 0), at(2, 0))
  later = each(pin(at(0, 0), at(2, 1)), pin(at(0, 1), at(2, 0)), pin(at(1, 0), at(2, 0)))
  pins: List<Pin> = each([first, later, first], [later, later, first])
  lists = List.filled(3, [0.0, 1.0].list())
  expect_refusal(lists, Options { limit: 3.0, max_gap: 1, pins }, later, :clashes_with(first))
}

test "the other options are checked before the pins" {
  pins: List<Pin> = [pin(at(0, 0), at(1, 0))]
  expect divide([], Options { limit: -1.0, pins }) fails :bad_limit
  expect divide([], Options { limit: 1.0, rival_margin: -1.0, pins }) fails :bad_rival_margin
  bad = DivisionOptions { limit: -1.0 }
  expect tracking.link_dividing(
    [],
    Options { limit: 1.0, pins },
    bad,
    apart,
    off_center,
  ) fails :bad_division_limit
}

test "a refusal's message names the pin, and says why" {
  (fault, why): (PinFault, Str) = each(
    (:no_such_item, "there's no such item"),
    (:not_forward, "it doesn't lead to a later list"),
    (:gap_too_long, "it bridges more lists than allowed"),
    (
      :clashes_with(pin(at(0, 1), at(1, 3))),
      "it clashes with the pin from item 1 of list 0 to item 3 of list 1",
    ),
  )

  expect "{Problem.bad_pin(pin(at(0, 2), at(1, 3)), fault)}"
    == "the pin from item 2 of list 0 to item 3 of list 1 can't be followed, since {why}"
}
