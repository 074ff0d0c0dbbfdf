# tracking
This Stet package follows unlabeled items through a series of lists. For example, each picture from
a microscope gives a list of cells, with nothing to say which cell is which. You give the package
those lists, a distance function and a limit on how far an item can move. It returns a track for
each cell, and tells you which links were close calls. It can also use your prediction of where a
track goes next, bridge short absences, keep links that you've [pinned](#pins), and follow cells
through their [divisions](#divisions).

## A first program
Make a program and add the package to it, where DIR is this folder:

```sh
stet new cells tool empty
cd cells
stet add DIR lab/tracking
```
Put this in src/main.stet, and run it with `stet run`. Its items are positions on a line, and one of
them is missing from the third picture.

```stet
import lab/tracking { Options }

fn main() {
  pictures: List<List<F64>> = [[0.0, 10.0], [11.0, 1.0], [2.0], [12.0, 3.0]]
  found = tracking.link(pictures, Options { limit: 2.0, max_gap: 1 }, (a, b) => (a - b).abs())
  for track in found.tracks {
    path = track.sightings.map(sighting => sighting.item)
    Console.print("{path} from list {track.start().place.list} to {track.end().place.list}")
  }
}
```
```text
[0, 1, 2, 3] from list 0 to 3
[10, 11, 12] from list 0 to 3
```
Items can be of any type that can be copied and borrows nothing, so use Text and not Str. For a
larger example, run `stet run demo/main.stet` in this folder. It follows cells in two dimensions
with a prediction, pins a close call's rival, and prints a family tree.

## What you can rely on
These rules are proved of every result:
- Every item is in exactly one track, and a track holds at most one item from each list.
- No link bridges more missing lists than you allow, and each of your pins is followed.
- No link is longer than the limit, and each list is linked at the lowest cost.
- The close calls are just the links that had a rival nearly as good.

The search for the cheapest links isn't proved. Its answer is **checked on every call**, and a wrong
one would panic. If your own functions count, print or log, only the first two of these rules are
proved. [The last section](#whats-proved-and-whats-only-tested) has the full list.

## Calls
- `link(lists, options, distance)` measures from each track's last item.
- `link_predicted(lists, options, predict, distance)` measures from `predict(seen, list)`. `seen` is
  the track's sightings so far, which may have gaps, and `list` is the number of the list that's being
  linked. A prediction can be of any type, such as a position with an uncertainty.

A distance of infinity forbids a link. A distance, limit or margin that's negative or NaN fails with
a `Problem`. If your own function fails, its failure is passed on.

| Option | Meaning | Default |
|-|-|-|
| `limit` | The longest distance that a link may have. It may be infinite. | Required |
| `max_gap` | How many lists in a row a track may be missing from | 0 |
| `rival_margin` | How much longer than a link a rival may be, and still make it a close call | A tenth of the limit, so set it if the limit is huge. With no limit, a tenth of the link |
| `pins` | The links that have to be made. See [Pins](#pins). | None |

| Result | Meaning |
|-|-|
| `tracks` | The tracks, in the order of their starts. Each has `sightings`, `start()` and `end()`. A sighting has the `item` and its `place`, which is a `list` and an `index`. |
| `track_of[list][index]` | The number of an item's track |
| `close_calls` | Each doubtful `link`, with its nearest `rival`, in the order of the items that the links lead to. Both have `from`, `to` and `distance`. |

## How it links
Each list goes through three steps.
1. The open tracks, which were in the previous list, are linked to its items at the lowest cost. That
   is the sum of the links' distances, plus the limit for each track that gets no item. With no
   limit, as many links are made as can be, with the shortest total.
2. Tracks that have been missing for up to `max_gap` lists are joined to the remaining items, at the
   lowest cost too.
3. Each item that's still left starts a track.

Each step is settled before the next, so a track never waits for a better item in a later list, and
the whole series may not have the lowest cost.

Totals are compared exactly, however much the distances differ in size. A tie goes to the way with
more links. After that, each item in turn gets the nearest track that it can still have, or of
equally near ones, the one that started first.

Tracks never merge, and only split if you ask for divisions. To favor several short links over one
long one, return the square of the distance, and square the limit.

A link's *rival* is another pair within the limit that has the same track or the same item, unless a
pin rules it out. It always leads to the same list as the link, so a nearer item in a later list is
no rival. It's judged by its own distance, even if its other end was needed elsewhere, so it can be
the shorter. If two tracks could swap items at no extra cost, it may be that only the longer link is
reported.

## Pins
A `Pin` has two places, and says that the item at `to` is the very next sighting of the one at
`from`. All four calls follow the pins in their `Options`. The order of the pins doesn't matter, and
a repeated one counts once.

If the pictures show that a close call's rival was right, make a pin of its two places, and link
again:

```stet
import lab/tracking { Options, Pin }

fn apart(a: F64, b: F64) -> F64 { (a - b).abs() }

fn main() {
  pictures: List<List<F64>> = [[0.0, 2.0], [0.75, 1.25]]
  var options = Options { limit: 3.0, rival_margin: 1.0 }
  found = tracking.link(pictures, options, apart)

  rival = found.close_calls[0].rival
  options.pins.push(Pin { from: rival.from, to: rival.to })
  for track in tracking.link(pictures, options, apart).tracks {
    Console.print("{track.sightings.map(sighting => sighting.item)}")
  }
}
```
```text
[0, 1.25]
[2, 0.75]
```
**Pinning the rival of a mother's step can remove her division.** A division can't be pinned, and a
pin always makes a plain link. So she continues as that one item, and the items that were her
daughters lose their mother.

Keep the pins for later runs. They name places, so they last as long as each list keeps its items in
the same order, and the lists keep their numbers. `Pin` and `Place` are both `Json` and `Bytes`, so
you can save them alone, or in a record such as `data Saved is Json, Bytes { pins: List<Pin> }`. In
JSON, a pin is `{"from":{"list":0,"index":0},"to":{"list":1,"index":1}}`.

- A pinned track waits for its item. It takes no other until then, and doesn't divide at that step.
  The item goes to no other track, not even as a daughter.
- Everything else is linked, joined and divided around the pins, at the lowest cost.
- A pinned link is never a close call, and a pair that a pin rules out is no rival.
- Pinning links that a result already has, from one sighting of a track to its next, changes none of
  its tracks or divisions, so long as you keep any pins that it came from.
- Predictions and scores see a pinned sighting like any other, so a correction carries on.

A pin doesn't lift the limit or `max_gap`. One that can't be followed fails the call with
`bad_pin(pin, fault)`, which is a `Problem`.

| `fault`, a `PinFault` | Meaning |
|-|-|
| `no_such_item` | One of its places isn't in the lists. |
| `not_forward` | `to` isn't in a later list than `from`. |
| `gap_too_long` | It bridges more than `max_gap` lists. |
| `clashes_with(other)` | Another pin leads from the same item or to the same item. |
| `out_of_reach` | Its distance is over the limit, or infinite. With a prediction, that's measured from where the track is expected, which other pins can change. |

## Divisions
- `link_dividing(lists, options, dividing, distance, score)` links as `link` does.
- `link_predicted_dividing(lists, options, dividing, predict, distance, score)` links as
  `link_predicted` does.

In each list, after the links and joins, a track that got an item may take one leftover item as
well, if that's within its `limit` too. `score(seen, got, second)` is asked about just those pairs,
where the shortest cycle allows. `seen` is the track's sightings before this list, and the other two
are sightings of this list. Lower is likelier, and infinity forbids the division.

Divisions are chosen at the lowest cost, which is the sum of their scores, plus the division limit
for each item that's still left. With no division limit, as many are made as can be. The mother's
track then ends for good, before this list, and each of the two items starts a daughter's track.
Predictions and scores see only a daughter's own sightings. Both steps from a mother are links, and
may be close calls, but neither is the other's rival. Close calls go by distance alone, so two
divisions with nearly the same score may not be reported.

| `dividing`, a `DivisionOptions` | Meaning | Default |
|-|-|-|
| `limit` | The highest score that a division may have. It may be infinite. | Required |
| `shortest_cycle` | How many lists after the list of her start a daughter may first divide. It never restrains a track with no mother. | 0, for none |

| Result, a `Lineage` | Meaning |
|-|-|
| `tracking` | The `tracks`, `track_of` and `close_calls`, as above |
| `kin[id]` | A track's `mother` if any, its two `daughters` if any, in order, its `founder` and its `generation`. A track with no mother is its own founder, in generation 0. |
| `divisions` | Each division's `mother`, `daughters` and `score`, in the order of their first daughters |

A division limit or a score that's negative or NaN fails with a `DivisionProblem`. For a score, that
names the mother's last sighting, the item that she got and the second item. Your score's own
failure is passed on.

### Rejecting debris by its size
A speck of debris beside a cell is a leftover item within the limit, so by position alone it looks
like a daughter. Sizes tell them apart, since real daughters share their mother's area about evenly.
Keep the area in your item, return infinity if either item is too small to be a daughter, and
otherwise score how far the two are from an even split. This is from the demo:

```stet
fn by_area(seen: [Sighting<Cell>], got: Sighting<Cell>, second: Sighting<Cell>) -> F64 {
  mother = seen[seen.size - 1].item.area
  (a, b) = (got.item.area, second.item.area)
  if min(a, b) <= mother / 4.0 { return F64.infinity() }
  ((a + b - mother).abs() + (a - b).abs()) / mother
}

fn apart_if_alike(a: Cell, b: Cell) -> F64 {
  if min(a.area, b.area) <= max(a.area, b.area) / 4.0 { F64.infinity() } else { apart(a, b) }
}
```
```stet
dividing = DivisionOptions { limit: 0.5, shortest_cycle: 2 }
found = tracking.link_dividing(pictures, Options { limit: 5.0 }, dividing, apart_if_alike, by_area)
```
A mother of 100 scores 0.04 with items of 52 and 48. With two of 100 she scores 1, so a neighbor
that drifts into view is over the division limit, and with a speck of 6 she can't divide at all.

Use size in the distance too, as `apart_if_alike` does. Links are made before any score is asked
for, so otherwise a speck could take a cell's link, or a speck's own track could take a daughter.
But let the distance allow an item of half the size, since each daughter has to be within the limit.

## Speed
`distance` is called for every pair of an item and a track that could continue, and the pairs within
the limit are kept in memory for one list at a time. In bench/main.stet, on one core, a picture of
1,000 cells takes 2 ms and one of 10,000 takes 0.2 s. With no limit every pair is kept, so 10,000
take 5 to 10 s and 4 to 7 GB. Losing the cells at one edge takes 1 to 2 times the time and memory
of gaining them, whatever the limit.

**These scenes are still slow,** if the limit is generous or there's none. Many links then compete,
and the time can grow with the cube of the count. The cure is a limit near the longest real move.
- **Cells vanish in one region while others appear in another,** as when the view pans. If 4,000
  cells lose a tenth at one edge and gain a tenth at the other, that takes 0.2 s with a limit of 10
  times their spacing, 6 s with 33 times, and about 45 s with none.
- **The whole picture moves by many times the cells' spacing,** with no prediction to say so. A row
  of 2,000 that shifts by half its length takes about 20 s with no limit.

If a list's distances within the limit span more than about 14 powers of ten, the search may need
big integers, which are slower. With no limit, one stray cell takes a picture of 2,000 from 0.4 s to
1.4 s.

Divisions measure no distance again, and add under 5% to the time for pictures of 10,000 cells. They
cost more in a crowd where each cell has over a hundred items within its limit, and most divide at
once. That takes about 1.3 times as long.

A few thousand pins add about 2% to the time for pictures of 10,000 cells, or 5% in a dense crowd.

## What's proved and what's only tested
The proofs cover all four calls, unless a call panics or never finishes. They rest on the check of
the search's answer, which every call makes for its links and its divisions.

**These are proved even if your functions count, print or log:**
- Every item is in just the track that `track_of` names, and tracks hold nothing else.
- A track's items come from different lists, in order, with no gap over `max_gap`.
- Each pin's two items are consecutive sightings of one track.
- A track has no daughters or two, which name it as their mother, and have its founder and the next
  generation. `divisions` lists each such family once, in order.

**These are proved if your functions return, have no effects and edit nothing:**
- No link is longer than the limit, as measured from the prediction if there is one.
- Each list's links, then its joins and then its divisions have the lowest cost that keeps the pins.
  A tie goes to the way with more of them.
- No track without daughters ends while an item that it could have taken, within the limit and
  `max_gap`, starts a track without a mother.
- The close calls are just the links that had a rival within the margin. Each is reported once, in
  order, with its nearest rival. A pinned link is never one.
- Daughters start together, within the limit and `max_gap` of their mother's end. Their division has
  the score that you gave it, and keeps to the division limit and the shortest cycle.
- A bad limit, margin or division limit is refused, and a good one isn't.
- A call that succeeds met no negative or NaN distance or score.
- `bad_pin` names one of your pins, and every fault but `out_of_reach` is true of it.

**Three refusals have a gap.** `bad_distance`, `bad_score` and `out_of_reach` are proved to be true
of some track that could be made up. That they're true of your real track, and so that good input
never gets one, is only tested. With no prediction, `out_of_reach` is proved of your real items.

It's also proved that a single pin loads as it was saved, in JSON and in bytes.

**These are only tested:**
- Calls finish without a panic, and so the search passes its check.
- The remaining ties, and the order of the tracks, go as described above.
- Pinning links that a result already has changes no track or division, and never fails.
- The order of the pins and any repeats change nothing, and the right one of several bad pins is
  named.
- The score is asked once about each pair that could divide, and about no other.
- Your own failure is passed on.
- Lists and records of pins load as they were saved.
- Losing cells is about as quick as gaining them.
- A program can be released even if its functions have effects.

### Proving a rule for your own types
The proofs are checked for items of Int, and for the types and functions in the demo, the benchmark
and the two callers in proofs/. To check a rule for yours, copy its claim from tracking.stet or
divisions.stet onto a function of yours that calls the package, as proofs/copied_claims.stet does.
The proof can fail if your distance might panic, as by an overflow. For `divides_at_lowest_cost`,
have your function take the score as a parameter, since the prover doesn't find the proof if the
claim names it.

## Where the code is
- tracking.stet, divisions.stet and pins.stet have the public calls and types.
- linking.stet has the one loop over the lists, and link_choice.stet chooses a list's links.
- matching.stet turns each choice into whole numbers, which assignment.stet solves. rivals.stet
  finds the close calls.
- rules.stet, division_rules.stet and pin_rules.stet define the claims' terms, and proofs/ has the
  lemmas.

Run `stet prove` to check the proofs, and `stet test --scripts` to run the tests.
