# tracking
A Stet package that links unlabeled items across a series of lists into tracks, such as the cells in
each picture from a microscope. You give it the lists, a distance and a limit, and optionally a
prediction. It returns the tracks, their starts and ends, and the links that were close calls.
If you ask, it also follows cells through their [divisions](#divisions), and keeps the links that
you've [pinned](#pins).

Add it to a program with `stet add DIR lab/tracking`, where DIR is this folder.

```stet
import lab/tracking { Options }

fn main() {
  pictures: List<List<F64>> = [[0.0, 10.0], [11.0, 1.0], [2.0], [12.0, 3.0]]
  found = tracking.link(pictures, Options { limit: 2.0, max_gap: 1 }, (a, b) => (a - b).abs())
  for track in found.tracks {
    path = track.sightings.map(sighting => sighting.item)
    Console.print("{path} from list {track.start().place.list} to {track.end().place.list}")
  }
}
```
```text
[0, 1, 2, 3] from list 0 to 3
[10, 11, 12] from list 0 to 3
```
Items can be of any type that can be copied and borrows nothing, so use Text and not Str.
demo/main.stet follows cells in two dimensions with a prediction, pins a close call's rival, and
prints a family tree. Run it with `stet run demo/main.stet`.

## Calls
- `link(lists, options, distance)` measures from each track's last item.
- `link_predicted(lists, options, predict, distance)` measures from `predict(seen, list)`. `seen` is
  the track's sightings so far, which may have gaps, and `list` is the number of the list that's being
  linked. A prediction can be of any type, such as a position with an uncertainty.

A distance of infinity forbids a link. A distance, limit or margin that's negative or NaN fails with
a `Problem`. If your own function fails, its failure is passed on.

| Option | Meaning | Default |
|-|-|-|
| `limit` | The longest distance that a link may have. It may be infinite. | Required |
| `max_gap` | How many lists in a row a track may be missing from | 0 |
| `rival_margin` | How much longer than a link a rival may be, and still make it a close call | A tenth of the limit, so set it if the limit is huge. With no limit, a tenth of the link |
| `pins` | The links that have to be made. See [Pins](#pins). | None |

| Result | Meaning |
|-|-|
| `tracks` | The tracks, in the order of their starts. Each has `sightings`, `start()` and `end()`. A sighting has the `item` and its `place`, which is a `list` and an `index`. |
| `track_of[list][index]` | The number of an item's track |
| `close_calls` | Each doubtful `link`, with its nearest `rival`. Both have `from`, `to` and `distance`. |

## How it links
Each list goes through three steps.
1. The open tracks, which were in the previous list, are linked to its items at the lowest cost. That
   is the sum of the links' distances, plus the limit for each track that gets no item.
2. Tracks that have been missing for up to `max_gap` lists are joined to the remaining items, at the
   lowest cost too.
3. Each item that's still left starts a track.

Totals are compared exactly, however much the distances differ in size. A tie goes to the way with
more links. After that, each item in turn gets the nearest track that it can still have, or of
equally near ones, the one that started first.

Tracks never merge, and only split if you ask for divisions. To favor several short links over one
long one, return the square of the distance, and square the limit.

A link's *rival* is another pair within the limit that has the same track or the same item, unless a
pin rules it out. It always leads to the same list as the link, so a nearer item in a later list is
no rival. It's judged by its own distance, even if its other end was needed elsewhere, so it can be
the shorter. If two tracks could swap items at no extra cost, it may be that only the longer link is
reported.

## Pins
A `Pin` has two places, and says that the item at `to` is the very next sighting of the one at
`from`. All four calls follow the pins in their `Options`. The order of the pins doesn't matter, and
a repeated one counts once.

If the pictures show that a close call's rival was right, make a pin of its two places, and link
again:

```stet
import lab/tracking { Options, Pin }

fn apart(a: F64, b: F64) -> F64 { (a - b).abs() }

fn main() {
  pictures: List<List<F64>> = [[0.0, 2.0], [0.75, 1.25]]
  var options = Options { limit: 3.0, rival_margin: 1.0 }
  found = tracking.link(pictures, options, apart)

  rival = found.close_calls[0].rival
  options.pins.push(Pin { from: rival.from, to: rival.to })
  for track in tracking.link(pictures, options, apart).tracks {
    Console.print("{track.sightings.map(sighting => sighting.item)}")
  }
}
```
```text
[0, 1.25]
[2, 0.75]
```
**Pinning the rival of a mother's step can remove her division.** A division can't be pinned, and a
pin always makes a plain link. So she continues as that one item, and the items that were her
daughters lose their mother.

Keep the pins for later runs. They name places, so they last as long as each list keeps its items in
the same order, and the lists keep their numbers. `Pin` and `Place` are both `Json` and `Bytes`, so
you can save them alone, or in a record such as `data Saved is Json, Bytes { pins: List<Pin> }`. In
JSON, a pin is `{"from":{"list":0,"index":0},"to":{"list":1,"index":1}}`.

- A pinned track waits for its item. It takes no other until then, and doesn't divide at that step.
  The item goes to no other track, not even as a daughter.
- Everything else is linked, joined and divided around the pins, at the lowest cost.
- A pinned link is never a close call, and a pair that a pin rules out is no rival.
- Pinning links that a result already has, from one sighting of a track to its next, changes none of
  its tracks or divisions, so long as you keep any pins that it came from.
- Predictions and scores see a pinned sighting like any other, so a correction carries on.

A pin doesn't lift the limit or `max_gap`. One that can't be followed fails the call with
`bad_pin(pin, fault)`, which is a `Problem`.

| `fault`, a `PinFault` | Meaning |
|-|-|
| `no_such_item` | One of its places isn't in the lists. |
| `not_forward` | `to` isn't in a later list than `from`. |
| `gap_too_long` | It bridges more than `max_gap` lists. |
| `clashes_with(other)` | Another pin leads from the same item or to the same item. |
| `out_of_reach` | Its distance is over the limit, or infinite. With a prediction, that's measured from where the track is expected, which other pins can change. |

## Divisions
- `link_dividing(lists, options, dividing, distance, score)` links as `link` does.
- `link_predicted_dividing(lists, options, dividing, predict, distance, score)` links as
  `link_predicted` does.

In each list, after the links and joins, a track that got an item may take one leftover item as
well, if that's within its `limit` too. `score(seen, got, second)` is asked about just those pairs,
where the shortest cycle allows. `seen` is the track's sightings before this list, and the other two
are sightings of this list. Lower is likelier, and infinity forbids the division.

Divisions are chosen at the lowest cost, which is the sum of their scores, plus the division limit
for each item that's still left. With no division limit, as many are made as can be. The mother's
track then ends for good, before this list, and each of the two items starts a daughter's track.
Predictions and scores see only a daughter's own sightings. Both steps from a mother are links, and
may be close calls, but neither is the other's rival.

| `dividing`, a `DivisionOptions` | Meaning | Default |
|-|-|-|
| `limit` | The highest score that a division may have. It may be infinite. | Required |
| `shortest_cycle` | How many lists after the list of her start a daughter may first divide. It never restrains a track with no mother. | 0, for none |

| Result, a `Lineage` | Meaning |
|-|-|
| `tracking` | The `tracks`, `track_of` and `close_calls`, as above |
| `kin[id]` | A track's `mother` if any, its two `daughters` if any, in order, its `founder` and its `generation`. A track with no mother is its own founder, in generation 0. |
| `divisions` | Each division's `mother`, `daughters` and `score`, in the order of their first daughters |

A division limit or a score that's negative or NaN fails with a `DivisionProblem`. For a score, that
names the mother's last sighting, the item that she got and the second item. Your score's own
failure is passed on.

### Rejecting debris by its size
A speck of debris beside a cell is a leftover item within the limit, so by position alone it looks
like a daughter. Sizes tell them apart, since real daughters share their mother's area about evenly.
Keep the area in your item, return infinity if either item is too small to be a daughter, and
otherwise score how far the two are from an even split. This is from the demo:

```stet
fn by_area(seen: [Sighting<Cell>], got: Sighting<Cell>, second: Sighting<Cell>) -> F64 {
  mother = seen[seen.size - 1].item.area
  (a, b) = (got.item.area, second.item.area)
  if min(a, b) <= mother / 4.0 { return F64.infinity() }
  ((a + b - mother).abs() + (a - b).abs()) / mother
}

fn apart_if_alike(a: Cell, b: Cell) -> F64 {
  if min(a.area, b.area) <= max(a.area, b.area) / 4.0 { F64.infinity() } else { apart(a, b) }
}
```
```stet
dividing = DivisionOptions { limit: 0.5, shortest_cycle: 2 }
found = tracking.link_dividing(pictures, Options { limit: 5.0 }, dividing, apart_if_alike, by_area)
```
A mother of 100 scores 0.04 with items of 52 and 48. With two of 100 she scores 1, so a neighbor
that drifts into view is over the division limit, and with a speck of 6 she can't divide at all.

Use size in the distance too, as `apart_if_alike` does. Links are made before any score is asked
for, so otherwise a speck could take a cell's link, or a speck's own track could take a daughter.
But let the distance allow an item of half the size, since each daughter has to be within the limit.

## Speed
`distance` is called for every pair of an item and a track that could continue, and the pairs within
the limit are kept in memory for one list at a time. In bench/main.stet, on one core, a picture of
1,000 cells takes 2 ms and one of 10,000 takes 0.2 s. With no limit every pair is kept, so 10,000
take 5 to 10 s and 4 to 7 GB. Losing the cells at one edge takes 1 to 2 times the time and memory
of gaining them, whatever the limit.

**These scenes are still slow,** if the limit is generous or there's none. Many links then compete,
and the time can grow with the cube of the count. The cure is a limit near the longest real move.
- **Cells vanish in one region while others appear in another,** as when the view pans. If 4,000
  cells lose a tenth at one edge and gain a tenth at the other, that takes 0.2 s with a limit of 10
  times their spacing, 6 s with 33 times, and about 45 s with none.
- **The whole picture moves by many times the cells' spacing,** with no prediction to say so. A row
  of 2,000 that shifts by half its length takes about 20 s with no limit.

If a list's distances within the limit span more than about 14 powers of ten, the search may need
big integers, which are slower. With no limit, one stray cell takes a picture of 2,000 from 0.4 s to
1.4 s.

Divisions measure no distance again, and add under 5% to the time for pictures of 10,000 cells. They
cost more in a crowd where each cell has over a hundred items within its limit, and most divide at
once. That takes about 1.3 times as long.

A few thousand pins add about 2% to the time for pictures of 10,000 cells, or 5% in a dense crowd.

## What's proved
The search for the cheapest links or divisions isn't proved. Its answer is **checked on every
call**, and one that isn't allowed or isn't the cheapest would panic. The rules on tracks and
divisions below rest on that check.

These are proved of all four calls, unless they panic or never finish:
- Every item is in exactly one track, the one that `track_of` names, and tracks hold nothing else.
- A track holds at most one item from each list, in the order of the lists.
- No link bridges more than `max_gap` missing lists.
- No link is longer than the limit. With a prediction, it's measured from the predicted position.
- Each pin's two items are consecutive sightings of one track.
- Each list is linked to the open tracks at the lowest cost that keeps the pins, and what's left of
  it is joined to the absent tracks in the same way. A tie goes to the way with more links. With no
  limit, as many links are made as can be, with the shortest total. This holds of each step, before
  any track divides, and not of the whole series.
- No track ends while an item within its limit and `max_gap` starts another, unless their distance
  is infinite. This leaves out a mother's end and a daughter's start.
- The close calls are just the links that had a rival within the margin, in the same list. Each is
  reported once, in order, with its nearest rival, or the first of equal ones. A pair that a pin
  rules out is no rival, and a pinned link is never a close call.
- A bad limit or margin is refused, even with no lists, and a good one isn't.
- A call that succeeds met no negative or NaN distance. `bad_distance` means that your function can
  give one for the item that it names, but see the gap below.
- `bad_pin` names one of your pins, with a fault that's true of it. For `out_of_reach` with a
  prediction, see the gap below.

These are also proved of `link_dividing` and `link_predicted_dividing`:
- A track has no daughters or two, in order, and just those name it as their mother. They have its
  founder and the next generation. A track with no mother is its own founder, in generation 0.
- `divisions` has one for each track with daughters, in the order of the first daughters, with the
  score that your function gave it.
- Daughters start together, in a list after their mother's end, within her limit and `max_gap`.
- No division exceeds the division limit, or comes before the shortest cycle.
- Given a list's links and joins, its divisions have the lowest cost that keeps the pins. A tie goes
  to the choice with more divisions. With no division limit, as many are made as can be, with the
  lowest sum of scores.
- Both steps from a mother are judged for close calls. That goes by distance alone, so two divisions
  with nearly the same score may not be reported.
- If the other options are good, a bad division limit is refused, even with no lists, and a good one
  isn't.
- In a call that succeeds, no pair that could divide had a negative or NaN score. `bad_score` means
  that your function can give one for the two items that it names, but see the gap below.

It's also proved that a single pin loads as it was saved, in JSON and in bytes. Lists and records of
them are only tested.

**A gap in three refusals.** `bad_distance`, `bad_score`, and `out_of_reach` with a prediction are
only proved to be true of some track that could be made up. That they're true of your real track,
and so that good input never gets one of them, is only tested.

These are **only tested** too:
- Which of two ways with the same cost and as many links or divisions is taken, and the order of the
  tracks.
- That pinning links that a result already has changes no track or division, and never fails.
- That the score is asked once about each pair that could divide, and about no other.
- That your own failure is passed on.
- That the order of the pins and any repeats change nothing, and which of several bad pins is named.
- That losing cells is about as quick as gaining them, by test/lost_edge.stet.
- That calls finish without a panic, and so that the search passes its check.

### Your own types and functions
Your functions may count, print or log. It's then still proved that each item is in one track, that
tracks are in order and within `max_gap`, that pins are followed, and that mothers and daughters
agree. The other rules suppose that your functions return, have no effects and edit nothing. The
proofs are checked for items of Int, and for the types and functions in the demo, the benchmark and
proofs/effects.stet. That a program with such effects releases is only tested, by test/release.sh.

To check a rule for your types, copy its claim onto a function of yours that calls the package. The
proof can fail if your distance might panic, as by an overflow. For `divides_at_lowest_cost`, have
your function take the score as a parameter, since the prover doesn't find the proof if the claim
names it. The claims are in tracking.stet and divisions.stet, and their main terms are in
rules.stet, division_rules.stet, pin_rules.stet, matching.stet and rivals.stet.
