# tracking
A Stet package that links unlabeled items across a series of lists into tracks, such as the cells in
each picture from a microscope. You give it the lists, a distance and a limit, and optionally a
prediction. It returns the tracks, their starts and ends, and the links that were close calls.

Add it to a program with `stet add DIR lab/tracking`, where DIR is this folder.

```stet
import lab/tracking { Options }

fn main() {
  pictures: List<List<F64>> = [[0.0, 10.0], [11.0, 1.0], [2.0], [12.0, 3.0]]
  found = tracking.link(pictures, Options { limit: 2.0, max_gap: 1 }, (a, b) => (a - b).abs())
  for track in found.tracks {
    path = track.sightings.map(sighting => sighting.item)
    Console.print("{path} from list {track.start().place.list} to {track.end().place.list}")
  }
}
```
```text
[0, 1, 2, 3] from list 0 to 3
[10, 11, 12] from list 0 to 3
```
Items can be of any type that can be copied and borrows nothing, so use Text and not Str.
demo/main.stet follows cells in two dimensions with a prediction, and prints a close call. Run it
with `stet run demo/main.stet`.

## Calls
- `link(lists, options, distance)` measures from each track's last item.
- `link_predicted(lists, options, predict, distance)` measures from `predict(seen, list)`. `seen` is
  the track's sightings so far, which may have gaps, and `list` is the number of the list that's being
  linked. A prediction can be of any type, such as a position with an uncertainty.

A distance of infinity forbids a link. A distance, limit or margin that's negative or NaN fails with
a `Problem`. If your own function fails, its failure is passed on.

| Option | Meaning | Default |
|-|-|-|
| `limit` | The longest distance that a link may have. It may be infinite. | Required |
| `max_gap` | How many lists in a row a track may be missing from | 0 |
| `rival_margin` | How much longer than a link a rival may be, and still make it a close call | A tenth of the limit, so set it if the limit is huge. With no limit, a tenth of the link |

| Result | Meaning |
|-|-|
| `tracks` | The tracks, in the order of their starts. Each has `sightings`, `start()` and `end()`. A sighting has the `item` and its `place`, which is a `list` and an `index`. |
| `track_of[list][index]` | The number of an item's track |
| `close_calls` | Each doubtful `link`, with its nearest `rival`. Both have `from`, `to` and `distance`. |

## How it links
Each list goes through three steps.
1. The open tracks, which were in the previous list, are linked to its items at the lowest cost. That
   is the sum of the links' distances, plus the limit for each track that gets no item.
2. Tracks that have been missing for up to `max_gap` lists are joined to the remaining items, at the
   lowest cost too.
3. Each item that's still left starts a track.

Totals are compared exactly, however much the distances differ in size.

Tracks never split or merge. To favor several short links over one long one, return the square of
the distance, and square the limit.

A link's *rival* is another pair within the limit that has the same track or the same item. It's
judged by its own distance, even if its other end was needed elsewhere, so it can be the shorter.
If two tracks could swap items at no extra cost, it may be that only the longer link is reported.

## Speed
`distance` is called for every pair of an item and a track that could continue, and the pairs within
the limit are kept in memory for one list at a time. In bench/main.stet, on one core, a picture of
1,000 cells takes 2 ms and one of 10,000 takes 0.2 s. If nearly all pairs are within the limit and
compete, the time can grow with the cube of the count: the worst scene there takes 14 s for 2,000.

If a list's distances within the limit span more than about 14 powers of ten, the search may need
big integers, which are slower. With no limit, one stray cell takes a picture of 2,000 from 0.4 s to
1.4 s.

## What's proved
The search for the cheapest links isn't proved. Its answer is **checked on every call**, and a wrong
one would panic. For calls that return, these are proved of both `link` and `link_predicted`:
- Every item is in exactly one track, the one that `track_of` names, and tracks hold nothing else.
- A track holds at most one item from each list, in the order of the lists.
- No link bridges more than `max_gap` missing lists.
- No link is longer than the limit.
- No other way of linking a list to the open tracks costs less, or the same with more links. With
  no limit, none has more links, or as many with a shorter total. The same goes for joining what's
  left of it to the absent tracks. This rests on the check.
- No track ends while an item within its limit and `max_gap` starts another, unless their distance
  is infinite. This rests on the check too.
- The close calls are just the links that had a rival within the margin. Each is reported once, in
  order, with its nearest rival, or the first of equal ones.
- A bad limit or margin is refused, even with no lists, and a good one isn't. `bad_distance` only
  names an item to which your function can give a negative or NaN distance, and a call that succeeds
  met no such distance.

Those that mention a distance suppose that your distance and prediction return, have no effects and
edit nothing. The proofs are checked for items of Int, and for the types and functions in the demo
and the benchmark. To check them for yours, repeat the claim on your own function that calls the
package. The claims are in tracking.stet, and their main terms are in rules.stet,
matching.stet and rivals.stet.

These are **only tested**:
- Which of two ways with the same cost and as many links is taken, and the order of the tracks.
- Which track a `bad_distance` names, and that your own failure is passed on.
- That calls finish without a panic, and so that the search passes its check.
