# tracking
A Stet package that links unlabeled items across a series of lists into tracks, such as the cells in
each picture from a microscope. You give it the lists, a distance and a limit, and optionally a
prediction. It returns the tracks, their starts and ends, and the links that were close calls.

Add it to a program with `stet add DIR lab/tracking`, where DIR is this folder.

```stet
import lab/tracking { Options }

fn main() {
  pictures: List<List<F64>> = [[0.0, 10.0], [11.0, 1.0], [2.0], [12.0, 3.0]]
  found = tracking.link(pictures, Options { limit: 2.0, max_gap: 1 }, (a, b) => (a - b).abs())
  for track in found.tracks {
    path = track.sightings.map(sighting => sighting.item)
    Console.print("{path} from list {track.start().place.list} to {track.end().place.list}")
  }
}
```
```text
[0, 1, 2, 3] from list 0 to 3
[10, 11, 12] from list 0 to 3
```
Items can be of any type that can be copied. demo/main.stet follows cells in two dimensions with a
prediction, and prints a close call. Run it with `stet run demo/main.stet`.

## Calls
- `link(lists, options, distance)` measures from each track's last item.
- `link_predicted(lists, options, predict, distance)` measures from `predict(seen, list)`. `seen` is
  the track's sightings so far, which may have gaps, and `list` is the number of the list that's being
  linked. A prediction can be of any type, such as a position with an uncertainty.

A distance of infinity forbids a link. A distance, limit or margin that's negative or NaN fails with
a `Problem`. If your own function fails, its failure is passed on.

| Option | Meaning | Default |
|-|-|-|
| `limit` | The longest distance that a link may have. It may be infinite. | Required |
| `max_gap` | How many lists in a row a track may be missing from | 0 |
| `rival_margin` | How much longer than a link a rival may be, and still make it a close call | A tenth of the limit, so set it if the limit is huge |

| Result | Meaning |
|-|-|
| `tracks` | The tracks, in the order of their starts. Each has `sightings`, `start()` and `end()`. A sighting has the `item` and its `place`, which is a `list` and an `index`. |
| `track_of[list][index]` | The number of an item's track |
| `close_calls` | Each doubtful `link`, with its nearest `rival`. Both have `from`, `to` and `distance`. |

## How it links
Each list goes through three steps.
1. The open tracks, which were in the previous list, are linked to its items at the lowest cost. That
   is the sum of the links' distances, plus the limit for each track that gets no item.
2. Tracks that have been missing for up to `max_gap` lists are joined to the remaining items, at the
   lowest cost too.
3. Each item that's still left starts a track.

Tracks never split or merge. To favor several short links over one long one, return the square of
the distance, and square the limit.

A link's *rival* is another pair within the limit that has the same track or the same item. It's
judged by its own distance, even if its other end was needed elsewhere, so it can be the shorter.

## Speed
`distance` is called for every pair of an item and a track that could continue, and the pairs within
the limit are kept in memory for one list at a time. In bench/main.stet, on one core, a picture of
1,000 cells takes 2 ms and one of 10,000 takes 0.2 s. If nearly all pairs are within the limit and
compete, the time can grow with the cube of the count: the worst scene there takes 5 s for 2,000.

## What's proved
The search for the cheapest links isn't proved. Its answer is **checked on every call**, and a wrong
one would panic. For calls that return, these are proved of both `link` and `link_predicted`:
- Every item is in exactly one track, the one that `track_of` names, and tracks hold nothing else.
- A track holds at most one item from each list, in the order of the lists.
- No link bridges more than `max_gap` missing lists.
- No link is longer than the limit, by your distance and prediction, as long as those have no effects
  and edit nothing.

The proofs are checked for items of Int, and of the types in the demo and the benchmark.

It's also proved that an answer which passes the check has the lowest total of the whole-number costs
that the search was given. Finding all the candidates and turning their distances into those costs is
only tested. It keeps about 15 digits of the limit, so totals that are closer than that may be taken
for a tie.

The lowest cost from end to end, the close calls, the order of the tracks and the failures are **only
tested**. The first three are judged on random scenes, where the cost is compared with an exhaustive
search. That calls finish without a panic is only tested too.
