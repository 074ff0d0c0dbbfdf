# Notes

## Open questions
None.

## Rules that must always hold
1. Every item belongs to exactly one track, even if it is alone there.
2. A track holds at most one item from each list, in the order of the lists.
3. No link is longer than the limit.
4. No link bridges more missing lists than I allowed.
5. No other way of linking a list to the open tracks that keeps the pins costs less, and the same
   goes for joining what is left of it to the absent tracks.
6. I'm told of every link that had a rival nearly as good, and of no other. Both steps from a mother
   to her daughters are links, and neither is the other's rival. A pair that a pin rules out is no
   rival, so a pinned link is never a close call.
7. No track without daughters ends while an item within its reach starts a track without a mother.
8. A track has no daughters or exactly two. They name it as their mother, start together in a list
   after its end, and lie within the limit and the allowed gap of it.
9. No division exceeds the division limit or comes before the shortest cycle, and no other choice of
   a list's divisions that keeps the pins costs less.
10. In every result, each pin's two items are consecutive sightings of one track. A pin that can't
    be followed fails the call, and the failure names it. A pin never lifts the limit or the
    allowed gap, so with a limit of 3, a pin from 0 to 4 fails the call.
11. Pinning links that a result already has, beside any pins that it came from, never changes its
    tracks or divisions, and never fails the call. Its close calls may change.
12. A program can be released even if its distance, prediction or score counts, prints or logs.
13. With no pins, every answer is as it was before there were pins, except that an exact tie goes
    as the rules below say. A scene that was quick then is still quick.
14. Losing the cells at one edge takes about as long as gaining them, whatever the limit.
15. A pin that I save and load, as JSON or as bytes, is the same pin.

## Other rules
- Tracks are joined after each list, so a prediction always sees the whole track, and a join never
  waits for a better item in a later list. With a limit of 2, the lists [0], [], [1.9], [-0.5] join
  0 to 1.9, leave -0.5 alone, and report no close call.
- A track that gets no item costs the limit, so two long links can lose to one short one.
- With a prediction, the limit is measured from the predicted position, so two sightings in a row
  may be further apart than the limit. A join has the same limit, however long the absence was.
- The default margin is a tenth of a finite limit, however huge. Under 1e9, a rival at 1e6 makes a
  link of 1 a close call.
- A rival is judged by its own distance, and not by the best total without the link. From [0, 5] to
  [0, -5], the link 0 to 0 isn't reported, though swapping both links costs the same.
- A link of exactly the limit is made, if nothing competes with it. So is a division of exactly the
  division limit.
- With no limit, as many tracks are linked as can be. With no division limit, as many divide.
- When two ways of linking cost the same, the one with more links is taken. After that the order of
  the items decides, so the same input always gives the same tracks: each item in turn gets the
  nearest track that it can still have, or of equally near ones, the one that started first. So if
  one of two equally near items is left over, it's the later. If one of two equally near tracks gets
  nothing, it's the one that started later. Ties between divisions go the same way, by their scores.
- Where the earlier track and the earlier item clash in a tie, divisions go as links do. Say that
  track 0 scores 1 with item A, track 1 scores 1 with item B, and track 2 scores 0 with either.
  Track 2 gets the earlier item, A, so track 0 goes without, and not track 1.
- Of two equal rivals, a close call names the one from the earlier track, or if they share a track,
  the one to the earlier item.
- A mother's track ends for good. She's never joined to a later item, and is no rival for one.
- The options are checked even if there are no lists: the limit, then the margin, then the division
  limit, and then the pins.
- The order of the pins doesn't even change which one a failure names. They're checked in the order
  of their first places and then their second, so of two that clash, the later is named. A pin
  that's out of reach is only found when its second item's list is linked. Of several into that
  list, the one with the earliest first place is named.
- A division can't be pinned. A pin from a mother to one daughter makes a plain link.
- Pins don't change what's measured. A waiting track is still predicted in each list, and a negative
  or NaN distance fails the call even if a pin rules that pair out.
