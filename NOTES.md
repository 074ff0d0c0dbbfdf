# Notes

## Open questions
None.

## Rules that must always hold
1. Every item belongs to exactly one track, even if it is alone there.
2. A track holds at most one item from each list, in the order of the lists.
3. No link is longer than the limit, or bridges more missing lists than I allowed, even if it's
   pinned. Both steps from a mother to her daughters are links.
4. No other way of linking a list to the open tracks that keeps the pins costs less. The same goes
   for joining what is left of it to the absent tracks, and then for choosing its divisions.
5. I'm told of every link that had a rival nearly as good, and of no other. A mother's two links
   aren't each other's rivals. A pair that a pin rules out is no rival, so a pinned link is never a
   close call.
6. No track without daughters ends while an item within its reach starts a track without a mother.
7. A track has no daughters or exactly two. They name it as their mother, and start together in a
   list after its end.
8. No division exceeds the division limit or comes before the shortest cycle.
9. In every result, each pin's two items are consecutive sightings of one track. A pin that can't be
   followed fails the call, and the failure names it.
10. Pinning links that a result already has, beside any pins that it came from, never changes its
    tracks or divisions, and never fails the call. Its close calls may change.
11. A pin that I save and load, as JSON or as bytes, is the same pin.
12. A program can be released even if its distance, prediction or score counts, prints or logs.
13. Losing the cells at one edge takes about as long as gaining them, whatever the limit.

## Other rules
- Ties between divisions go as README.md says that ties between links do, with scores in place of
  distances. Say that track 0 scores 1 with item A, track 1 scores 1 with the later item B, and
  track 2 scores 0 with either. A chooses first and gets track 2, so track 0 goes without. Of two
  equal rivals, a close call names the one from the earlier track, or else to the earlier item.
- A join has the same limit as any other link, however long the absence was.
- A mother is no rival for an item in a list after her division.
- The options are checked before any list is linked, even if there are no lists: the limit, then the
  margin, then the division limit, and then the pins, by their first places and then their second.
  So of two pins that clash, the later is named.
- A pin that's out of reach is only found when its second item's list is linked. Of several into
  that list, the one with the earliest first place is named.
- Pins don't change what's measured. A waiting track is still predicted in each list, and a negative
  or NaN distance fails the call even if a pin rules that pair out.
