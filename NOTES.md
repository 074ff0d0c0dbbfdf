# Notes

## Open questions
1. **When are tracks joined?** SPEC.md says that each list is linked, and "then" tracks are joined.
   That could be after each list, or once at the end. We join after each list, so that a prediction
   always sees the whole track, and a cell keeps its speed across an absence. The price is that a
   join never waits for a better item in a later list. With a limit of 2, the lists [0], [], [1.9],
   [-0.5] join 0 to 1.9, leave -0.5 alone, and report no close call.
2. **What does it cost not to link?** "The lowest cost" needs an answer, or the cheapest plan would
   link nothing. We charge the limit for each track that gets no item. So two long links can lose to
   one short one, and a cell that leaves doesn't pull a row of its neighbors onto the wrong tracks.
3. **Where is the limit measured from?** With a prediction, we measure from the predicted position,
   so two sightings in a row may be further apart than the limit. A join has the same limit as any
   other link, however long the absence was.
4. **What is "nearly as good"?** We take a rival to be another pair within the limit that shares the
   link's track or its item, and is at most a margin longer than the link. The caller can set the
   margin, which is otherwise a tenth of the limit, or with no limit, a tenth of the link. That
   has two weak spots. A huge limit makes a huge margin: under 1e9, a rival at 1e6 makes a link of 1
   a close call. The default could be a tenth of the link always. And from [0, 5] to [0, -5], the
   link 0 to 0 isn't reported, though swapping both links costs the same. Judging a rival by the
   best total without the link would catch that, but takes another search for each link.

## Rules that must always hold
1. Every item belongs to exactly one track, even if it is alone there.
2. A track holds at most one item from each list, in the order of the lists.
3. No link is longer than the limit.
4. No link bridges more missing lists than I allowed.
5. No other way of linking a list to the open tracks costs less, and the same goes for joining what
   is left of it to the absent tracks.
6. I'm told of every link that had a rival nearly as good, and of no other.

## Other rules
- A link of exactly the limit is made, if nothing competes with it.
- With no limit, as many tracks are linked as can be.
- When two ways of linking cost the same, the one with more links is taken. After that the order of
  the items decides, so the same input always gives the same tracks. If one of two equally near
  items is left over, it's the later. If one of two equally near tracks gets nothing, it's the one
  that started later.
- Of two equal rivals, a close call names the one from the earlier track, or if they share a track,
  the one to the earlier item.
- The options are checked even if there are no lists.
