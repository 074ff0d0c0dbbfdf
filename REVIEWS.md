# Reviews

## 2027-01-09, at 42094b3: no bug found
All of this ran from separate programs that added the package with `stet add`.
- **Answers.** 100,000 random scenes went through the four calls, and were judged by a new model in
  exact fractions. They had up to 6 lists of 7 items, many ties, distances and scores from 5e-324 to
  infinity, limits of 0 and infinity, gaps up to 2^56, and shuffled, repeated and clashing pins. The
  costs, ties, pins and close calls were right in all 92,294 that returned tracks. The rest each
  named one of the pins. Their reasons were true, leaving aside `out_of_reach` with a prediction,
  which the model didn't judge.
- **Time.** Pictures of 10,000 cells with drift, on grids full of ties, half lost or doubled, and in
  sorted order each took 5 s or less. 3,000 pins slowed no run, from a limit of 30 to none. Two
  cells in 500,000 lists, all pinned, took 0.6 s.
- **Callers.** Both of README.md's programs, the demo, the benchmark, items of Text, a distance that
  edits a counter, and a pin at place 2^56 all did as they should.

### For the owner to decide
None of these breaks a written rule, but each could hurt a user. Items are numbers, the distance is
their difference, and the limit is 3 unless it's given.
1. **Pinning the right daughter removes the division.** Take [10], [8.5, 11.75, 12], with a division
   limit of 1 and the ticket's midpoint score. The 10 divides into 8.5 and 11.75, and a close call
   names the rival 10 to 12. Pinning that, as README.md shows, gives [10, 12], [8.5] and [11.75],
   with no division and no warning. The ticket asks for this, but nothing can pin a daughter.
2. **A pin silently names another cell if a list is reordered.** In [0, 2], [0.75, 1.25], pin 0 to
   1.25. Rerun with the second list as [1.25, 0.75], and the same pin forces 0 to 0.75, with no
   close call. Finding the cells again in the same pictures could do that.
3. **Some doubtful choices make no close call.**
   - A rival in a later list: [0], [], [1.9], [-0.5], with a limit of 2 and a gap of 2, joins 0 to
     1.9, though -0.5 is far nearer.
   - A tie in scores: in [10], [8.5, 11.75, 12.5], if every division scores 0.5, only the order
     makes 11.75 the daughter and not 12.5. Rivals are judged by distance alone.
   - A free swap: in [0, 5], [0, -5], with a limit of 10, only 5 to -5 is reported, and not 0 to 0.
4. **A pin can't exceed the limit** (NOTES.md, question 1). In the ticket's case 5, the pin 2.5 to 1
   works alone, but fails the call once 0 to 2.5 is pinned too. The failure names only the first.
5. **One tiny distance can make a contested run five times as slow.** README.md warns of distances
   that span 14 powers of ten, but rounding alone can cause that. With squared distances and no
   limit, a row of 2,000 cells that shifts by half its length takes 21 s if they're 1 apart, and
   100 s if they're 0.1 apart. A drifting picture of 10,000, with about 300 items within each cell's
   limit, goes from 3.4 s to 18 s if one item is 1e-13 from a track.
6. **Pins can't be saved directly,** though they're meant to be kept between runs. A caller's
   `data Saved is Json { pins: List<Pin> }` doesn't compile, and nor does `is Bytes`. They can't add
   `Pin is Json` either, so they have to convert to a type of their own.
