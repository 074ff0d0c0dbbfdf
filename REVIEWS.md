# Reviews

## 2027-01-09, at 42094b3: no bug found
All of this ran from separate programs that added the package with `stet add`.
- **Answers.** 100,000 random scenes went through the four calls, and were judged by a new model in
  exact fractions. They had up to 6 lists of 7 items, many ties, distances and scores from 5e-324 to
  infinity, limits of 0 and infinity, gaps up to 2^56, and shuffled, repeated and clashing pins. The
  costs, ties, pins and close calls were right in all 92,294 that returned tracks. The rest each
  named one of the pins. Their reasons were true, leaving aside `out_of_reach` with a prediction,
  which the model didn't judge.
- **Time.** Pictures of 10,000 cells with drift, on grids full of ties, half lost or doubled, and in
  sorted order each took 5 s or less. 3,000 pins slowed no run, from a limit of 30 to none. Two
  cells in 500,000 lists, all pinned, took 0.6 s.
- **Callers.** Both of README.md's programs, the demo, the benchmark, items of Text, a distance that
  edits a counter, and a pin at place 2^56 all did as they should.

### For the owner to decide
None of these breaks a written rule, but each could hurt a user. Items are numbers, the distance is
their difference, and the limit is 3 unless it's given.
1. **Pinning the right daughter removes the division.** Take [10], [8.5, 11.75, 12], with a division
   limit of 1 and the ticket's midpoint score. The 10 divides into 8.5 and 11.75, and a close call
   names the rival 10 to 12. Pinning that, as README.md shows, gives [10, 12], [8.5] and [11.75],
   with no division and no warning. The ticket asks for this, but nothing can pin a daughter.
2. **A pin silently names another cell if a list is reordered.** In [0, 2], [0.75, 1.25], pin 0 to
   1.25. Rerun with the second list as [1.25, 0.75], and the same pin forces 0 to 0.75, with no
   close call. Finding the cells again in the same pictures could do that.
3. **Some doubtful choices make no close call.**
   - A rival in a later list: [0], [], [1.9], [-0.5], with a limit of 2 and a gap of 2, joins 0 to
     1.9, though -0.5 is far nearer.
   - A tie in scores: in [10], [8.5, 11.75, 12.5], if every division scores 0.5, only the order
     makes 11.75 the daughter and not 12.5. Rivals are judged by distance alone.
   - A free swap: in [0, 5], [0, -5], with a limit of 10, only 5 to -5 is reported, and not 0 to 0.
4. **A pin can't exceed the limit** (NOTES.md, question 1). In the ticket's case 5, the pin 2.5 to 1
   works alone, but fails the call once 0 to 2.5 is pinned too. The failure names only the first.
5. **One tiny distance can make a contested run five times as slow.** README.md warns of distances
   that span 14 powers of ten, but rounding alone can cause that. With squared distances and no
   limit, a row of 2,000 cells that shifts by half its length takes 21 s if they're 1 apart, and
   100 s if they're 0.1 apart. A drifting picture of 10,000, with about 300 items within each cell's
   limit, goes from 3.4 s to 18 s if one item is 1e-13 from a track.
6. **Pins can't be saved directly,** though they're meant to be kept between runs. A caller's
   `data Saved is Json { pins: List<Pin> }` doesn't compile, and nor does `is Bytes`. They can't add
   `Pin is Json` either, so they have to convert to a type of their own.

## 2027-01-09, at 11f1c20: three bugs
This looked where the review above didn't, again from separate programs.

### Bugs, worst first
1. **A program can't be released if its distance or prediction has an effect,** such as counting its
   calls or logging its progress. Run `stet new DIR tool`, add the package, remove the starter's
   tests and rules.stet, and make this src/main.stet:
   ```stet
   import lab/tracking { Options }

   fn main() {
     var calls = 0
     found = tracking.link([[0.0], [1.0]], Options { limit: 3.0 }, (a, b) => {
       calls += 1
       (a - b).abs()
     })

     Console.print("{found.tracks.size} {calls}")
   }
   ```
   - **Right:** `stet release` ships it. It has no claims, `stet build` takes it, and it prints
     `1 1`. README.md only says that the rules about distances suppose no effects, and the package's
     own tests pass such functions. With the package as of 4ccbab9, it releases at once.
   - **Seen:** after 105 s, `release: FAILED: 2 claims aren't proved`, at the package's
     tracking.stet:242 and 374. `stet prove` fails the same way. So does a release whose distance
     calls `Console.print`, and one whose prediction calls `Log.line` fails at line 242. The program
     above was already refused with the package as of a591589, before divisions and pins.
   - **These did release:** README.md's first program, the demo, items that hold Text and Lists, a
     distance that fails, one that reads a captured list, and a score that edits a list.
2. **With no limit or a generous one, losing the cells at one edge takes minutes.** Link two lists
   of numbers by their difference, with no limit. The first is 30 × i for i in 0..5000, and the
   second is 30 × i + 1 for i in 500..5000.
   - **Right:** 4,500 links of 1, in seconds. No link is in doubt, and the same two lists in the
     other order give the same links in 2 s.
   - **Seen:** the right links, after 340 s. With a limit of 100,000 it took 143 s. With 2,000
     cells, less the first 200, it takes 18 s against 0.2 s.
   - **In a picture too:** scatter 10,000 cells over a square of 3,000, move each by about 1, and
     drop those with x over 2,700, as if that edge went out of focus. With no limit it takes 454 s,
     against 6 s in the other order. With a limit of 1,000 it's 21 s against 2 s, and with 300 or
     less, under 1 s either way.
   - README.md does warn of cubic time where nearly all pairs compete. I count this as a bug anyway,
     since the scene is an ordinary one, and the other order shows that seconds would do.
3. **Of two pins that are out of reach in one list, the later can be named** (minor). Take [0, 10],
   [10, 0], [100, 200] with a limit of 3, and pin list 1's 10 to 100 and its 0 to 200.
   - **Right:** by NOTES.md, pins are checked in the order of their first places, and both are found
     in list 2. So the failure names 10 to 100, which is from item 0.
   - **Seen:** it names 0 to 200, from item 1. That pin is out of reach too, so it may be the note
     that should change.

### For the owner to decide
**Pinning a link that was already made can flip a tie elsewhere, and even fail the call.** Take
[6, 3, 8], [8, 2, 1], [8, 4], with a limit of 5 and the ticket's velocity prediction. With no pins,
the tracks are [6, 1], [3, 2, 4] and [8, 8, 8]. Pin the first 8 to the second, and the others become
[6, 2] and [3, 1, 4]. Pin 2 to 4 as well, and that pin fails as `out_of_reach`, though the result
with no pins follows both. It takes an exact tie. Of 3 million small scenes of whole numbers, each
with some of its own links pinned, 1,181 changed and 6 failed.

### What held
- **Related runs.** In 66,000 scenes full of ties, 6,000 of them with up to 120 items in a list, the
  tracks were the same with distances scaled by 2^900 or 2^-900, with a limit of 1e300 for none,
  beside a far track that needs big integers, and with the last list cut off. The first step's ties
  followed NOTES.md, and a rival that was picked at random could always be pinned.
- **Size.** 200,000 generations took 0.2 s, and 40,000 items of 10 KB took 0.5 s. Dividing a tenth
  of 10,000 cells at one edge took up to 2.4 times as long as linking alone. With no limit, 10,000
  cells need 4.5 to 7.5 GB.
- **Callers.** A caller's own failure named `bad_limit`, a prediction and a distance that fail with
  different types, and -0.0 for each limit, distance and score all worked. `stet prove deps` passes.
