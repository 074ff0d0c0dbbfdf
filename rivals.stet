// Finds the matches that were nearly something else.

import ./matching { Candidate }

part proofs/nearest_rivals

pub data Pair { row: Size, column: Size, distance: F64 }

// The rival has the same row or the same column as the pair that was chosen.
pub data Contest { chosen: Pair, rival: Pair }

// How much longer than a match its rival may be, and still be close.
pub type Margin = fixed(F64) | tenth_of_match

// Returns each match whose nearest rival is within the margin, in the order of the columns.
// `holders` has each column's row.
pub fn close_contests(rows: [List<Candidate>], holders: [Size?], margin: Margin) -> List<Contest> {
  proved require matching.is_in_column_order(rows, holders.size)
    and matching.is_matching(rows, holders)
  proved require every candidates in rows {
    every candidate in candidates { candidate.distance >= 0.0 }
  }

  claim are_the_close_contests(rows, holders, margin, result)

  var chosen: List<Pair?> = List.filled(holders.size, none)
  var nearest_rivals: List<Pair?> = List.filled(holders.size, none)
  for row, candidates in rows {
    invariant has_weighed(rows, holders, chosen, nearest_rivals, row, 0)

    held = candidates.first_where(candidate => holders[candidate.column] == row)?.column
    for at, candidate in candidates {
      invariant has_weighed(
        rows,
        holders,
        chosen,
        nearest_rivals,
        row,
        column_at(candidates, at, holders.size),
      )

      pair = Pair { row, column: candidate.column, distance: candidate.distance }
      if pair.column == held {
        chosen[pair.column] = pair
      } else {
        keep_nearer(edit nearest_rivals[pair.column], pair)
        if held is some(column) { keep_nearer(edit nearest_rivals[column], pair) }
      }
    }
  }

  var contests = List<Contest>()
  for column, nearest in nearest_rivals {
    invariant are_the_close_contests(rows, holders[..column], margin, contests)

    if chosen[column] is some(pair) and nearest is some(rival) {
      slack = if margin is :fixed(length) { length } else { pair.distance / 10.0 }
      if rival.distance <= pair.distance + slack { contests.push(Contest { chosen: pair, rival }) }
    }
  }

  contests
}

// Each contest is a match with its nearest rival, which is within the margin. Every match that has
// such a rival has one contest, and they're in the order of their columns.
pub spec fn are_the_close_contests(
  rows: [List<Candidate>],
  holders: [Size?],
  margin: Margin,
  contests: [Contest],
) -> Bool {
  opaque

  (every at, contest in contests {
    contest.chosen.is_in(rows)
      and contest.chosen.is_held(holders)
      and contest.rival.is_in(rows)
      and contest.rival.competes_with(contest.chosen)
      and contest.rival.is_close_to(contest.chosen, margin)
      and (every other: Pair {
        if other.is_in(rows) and other.competes_with(contest.chosen) {
          not other.is_nearer_than(contest.rival)
        }
      })
      and every earlier in 0..at { contests[earlier].chosen.column < contest.chosen.column }
  })
    and every chosen: Pair {
      every rival: Pair {
        if chosen.is_in(rows)
            and chosen.is_held(holders)
            and rival.is_in(rows)
            and rival.competes_with(chosen)
            and rival.is_close_to(chosen, margin) {
          any contest in contests { identical(contest.chosen, chosen) }
        }
      }
    }
}

spec fn Pair.is_in(self, rows: [List<Candidate>]) -> Bool {
  @row < rows.size and any candidate in rows[@row] {
    candidate.column == @column and identical(candidate.distance, @distance)
  }
}

spec fn Pair.is_held(self, holders: [Size?]) -> Bool {
  @column < holders.size and holders[@column] == @row
}

spec fn Pair.competes_with(self, other: Pair) -> Bool {
  (@row == other.row) != (@column == other.column)
}

spec fn Pair.is_close_to(self, chosen: Pair, margin: Margin) -> Bool {
  match margin {
    :fixed(length) => @distance <= chosen.distance + length
    :tenth_of_match => @distance <= chosen.distance + chosen.distance / 10.0
  }
}

// Of two at the same distance, the one in the earlier row counts as nearer, or else the one in the
// earlier column.
spec fn Pair.is_nearer_than(self, other: Pair) -> Bool {
  @distance < other.distance
    or (@distance == other.distance and @is_before(other.row, other.column))
}

spec fn Pair.is_before(self, row: Int, column: Int) -> Bool {
  @row < row or (@row == row and @column < column)
}

fn keep_nearer(edit nearest: Pair?, pair: Pair) {
  if nearest is some(kept) and kept.distance <= pair.distance { return }
  nearest = pair
}
