// Finds the matches that were nearly something else.

import ./matching { Candidate }

part proofs/nearest_rivals

pub data Pair { row: Size, column: Size, distance: F64 }

// The rival has the same row or the same column as the pair that was chosen.
pub data Contest { chosen: Pair, rival: Pair }

// How much longer than a match its rival may be, and still be close.
pub type Margin = fixed(F64) | tenth_of_match

// Returns each match whose nearest rival is within the margin, in the order of the columns.
// `holders` has each column's row. A row may hold several columns, which aren't each other's
// rivals.
//
// If this were `pub`, each caller's release would have to prove its `proved require` again.
internal fn close_contests(
  rows: [List<Candidate>],
  holders: [Size?],
  margin: Margin,
) -> List<Contest> {
  proved require matching.is_in_column_order(rows, holders.size)
  proved require every candidates in rows {
    every candidate in candidates { candidate.penalty >= 0.0 }
  }

  claim are_the_close_contests(rows, holders, margin, result)

  // By column, its match. And for each row and column, the nearest of its pairs that isn't a match.
  var chosen: List<Pair?> = List.filled(holders.size, none)
  var by_row: List<Pair?> = List.filled(rows.size, none)
  var by_column: List<Pair?> = List.filled(holders.size, none)
  for row, candidates in rows {
    invariant has_weighed(rows, holders, chosen, by_row, by_column, row, 0)

    for at, candidate in candidates {
      invariant has_weighed(
        rows,
        holders,
        chosen,
        by_row,
        by_column,
        row,
        column_at(candidates, at, holders.size),
      )

      pair = Pair { row, column: candidate.column, distance: candidate.penalty }
      if holders[pair.column] == row {
        chosen[pair.column] = pair
      } else {
        keep_nearer(edit by_row[row], pair)
        keep_nearer(edit by_column[pair.column], pair)
      }
    }
  }

  var contests = List<Contest>()
  for column, choice in chosen {
    invariant are_the_close_contests_before(rows, holders, margin, contests, column)

    if choice is some(pair) and nearer(by_row[pair.row], by_column[column]) is some(rival) {
      slack = if margin is :fixed(length) { length } else { pair.distance / 10.0 }
      if rival.distance <= pair.distance + slack { contests.push(Contest { chosen: pair, rival }) }
    }
  }

  contests
}

// Each contest is a match with its nearest rival, which is within the margin. Every match that has
// such a rival has one contest, and they're in the order of their columns.
pub spec fn are_the_close_contests(
  rows: [List<Candidate>],
  holders: [Size?],
  margin: Margin,
  contests: [Contest],
) -> Bool {
  opaque

  are_the_close_contests_before(rows, holders, margin, contests, holders.size)
}

// The same, for the matches in the columns before `end`.
spec fn are_the_close_contests_before(
  rows: [List<Candidate>],
  holders: [Size?],
  margin: Margin,
  contests: [Contest],
  end: Int,
) -> Bool {
  (every at, contest in contests {
    contest.chosen.column < end
      and contest.chosen.is_in(rows)
      and contest.chosen.is_held(holders)
      and contest.rival.is_in(rows)
      and contest.rival.competes_with(contest.chosen, holders)
      and contest.rival.is_close_to(contest.chosen, margin)
      and (every other: Pair {
        if other.is_in(rows) and other.competes_with(contest.chosen, holders) {
          not other.is_nearer_than(contest.rival)
        }
      })
      and every earlier in 0..at { contests[earlier].chosen.column < contest.chosen.column }
  })
    and every chosen: Pair {
      every rival: Pair {
        if chosen.column < end
            and chosen.is_in(rows)
            and chosen.is_held(holders)
            and rival.is_in(rows)
            and rival.competes_with(chosen, holders)
            and rival.is_close_to(chosen, margin) {
          any contest in contests { identical(contest.chosen, chosen) }
        }
      }
    }
}

spec fn Pair.is_in(self, rows: [List<Candidate>]) -> Bool {
  @row < rows.size and any candidate in rows[@row] {
    candidate.column == @column and identical(candidate.penalty, @distance)
  }
}

spec fn Pair.is_held(self, holders: [Size?]) -> Bool {
  @column < holders.size and holders[@column] == @row
}

spec fn Pair.competes_with(self, chosen: Pair, holders: [Size?]) -> Bool {
  (@row == chosen.row or @column == chosen.column) and not @is_held(holders)
}

spec fn Pair.is_close_to(self, chosen: Pair, margin: Margin) -> Bool {
  match margin {
    :fixed(length) => @distance <= chosen.distance + length
    :tenth_of_match => @distance <= chosen.distance + chosen.distance / 10.0
  }
}

// Of two at the same distance, the one in the earlier row counts as nearer, or else the one in the
// earlier column.
spec fn Pair.is_nearer_than(self, other: Pair) -> Bool {
  @distance < other.distance
    or (@distance == other.distance and @is_before(other.row, other.column))
}

spec fn Pair.is_before(self, row: Int, column: Int) -> Bool {
  @row < row or (@row == row and @column < column)
}

fn keep_nearer(edit nearest: Pair?, pair: Pair) {
  if nearest is some(kept) and kept.distance <= pair.distance { return }
  nearest = pair
}

// Returns the nearer of two pairs, or if they tie, the one in the earlier row.
fn nearer(one: Pair?, other: Pair?) -> Pair? {
  a = one else return other
  b = other else return one
  if a.distance < b.distance or (a.distance == b.distance and a.row < b.row) { a } else { b }
}
