// Finds the matches that were nearly something else.

import ./matching { Candidate }

pub data Pair { row: Size, column: Size, distance: F64 }

// The rival has the same row or the same column as the pair that was chosen.
pub data Contest { chosen: Pair, rival: Pair }

// Returns each match whose nearest rival is at most `margin` longer, in the order of the columns.
// `holders` has each column's row.
pub fn close_contests(rows: [List<Candidate>], holders: [Size?], margin: F64) -> List<Contest> {
  var chosen: List<Pair?> = List.filled(holders.size, none)
  var nearest_rivals: List<Pair?> = List.filled(holders.size, none)
  for row, candidates in rows {
    held = candidates.first_where(candidate => holders[candidate.column] == row)?.column
    for candidate in candidates {
      pair = Pair { row, column: candidate.column, distance: candidate.distance }
      if pair.column == held {
        chosen[pair.column] = pair
      } else {
        keep_nearer(edit nearest_rivals[pair.column], pair)
        if held is some(column) { keep_nearer(edit nearest_rivals[column], pair) }
      }
    }
  }

  var contests = List<Contest>()
  for column, nearest in nearest_rivals {
    if chosen[column] is some(pair) and nearest is some(rival) {
      if rival.distance <= pair.distance + margin { contests.push(Contest { chosen: pair, rival }) }
    }
  }

  contests
}

fn keep_nearer(edit nearest: Pair?, pair: Pair) {
  if nearest is some(kept) and kept.distance <= pair.distance { return }
  nearest = pair
}
