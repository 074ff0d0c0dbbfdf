// What `close_contests` knows partway through its pass over the pairs.

part of rivals

// The column of the next candidate to be weighed, or one past the last column if there's none.
spec fn column_at(candidates: [Candidate], at: Int, column_count: Int) -> Int {
  if candidates.get(at) is some(candidate) { candidate.column } else { column_count }
}

// Among the pairs that come before `row` and `column`, each held column has its match in `chosen`,
// and each row and column has the nearest of its other pairs.
spec fn has_weighed(
  rows: [List<Candidate>],
  holders: [Size?],
  chosen: [Pair?],
  by_row: [Pair?],
  by_column: [Pair?],
  row: Int,
  column: Int,
) -> Bool {
  chosen.size == holders.size
    and by_row.size == rows.size
    and by_column.size == holders.size
    and (every at, choice in chosen {
      if choice is some(pair) {
        pair.column == at and pair.is_in(rows) and pair.is_held(holders)
      }
    })
    and (every at, kept in by_row {
      if kept is some(rival) {
        rival.row == at
          and rival.is_in(rows)
          and rival.is_before(row, column)
          and not rival.is_held(holders)
      }
    })
    and (every at, kept in by_column {
      if kept is some(rival) {
        rival.column == at
          and rival.is_in(rows)
          and rival.is_before(row, column)
          and not rival.is_held(holders)
      }
    })
    and every pair: Pair {
      if pair.is_in(rows) and pair.is_before(row, column) and pair.column < holders.size {
        if pair.is_held(holders) {
          identical(chosen[pair.column], pair)
        } else {
          by_row[pair.row] is some(in_row)
            and not pair.is_nearer_than(in_row)
            and by_column[pair.column] is some(in_column)
            and not pair.is_nearer_than(in_column)
        }
      }
    }
}
