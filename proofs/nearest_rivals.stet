// What `close_contests` knows partway through its pass over the pairs.

part of rivals

// The column of the next candidate to be weighed, or one past the last column if there's none.
spec fn column_at(candidates: [Candidate], at: Int, column_count: Int) -> Int {
  if candidates.get(at) is some(candidate) { candidate.column } else { column_count }
}

// Among the pairs that come before `row` and `column`, each held column has its match in `chosen`
// and its nearest rival in `nearest`.
spec fn has_weighed(
  rows: [List<Candidate>],
  holders: [Size?],
  chosen: [Pair?],
  nearest: [Pair?],
  row: Int,
  column: Int,
) -> Bool {
  chosen.size == holders.size
    and nearest.size == holders.size
    and (every at, choice in chosen {
      if choice is some(pair) {
        pair.column == at and pair.is_in(rows) and pair.is_held(holders)
      }
    })
    and (every at, kept in nearest {
      if kept is some(rival) and holders[at] is some(holder) {
        rival.is_in(rows)
          and rival.is_before(row, column)
          and (rival.row == holder) != (rival.column == at)
      }
    })
    and (every pair: Pair {
      if pair.is_in(rows) and pair.is_before(row, column) and pair.is_held(holders) {
        identical(chosen[pair.column], pair)
      }
    })
    and every pair: Pair {
      every at, holder in holders {
        if pair.is_in(rows)
            and pair.is_before(row, column)
            and holder is some(holding)
            and (pair.row == holding) != (pair.column == at) {
          nearest[at] is some(rival) and not pair.is_nearer_than(rival)
        }
      }
    }
}
