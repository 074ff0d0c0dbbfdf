// Why the solver's lowest total is also the lowest total of a matching.

part of matching

// Giving a free column to a row that has none is always better.
pub proof fn one_more_is_better(
  rows: [List<Candidate>],
  holders: [Size?],
  limit: F64,
  row: Size,
  column: Size,
) {
  require row < rows.size, any candidate in rows[row] { candidate.column == column }
  require every candidate in rows[row] { 0.0 <= candidate.distance <= limit }
  require column < holders.size, holders[column] is none, not holders.has(row)
  claim not is_as_good(rows, holders, holders.with_item_at(column, row), limit)
}
