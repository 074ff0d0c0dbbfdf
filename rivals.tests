// Returns each close call's column and its rival's row and column, given the distance from every
// row to every column.
fn contests_in(distances: [List<F64>], holders: [Size?]) -> List<(Size, Size, Size)> {
  rows = distances.map(row => {
    List.filled_by(row.size, column => Candidate { column, penalty: row[column] })
  })

  close_contests(rows, holders, :fixed(1.0))
    .map(contest => (contest.chosen.column, contest.rival.row, contest.rival.column))
}

test "two matches in one row aren't each other's rivals" {
  expect contests_in([[1.0, 1.0]], [0, 0]).is_empty()
}

test "each of a row's matches is judged by its own distance" {
  expect contests_in([[1.0, 2.0, 2.0]], [0, 0, none]) == [(0, 0, 2), (1, 0, 2)]
  expect contests_in([[1.0, 2.0, 3.0]], [0, 0, none]) == [(1, 0, 2)]
}

test "another row is a rival only for the column that it's near" {
  expect contests_in([[1.0, 1.0], [9.0, 1.5]], [0, 0]) == [(1, 1, 1)]
}
