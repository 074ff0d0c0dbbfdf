// Returns each column's row, given the distance from every row to every column.
fn holders_for(distances: [List<F64>], limit: F64) -> List<Size?> {
  rows = distances.map(row => {
    List
      .filled_by(row.size, column => Candidate { column, penalty: row[column] })
      .filter(candidate => candidate.penalty <= limit)
  })

  cheapest(rows, distances[0].size, limit, (_, _) => true)
}

test "a link of exactly the limit is made" {
  limit = each(0.0, 5e-324, 0.1, 3.0, F64.max_value())
  expect holders_for([[limit]], limit) == [0]
}

test "one short link and a skip can cost less than two long links" {
  expect holders_for([[1.0, 4.0], [4.0, 99.0]], 6.9) == [0, none]
  expect holders_for([[1.0, 4.0], [4.0, 99.0]], 7.1) == [1, 0]
}

test "small distances still count under a huge limit" {
  limit = each(1e30, F64.max_value(), F64.infinity())
  expect holders_for([[1e-9, 2e-9], [2e-9, 4e-9]], limit) == [1, 0]
  expect holders_for([[1e-9, 3e-9], [3e-9, 4e-9]], limit) == [0, 1]
}

test "the answer doesn't depend on the unit of distance" {
  unit = each(5e-324, 1e-200, 1.0, 4e307)
  limit = each(4.0 * unit, F64.infinity())
  expect holders_for([[unit, 2.0 * unit], [2.0 * unit, 4.0 * unit]], limit) == [1, 0]
}

test "with no limit, as many rows are matched as can be" {
  rows: List<List<Candidate>> = [
    [Candidate { column: 0, penalty: 0.0 }, Candidate { column: 1, penalty: 9.0 }],
    [Candidate { column: 0, penalty: 9.0 }],
  ]

  expect cheapest(rows, 2, F64.infinity(), (_, _) => true) == [1, 0]
  expect cheapest(rows, 2, F64.infinity(), (row, _) => row == 0) == [0, none]
}

// As the gap grows, the costs fill an i128 and then outgrow it.
test "a tiny distance decides between long ones, however far below them it is" {
  long = 1.9999999999999998
  limit = each(long, F64.infinity())
  for gap in 1..=1074 {
    tiny = long.ldexp(-gap)
    expect holders_for([[tiny, long], [0.0, long], [long, long]], limit) == [1, 0]
    expect holders_for([[0.0, long], [tiny, long], [long, long]], limit) == [0, 1]
  }
}
