// Matches rows with columns by their distances. Distances are turned into whole numbers first, so
// that the solver's sums are exact, and rounding can't mislead its search.

import ./assignment { Cost, Offer }

// A column that's within the limit of a row. Its distance is finite, and isn't negative.
pub data Candidate { column: Size, distance: F64 }

// Returns the row that each column goes to, among the candidates that pass `is_offered`. The total
// of their distances, plus the limit for each row that gets nothing, is as low as it can be.
pub fn cheapest(
  rows: [List<Candidate>],
  column_count: Size,
  limit: F64,
  is_offered: fn(Size, Size) -> Bool,
) -> List<Size?> {
  claim result.size == column_count and is_matching(rows, result)
  claim every column, holder in result {
    if holder is some(row) { is_offered(row, column) }
  }

  scale = Scale.new(rows, limit)
  offers = List.filled_by(rows.size, row => {
    rows[row].filter_map(Candidate { column, distance } => {
      if is_offered(row, column) { Offer { column, cost: scale.cost(distance) } } else { none }
    })
  })

  var holders: List<Size?> = List.filled(column_count, none)
  for row, choice in assignment.solve(offers, column_count, skip_cost) {
    if choice is some(offer) { holders[offer.column] = row }
  }

  holders
}

// Each column's holder has it as a candidate, and holds no other column.
pub spec fn is_matching(rows: [List<Candidate>], holders: [Size?]) -> Bool {
  every column, holder in holders {
    if holder is some(row) {
      row < rows.size
        and (any candidate in rows[row] { candidate.column == column })
        and every other in 0..column { holders[other] != holder }
    }
  }
}

const limit_cost = 1 << 60

// Skipping costs a little more than the limit, so that a link of exactly that length is made.
const skip_cost = limit_cost + 1

// The distance that costs `limit_cost` is `longest * headroom`. The two are kept apart, since their
// product could overflow.
type Scale { longest: F64, headroom: F64 }

fn Scale.new(rows: [List<Candidate>], limit: F64) -> Scale {
  var longest = 0.0
  for row in rows {
    for candidate in row { longest = max(longest, candidate.distance) }
  }

  if longest == 0.0 { return Scale { longest: 1.0, headroom: 1.0 } }

  // Once the limit is above any possible total, raising it changes nothing. So a huge or infinite
  // one is lowered to that point, where it doesn't round all the distances to nothing. It stays
  // one link above that total, since rounding can raise each link's cost a little.
  Scale { longest, headroom: min(limit / longest, F64(rows.size + 1)) }
}

fn Scale.cost(self, distance: F64) -> Cost {
  share = distance / @longest / @headroom
  (share * F64(limit_cost)).to_int(0, limit_cost) else panic("a candidate is within the limit")
}
