// Matches rows with columns by their distances. Distances are turned into whole numbers first, so
// that the solver's sums are exact, and rounding can't mislead its search.

import ./assignment { Offer }

part proofs/rounded_total

// A column that's within the limit of a row. Its distance is finite, and isn't negative.
pub data Candidate { column: Size, distance: F64 }

// Returns the row that each column goes to, among the candidates that pass `is_offered`. The total
// of their distances, plus the limit for each row that gets nothing, is as low as it can be.
pub fn cheapest(
  rows: [List<Candidate>],
  column_count: Size,
  limit: F64,
  is_offered: fn(Size, Size) -> Bool,
) -> List<Size?> {
  proved require is_in_column_order(rows, column_count)
  claim result.size == column_count and is_matching(rows, result)
  claim is_all_offered(result, is_offered)
  claim every other: List<Size?> {
    if is_matching(rows, other) and is_all_offered(other, is_offered) {
      total(rows, result, Scale.new(rows, limit)) <= total(rows, other, Scale.new(rows, limit))
    }
  }

  scale = Scale.new(rows, limit)
  offers = List.filled_by(rows.size, row => {
    rows[row].filter_map(Candidate { column, distance } => {
      if is_offered(row, column) { Offer { column, cost: scale.cost(distance) } } else { none }
    })
  })

  var holders: List<Size?> = List.filled(column_count, none)
  choices = assignment.solve(offers, column_count, scale.skip_cost())
  for row, choice in choices {
    invariant holders.size == column_count and is_inverse(holders, choices[..row])

    if choice is some(offer) { holders[offer.column] = row }
  }

  proof keeps_lowest_total(rows, offers, choices, holders, scale, is_offered)
  holders
}

// Each column's holder has it as a candidate, and holds no other column.
pub spec fn is_matching(rows: [List<Candidate>], holders: [Size?]) -> Bool {
  every column, holder in holders {
    if holder is some(row) {
      row < rows.size
        and (any candidate in rows[row] { candidate.column == column })
        and every other in 0..column { holders[other] != holder }
    }
  }
}

spec fn is_all_offered(holders: [Size?], is_offered: fn(Size, Size) -> Bool) -> Bool {
  every column, holder in holders {
    if holder is some(row) { Size.of(column) is some(at) and is_offered(row, at) }
  }
}

pub spec fn is_in_column_order(rows: [List<Candidate>], column_count: Int) -> Bool {
  every candidates in rows { is_ascending_below(candidates, column_count) }
}

// The candidates are in the order of their columns, so none is there twice.
pub spec fn is_ascending_below(candidates: [Candidate], column_count: Int) -> Bool {
  every at, candidate in candidates {
    candidate.column < column_count
      and every earlier in 0..at { candidates[earlier].column < candidate.column }
  }
}

// The candidate whose column went to this row, if any did.
pub spec fn held_by(rows: [List<Candidate>], holders: [Size?], row: Int) -> Candidate? {
  candidates = try rows.get(row)
  candidates.first_where(candidate => {
    candidate.column < holders.size and holders[candidate.column] is some(holder) and holder == row
  })
}

// The sum of the matches' rounded distances, plus just over the limit for each row that has none.
pub spec fn total(rows: [List<Candidate>], holders: [Size?], scale: Scale) -> Int {
  range_list(0, rows.size).sum(row => scale.paid_for(held_by(rows, holders, row)))
}

spec fn Scale.paid_for(self, held: Candidate?) -> Int {
  if held is some(candidate) { @rounded(candidate.distance) } else { @limit_cost + 1 }
}

spec fn Scale.rounded(self, distance: F64) -> Int {
  distance.ldexp(@shift).to_int(0, @limit_cost) else @limit_cost
}

const cost_bits = 60

// Costs are distances times 2^shift, rounded down. Multiplying by a power of two loses nothing, so
// whole distances whose totals tie have costs that tie too.
pub type Scale { shift: Int, limit_cost: Int where 0 <= it <= 1 << cost_bits }

pub fn Scale.new(rows: [List<Candidate>], limit: F64) -> Scale {
  claim never panics

  var longest = 0.0
  for row in rows {
    for candidate in row { longest = max(longest, candidate.distance) }
  }

  // Once the limit is above any possible total, raising it changes nothing. So a huge or infinite
  // one is lowered to a power of two past that point, where it doesn't round all the distances to
  // nothing.
  past_any_total = exponent_above(longest) + rows.size.bit_width()
  top = if limit.is_finite() { min(exponent_above(limit), past_any_total) } else { past_any_total }
  shift = cost_bits - top
  Scale { shift, limit_cost: limit.ldexp(shift).to_int_clamped(0, 1 << cost_bits) }
}

// Returns the lowest n for which 2^n is above the number, or 0 for 0.
fn exponent_above(number: F64) -> Int { number.frexp().1 }

fn Scale.cost(self, distance: F64) -> i128 {
  distance.ldexp(@shift).to_int(0, @limit_cost) else panic("a candidate is within the limit")
}

// Skipping costs a little more than the limit, so that a link of exactly that length is made.
fn Scale.skip_cost(self) -> i128 { @limit_cost + 1 }
