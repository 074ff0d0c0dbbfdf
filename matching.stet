// Matches rows with columns by their penalties. Penalties are turned into whole numbers first, so
// that the solver's sums are exact, and rounding can't mislead its search.

import big { Integer }
import ./assignment { Offer }
import ./costs { Cost }
import ./scales { Scale }

part proofs/scaled_total

// A column that a row may take. Its penalty is a link's distance or a division's score. That's
// finite, isn't negative, and is within the limit of its kind.
pub data Candidate { column: Size, penalty: F64 }

// Returns the row that each column goes to, among the candidates that pass `is_offered`. The total
// of their penalties, plus the limit for each row that gets nothing, is as low as it can be.
//
// If this were `pub`, each caller's release would have to prove its `proved require` again.
internal fn cheapest(
  rows: [List<Candidate>],
  column_count: Size,
  limit: F64,
  is_offered: fn(Size, Size) -> Bool,
) -> List<Size?> {
  proved require is_in_column_order(rows, column_count)
  claim result.size == column_count and is_matching(rows, result)
  claim is_all_offered(result, is_offered)
  claim every other: List<Size?> {
    if is_matching(rows, other) and is_all_offered(other, is_offered) {
      is_as_good(rows, result, other, limit)
    }
  }

  // The solver adds up three costs at most. Big integers are much slower, and are seldom needed.
  scale = Scale.new(rows, limit)
  holders = if scale.cost_bits() <= 125 {
    cheapest_in<i128>(rows, column_count, scale, is_offered)
  } else {
    cheapest_in<Integer>(rows, column_count, scale, is_offered)
  }

  prove every other: List<Size?> {
    if scaled_total(rows, holders, scale) <= scaled_total(rows, other, scale) {
      is_as_good(rows, holders, other, limit)
    }
  } by {
    lower_is_as_good(rows, holders, other, limit, scale)
  }

  holders
}

fn cheapest_in<C: Cost>(
  rows: [List<Candidate>],
  column_count: Size,
  scale: Scale,
  is_offered: fn(Size, Size) -> Bool,
) -> List<Size?> {
  proved require is_in_column_order(rows, column_count)
  claim result.size == column_count and is_matching(rows, result)
  claim is_all_offered(result, is_offered)
  claim every other: List<Size?> {
    if is_matching(rows, other) and is_all_offered(other, is_offered) {
      scaled_total(rows, result, scale) <= scaled_total(rows, other, scale)
    }
  }

  offers = List.filled_by(rows.size, row => offers_for<C>(rows[row], row, scale, is_offered))
  var holders: List<Size?> = List.filled(column_count, none)
  choices = assignment.solve(offers, column_count, scale.skip_cost<C>())
  for row, choice in choices {
    invariant holders.size == column_count and is_inverse(holders, choices[..row])

    if choice is some(offer) { holders[offer.column] = row }
  }

  proof keeps_lowest_total(rows, offers, choices, holders, scale, is_offered)
  holders
}

fn offers_for<C: Cost>(
  candidates: [Candidate],
  row: Size,
  scale: Scale,
  is_offered: fn(Size, Size) -> Bool,
) -> List<Offer<C>> {
  claim are_row_offers(candidates, row, result, scale, is_offered)

  var offers = List<Offer<C>>()
  for at, candidate in candidates {
    invariant are_row_offers(candidates[..at], row, offers, scale, is_offered)

    if is_offered(row, candidate.column) {
      offers.push(Offer { column: candidate.column, cost: scale.cost<C>(candidate) })
    }
  }

  offers
}

// Each column's holder has it as a candidate, and holds no other column.
pub spec fn is_matching(rows: [List<Candidate>], holders: [Size?]) -> Bool {
  every column, holder in holders {
    if holder is some(row) {
      row < rows.size
        and (any candidate in rows[row] { candidate.column == column })
        and every other in 0..column { holders[other] != holder }
    }
  }
}

spec fn is_all_offered(holders: [Size?], is_offered: fn(Size, Size) -> Bool) -> Bool {
  every column, holder in holders {
    if holder is some(row) { Size.of(column) is some(at) and is_offered(row, at) }
  }
}

pub spec fn is_in_column_order(rows: [List<Candidate>], column_count: Int) -> Bool {
  every candidates in rows { is_ascending_below(candidates, column_count) }
}

// The candidates are in the order of their columns, so none is there twice.
pub spec fn is_ascending_below(candidates: [Candidate], column_count: Int) -> Bool {
  every at, candidate in candidates {
    candidate.column < column_count
      and every earlier in 0..at { candidates[earlier].column < candidate.column }
  }
}

// The candidate whose column went to this row, if any did.
pub spec fn held_by(rows: [List<Candidate>], holders: [Size?], row: Int) -> Candidate? {
  candidates = try rows.get(row)
  candidates.first_where(candidate => {
    candidate.column < holders.size and holders[candidate.column] is some(holder) and holder == row
  })
}

// `holders` costs less than `other`, or the same with at least as many matches. The cost is the sum
// of the penalties, plus the limit for each row that has no match. With no limit, more matches are
// always better.
pub spec fn is_as_good(
  rows: [List<Candidate>],
  holders: [Size?],
  other: [Size?],
  limit: F64,
) -> Bool {
  opaque

  longer_by = total_penalty(rows, holders) - total_penalty(rows, other)
  more_matches = skips(rows, other) - skips(rows, holders)
  if limit.is_finite() {
    saved = more_matches * scales.exact(limit)
    longer_by < saved or (longer_by == saved and more_matches >= 0)
  } else {
    more_matches > 0 or (more_matches == 0 and longer_by <= 0)
  }
}

spec fn total_penalty(rows: [List<Candidate>], holders: [Size?]) -> Int {
  range_list(0, rows.size).sum(row => penalty_of(held_by(rows, holders, row)))
}

spec fn penalty_of(held: Candidate?) -> Int {
  if held is some(candidate) { scales.exact(candidate.penalty) } else { 0 }
}

spec fn skips(rows: [List<Candidate>], holders: [Size?]) -> Int {
  range_list(0, rows.size).count(row => held_by(rows, holders, row) is none)
}
