// Why the solver's lowest total is also the best matching. Each matching stands for an assignment,
// whose total is the matching's cost in the scale's units, with its number of skips as the last
// digits.

part of matching

// `holders` says by column just what `choices` says by row.
spec fn is_inverse<C: Cost>(holders: [Size?], choices: [Offer<C>?]) -> Bool {
  (every column, holder in holders {
    if holder is some(row) {
      row < choices.size and choices[row] is some(offer) and offer.column == column
    }
  })
    and every row, choice in choices {
      if choice is some(offer) {
        offer.column < holders.size and holders[offer.column] is some(holder) and holder == row
      }
    }
}

// Each row's offers are the candidates that it's offered, at their scaled costs.
spec fn are_offers_for<C: Cost>(
  rows: [List<Candidate>],
  offers: [List<Offer<C>>],
  scale: Scale,
  is_offered: fn(Size, Size) -> Bool,
) -> Bool {
  offers.size == rows.size and every row, candidates in rows {
    Size.of(row) is some(at) and are_row_offers(candidates, at, offers[row], scale, is_offered)
  }
}

spec fn are_row_offers<C: Cost>(
  candidates: [Candidate],
  row: Size,
  offers: [Offer<C>],
  scale: Scale,
  is_offered: fn(Size, Size) -> Bool,
) -> Bool {
  (every offer in offers {
    is_offered(row, offer.column) and any candidate in candidates {
      offer.column == candidate.column and offer.cost.amount() == scale.paid_for(candidate)
    }
  })
    and every candidate in candidates {
      if is_offered(row, candidate.column) {
        any offer in offers { offer.column == candidate.column }
      }
    }
}

spec fn scaled_total(rows: [List<Candidate>], holders: [Size?], scale: Scale) -> Int {
  range_list(0, rows.size).sum(row => scale.paid_for(held_by(rows, holders, row)))
}

spec fn choice_for<C: Cost>(offers: [List<Offer<C>>], holders: [Size?], row: Int) -> Offer<C>? {
  (try offers.get(row)).first_where(offer => {
    offer.column < holders.size and holders[offer.column] is some(holder) and holder == row
  })
}

proof fn same_total<C: Cost>(
  rows: [List<Candidate>],
  offers: [List<Offer<C>>],
  choices: [Offer<C>?],
  holders: [Size?],
  column_count: Int,
  scale: Scale,
  is_offered: fn(Size, Size) -> Bool,
) {
  require is_in_column_order(rows, column_count), are_offers_for(rows, offers, scale, is_offered)
  require assignment.is_assignment(offers, column_count, choices), is_inverse(holders, choices)
  claim assignment.total(choices, scale.paid_for(none)) == scaled_total(rows, holders, scale)

  prove every row, choice in choices {
    scale.paid_for(held_by(rows, holders, row))
      == if choice is some(offer) { offer.cost.amount() } else { scale.paid_for(none) }
  }
}

proof fn stands_for_assignment<C: Cost>(
  rows: [List<Candidate>],
  offers: [List<Offer<C>>],
  column_count: Int,
  holders: [Size?],
  scale: Scale,
  is_offered: fn(Size, Size) -> Bool,
) {
  require rows.size <= 1 << 48
  require is_in_column_order(rows, column_count), are_offers_for(rows, offers, scale, is_offered)
  require is_matching(rows, holders), is_all_offered(holders, is_offered)
  claim any same: List<Offer<C>?> {
    assignment.is_assignment(offers, column_count, same)
      and assignment.total(same, scale.paid_for(none)) == scaled_total(rows, holders, scale)
  }

  spec choices = range_list(0, rows.size).map(row => choice_for(offers, holders, row))
  same_total(rows, offers, choices, holders, column_count, scale, is_offered)
}

proof fn keeps_lowest_total<C: Cost>(
  rows: [List<Candidate>],
  offers: [List<Offer<C>>],
  choices: [Offer<C>?],
  holders: [Size?],
  scale: Scale,
  is_offered: fn(Size, Size) -> Bool,
) {
  require rows.size <= 1 << 48
  require is_in_column_order(rows, holders.size), are_offers_for(rows, offers, scale, is_offered)
  require assignment.is_assignment(offers, holders.size, choices), is_inverse(holders, choices)
  require every other: List<Offer<C>?> {
    if assignment.is_assignment(offers, holders.size, other) {
      assignment.total(choices, scale.paid_for(none))
        <= assignment.total(other, scale.paid_for(none))
    }
  }

  claim every other: List<Size?> {
    if is_matching(rows, other) and is_all_offered(other, is_offered) {
      scaled_total(rows, holders, scale) <= scaled_total(rows, other, scale)
    }
  } by {
    same_total(rows, offers, choices, holders, holders.size, scale, is_offered)
    stands_for_assignment(rows, offers, holders.size, other, scale, is_offered)
  }
}

spec fn total_units(rows: [List<Candidate>], holders: [Size?], scale: Scale) -> Int {
  range_list(0, rows.size).sum(row => scale.units_of(held_by(rows, holders, row)))
}

// What a matching's scaled total and its total penalty come to.
proof fn totals_in_units(rows: [List<Candidate>], holders: [Size?], limit: F64, scale: Scale) {
  require scale.suits(rows, limit)

  spec units = total_units(rows, holders, scale)
  spec skipped = skips(rows, holders)
  claim scaled_total(rows, holders, scale)
    == scale.tie_weight() * (units + skipped * scale.limit_units()) + skipped
  claim total_penalty(rows, holders) == scale.unit_size() * units
  claim 0 <= skipped <= rows.size
  claim if not scale.keeps(limit) { 0 <= units < scale.limit_units() }

  adds_up(rows, holders, scale, rows.size)
  spec all = range_list(0, rows.size)
  sum_scaled(
    all,
    scale.unit_size(),
    row => scale.units_of(held_by(rows, holders, row)),
    row => penalty_of(held_by(rows, holders, row)),
  )
  if not scale.keeps(limit) {
    sum_scaled(
      all,
      scale.tie_weight(),
      row => scale.units_of(held_by(rows, holders, row)),
      row => scale.tie_weight() * scale.units_of(held_by(rows, holders, row)),
    )
    sum_bounds(
      all,
      row => scale.tie_weight() * scale.units_of(held_by(rows, holders, row)),
      0,
      scale.limit_units(),
    )
  }
}

proof fn adds_up(rows: [List<Candidate>], holders: [Size?], scale: Scale, count: Int) {
  require count >= 0

  spec first = range_list(0, count)
  spec units = first.sum(row => scale.units_of(held_by(rows, holders, row)))
  spec skipped = first.count(row => held_by(rows, holders, row) is none)
  claim first.sum(row => scale.paid_for(held_by(rows, holders, row)))
    == scale.tie_weight() * (units + skipped * scale.limit_units()) + skipped

  if count > 0 { adds_up(rows, holders, scale, count - 1) }
}

proof fn lower_is_as_good(
  rows: [List<Candidate>],
  holders: [Size?],
  other: [Size?],
  limit: F64,
  scale: Scale,
) {
  require scale.suits(rows, limit)
  require scaled_total(rows, holders, scale) <= scaled_total(rows, other, scale)
  claim is_as_good(rows, holders, other, limit)

  totals_in_units(rows, holders, limit, scale)
  totals_in_units(rows, other, limit, scale)
  spec longer_by = total_units(rows, holders, scale) - total_units(rows, other, scale)
  spec more_matches = skips(rows, other) - skips(rows, holders)
  spec saved = more_matches * scale.limit_units()

  // The skips are too few to outweigh a unit.
  prove scale.tie_weight() * (longer_by - saved) <= more_matches
  prove longer_by < saved or (longer_by == saved and more_matches >= 0)
  prove total_penalty(rows, holders) - total_penalty(rows, other) == scale.unit_size() * longer_by
}

// Giving a free column to a row that has none is always better.
pub proof fn one_more_is_better(
  rows: [List<Candidate>],
  holders: [Size?],
  limit: F64,
  row: Size,
  column: Size,
) {
  require row < rows.size, any candidate in rows[row] { candidate.column == column }
  require every candidate in rows[row] { 0.0 <= candidate.penalty <= limit }
  require column < holders.size, holders[column] is none, not holders.has(row)
  claim not is_as_good(rows, holders, holders.with_item_at(column, row), limit)

  spec more = holders.with_item_at(column, row)
  sum_differs_at(
    range_list(0, rows.size),
    row,
    each => penalty_of(held_by(rows, more, each)),
    each => penalty_of(held_by(rows, holders, each)),
  )
  prove skips(rows, more) == skips(rows, holders) - 1
  if held_by(rows, more, row) is some(candidate) and limit.is_finite() {
    scales.exact_keeps_order(candidate.penalty, limit)
  }
}
