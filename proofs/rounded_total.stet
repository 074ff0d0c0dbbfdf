// Why the solver's lowest total is also the lowest total of a matching. Each matching stands for
// an assignment that costs the same.

part of matching

spec fn Scale.offer(self, candidate: Candidate) -> Offer<i128> {
  Offer { column: candidate.column, cost: @rounded(candidate.distance) }
}

spec fn choice_for(
  rows: [List<Candidate>],
  holders: [Size?],
  scale: Scale,
  row: Int,
) -> Offer<i128>? {
  if held_by(rows, holders, row) is some(candidate) { scale.offer(candidate) } else { none }
}

spec fn choices_for(rows: [List<Candidate>], holders: [Size?], scale: Scale) -> [Offer<i128>?] {
  range_list(0, rows.size).map(row => choice_for(rows, holders, scale, row))
}

proof fn same_total(
  rows: [List<Candidate>],
  holders: [Size?],
  scale: Scale,
  choices: [Offer<i128>?],
) {
  require choices.size == rows.size
  require every row, choice in choices { choice == choice_for(rows, holders, scale, row) }
  claim assignment.total(choices, scale.limit_cost + 1) == total(rows, holders, scale)
}

// `holders` says by column just what `choices` says by row.
spec fn is_inverse(holders: [Size?], choices: [Offer<i128>?]) -> Bool {
  (every column, holder in holders {
    if holder is some(row) {
      row < choices.size and choices[row] is some(offer) and offer.column == column
    }
  })
    and every row, choice in choices {
      if choice is some(offer) {
        offer.column < holders.size and holders[offer.column] is some(holder) and holder == row
      }
    }
}

// Each row's offers are the candidates that it's offered, at their rounded costs.
spec fn are_offers_for(
  rows: [List<Candidate>],
  offers: [List<Offer<i128>>],
  scale: Scale,
  is_offered: fn(Size, Size) -> Bool,
) -> Bool {
  offers.size == rows.size and every row, candidates in rows {
    (every offer in offers[row] {
      any candidate in candidates { offer == scale.offer(candidate) }
    })
      and every candidate in candidates {
        if Size.of(row) is some(at) and is_offered(at, candidate.column) {
          offers[row].has(scale.offer(candidate))
        }
      }
  }
}

proof fn chosen_total(
  rows: List<List<Candidate>>,
  offers: [List<Offer<i128>>],
  choices: [Offer<i128>?],
  holders: [Size?],
  scale: Scale,
  is_offered: fn(Size, Size) -> Bool,
) {
  require is_in_column_order(rows, holders.size), are_offers_for(rows, offers, scale, is_offered)
  require assignment.is_assignment(offers, holders.size, choices), is_inverse(holders, choices)
  claim assignment.total(choices, scale.limit_cost + 1) == total(rows, holders, scale)

  same_total(rows, holders, scale, choices)
}

proof fn stands_for_assignment(
  rows: List<List<Candidate>>,
  offers: [List<Offer<i128>>],
  column_count: Int,
  holders: List<Size?>,
  scale: Scale,
  is_offered: fn(Size, Size) -> Bool,
) {
  require rows.size <= 1 << 48, holders.size <= 1 << 48
  require is_in_column_order(rows, column_count), are_offers_for(rows, offers, scale, is_offered)
  require is_all_offered(holders, is_offered)

  spec choices = choices_for(rows, holders, scale)
  claim any same: List<Offer<i128>?> {
    assignment.is_assignment(offers, column_count, same)
      and assignment.total(same, scale.limit_cost + 1) == total(rows, holders, scale)
  }

  same_total(rows, holders, scale, choices)
  prove assignment.is_assignment(offers, column_count, choices)
}

proof fn keeps_lowest_total(
  rows: List<List<Candidate>>,
  offers: [List<Offer<i128>>],
  choices: [Offer<i128>?],
  holders: [Size?],
  scale: Scale,
  is_offered: fn(Size, Size) -> Bool,
) {
  require rows.size <= 1 << 48
  require is_in_column_order(rows, holders.size), are_offers_for(rows, offers, scale, is_offered)
  require assignment.is_assignment(offers, holders.size, choices), is_inverse(holders, choices)
  require every other: List<Offer<i128>?> {
    if assignment.is_assignment(offers, holders.size, other) {
      assignment.total(choices, scale.limit_cost + 1)
        <= assignment.total(other, scale.limit_cost + 1)
    }
  }

  claim every other: List<Size?> {
    if is_all_offered(other, is_offered) {
      total(rows, holders, scale) <= total(rows, other, scale)
    }
  } by {
    chosen_total(rows, offers, choices, holders, scale, is_offered)
    stands_for_assignment(rows, offers, holders.size, other, scale, is_offered)
  }
}

// Giving a free column to a row that has none always lowers the total.
pub proof fn one_more_is_cheaper(
  rows: [List<Candidate>],
  holders: [Size?],
  scale: Scale,
  row: Size,
  column: Size,
) {
  require row < rows.size, any candidate in rows[row] { candidate.column == column }
  require column < holders.size, holders[column] is none, not holders.has(row)
  claim total(rows, holders.with_item_at(column, row), scale) < total(rows, holders, scale)

  spec more = holders.with_item_at(column, row)
  sum_differs_at(
    range_list(0, rows.size),
    row,
    each => scale.paid_for(held_by(rows, more, each)),
    each => scale.paid_for(held_by(rows, holders, each)),
  )
}
