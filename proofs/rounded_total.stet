// Why the solver's lowest total is also the lowest total of a matching. Each matching stands for
// an assignment that costs the same.

part of matching

spec fn Scale.offer(self, candidate: Candidate) -> Offer {
  Offer { column: candidate.column, cost: @rounded(candidate.distance) }
}

spec fn choice_for(rows: [List<Candidate>], holders: [Size?], scale: Scale, row: Int) -> Offer? {
  if held_by(rows, holders, row) is some(candidate) { scale.offer(candidate) } else { none }
}

spec fn choices_for(rows: [List<Candidate>], holders: [Size?], scale: Scale) -> [Offer?] {
  range_list(0, rows.size).map(row => choice_for(rows, holders, scale, row))
}

proof fn same_total(rows: [List<Candidate>], holders: [Size?], scale: Scale, choices: [Offer?]) {
  require choices.size == rows.size
  require every row, choice in choices { choice == choice_for(rows, holders, scale, row) }
  claim assignment.total(choices, scale.limit_cost + 1) == total(rows, holders, scale)
}

// `holders` says by column just what `choices` says by row.
spec fn is_inverse(holders: [Size?], choices: [Offer?]) -> Bool {
  (every column, holder in holders {
    if holder is some(row) {
      row < choices.size and choices[row] is some(offer) and offer.column == column
    }
  })
    and every row, choice in choices {
      if choice is some(offer) {
        offer.column < holders.size and holders[offer.column] is some(holder) and holder == row
      }
    }
}

proof fn keeps_lowest_total(
  rows: List<List<Candidate>>,
  offers: [List<Offer>],
  choices: [Offer?],
  holders: [Size?],
  scale: Scale,
  is_offered: fn(Size, Size) -> Bool,
) {
  require rows.size <= 1 << 56, offers.size == rows.size, is_in_column_order(rows, holders.size)
  require every row, candidates in rows {
    (every offer in offers[row] {
      any candidate in candidates { offer == scale.offer(candidate) }
    })
      and every candidate in candidates {
        if is_offered(row, candidate.column) { offers[row].has(scale.offer(candidate)) }
      }
  }

  require assignment.is_assignment(offers, holders.size, choices), is_inverse(holders, choices)
  require every other: List<Offer?> {
    if assignment.is_assignment(offers, holders.size, other) {
      assignment.total(choices, scale.limit_cost + 1)
        <= assignment.total(other, scale.limit_cost + 1)
    }
  }

  claim every other: List<Size?> {
    if is_matching(rows, other) and is_all_offered(other, is_offered) {
      total(rows, holders, scale) <= total(rows, other, scale)
    }
  } by {
    same_total(rows, holders, scale, choices)
    same_total(rows, other, scale, choices_for(rows, other, scale))
    prove assignment.is_assignment(offers, holders.size, choices_for(rows, other, scale))
  }
}

// Giving a free column to a row that has none always lowers the total.
pub proof fn one_more_is_cheaper(
  rows: [List<Candidate>],
  holders: [Size?],
  scale: Scale,
  row: Size,
  column: Size,
) {
  require row < rows.size, any candidate in rows[row] { candidate.column == column }
  require column < holders.size, holders[column] is none, not holders.has(row)
  claim total(rows, holders.with_item_at(column, row), scale) < total(rows, holders, scale)

  spec more = holders.with_item_at(column, row)
  sum_differs_at(
    range_list(0, rows.size),
    row,
    each => scale.paid_for(held_by(rows, more, each)),
    each => scale.paid_for(held_by(rows, holders, each)),
  )
}
