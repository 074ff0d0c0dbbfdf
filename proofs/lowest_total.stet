// Why a settled plan has the lowest total. With prices added, each row pays no more than it would
// in any other plan. The settled plan pays every price, and no other plan can pay a price twice. So
// it's also the cheapest once the prices are taken off again.

part of assignment

spec fn price_of<C: Cost>(choice: Offer<C>?, prices: [C]) -> Int {
  if choice is some(offer) and offer.column < prices.size {
    prices[offer.column].amount()
  } else {
    0
  }
}

spec fn paid_for<C: Cost>(choice: Offer<C>?, prices: [C], skip_cost: Int) -> Int {
  if choice is some(offer) { offer.cost.amount() + price_of(choice, prices) } else { skip_cost }
}

spec fn is_taken<C: Cost>(choices: [Offer<C>?], column: Int) -> Bool {
  any choice in choices { choice is some(offer) and offer.column == column }
}

spec fn is_equilibrium<C: Cost>(
  rows: [List<Offer<C>>],
  choices: [Offer<C>?],
  prices: [C],
  skip_cost: Int,
) -> Bool {
  choices.size == rows.size
    and (every row, choice in choices {
      paid_for(choice, prices, skip_cost) <= skip_cost and every offer in rows[row] {
        paid_for(choice, prices, skip_cost) <= paid_for(offer, prices, skip_cost)
      }
    })
    and every column, price in prices {
      price.amount() == 0 or (price.amount() > 0 and is_taken(choices, column))
    }
}

spec fn total_price<C: Cost>(choices: [Offer<C>?], prices: [C]) -> Int {
  choices.sum(choice => price_of(choice, prices))
}

proof fn settled_is_lowest<C: Cost>(
  rows: [List<Offer<C>>],
  choices: [Offer<C>?],
  prices: [C],
  skip_cost: Int,
  other: [Offer<C>?],
) {
  require is_assignment(rows, prices.size, choices), is_assignment(rows, prices.size, other)
  require is_equilibrium(rows, choices, prices, skip_cost)
  claim total(choices, skip_cost) <= total(other, skip_cost)

  add_up_rows(choices, other, prices, skip_cost)
  pays_no_price_twice(choices, prices)
  pays_no_price_twice(other, prices)
}

proof fn add_up_rows<C: Cost>(
  choices: [Offer<C>?],
  other: [Offer<C>?],
  prices: [C],
  skip_cost: Int,
) {
  require choices.size == other.size
  require every row, choice in choices {
    paid_for(choice, prices, skip_cost) <= paid_for(other[row], prices, skip_cost)
  }

  claim total(choices, skip_cost) + total_price(choices, prices)
    <= total(other, skip_cost) + total_price(other, prices)

  if choices.size > 0 { add_up_rows(choices[1..], other[1..], prices, skip_cost) }
}

proof fn pays_no_price_twice<C: Cost>(choices: [Offer<C>?], prices: [C]) {
  require shares_no_column(choices), every price in prices { price.amount() >= 0 }
  claim total_price(choices, prices) <= prices.sum(price => price.amount())
  claim if (every column, price in prices { price.amount() == 0 or is_taken(choices, column) }) {
    total_price(choices, prices) == prices.sum(price => price.amount())
  }

  if choices.size == 0 { return }
  rest = choices[1..]
  if choices[0] is some(offer) and offer.column < prices.size {
    unpaid = prices.with_item_at(offer.column, costs.zero<C>())
    pays_no_price_twice(rest, unpaid)

    // No other row has this column, so setting its price to 0 changes nothing for them.
    sum_same(rest, choice => price_of(choice, prices), choice => price_of(choice, unpaid))
  } else {
    pays_no_price_twice(rest, prices)
  }
}
