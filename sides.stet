// Searches from the rows and from the columns in turns, and takes the plan that's finished first.
//
// Either side can be hundreds of times slower than the other. A row that has to skip searches all
// that's within the cost of a skip, while a column that stays free takes no work at all. So it's
// usually best to search from the side that has fewer, but not if all of those want the same
// partners. Ties are broken afterward, so the answer doesn't depend on which side won.

part of assignment

// These only affect the speed, and were tuned on scenes like the benchmark's.
const turns_to_transpose = 4  // About how long it takes to list the offers by column.
const row_advantage = 3       // Racing wastes work, so the columns have to seem this much quicker.
const most_turns_alone = 16   // The columns join in by then, however close the rows seem to be.
const turns_per_round = 16    // In case a guess is wrong, one of these goes to the slower side.

fn cheapest_plan<C: Cost>(rows: [List<Offer<C>>], column_count: Size, skip_cost: C) -> Plan<C> {
  // Most problems are solved here, without the time and memory that the other side takes.
  var by_row = Side<C>.new(rows, column_count, skip_cost)
  for _ in 0..most_turns_alone {
    by_row.take_turn(rows)
    if by_row.is_finished() { return take by_row.plan }
    if by_row.likely_turns_left > row_advantage * turns_to_transpose { break }
  }

  columns = transposed(rows, column_count)
  var by_column = Side<C>.new(columns, rows.size, skip_cost), turn = 0
  while not by_row.is_finished() and not by_column.is_finished() {
    turn += 1
    columns_seem_quicker = by_row.likely_turns_left > row_advantage * by_column.likely_turns_left
    is_slower_sides_turn = turn % turns_per_round == 0
    is_columns_turn = if columns_seem_quicker {
      not is_slower_sides_turn
    } else {
      is_slower_sides_turn
    }

    if is_columns_turn { by_column.take_turn(columns) } else { by_row.take_turn(rows) }
  }

  if by_row.is_finished() { take by_row.plan } else { by_column.plan.transposed(skip_cost) }
}

// A search from one side, whose members are its rows. It places them in order.
type Side<C: Cost> {
  plan: Plan<C>,
  search: Search<C>,
  offer_count: Int,
  offers_left: Int,  // Those of the rows that aren't placed yet.
  next_row: Size = 0,

  // A guess from the pace of the last turn. It starts low, so that a new side gets tried.
  likely_turns_left: Int = 1,
}

fn Side.new(rows: [List<Offer<C>>], column_count: Size, skip_cost: C) -> Side<C> {
  offer_count = rows.sum(offers => offers.size)
  Side {
    plan: Plan<C>.new(rows.size, column_count),
    search: Search.new(column_count, skip_cost),
    offer_count,
    offers_left: offer_count,
  }
}

// A row with no offers needn't be placed, since it already skips.
fn Side.is_finished(self) -> Bool { @offers_left == 0 }

// Places rows until it has weighed as many offers as there are.
fn Side.take_turn(edit self, rows: [List<Offer<C>>]) {
  offers_before = @offers_left
  end = @search.offers_weighed + @offer_count
  while not @is_finished() and @search.offers_weighed < end {
    chain = @search.cheapest_chain(rows, @plan, @next_row)
    @search.raise_prices(edit @plan.prices, chain.cost)
    @plan.follow(rows, chain.last_move, @search.moves_into)
    @offers_left -= rows[@next_row].size
    @next_row += 1
  }

  if not @is_finished() {
    @likely_turns_left = @offers_left.ceil_div(offers_before - @offers_left)
  }
}

// Returns the same offers, as if the columns made them for the rows. Charging for each column that
// gets none, in place of each row, ranks the plans in the same way.
fn transposed<C: Cost>(rows: [List<Offer<C>>], column_count: Size) -> List<List<Offer<C>>> {
  var sizes = List.filled(column_count, 0)
  for offers in rows {
    for offer in offers { sizes[offer.column] += 1 }
  }

  var columns = List.filled(column_count, List<Offer<C>>())
  for column, size in sizes { columns[column].reserve(size) }
  for row, offers in rows {
    for offer in offers {
      columns[offer.column].push(Offer { column: row, cost: offer.cost })
    }
  }

  columns
}

// Turns a plan for the columns into one for the rows. A column's price is what it saved by not
// skipping.
fn Plan.transposed(self, skip_cost: C) -> Plan<C> {
  var plan = Plan<C>.new(@holders.size, @choices.size)
  for column, choice in @choices {
    offer = choice else continue
    plan.choices[offer.column] = Offer { column, cost: offer.cost }
    plan.holders[column] = offer.column
    plan.prices[column] = skip_cost.minus(@with_price(offer))
  }

  plan
}
