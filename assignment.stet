// Gives each row at most one of the columns that it's offered, at the lowest total cost. No column
// goes to two rows, and a row that gets none pays a fixed cost for skipping.
//
// This is the Hungarian method, by shortest augmenting paths. Each column has a price, which rises
// while rows compete for it, and each row holds the offer that's cheapest once prices are added.
// A search only visits the rows that compete with the new one, so sparse problems are quick.

import ./costs { Cost }

part sides
part ties
part proofs/lowest_total

pub data Offer<C: Cost> { column: Size, cost: C }

// Returns the offer that each row takes, or none for a row that skips. A row's offers have to be in
// the order of their columns. No cost may be negative, and C needs room for the sum of three of
// them. ties.stet says which of the cheapest answers this is.
pub fn solve<C: Cost>(rows: [List<Offer<C>>], column_count: Size, skip_cost: C) -> List<Offer<C>?> {
  claim is_assignment(rows, column_count, result)
  claim every other: List<Offer<C>?> {
    if is_assignment(rows, column_count, other) {
      total(result, skip_cost.amount()) <= total(other, skip_cost.amount())
    }
  }

  var plan = cheapest_plan(rows, column_count, skip_cost)
  plan.break_ties(rows, skip_cost)

  // The search isn't proved, but its prices show whether it found the best.
  if not plan.is_settled(rows, column_count, skip_cost) { panic("the search missed the best plan") }
  prove every other: List<Offer<C>?> {
    if is_assignment(rows, column_count, other) {
      total(plan.choices, skip_cost.amount()) <= total(other, skip_cost.amount())
    }
  } by {
    settled_is_lowest(rows, plan.choices, plan.prices, skip_cost.amount(), other)
  }

  plan.choices
}

// Each row skips or takes one of its own offers, and no two rows take the same column.
pub spec fn is_assignment<C: Cost>(
  rows: [List<Offer<C>>],
  column_count: Int,
  choices: [Offer<C>?],
) -> Bool {
  choices.size == rows.size
    and (every row, choice in choices {
      if choice is some(offer) { rows[row].has(offer) and offer.column < column_count }
    })
    and shares_no_column(choices)
}

pub spec fn shares_no_column<C: Cost>(choices: [Offer<C>?]) -> Bool {
  every row, choice in choices {
    every other_row, other_choice in choices {
      if choice is some(a) and other_choice is some(b) and a.column == b.column { row == other_row }
    }
  }
}

pub spec fn total<C: Cost>(choices: [Offer<C>?], skip_cost: Int) -> Int {
  choices.sum(choice => if choice is some(offer) { offer.cost.amount() } else { skip_cost })
}

type Plan<C: Cost> {
  choices: List<Offer<C>?>,  // By row.
  holders: List<Size?>,      // By column.
  prices: List<C>,           // By column.
}

// A row leaves the column that it holds, if any, and takes this one, or skips if it's none.
type Move { row: Size, column: Size? }

// A way to fit in a new row. It takes a column, whose holder takes another, and so on, until some
// row takes a free column or skips.
type Chain<C: Cost> { cost: C, last_move: Move }

fn Plan.new(row_count: Size, column_count: Size) -> Plan<C> {
  Plan {
    choices: List.filled(row_count, none),
    holders: List.filled(column_count, none),
    prices: List.filled(column_count, costs.zero<C>()),
  }
}

// The column that the row leaves still names it as its holder, until another move takes that.
fn Plan.make_move(edit self, rows: [List<Offer<C>>], move: Move) {
  if move.column is some(column) {
    offers = rows[move.row]
    @choices[move.row] = offers[offers.partition_point(offer => offer.column < column)]
    @holders[column] = move.row
  } else {
    @choices[move.row] = none
  }
}

// Makes a chain's moves from the last to the first, so that each frees a column for the next.
fn Plan.follow(edit self, rows: [List<Offer<C>>], last_move: Move, moves_into: [Move?]) {
  var move = last_move
  loop {
    vacated = @choices[move.row]?.column
    @make_move(rows, move)
    column = vacated else return
    move = moves_into[column] else panic("a chain only passes through reached columns")
  }
}

fn Plan.with_price(self, offer: Offer<C>) -> C { offer.cost.plus(@prices[offer.column]) }

fn Plan.paid_by(self, row: Size, skip_cost: C) -> C {
  if @choices[row] is some(offer) { @with_price(offer) } else { skip_cost }
}

// Whether the plan is valid, no row would rather move at these prices, and free columns cost
// nothing.
fn Plan.is_settled(self, rows: [List<Offer<C>>], column_count: Size, skip_cost: C) -> Bool {
  claim if result {
    @prices.size == column_count
      and is_assignment(rows, column_count, @choices)
      and is_equilibrium(rows, @choices, @prices, skip_cost.amount())
  }

  if @choices.size != rows.size or @prices.size != column_count { return false }
  for row, choice in @choices {
    if choice is some(offer) and not (rows[row].has(offer) and @holders[offer.column] == row) {
      return false
    }

    paid = @paid_by(row, skip_cost)
    if skip_cost.is_below(paid) or rows[row].any(offer => @with_price(offer).is_below(paid)) {
      return false
    }
  }

  zero = costs.zero<C>()
  for column, price in @prices {
    is_held = @holders[column] is some(row) and @choices[row]?.column == column
    if price.is_below(zero) or (zero.is_below(price) and not is_held) { return false }
  }

  true
}

// The state of Dijkstra's search over held columns. It's kept from one row to the next, so that a
// search that reaches few columns takes little time.
type Search<C: Cost> {
  skip_cost: C,

  // By column: the cost of the cheapest known moves that end by taking it. That's `skip_cost` until
  // it's reached, since only cheaper moves are worth following.
  costs: List<C>,
  moves_into: List<Move?>,  // By column: the last of those moves.
  reached: List<Size> = [],
  queue: Heap<Queued<C>> = Heap(),
  offers_weighed: Int = 0,  // In all searches so far.
}

type Queued<C: Cost> { cost: C, column: Size }

fn is_cheaper<C: Cost>(a: Queued<C>, b: Queued<C>) -> Bool { a.cost.is_below(b.cost) }

fn Search.new(column_count: Size, skip_cost: C) -> Search<C> {
  Search {
    skip_cost,
    costs: List.filled(column_count, skip_cost),
    moves_into: List.filled(column_count, none),
  }
}

fn Search.cheapest_chain(
  edit self,
  rows: [List<Offer<C>>],
  plan: Plan<C>,
  new_row: Size,
) -> Chain<C> {
  var best = Chain<C> { cost: @skip_cost, last_move: Move { row: new_row, column: none } }

  // The row that has to move, and the chain's cost before it pays for its new place.
  var row = new_row, spent = costs.zero<C>()
  loop {
    @offers_weighed += rows[row].size
    for offer in rows[row] {
      cost = spent.plus(offer.cost).plus(plan.prices[offer.column])
      if not (cost.is_below(@costs[offer.column]) and cost.is_below(best.cost)) { continue }

      move = Move { row, column: offer.column }
      if plan.holders[offer.column] is none {
        best = Chain { cost, last_move: move }
      } else {
        @reach(offer.column, cost, move)
      }
    }

    column = @next_column_under(best.cost) else return best
    row = plan.holders[column] else panic("only held columns are queued")
    held = plan.choices[row] else panic("a column's holder has chosen it")
    spent = @costs[column].minus(held.cost).minus(plan.prices[column])
    with_skip = spent.plus(@skip_cost)
    if with_skip.is_below(best.cost) {
      best = Chain { cost: with_skip, last_move: Move { row, column: none } }
    }
  }
}

fn Search.reach(edit self, column: Size, cost: C, move: Move) {
  if @costs[column] == @skip_cost { @reached.push(column) }
  @costs[column] = cost
  @moves_into[column] = move
  @queue.push(Queued { cost, column }, is_cheaper)
}

// Takes the cheapest column off the queue, unless it costs `bound` or more.
fn Search.next_column_under(edit self, bound: C) -> Size? {
  while @queue.pop(is_cheaper) is some(next) and next.cost.is_below(bound) {
    // A column that was reached again more cheaply has left an old entry behind.
    if next.cost == @costs[next.column] { return next.column }
  }

  none
}

// Raises prices until each of the chain's moves is its row's best, and ends the search.
fn Search.raise_prices(edit self, edit prices: [C], chain_cost: C) {
  for column in @reached {
    if @costs[column].is_below(chain_cost) {
      prices[column] = prices[column].plus(chain_cost.minus(@costs[column]))
    }

    @costs[column] = @skip_cost
  }

  @reached.clear()
  @queue.clear()
}
