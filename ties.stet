// Chooses among the plans that have the lowest total. Each column in turn goes to the row that
// offers least for it, or the earliest of equal ones, of those that can have it without raising the
// total or changing an earlier column. It's only left free if there's no such row.
//
// That ranks any two plans by their own offers alone. So the choice doesn't depend on how the
// search went, and dropping offers that weren't taken, as a pin may, can't change it.

part of assignment

// At a settled plan's prices, the other cheapest plans are those in which each row pays what it
// does now, and no column with a price is free. Each can be reached by rings of moves, where a row
// takes the place of the next. One extra row, `nobody`, stands for the holder of each free column,
// and for whoever a row displaces by skipping.
type Ties {
  nobody: Size,
  columns_of: List<List<Size>>,  // By row: the columns for which it would pay what it does now.
  rows_of: List<List<Size>>,     // By column: the rows that would, with its favorite first.
  can_skip: List<Bool>,          // By row: whether it pays the cost of a skip.

  // By row. No ring leaves a group, and a row is in none once its column is decided.
  groups: List<Size?>,
  group_count: Size = 1,

  // The rows that the current search has reached, and by row, the move that displaces it.
  reached: List<Size> = [],
  displaced_by: List<Move?>,
}

fn Plan.break_ties(edit self, rows: [List<Offer<C>>], skip_cost: C) {
  if not @has_ties(rows, skip_cost) { return }

  var ties = Ties.new(self, rows, skip_cost)
  for column in 0..@holders.size { ties.decide(edit self, rows, column) }
}

// Whether some row would pay the same for an offer that it didn't take.
fn Plan.has_ties(self, rows: [List<Offer<C>>], skip_cost: C) -> Bool {
  for row, offers in rows {
    paid = @paid_by(row, skip_cost)
    if offers.any(offer => @with_price(offer) == paid and @holders[offer.column] != row) {
      return true
    }
  }

  false
}

fn Ties.new<C: Cost>(plan: Plan<C>, rows: [List<Offer<C>>], skip_cost: C) -> Ties {
  paid = List.filled_by(rows.size, row => plan.paid_by(row, skip_cost))
  var ties = Ties {
    nobody: rows.size,
    columns_of: List.filled(rows.size, []),
    rows_of: List.filled(plan.holders.size, []),
    can_skip: paid.map(cost => cost == skip_cost),
    groups: List.filled(rows.size + 1, 0),
    displaced_by: List.filled(rows.size + 1, none),
  }

  // A column has the same price for every row, so the row that pays least also offers least.
  var order: List<Size> = List.filled_by(rows.size, row => row)
  order.sort_with((a, b) => paid[a].is_below(paid[b]))
  for row in order {
    for offer in rows[row] {
      if plan.with_price(offer) != paid[row] { continue }
      ties.columns_of[row].push(offer.column)
      ties.rows_of[offer.column].push(row)
    }
  }

  ties
}

// Gives a column to the best row that can have it, for good.
fn Ties.decide<C: Cost>(edit self, edit plan: Plan<C>, rows: [List<Offer<C>>], column: Size) {
  holder = plan.holders[column] else @nobody
  favorite = @favorite(column, holder) else return
  var winner: Size? = favorite

  // No move leads out of the rows that a failed search reached, so they become a group, which also
  // shortens later searches. The holder is in it and the favorite isn't, so the column gets a new
  // favorite. The search has already found a way to that one, if there is one.
  if not @search(plan, holder, Move { row: favorite, column }) {
    for row in @reached { @groups[row] = @group_count }
    @group_count += 1
    winner = @favorite(column, holder)
  }

  if winner is some(row) {
    if row != holder { @make_ring(edit plan, rows, Move { row, column }, holder) }
    @groups[row] = none
  }

  for row in @reached { @displaced_by[row] = none }
  @reached.clear()
}

// Returns the column's favorite among the rows in its holder's group.
fn Ties.favorite(self, column: Size, holder: Size) -> Size? {
  @rows_of[column].first_where(row => @groups[row] == @groups[holder])
}

// Looks breadth first for a ring that allows the wanted move. That displaces `holder`, so a chain
// of moves has to start there, and end by displacing the row that wants to move.
fn Ties.search<C: Cost>(edit self, plan: Plan<C>, holder: Size, wanted: Move) -> Bool {
  @reach(holder, wanted)
  var next = 0
  while @displaced_by[wanted.row] is none {
    row = @reached.get(next) else return false
    next += 1
    if row == @nobody {
      // A row that skips may stop, and a column with no price may be left free.
      for other, choice in plan.choices {
        if choice is some(offer) and plan.prices[offer.column] != costs.zero<C>() { continue }
        @reach(other, Move { row, column: choice?.column })
      }
    } else {
      for at in 0..@columns_of[row].size {
        column = @columns_of[row][at]
        @reach(plan.holders[column] else @nobody, Move { row, column })
      }

      if @can_skip[row] { @reach(@nobody, Move { row, column: none }) }
    }
  }

  true
}

fn Ties.reach(edit self, displaced: Size, move: Move) {
  if @displaced_by[displaced] is not none or @groups[displaced] != @groups[move.row] { return }
  @displaced_by[displaced] = move
  @reached.push(displaced)
}

// Makes the move that displaces the search's start, and then the search's own, from last to first.
fn Ties.make_ring<C: Cost>(
  self,
  edit plan: Plan<C>,
  rows: [List<Offer<C>>],
  last_move: Move,
  start: Size,
) {
  var move = last_move
  loop {
    if move.row != @nobody {
      plan.make_move(rows, move)
    } else if move.column is some(column) {
      plan.holders[column] = none
    }

    if move.row == start { return }
    move = @displaced_by[move.row] else panic("a ring only passes through reached rows")
  }
}
