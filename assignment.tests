import big { Integer }
import random

// Returns each row's column. A cost of -1 means that the column isn't offered.
fn columns_for(costs: [List<Int>], skip_cost: i128) -> List<Size?> {
  rows = costs.map(row => {
    var offers = List<Offer<i128>>()
    for column, cost in row {
      if cost >= 0 { offers.push(Offer { column, cost }) }
    }

    offers
  })

  solve(rows, costs.first()?.size else 0, skip_cost).map(choice => choice?.column)
}

expect columns_for([], 9).is_empty()
expect columns_for([[-1, -1]], 9) == [none]

test "a row gives up its cheapest column when that lowers the total" {
  expect columns_for([[1, 2], [2, 8]], 9) == [1, 0]
}

test "a chain of moves can run through every row" {
  expect columns_for([[1, 2, -1, -1], [-1, 1, 2, -1], [-1, -1, 1, 2], [1, -1, -1, -1]], 9)
    == [1, 2, 3, 0]
}

test "a row skips when making room for it costs more" {
  expect columns_for([[1, 8], [8, -1]], 9) == [0, none]
  expect columns_for([[8, -1], [1, 8]], 9) == [none, 0]
  expect columns_for([[1, 8], [8, -1]], 16) == [1, 0]
}

// `density` is the chance that a row is offered a column, at a cost from `lowest` to `highest`.
fn random_offers(
  edit rng: random.Rng,
  row_count: Size,
  column_count: Size,
  density: F64,
  highest: Int,
  lowest: Int = 0,
) -> List<List<Offer<i128>>> {
  List.filled_by(row_count, _ => {
    columns = List.filled_by(column_count, column => column).filter(_ => rng.chance(density))
    columns.map(column => Offer<i128> { column, cost: rng.between(lowest, highest) })
  })
}

// Tries every way to place the rows.
fn lowest_total(rows: [List<Offer<i128>>], taken: [Size], skip_cost: i128) -> i128 {
  row = rows.first() else return 0
  var lowest = lowest_total(rows[1..], taken, skip_cost) + skip_cost
  for offer in row {
    if taken.has(offer.column) { continue }
    lowest = min(lowest, lowest_total(rows[1..], taken + [offer.column], skip_cost) + offer.cost)
  }

  lowest
}

test "no way of placing the rows is cheaper" (seed: u32) {
  var rng = random.new(seed)

  // Small costs make ties, and large ones need all of their digits.
  highest = [2, 20, 1 << 61][rng.below(3)]
  skip_cost: i128 = if rng.chance(0.5) { highest } else { rng.between(0, highest) }
  column_count = rng.below(7)
  row_count = rng.below(7)
  rows = random_offers(edit rng, row_count, column_count, 0.7, highest)

  var total: i128 = 0, taken = Set<Size>()
  for row, choice in solve(rows, column_count, skip_cost) {
    total += choice?.cost else skip_cost
    if choice is some(offer) {
      expect rows[row].has(offer) and not taken.has(offer.column)
      taken.add(offer.column)
    }
  }

  expect total == lowest_total(rows, [], skip_cost)
}

// Every way to go on from the choices of the first few rows.
fn plans(rows: [List<Offer<i128>>], choices: List<Offer<i128>?>) -> List<List<Offer<i128>?>> {
  offers = rows.get(choices.size) else return [choices]
  free = offers.filter(offer => not choices.any(choice => choice?.column == offer.column))
  plans(rows, choices + [none]) + free.flat_map(offer => plans(rows, choices + [offer]))
}

test "in a tie, each column in turn goes to the row that offers least, or else the earliest" (
  seed: u32,
) {
  var rng = random.new(seed)
  highest = rng.between(0, 3)
  skip_cost: i128 = rng.between(0, 2 * highest + 1)
  column_count = rng.below(6)
  row_count = rng.below(6)
  rows = random_offers(edit rng, row_count, column_count, 0.7, highest)

  best = plans(rows, []).min_by(choices => {
    by_column = List.filled_by(column_count, column => {
      row = choices.find_where(choice => choice?.column == column)
      (row is none, row.map(at => choices[at]?.cost else 0) else 0, row else 0)
    })

    (choices.sum(choice => choice?.cost else skip_cost), by_column)
  })

  expect best == solve(rows, column_count, skip_cost)
}

// These are too large to search exhaustively. But `solve` panics unless its answer is the cheapest,
// and the total can't depend on the order of the rows.
test "large problems with long chains are solved, in either order" (seed: u32) {
  var rng = random.new(seed)
  highest = [1, 3, 1000, 1 << 61][rng.below(4)]
  lowest = if rng.chance(0.3) { highest - 1 } else { 0 }
  density = [0.05, 0.2, 1.0][rng.below(3)]
  column_count = rng.between(20, 60)
  row_count = rng.between(20, 60)
  rows = random_offers(edit rng, row_count, column_count, density, highest, lowest)

  expect solved_total(rows, column_count, highest)
    == solved_total(rows.reversed(), column_count, highest)

  // Nor can the choices depend on the unit or the type. The largest i128s would show an overflow.
  columns = solve(rows, column_count, highest).map(choice => choice?.column)
  expect columns_in_units(rows, column_count, highest, cost => cost << 64) == columns
  expect columns_in_units(rows, column_count, highest, cost => Integer.from_i128(cost).shl(200))
    == columns
}

data Puzzle { rows: List<List<Offer<i128>>>, column_count: Size, skip_cost: i128 }

fn full_of_ties(edit rng: random.Rng) -> Puzzle {
  highest = rng.between(0, 4)
  skip_cost: i128 = rng.between(0, 2 * highest + 1)
  density = [0.1, 0.3, 1.0][rng.below(3)]
  column_count = rng.below(40)
  row_count = rng.below(40)
  rows = random_offers(edit rng, row_count, column_count, density, highest)

  Puzzle { rows, column_count, skip_cost }
}

test "the choices are the same whichever side is searched from" (seed: u32) {
  var rng = random.new(seed)
  Puzzle { rows, column_count, skip_cost } = full_of_ties(edit rng)
  columns = transposed(rows, column_count)
  var by_column = Side<i128>.new(columns, rows.size, skip_cost)
  while not by_column.is_finished() { by_column.take_turn(columns) }

  var plan = by_column.plan.transposed(skip_cost)
  expect plan.is_settled(rows, column_count, skip_cost)
  plan.break_ties(rows, skip_cost)
  expect plan.choices == solve(rows, column_count, skip_cost)
}

// This is why confirming a link changes nothing, since a pin only drops offers.
test "dropping offers that weren't taken changes no choice" (seed: u32) {
  var rng = random.new(seed)
  Puzzle { rows, column_count, skip_cost } = full_of_ties(edit rng)
  choices = solve(rows, column_count, skip_cost)
  share = rng.float()
  fewer = List.filled_by(rows.size, row => {
    rows[row].filter(offer => offer == choices[row] or rng.chance(share))
  })

  expect solve(fewer, column_count, skip_cost) == choices
}

fn columns_in_units<C: Cost>(
  rows: [List<Offer<i128>>],
  column_count: Size,
  skip_cost: i128,
  convert: fn(i128) -> C,
) -> List<Size?> {
  converted =
    rows.map(row => row.map(offer => Offer { column: offer.column, cost: convert(offer.cost) }))
  solve(converted, column_count, convert(skip_cost)).map(choice => choice?.column)
}

fn solved_total(rows: [List<Offer<i128>>], column_count: Size, skip_cost: i128) -> i128 {
  var total: i128 = 0
  for choice in solve(rows, column_count, skip_cost) { total += choice?.cost else skip_cost }
  total
}

test "the final check refuses a plan that's invalid or could be cheaper" {
  near = Offer<i128> { column: 0, cost: 1 }
  far = Offer<i128> { column: 1, cost: 4 }
  rows: List<List<Offer<i128>>> = [[near, far], [near]]
  best = Plan<i128> { choices: [far, near], holders: [1, 0], prices: [3, 0] }
  expect best.is_settled(rows, 2, 9)

  shared_column = Plan<i128> { choices: [near, near], holders: [1, none], prices: [0, 0] }
  not_offered = Plan<i128> { choices: [near, far], holders: [0, 1], prices: [3, 0] }
  needless_skip = Plan<i128> { choices: [near, none], holders: [0, none], prices: [3, 0] }
  priced_but_free = Plan<i128> { ..needless_skip, prices: [8, 5] }
  for plan in [shared_column, not_offered, needless_skip, priced_but_free] {
    expect not plan.is_settled(rows, 2, 9)
  }
}
