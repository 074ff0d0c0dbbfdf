// What one list's divisions do to the family trees, and why that keeps the rules.

part of tracking

// These items are in the row and went to no row, and if there are any, the row got an item.
spec fn are_leftovers(found: [Candidate], row: Int, links: LinkChoice) -> Bool {
  matching.is_ascending_below(found, links.linked_row_of.size)
    and 0 <= row < links.rows.size
    and every candidate in found {
      links.linked_row_of[candidate.column] is none
        and (any near in links.rows[row] { near.column == candidate.column })
    }
}

spec fn DivisionChoice.is_valid(self, links: LinkChoice) -> Bool {
  @scores.size == links.rows.size
    and @second_row_of.size == links.linked_row_of.size
    and matching.is_matching(@scores, @second_row_of)
    and every row, found in @scores { are_leftovers(found, row, links) }
}

// A row that divides is the source of just its two items.
spec fn are_daughter_items(daughter_items: [DaughterItems?], source_row_of: [Size?]) -> Bool {
  (every row, each in daughter_items {
    if each is some(pair) {
      pair.first < pair.last < source_row_of.size
        and source_row_of[pair.first] == row
        and source_row_of[pair.last] == row
    }
  })
    and every index, source in source_row_of {
      if source is some(row) {
        row < daughter_items.size
          and if daughter_items[row] is some(pair) { index == pair.first or index == pair.last }
      }
    }
}

// Each item is one of two daughters, or continues the row that it's linked from, or has no row.
spec fn Routes.are_for(self, links: LinkChoice, choice: DivisionChoice) -> Bool {
  choice.gives_sources(@source_row_of, links)
    and choice.has_daughter_items(@daughter_items)
    and are_daughter_items(@daughter_items, @source_row_of)
    and @continued_row_of.size == @source_row_of.size
    and every index, source in @source_row_of {
      @continued_row_of[index]
        == if source is some(row) and @daughter_items[row] is none { source } else { none }
    }
}

spec fn DivisionChoice.gives_sources(self, source_row_of: [Size?], links: LinkChoice) -> Bool {
  source_row_of.size == links.linked_row_of.size
    and source_row_of.size == @second_row_of.size
    and every index, source in source_row_of {
      source == (links.linked_row_of[index] else @second_row_of[index])
    }
}

// Each row has a track of its own, with no daughters yet, and daughters' items have started new
// ones.
spec fn can_divide(
  daughter_items: [DaughterItems?],
  live: [Size],
  ids: [Size],
  kin: [Kin],
  track_count: Int,
) -> Bool {
  daughter_items.size <= live.size
    and are_ids_in_order(live, track_count)
    and starts_in_order(ids, kin.size)
    and (every id in ids { id < track_count })
    and every row, each in daughter_items {
      live[row] < kin.size
        and kin[live[row]].daughters is none
        and if each is some(pair) {
          pair.first < pair.last < ids.size
            and ids[pair.first] >= kin.size
            and ids[pair.last] >= kin.size
        }
    }
}

spec fn is_next_division(division: Division, divisions: [Division], kin: [Kin]) -> Bool {
  first = division.daughters[0]
  last = division.daughters[1]
  division.mother < first < last < kin.size
    and kin[division.mother].daughters is none
    and kin[first].mother is none
    and kin[first].daughters is none
    and kin[last].mother is none
    and kin[last].daughters is none
    and every earlier in divisions { earlier.daughters[0] < first }
}

spec fn adds_division<T: Copy + Owned>(
  before: Lineage<T>,
  after: Lineage<T>,
  division: Division,
) -> Bool {
  identical(after.tracking, before.tracking)
    and identical(after.divisions, before.divisions + [division])
    and after.kin.size == before.kin.size
    and every id, each in after.kin {
      each.mother
          == (if id == division.daughters[0] or id == division.daughters[1] {
            division.mother
          } else {
            before.kin[id].mother
          })
        and each.daughters
          == if id == division.mother { division.daughters } else { before.kin[id].daughters }
    }
}

spec fn is_division_for(
  division: Division,
  pair: DaughterItems,
  mother: Size,
  ids: [Size],
) -> Bool {
  pair.first < pair.last < ids.size
    and division.mother == mother
    and division.daughters[0] == ids[pair.first]
    and division.daughters[1] == ids[pair.last]
    and identical(division.score, pair.score)
}

// The divisions whose first items are before `end` have been made, and no others.
spec fn has_made_divisions<T: Copy + Owned>(
  before: Lineage<T>,
  after: Lineage<T>,
  live: [Size],
  source_row_of: [Size?],
  daughter_items: [DaughterItems?],
  ids: [Size],
  end: Int,
) -> Bool {
  extends_kin(before.kin, after.kin, before.kin.size)
    and daughter_items.size <= live.size
    and ids.size == source_row_of.size
    and (every row, each in daughter_items {
      if each is some(pair) and pair.first < end {
        any division in after.divisions { is_division_for(division, pair, live[row], ids) }
      } else {
        daughters_of(after.kin, live[row]) is none
      }
    })
    and (every index, id in ids {
      if id >= before.kin.size {
        daughters_of(after.kin, id) is none
          and mother_of(after.kin, id)
            == if source_row_of[index] is some(row)
                and daughter_items.get(row) is some(some(pair))
                and pair.first < end {
                  live[row]
                } else {
                  none
                }
      }
    })
    and before.divisions.is_prefix_of(after.divisions)
    and every at in before.divisions.size..after.divisions.size {
      any row, each in daughter_items {
        each is some(pair)
          and pair.first < end
          and is_division_for(after.divisions[at], pair, live[row], ids)
      }
    }
}
