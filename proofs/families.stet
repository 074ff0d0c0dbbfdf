// What one list's divisions do to the family trees, and why that keeps the rules.

part of tracking

// These items are in the row and went to no row, and if there are any, the row got an item.
spec fn are_leftovers(found: [Candidate], row: Int, linking: Linking) -> Bool {
  matching.is_ascending_below(found, linking.holders.size)
    and 0 <= row < linking.rows.size
    and every candidate in found {
      linking.holders[candidate.column] is none
        and (any near in linking.rows[row] { near.column == candidate.column })
    }
}

spec fn Splitting.is_valid(self, linking: Linking) -> Bool {
  @scores.size == linking.rows.size
    and @seconds.size == linking.holders.size
    and matching.is_matching(@scores, @seconds)
    and every row, found in @scores { are_leftovers(found, row, linking) }
}

// A row that splits is the source of just its two items.
spec fn are_splits(splits: [Split?], sources: [Size?]) -> Bool {
  (every row, each in splits {
    if each is some(split) {
      split.first < split.last < sources.size
        and sources[split.first] == row
        and sources[split.last] == row
    }
  })
    and every index, source in sources {
      if source is some(row) {
        row < splits.size
          and if splits[row] is some(split) { index == split.first or index == split.last }
      }
    }
}

// Each row has a track of its own, with no daughters yet, and a split's items have started new
// ones.
spec fn can_divide(
  splits: [Split?],
  live: [Size],
  ids: [Size],
  kin: [Kin],
  track_count: Int,
) -> Bool {
  splits.size <= live.size
    and is_ascending_below(live, track_count)
    and starts_in_order(ids, kin.size)
    and (every id in ids { id < track_count })
    and every row, each in splits {
      live[row] < kin.size
        and kin[live[row]].daughters is none
        and if each is some(split) {
          split.first < split.last < ids.size
            and ids[split.first] >= kin.size
            and ids[split.last] >= kin.size
        }
    }
}

spec fn is_next_division(division: Division, divisions: [Division], kin: [Kin]) -> Bool {
  first = division.daughters[0]
  last = division.daughters[1]
  division.mother < first < last < kin.size
    and kin[division.mother].daughters is none
    and kin[first].mother is none
    and kin[first].daughters is none
    and kin[last].mother is none
    and kin[last].daughters is none
    and every earlier in divisions { earlier.daughters[0] < first }
}

spec fn adds_division<T: Copy + Owned>(
  before: Lineage<T>,
  after: Lineage<T>,
  division: Division,
) -> Bool {
  identical(after.tracking, before.tracking)
    and identical(after.divisions, before.divisions + [division])
    and after.kin.size == before.kin.size
    and every id, each in after.kin {
      each.mother
          == (if id == division.daughters[0] or id == division.daughters[1] {
            division.mother
          } else {
            before.kin[id].mother
          })
        and each.daughters
          == if id == division.mother { division.daughters } else { before.kin[id].daughters }
    }
}

spec fn is_division_for(division: Division, split: Split, mother: Size, ids: [Size]) -> Bool {
  split.first < split.last < ids.size
    and division.mother == mother
    and division.daughters[0] == ids[split.first]
    and division.daughters[1] == ids[split.last]
    and identical(division.score, split.score)
}

// The splits whose first items are before `end` have been made, and no others.
spec fn has_made_splits<T: Copy + Owned>(
  before: Lineage<T>,
  after: Lineage<T>,
  live: [Size],
  sources: [Size?],
  splits: [Split?],
  ids: [Size],
  end: Int,
) -> Bool {
  extends_kin(before.kin, after.kin, before.kin.size)
    and splits.size <= live.size
    and ids.size == sources.size
    and (every row, each in splits {
      if each is some(split) and split.first < end {
        any division in after.divisions { is_division_for(division, split, live[row], ids) }
      } else {
        daughters_of(after.kin, live[row]) is none
      }
    })
    and (every index, id in ids {
      if id >= before.kin.size {
        daughters_of(after.kin, id) is none
          and mother_of(after.kin, id)
            == if sources[index] is some(row)
                and splits.get(row) is some(some(split))
                and split.first < end {
                  live[row]
                } else {
                  none
                }
      }
    })
    and before.divisions.is_prefix_of(after.divisions)
    and every at in before.divisions.size..after.divisions.size {
      any row, each in splits {
        each is some(split)
          and split.first < end
          and is_division_for(after.divisions[at], split, live[row], ids)
      }
    }
}
