// The terms that `link_dividing` and `link_predicted_dividing` use in their claims, beside those in
// rules.stet.

part of tracking

// The rules that hold without divisions. The lowest cost is that of the links and joins, before any
// track divided, and the close calls are those of all links, including both from each mother.
pub spec fn Lineage.keeps_the_link_rules<T: Copy + Owned, P: Owned, E>(
  self,
  lists: [List<T>],
  options: Options,
  predict: fn([Sighting<T>], Size) -> P fails E,
  distance: fn(P, T) -> F64 fails E,
) -> Bool {
  @tracking.has_each_item_once(lists)
    and @tracking.links_at_lowest_cost_among(lists, options, predict, distance, @kin)
    and @tracking.has_just_the_close_calls_among(lists, options, predict, distance, @kin)
    and every track in @tracking.tracks {
      track.is_in_order()
        and track.bridges_at_most(options.max_gap)
        and track.stays_within(options.limit, predict, distance)
    }
}

pub spec fn Lineage.has_family_trees(self) -> Bool {
  @kin.size == @tracking.tracks.size
    and is_family_tree(@kin)
    and are_the_divisions(@divisions, @kin)
}

// A track's daughters are two later tracks, in order, and just those name it as their mother. They
// have its founder, and are a generation on. A track with no mother is its own founder.
spec fn is_family_tree(kin: [Kin]) -> Bool {
  opaque

  every id, each in kin {
    (if each.daughters is some(daughters) {
      id < daughters[0] < daughters[1] < kin.size
        and kin[daughters[0]].mother == id
        and kin[daughters[1]].mother == id
    })
      and if each.mother is some(mother) {
        mother < id
          and kin[mother].daughters is some(sisters)
          and (sisters[0] == id or sisters[1] == id)
          and each.founder == kin[mother].founder
          and each.generation == kin[mother].generation + 1
      } else {
        each.founder == id and each.generation == 0
      }
  }
}

// There's one division for each track with daughters, in the order of the first daughters.
spec fn are_the_divisions(divisions: [Division], kin: [Kin]) -> Bool {
  opaque

  (every at, division in divisions {
    daughters_of(kin, division.mother) == division.daughters
      and every earlier in 0..at { divisions[earlier].daughters[0] < division.daughters[0] }
  })
    and every id, each in kin {
      if each.daughters is not none {
        any division in divisions { division.mother == id }
      }
    }
}
