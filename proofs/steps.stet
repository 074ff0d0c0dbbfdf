// What the loop over the lists tells its lemmas about one pass.
//
// A term or a lemma that's named `measured` takes the caller's `predict` and `distance`, and one
// that's named `scored` takes `score`. Those say nothing if such a function has effects. The rest
// hold regardless, and so mustn't rely on them.

part of tracking

// One call of `Lineage.add_list`.
data Step<T> {
  before: Lineage<T>,
  after: Lineage<T>,

  // What it was given.
  live: List<Size>,
  list: Size,
  items: List<T>,
  options: Options,
  links: LinkChoice,
  divisions: DivisionChoice?,

  // What it worked out.
  source_row_of: List<Size?>,
  daughter_items: List<DaughterItems?>,
  contests: List<Contest>,
}

spec fn Step.round(self) -> Round {
  Round {
    live: @live,
    is_open: @links.is_open,
    rows: @links.rows,
    linked_row_of: @links.linked_row_of,
    source_row_of: @source_row_of,
    contests: @contests,
  }
}

// The number of each item's track.
spec fn Step.ids(self) -> [Size] { @after.tracking.track_of.get(@list) else [] }

spec fn Lineage.has_right_kin(self, is_dividing: Bool) -> Bool {
  if is_dividing { @has_family_trees() } else { identical(@kin, no_kin) }
}

// The list's items were added to the live tracks as the cheapest links say, and so were its close
// calls.
spec fn Step.makes_its_links<T: Copy + Owned>(self) -> Bool {
  opaque

  tracks = @before.tracking.tracks
  adds_items(@before.tracking, @after.tracking, @list, @items)
    and are_all_before(tracks, @list)
    and are_live(@live, tracks, @list, @options.max_gap, @before.kin)
    and extends_kin(@before.kin, @after.kin, tracks.size)
    and (every each in @before.kin {
      if each.daughters is some(daughters) { daughters[0] < tracks.size }
    })
    and @links.is_allowed_and_cheapest(@live, tracks, @list, @items.size, @options)
    and @round().leads_to(@ids(), @after.kin)
    and @round().continues(@ids(), @after.kin)
    and (every id in @ids() { id >= tracks.size or @live.has(id) })
    and @round().has_just_the_close_contests(@options)
    and adds_calls(@before.tracking, @after.tracking, @contests, @live, @list)
}

// Each division that was chosen was made, with two new tracks, and no mother was continued.
spec fn Step.makes_divisions<T: Copy + Owned>(self, choice: DivisionChoice) -> Bool {
  opaque

  count = @before.tracking.tracks.size
  @before.has_family_trees()
    and (every id in @ids() { daughters_of(@before.kin, id) is none })
    and choice.gives_sources(@source_row_of, @links)
    and choice.has_daughter_items(@daughter_items)
    and are_daughter_items(@daughter_items, @source_row_of)
    and has_made_divisions(
      @before,
      @after,
      @live,
      @source_row_of,
      @daughter_items,
      @ids(),
      @ids().size,
    )
    and (every index, source in @source_row_of {
      if source is some(row) {
        row < @links.rows.size and any near in @links.rows[row] { near.column == index }
      }
    })
    and every row, each in @daughter_items {
      if each is some(pair) {
        @ids()[pair.first] >= count and @ids()[pair.last] >= count and not @ids().has(@live[row])
      }
    }
}

spec fn Step.is_measured_by<T: Copy + Owned, P: Owned, E>(
  self,
  predict: fn([Sighting<T>], Size) -> P fails E,
  distance: fn(P, T) -> F64 fails E,
) -> Bool {
  are_measured_rows(
    @links.rows, @live, @before.tracking.tracks, @list, @items, @options, predict, distance,
  )
}

spec fn Step.is_scored_by<T: Copy + Owned, E>(
  self,
  choice: DivisionChoice,
  dividing: DivisionOptions,
  score: fn([Sighting<T>], Sighting<T>, Sighting<T>) -> F64 fails E,
) -> Bool {
  are_scored_rows(choice.scores, @live, @before, @links, @list, @items, dividing, score)
}

spec fn Step.is_for(self, lists: [List<T>]) -> Bool {
  @list < lists.size and identical(@items, lists[@list])
}
