// Why the finished tracks show the round that each list had. Adding a list records its round, and
// leaves what the tracks show of the earlier ones as it was.

part of tracking

proof fn keeps_the_past<T: Copy + Owned>(step: Step<T>, earlier: Int) {
  spec before = step.before.tracking.tracks

  require adds_items(step.before.tracking, step.after.tracking, step.list, step.items),
    earlier <= step.list

  claim every id, track in step.after.tracking.tracks {
    if id < before.size {
      identical(track.seen_before(earlier), before[id].seen_before(earlier))
    } else {
      track.seen_before(earlier).size == 0
    }
  }
}

proof fn keeps_measured_rounds<T: Copy + Owned, P: Owned, E>(
  step: Step<T>,
  lists: [List<T>],
  predict: fn([Sighting<T>], Size) -> P fails E,
  distance: fn(P, T) -> F64 fails E,
) {
  spec before = step.before
  spec after = step.after

  require step.is_for(lists), step.makes_its_links()

  claim every list in 0..step.list {
    every round: Round {
      if before.tracking.had_round(
        round,
        list,
        lists[list],
        step.options,
        predict,
        distance,
        before.kin,
      ) {
        after.tracking.had_round(
          round,
          list,
          lists[list],
          step.options,
          predict,
          distance,
          after.kin,
        )
      }
    }
  }

  unfold step.makes_its_links()
}

proof fn keeps_reports<T: Copy + Owned>(step: Step<T>) {
  require step.makes_its_links()
  claim every list in 0..step.list {
    every round: Round {
      if step.before.tracking.reports(round, list) { step.after.tracking.reports(round, list) }
    }
  }

  unfold step.makes_its_links()
  prove every call in step.after.tracking.close_calls[step.before.tracking.close_calls.size..] {
    call.link.to.list == step.list
  }
}

// A close call was added for each contest, with the ends that the tracks had before.
spec fn adds_calls<T: Copy + Owned>(
  before: Tracking<T>,
  after: Tracking<T>,
  contests: [Contest],
  live: [Size],
  list: Size,
) -> Bool {
  before.close_calls.is_prefix_of(after.close_calls)
    and after.close_calls.size == before.close_calls.size + contests.size
    and every at, contest in contests {
      call = after.close_calls[before.close_calls.size + at]
      leaves_end(call.link, contest.chosen, before.tracks, live, list)
        and leaves_end(call.rival, contest.rival, before.tracks, live, list)
    }
}

spec fn leaves_end<T: Copy + Owned>(
  link: Link,
  pair: Pair,
  tracks: [Track<T>],
  live: [Size],
  list: Size,
) -> Bool {
  live.get(pair.row) is some(id) and id < tracks.size and identical(link, Link {
    from: tracks[id].end().place,
    to: Place { list, index: pair.column },
    distance: pair.distance,
  })
}

proof fn adds_reports<T: Copy + Owned>(step: Step<T>) {
  spec before = step.before.tracking
  spec after = step.after.tracking

  require step.makes_its_links(), are_in_list_order(before.close_calls, step.list)

  claim after.reports(step.round(), step.list)
  claim are_in_list_order(after.close_calls, step.list + 1)
  claim step.round().has_just_the_close_contests(step.options)

  unfold step.makes_its_links()
  keeps_the_past(step, step.list)
  prove every track in before.tracks { identical(track.seen_before(step.list), track.sightings) }
  spec added = after.close_calls[before.close_calls.size..]
  prove identical(after.close_calls, before.close_calls + added)
}

proof fn adds_measured_round<T: Copy + Owned, P: Owned, E>(
  step: Step<T>,
  predict: fn([Sighting<T>], Size) -> P fails E,
  distance: fn(P, T) -> F64 fails E,
) {
  require step.makes_its_links(), step.is_measured_by(predict, distance)
  claim step.after.tracking.had_round(
    step.round(),
    step.list,
    step.items,
    step.options,
    predict,
    distance,
    step.after.kin,
  )
  claim step.round().is_cheapest(step.options.limit)

  unfold step.makes_its_links()
  keeps_the_past(step, step.list)
  prove every track in step.before.tracking.tracks {
    identical(track.seen_before(step.list), track.sightings)
  }
}
