// A caller that copies the package's claims about distances, in each of their public terms. Its
// score logs, so this also shows that those claims don't rest on the ones that name the score.

import tracking { DivisionOptions, Lineage, Options, Sighting, Tracking }

fn apart(a: F64, b: F64) -> F64 { (a - b).abs() }
fn drift(seen: [Sighting<F64>], _list: Size) -> F64 { seen[seen.size - 1].item + 1.0 }

fn logged_score(_seen: [Sighting<F64>], got: Sighting<F64>, second: Sighting<F64>) -> F64 {
  Log.line("scoring")
  apart(got.item, second.item)
}

fn link(lists: [List<F64>], options: Options) -> Tracking<F64> {
  claim if fails :bad_pin(pin, fault) { pin.has_fault(fault, lists, options, drift, apart) }
  claim if succeeds {
    every track in result.tracks { track.stays_within(options.limit, drift, apart) }
  }

  claim if succeeds { result.links_at_lowest_cost(lists, options, drift, apart) }
  claim if succeeds {
    result.has_just_the_close_calls(lists, options, drift, apart)
  }

  claim if succeeds { result.breaks_no_track(options, drift, apart) }

  tracking.link_predicted(lists, options, drift, apart)
}

fn link_dividing(lists: [List<F64>], options: Options, dividing: DivisionOptions) -> Lineage<F64> {
  claim if succeeds { result.keeps_the_link_rules(lists, options, drift, apart) }
  claim if succeeds {
    result.tracking.breaks_no_track_among(options, drift, apart, result.kin)
  }

  claim if succeeds {
    every division in result.divisions { result.allows(division, options, dividing, drift, apart) }
  }

  tracking.link_predicted_dividing(lists, options, dividing, drift, apart, logged_score)
}

fn main() {
  lists: List<List<F64>> = [[0.0], [0.5, 1.5]]
  options = Options { limit: 3.0 }
  _ = link(lists, options)
  _ = link_dividing(lists, options, DivisionOptions { limit: 1.0 })
}
