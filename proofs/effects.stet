// A caller whose functions count, print and log. The package's claims that call such a function say
// nothing then, so proving this program shows that the other rules don't rest on those. If they
// did, a caller like this one couldn't be released.

import tracking { DivisionOptions, Lineage, Options, Sighting, Tracking }

spec fn keeps_the_rules(found: Tracking<F64>, lists: [List<F64>], options: Options) -> Bool {
  found.has_each_item_once(lists)
    and found.follows_pins(options.pins)
    and every track in found.tracks {
      track.is_in_order() and track.bridges_at_most(options.max_gap)
    }
}

fn apart(a: F64, b: F64) -> F64 { (a - b).abs() }

fn logged_apart(a: F64, b: F64) -> F64 {
  Log.line("measuring")
  apart(a, b)
}

fn printed_stay(seen: [Sighting<F64>], list: Size) -> F64 {
  Console.print("predicting for list {list}")
  seen[seen.size - 1].item
}

fn link(lists: [List<F64>], options: Options, edit calls: Int) -> Tracking<F64> {
  claim if succeeds { keeps_the_rules(result, lists, options) }

  tracking.link(lists, options, (a, b) => {
    calls += 1
    apart(a, b)
  })
}

fn link_predicted(lists: [List<F64>], options: Options) -> Tracking<F64> {
  claim if succeeds { keeps_the_rules(result, lists, options) }

  tracking.link_predicted(lists, options, printed_stay, apart)
}

const dividing = DivisionOptions { limit: 1.0 }

fn link_dividing(lists: [List<F64>], options: Options, edit calls: Int) -> Lineage<F64> {
  claim if succeeds {
    keeps_the_rules(result.tracking, lists, options) and result.has_family_trees()
  }

  tracking.link_dividing(lists, options, dividing, apart, (_, got, second) => {
    calls += 1
    apart(got.item, second.item)
  })
}

fn link_predicted_dividing(lists: [List<F64>], options: Options, edit calls: Int) -> Lineage<F64> {
  claim if succeeds {
    keeps_the_rules(result.tracking, lists, options) and result.has_family_trees()
  }

  tracking.link_predicted_dividing(
    lists,
    options,
    dividing,
    printed_stay,
    logged_apart,
    (_, got, second) => {
      calls += 1
      logged_apart(got.item, second.item)
    },
  )
}

fn main() {
  lists: List<List<F64>> = [[0.0], [-0.5, 0.5]]
  options = Options { limit: 3.0 }
  var calls = 0
  _ = link(lists, options, edit calls)
  _ = link_predicted(lists, options)
  _ = link_dividing(lists, options, edit calls)
  _ = link_predicted_dividing(lists, options, edit calls)
  Console.print("{calls} calls")
}
