#!/bin/sh
# Releases programs that add this package as a user would, and checks what they print.
set -eu

package=$PWD
work=$(mktemp -d)
trap 'rm -rf "$work"' EXIT
cd "$work"
stet new caller tool empty > /dev/null
cd caller
stet add "$package" lab/tracking > /dev/null

# Releases the program on standard input. It has to print the lines that are given.
expect_release() {
  cat > src/main.stet
  stet release
  out/main > printed
  printf '%s\n' "$@" | diff - printed
}

expect_release "1 1" <<'END'
import lab/tracking { Options }

fn main() {
  var calls = 0
  found = tracking.link([[0.0], [1.0]], Options { limit: 3.0 }, (a, b) => {
    calls += 1
    (a - b).abs()
  })

  Console.print("{found.tracks.size} {calls}")
}
END

expect_release "1" "2" "[[0, 1, 2]]" <<'END'
import lab/tracking { Options, Sighting }

fn stay(seen: [Sighting<F64>], list: Size) -> F64 {
  Console.print("{list}")
  seen[seen.size - 1].item
}

fn main() {
  lists: List<List<F64>> = [[0.0], [1.0], [2.0]]
  found = tracking.link_predicted(lists, Options { limit: 3.0 }, stay, (a, b) => (a - b).abs())
  Console.print("{found.tracks.map(track => track.sightings.map(sighting => sighting.item))}")
}
END

# Each function of each call has each kind of effect.
for effect in 'calls += 1' 'Console.print("called")' 'Log.line("called")'; do
  case $effect in
    calls*) set -- "2 2 1 1" "12" ;;
    Console*) set -- $(yes called | head -n 12) "2 2 1 1" "0" ;;
    Log*) set -- "2 2 1 1" "0" ;;
  esac

  expect_release "$@" <<END
import lab/tracking { DivisionOptions, Options }

fn main() {
  lists: List<List<F64>> = [[0.0], [-0.5, 0.5]]
  options = Options { limit: 3.0 }
  dividing = DivisionOptions { limit: 1.0 }
  var calls = 0
  plain = tracking.link(lists, options, (a, b) => { $effect; (a - b).abs() })
  predicted = tracking.link_predicted(
    lists,
    options,
    (seen, _) => { $effect; seen[0].item },
    (a, b) => { $effect; (a - b).abs() },
  )

  divided = tracking.link_dividing(
    lists,
    options,
    dividing,
    (a, b) => { $effect; (a - b).abs() },
    (_, _, _) => { $effect; 0.0 },
  )

  both = tracking.link_predicted_dividing(
    lists,
    options,
    dividing,
    (seen, _) => { $effect; seen[0].item },
    (a, b) => { $effect; (a - b).abs() },
    (_, _, _) => { $effect; 0.0 },
  )

  tracks = "{plain.tracks.size} {predicted.tracks.size}"
  Console.print("{tracks} {divided.divisions.size} {both.divisions.size}")
  Console.print("{calls}")
}
END
done
