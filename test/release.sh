#!/bin/sh
# Releases programs that add this package as a user would, and checks what they print.
set -eu

package=$PWD
work=$(mktemp -d)
trap 'rm -rf "$work"' EXIT
cd "$work"
stet new caller tool empty > /dev/null
cd caller
stet add "$package" lab/tracking > /dev/null

# Releases the program on standard input. It has to print the lines that are given.
expect_release() {
  cat > src/main.stet
  stet release
  out/main > printed
  printf '%s\n' "$@" | diff - printed
}

expect_release "1 1" <<'END'
import lab/tracking { Options }

fn main() {
  var calls = 0
  found = tracking.link([[0.0], [1.0]], Options { limit: 3.0 }, (a, b) => {
    calls += 1
    (a - b).abs()
  })

  Console.print("{found.tracks.size} {calls}")
}
END

expect_release "1" "2" "[[0, 1, 2]]" <<'END'
import lab/tracking { Options, Sighting }

fn stay(seen: [Sighting<F64>], list: Size) -> F64 {
  Console.print("{list}")
  seen[seen.size - 1].item
}

fn main() {
  lists: List<List<F64>> = [[0.0], [1.0], [2.0]]
  found = tracking.link_predicted(lists, Options { limit: 3.0 }, stay, (a, b) => (a - b).abs())
  Console.print("{found.tracks.map(track => track.sightings.map(sighting => sighting.item))}")
}
END

# Releases all four calls, with this effect in each prediction, distance and score. A counter is
# named COUNTER there, since each closure needs one of its own.
expect_release_with() {
  predict=$(echo "$1" | sed s/COUNTER/predicted/)
  measure=$(echo "$1" | sed s/COUNTER/measured/)
  score=$(echo "$1" | sed s/COUNTER/scored/)
  shift
  expect_release "$@" <<END
import lab/tracking { DivisionOptions, Options }

fn main() {
  lists: List<List<F64>> = [[0.0], [-0.5, 0.5]]
  options = Options { limit: 3.0 }
  dividing = DivisionOptions { limit: 1.0 }
  var predicted = 0, measured = 0, scored = 0
  plain = tracking.link(lists, options, (a, b) => { $measure; (a - b).abs() })
  guided = tracking.link_predicted(
    lists,
    options,
    (seen, _) => { $predict; seen[0].item },
    (a, b) => { $measure; (a - b).abs() },
  )

  divided = tracking.link_dividing(
    lists,
    options,
    dividing,
    (a, b) => { $measure; (a - b).abs() },
    (_, _, _) => { $score; 0.0 },
  )

  both = tracking.link_predicted_dividing(
    lists,
    options,
    dividing,
    (seen, _) => { $predict; seen[0].item },
    (a, b) => { $measure; (a - b).abs() },
    (_, _, _) => { $score; 0.0 },
  )

  Console.print("tracks {plain.tracks.size} {guided.tracks.size}")
  Console.print("divisions {divided.divisions.size} {both.divisions.size}")
  Console.print("counted {predicted} {measured} {scored}")
}
END
}

expect_release_with 'COUNTER += 1' "tracks 2 2" "divisions 1 1" "counted 2 8 2"
expect_release_with 'Log.line("called")' "tracks 2 2" "divisions 1 1" "counted 0 0 0"
expect_release_with 'Console.print("called")' \
  $(yes called | head -n 12) "tracks 2 2" "divisions 1 1" "counted 0 0 0"
