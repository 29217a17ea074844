import math { pi }
import /tests/booms { boom, swing }
import ./encounters { Encounters }
import ./holds { Hold }
import ./layouts { Layout }
import ./requests { Options }
import ./sweeps { Sweep }
import ./tracks { Track }

// Two booms face each other. Each has a sample every second, which is "x" if it's in the other's
// way, "." if it's out of it, or the limit of a hold there. Pauses are whole seconds.
fn timing(first: Str, second: Str, max_splits: Size = 100_000, min_pause: F64 = 0.0) -> Timing {
  layout = Layout(boom("a", 0.0), boom("b", 2.0), [], [])
  scripts = [first, second]
  motions = List.filled_by(2, arm => swing(List.filled_by(scripts[arm].size, at => {
    (F64(at), F64(arm) * pi + if scripts[arm][at] == 'x' { 0.0 } else { 1.5 })
  })))

  tracks = Track.pair(layout.chains, motions[0], motions[1])
  options = Options { margin: 0.02, delay_step: 1.0, min_pause }
  itineraries = List.filled_by(2, arm => {
    var listed = List<Hold>()
    for sample, mark in scripts[arm].bytes {
      if mark.to_digit(10) is some(limit) { listed.push(Hold { sample, limit: F64(limit) }) }
    }

    Itinerary(tracks[arm], tracks[1 - arm], listed, options)
  })

  var referee = Referee(Encounters(layout, Sweep(layout, tracks, 0.001), none, 0.02), max_splits)
  find(itineraries, 1.0, holds.min_steps(options), edit referee)
}

test "arms that don't meet don't wait" { expect timing("9x9..", "9..x.") == :found([[0, 0], [0]]) }

test "the earliest finish wins, then the least pausing, and then the least by the first arm" {
  expect timing("9xx...", "9.x.....") == :found([[2], [0]])
  expect timing("9.x......", "9xx........") == :found([[1], [0]])
  expect timing("9x.", "9x.") == :found([[0], [1]])
}

test "one arm's wait may make the other wait later on" {
  expect timing(".x..9.x.", "1x...x..") == :found([[1], [1]])
}

test "a wait is spread over holds that are too short for it" {
  expect timing("...xxx.", "12.xxx.") == :found([[], [1, 2]])
  expect timing("...xxx.", "11.xxx.") == :none_found
}

test "a slower way to the same lag is kept, if it leaves more of a hold's limit" {
  expect timing("2x....x...1x..", "..x..1..x.xxx.") == :found([[2, 1], [1]])
}

test "a wait that's spread over holds is long enough at each" {
  expect timing("...xxx.", "22.xxx.", min_pause: 2.0) == :found([[], [2, 2]])
  expect timing("...xxx.", "12.xxx.", min_pause: 2.0) == :none_found
}

test "the shortest pause may outlast the other arm's motion" {
  expect timing(".x.", "9x.", min_pause: 7.0) == :found([[], [7]])
}

test "an arm may stand on while the other makes a shortest pause" {
  expect timing(".x3xx4", "3x4.x9", min_pause: 2.0) == :found([[2], [3, 0]])
}

test "an arm that's standing can wait a step more, where one that has just come can't" {
  expect timing("3x...x6", "5xxx.", min_pause: 2.0) == :found([[2], [3]])
}

test "an arm that has just come to a hold is still tried, if it has more of the limit left" {
  expect timing("..xxxx2", "33x.4", min_pause: 3.0) == :found([[], [3, 3]])
}

test "a slower way to the same lag is tried, while the other arm makes a shortest pause" {
  expect timing("4x5.xxx2x.", "...3xx.x.x5", min_pause: 3.0) == :found([[4, 5], [3]])
}

test "a search ends if no wait helps, or if the splits run out" {
  expect timing("99x", "99x") == :none_found
  expect timing("x99x", "99x.") != :none_found and timing("x9x", "9xxxxxxxxxxxx.") == :none_found
  expect timing("9x.", "9x.", max_splits: each(0..6)) == :gave_up
}
