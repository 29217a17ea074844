import random { Rng }
import /tests/plain
import /tests/samples { any_case, any_number }
import /tests/scenes { Scene }
import ./models { Model }
import ./requests { Options }
import ./shortcuts { Shortcuts }
import ./tracks { Sample }

const margin = 0.1
const tolerance = 0.001

// A move that's under way at `time`.
fn any_move(edit rng: Rng, motion: [Sample], time: F64, delay: F64) -> Move {
  held: Int? = if rng.chance(0.3) { rng.below(2) * (motion.size / 2) } else { none }
  start = (time - delay).floor()
  Move { start, end: start + F64(rng.between(1, 2)), delay, held }
}

// The least gap between the arms at evenly spaced moments of both moves, or the first unsafe one.
fn plain_gap(scene: Scene, motions: [List<Sample>; 2], moves: [Move; 2], count: Size) -> F64 {
  start = max(moves[0].start + moves[0].delay, moves[1].start + moves[1].delay)
  end = min(moves[0].end + moves[0].delay, moves[1].end + moves[1].delay)
  var least = F64.infinity()
  for step in 0..=count {
    time = start + (end - start) * F64(step) / F64(count)
    angles = List.filled_by(2, arm => match moves[arm].held {
      some(sample) => motions[arm][sample].angles
      none => plain.angles(motions[arm], time - moves[arm].delay)
    })

    for gap in plain.gaps(scene, angles[0], angles[1]) {
      is_between = gap.pair.0.starts_with("a") and gap.pair.1.starts_with("b")
      if is_between { least = min(least, gap.meters) }
    }

    if least <= margin { break }
  }

  least
}

test "two moves are clear just when the plain version finds them so" (seed: u64) {
  set_time_limit(120s)
  var rng = random.new(seed)
  (scene, motions) = any_case(edit rng, 2, 1)
  layout = scene.layout()
  tracks = Track.pair(layout.chains, motions[0], motions[1])
  var sweep = Sweep(layout, tracks, tolerance)
  sweep.allow_splits(1_000_000)
  model = Model(layout)
  quick = Shortcuts(layout, model, edit sweep, Options { margin, tolerance })
  var encounters =
    Encounters(layout, sweep, if rng.chance(0.5) { quick?.lookout() } else { none }, margin)
  for _ in 0..6 {
    (time, lag) = (rng.float() * 4.0, any_number(edit rng, 2.0))
    moves = [
      any_move(edit rng, motions[0], time, max(lag, 0.0)),
      any_move(edit rng, motions[1], time, max(-lag, 0.0)),
    ]

    if encounters.judge(moves) == :clear {
      expect plain_gap(scene, motions, moves, 40) > margin
    } else {
      expect [40, 20_000].any(
        count => plain_gap(scene, motions, moves, count) <= margin + tolerance
      )
    }
  }
}
