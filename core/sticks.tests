import random
import ./shapes { Capsule }
import ./wides { width }
import /tests/plain
import /tests/samples { any_parts, any_point }

// A capsule at sixteen knots. It may stand still, slide, or tumble too.
fn any_path(edit rng: random.Rng) -> List<Capsule> {
  var capsule = any_parts(edit rng, "stick", 1, 0.5)[0].capsule
  length = (capsule.end - capsule.start).length()
  (shift, swing) = ([0.0, 0.2][rng.below(2)], [0.0, 0.1][rng.below(2)])
  List.filled_by(width, _ => {
    span = capsule.end - capsule.start + any_point(edit rng, swing)
    capsule.start += any_point(edit rng, shift)
    capsule.end = capsule.start + span * (length / span.length())
    capsule
  })
}

fn follow(path: [Capsule]) -> (Stick, Trail) {
  var starts = Points {}, spans = Points {}
  for lane, capsule in path {
    starts.put(lane, capsule.start.to_f32())
    spans.put(lane, (capsule.end - capsule.start).to_f32())
  }

  (Stick(Rod.between(path[0].start, path[0].end), path[0].radius), Trail.moving(starts, spans))
}

fn part_way(path: [Capsule], lane: Size, done: F64) -> Capsule {
  (from, to) = (path[lane], path[lane + 1])
  Capsule {
    ..from,
    start: from.start + (to.start - from.start) * done,
    end: from.end + (to.end - from.end) * done,
  }
}

test "with no stir, a gap keeps between its bounds as the ends go in straight lines" (seed: u64) {
  var rng = random.new(seed)
  (one, other) = (any_path(edit rng), any_path(edit rng))
  ((a, on_a), (b, on_b)) = (follow(one), follow(other))
  found = gauge(a, on_a, Stir {}, b, on_b, Stir {})
  for lane in 0..width - 1 {
    for done in [0.25, 0.5, 0.75] {
      gap = plain.gap(part_way(one, lane, done), part_way(other, lane, done))
      expect F64(found.floor.lanes[lane]) - 1e-6 <= gap <= F64(found.ceiling.lanes[lane]) + 1e-6
    }
  }
}
