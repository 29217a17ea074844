import armclear { Cell, Pair }
import random
import ./booms { boom, post }
import ./plain
import ./samples { any_angles, any_scene }

fn measured_pairs(exempt: [Pair]) -> List<Pair> {
  fixtures = [post("治具", 0.0, 2.0), post("fence", 0.0, 3.0)]
  Cell(boom("a", 0.0), boom("b", 3.0), fixtures, exempt).gaps([0.0], [0.0]).map(gap => gap.pair)
}

test "a gap is between surfaces, and is negative where they overlap" {
  cell = Cell(boom("a", 0.0, radius: 0.25), boom("b", 3.0, radius: 0.5), [post("p", 0.5, 0.0, 0.5)])
  expect cell.gaps([0.0], [0.0]).map(gap => gap.meters) == [1.25, -0.75, 1.5]
}

test "only the declared pairs are exempt, in either order" {
  expect measured_pairs([])
    == [("a", "b"), ("a", "治具"), ("a", "fence"), ("b", "治具"), ("b", "fence")]
  expect measured_pairs([("治具", "a"), ("b", "fence")])
    == [("a", "b"), ("a", "fence"), ("b", "治具")]
  expect measured_pairs([("a", "a"), ("治具", "fence")]) == measured_pairs([])
}

test "the pairs and their gaps match the plain version" (seed: u64) {
  var rng = random.new(seed)
  scene = any_scene(edit rng, 6, 3, 18)
  first = any_angles(edit rng, scene.first.joints.size)
  second = any_angles(edit rng, scene.second.joints.size)
  gaps = scene.cell().gaps(first, second)
  expected = plain.gaps(scene, first, second)
  expect gaps.map(gap => gap.pair) == expected.map(gap => gap.pair)
  for index, gap in gaps { expect (gap.meters - expected[index].meters).abs() <= 1e-13 }
}

test "each name has to mean one part" {
  expect measured_pairs([("a", "Fence")]) fails :unknown_name("Fence")
  expect measured_pairs([("c", "fence")]) fails :unknown_name("c")
  expect Cell(boom("a", 0.0), boom("a", 3.0)) fails :duplicate_name("a")
  expect Cell(boom("a", 0.0), boom("b", 3.0), [post("b", 0.0, 2.0)]) fails :duplicate_name("b")
}

test "a bad fixture or pose is refused" {
  expect Cell(boom("a", 0.0), boom("b", 3.0), [post("p", F64.nan(), 0.0)]) fails :bad_capsule("p")
  cell = Cell(boom("a", 0.0), boom("b", 3.0))
  expect cell.gaps([0.0, 0.0], [0.0]) fails :bad_pose("a")
  expect cell.gaps([0.0], [F64.nan()]) fails :bad_pose("b")
}

test "a refusal says which part is at fault" {
  message = "{measured_pairs([("a", "Fence")]).size}" catch problem { "{problem}" }
  expect message == "an exempt pair names Fence, but no part has that name"
}
