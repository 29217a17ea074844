import math { pi }
import random
import ./layouts { Layout }
import ./rows { row_of }
import ./shapes { Capsule }
import ./stances { Stance }
import /tests/plain
import /tests/samples { any_angles, any_arm, any_number }

type JointCount = Int where 0 <= it <= 7

fn rods_at(arm: Arm, angles: [F64]) -> List<Rod> {
  layout = Layout(arm, Arm { name: "other", joints: [] }, [], [])
  var stance = Stance(layout)
  stance.turn(0, 0, row_of(angles, 0))
  List.filled_by(layout.chains[0].links.size, slot => stance.link(slot))
}

fn rod_to(name: Str, end: Point) -> Part {
  Part { name, capsule: Capsule { start: point(0.0, 0.0, 0.0), end, radius: 0.1 } }
}

// A column, a boom of 2 m that swings flat, and a drill that spins at the boom's end.
fn drill() -> Arm {
  up = point(0.0, 0.0, 1.0)
  out = point(2.0, 0.0, 0.0)
  joints: List<Joint> = [
    Joint { axis: up, links: [rod_to("column", -up), rod_to("boom", out)] },
    Joint { origin: Placement { position: out }, axis: out, links: [rod_to("drill", out * 0.25)] },
  ]

  Arm { name: "a", base: Placement { position: up }, joints }
}

test "a positive angle turns counterclockwise" {
  boom = rods_at(drill(), [pi / 2.0, 0.0])[1]
  expect (boom.start + boom.span - point(0.0, 2.0, 1.0)).length() <= 1e-15
}

test "links are where the plain version puts them" (seed: u64, joint_count: JointCount) {
  var rng = random.new(seed)
  arm = any_arm(edit rng, "a", joint_count, 2)
  angles = any_angles(edit rng, joint_count)
  posed = rods_at(arm, angles)
  expected = plain.links(arm, angles)
  expect posed.size == expected.size
  for index, rod in posed {
    expect (rod.start - expected[index].capsule.start).length() <= 1e-13
    expect (rod.start + rod.span - expected[index].capsule.end).length() <= 1e-13
  }
}

test "no link travels further than its levers allow" (seed: u64, joint_count: JointCount) {
  var rng = random.new(seed)
  arm = any_arm(edit rng, "a", joint_count, 2)
  chain = Chain(arm)
  angles = any_angles(edit rng, joint_count)
  before = plain.links(arm, angles)
  for joint in 0..joint_count {
    var nudged = copy angles
    nudge = any_number(edit rng, 0.01)
    nudged[joint] += nudge
    for index, after in plain.links(arm, nudged) {
      allowed = chain.levers(chain.links[index])[joint] * nudge.abs() + 1e-13
      expect (after.capsule.start - before[index].capsule.start).length() <= allowed
      expect (after.capsule.end - before[index].capsule.end).length() <= allowed
    }
  }
}

test "a link that spins about its own axis doesn't travel" {
  chain = Chain(drill())
  expect chain.links.map(link => chain.levers(link)) == [[0.0, 0.0], [2.0, 0.0], [2.5, 0.0]]
}

test "a number that can't be measured is refused" {
  bad = each(F64.nan(), F64.infinity(), -2e15)
  expect Chain(Arm { ..drill(), base: Placement { pitch: bad } }) fails :bad_base("a")

  var arm = drill()
  arm.joints[1].origin.position.y = bad
  expect Chain(arm) fails :bad_joint("a", 1)

  arm = drill()
  arm.joints[0].links[1].capsule.end.z = bad
  expect Chain(arm) fails :bad_capsule("boom")
}

test "a joint needs an axis, and a radius can't be negative" {
  var arm = drill()
  arm.joints[0].axis = point(0.0, 0.0, 0.0)
  expect Chain(arm) fails :bad_joint("a", 0)

  arm = drill()
  arm.joints[1].links[0].capsule.radius = -0.1
  expect Chain(arm) fails :bad_capsule("drill")
}

test "a very short axis doesn't stretch its links" {
  var arm = drill()
  arm.joints[0].axis = point(0.0, 0.0, F64(10.0).powi(-each(140..175)))
  expect (rods_at(arm, [1.0, 0.0])[1].span.length() - 2.0).abs() <= 1e-14
}
