// A cell that's simple enough to work out by hand.

import armclear { Arm, Capsule, Joint, Part, Placement, Sample, point }

// An arm with one link, which is 1 m long and swings flat about (x, 0, height). At an angle of 0 it
// points along the x axis.
pub fn boom(name: Str, x: F64, height: F64 = 0.0, radius: F64 = 0.05) -> Arm {
  capsule = Capsule { start: point(0.0, 0.0, 0.0), end: point(1.0, 0.0, 0.0), radius }
  joint = Joint { axis: point(0.0, 0.0, 1.0), links: [Part { name, capsule }] }
  Arm { name, base: Placement { position: point(x, 0.0, height) }, joints: [joint] }
}

// Gives a boom a hand, which folds back onto it at an angle of pi.
pub fn with_hand(take arm: Arm) -> Arm {
  capsule = Capsule { start: point(0.3, 0.0, 0.0), end: point(0.6, 0.0, 0.0), radius: 0.05 }
  arm.joints.push(Joint {
    origin: Placement { position: point(1.0, 0.0, 0.0) },
    axis: point(0.0, 1.0, 0.0),
    links: [Part { name: "hand", capsule }],
  })

  arm
}

// An upright part.
pub fn post(
  name: Str,
  x: F64,
  y: F64,
  radius: F64 = 0.05,
  bottom: F64 = -1.0,
  top: F64 = 1.0,
) -> Part {
  Part { name, capsule: Capsule { start: point(x, y, bottom), end: point(x, y, top), radius } }
}

// A boom's motion, from pairs of a time and an angle.
pub fn swing(steps: [(F64, F64)]) -> List<Sample> {
  steps.map(((time, angle)) => Sample { time, angles: [angle] })
}
