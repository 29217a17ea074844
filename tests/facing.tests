// The two booms of README.md. They face each other, and their reaches overlap by half a meter.

import armclear { Cell, Hold, Options, Part }
import ./booms { boom, post, swing }
import ./scenes { Scene }
import ./splits { too_few_for_shortcuts }

pub fn scene(fixtures: [Part] = []) -> Scene {
  var first = boom("left boom", 0.0), second = boom("right boom", 1.5)
  (first.name, second.name) = ("left", "right")
  second.base.yaw = 3.14159
  Scene { first, second, fixtures }
}

pub fn cell(fixtures: [Part] = []) -> Cell { scene(fixtures).cell() }

pub const options = Options { margin: 0.02 }

// With shortcuts, and without.
pub fn either_way() -> Options {
  Options { ..options, max_splits: each(options.max_splits, too_few_for_shortcuts) }
}

// Either boom passes through the shared space after 1.5 s.
pub const across = swing([(0.0, -1.5), (3.0, 1.5)])

pub const at_start: List<Hold> = [Hold { sample: 0 }]

// As the first boom swings across, its tip passes this post with `room` above the margin. That's
// after 2.5 s, which is a time that halving never comes to.
pub fn passed_post(room: F64) -> Part {
  (out, angle) = (1.1 + options.margin + room, 1.0)
  post("post", out * angle.cos(), out * angle.sin())
}
