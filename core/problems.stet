// Why an input is refused.

// No number may be further than this from zero. Not far beyond it, neighboring floats are whole
// radians apart, and an angle has no sine.
pub const max_magnitude = 1e15

// False for NaN too, which would otherwise pass every test for being too close.
pub fn is_in_range(x: F64) -> Bool { x.abs() <= max_magnitude }

// Each Text is the name of a part, an arm or an option. Joints and samples are counted from 0.
pub type Problem =
  | bad_capsule(Text)
  | bad_base(Text)
  | bad_joint(Text, Size)
  | duplicate_name(Text)
  | unknown_name(Text)
  | bad_pose(Text)
  | no_samples(Text)
  | bad_sample(Text, Size)
  | out_of_order(Text, Size)
  | bad_option(Text)
  | bad_hold(Text, Int)
  | duplicate_hold(Text, Int)
  | bad_pause(Int)

pub Problem is Shown {
  fn text(self) -> Text {
    match self {
      :bad_capsule(name) => "{name} needs numbers within ±1e15, and a radius of 0 or more"
      :bad_base(arm) => "the base of {arm} needs numbers within ±1e15"
      :bad_joint(arm, joint) => "joint {joint} of {arm} needs numbers within ±1e15, and an axis"
      :duplicate_name(name) => "two parts are named {name}"
      :unknown_name(name) => "an exempt pair names {name}, but no part has that name"
      :bad_pose(arm) => "{arm} needs one angle for each joint, within ±1e15"
      :no_samples(arm) => "{arm} needs at least one sample"
      :bad_sample(arm, sample) =>
        "sample {sample} of {arm} needs a time and one angle for each joint, within ±1e15"
      :out_of_order(arm, sample) => "sample {sample} of {arm} isn't later than the one before it"
      :bad_option(name) => "the option {name} is out of range"
      :bad_hold(arm, sample) =>
        "the hold at sample {sample} of {arm} needs that sample, and a limit of 0 or more"
      :duplicate_hold(arm, sample) => "sample {sample} of {arm} has two holds"
      :bad_pause(sample) => "the pause at sample {sample} needs that sample, and 0 to 1e15 seconds"
    }
  }
}
