// Puts plans in a form that a test can compare.

import armclear { Pause, Pausing, Plan }

// Each arm's pauses and the finish, as in "none; 1.65 at 0; finish 4.65".
pub fn in_words(answer: Pausing) -> Text {
  :plan(Plan { first, second, finish }) = answer else return "{answer}"
  "{listed(first)}; {listed(second)}; finish {rounded(finish)}"
}

pub fn listed(pauses: [Pause]) -> Text {
  if pauses.is_empty() { return "none" }
  pauses.map(pause => "{rounded(pause.seconds)} at {pause.sample}").join(", ")
}

pub fn rounded(seconds: F64) -> F64 { (seconds * 1e12).round() / 1e12 }

pub fn total(pauses: [Pause]) -> F64 { pauses.sum(pause => pause.seconds) }
