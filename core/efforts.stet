// Limits the screening that a search for pauses does in long moves. A draft costs one split however
// long its moves are, so the splits alone wouldn't bound the caller's wait.
//
// A search that finds no new clash for a long time becomes hopeful, and only looks where it has
// found them. So it misses no plan, but its plan may not be clear, and then it has to start again.

// Each of these is a count of reels.
pub data Effort { left: Int, patience: Int, since_new_clash: Int = 0 }

// However few the splits are, there are reels for a few seconds' work.
pub fn Effort.new(max_splits: Size) -> Effort {
  Effort { left: 2_000_000 + 2 * max_splits, patience: 100_000 }
}

pub fn Effort.spend(edit self, reels: Int) {
  @left -= reels
  @since_new_clash += reels
}

pub fn Effort.note_new_clash(edit self) { @since_new_clash = 0 }

pub fn Effort.has_run_out(self) -> Bool { @left < 0 }

pub fn Effort.is_hopeful(self) -> Bool { @since_new_clash > @patience }

// The next search is twice as patient. It has all of the splits again, so those that were wasted
// are paid for in reels, which take about as long.
pub fn Effort.start_again(edit self, wasted_splits: Int) {
  self = Effort { left: @left - wasted_splits, patience: 2 * @patience }
}

test "a search is hopeful until it finds a new clash, and takes longer to be the next time" {
  var effort = Effort { left: 6_400, patience: 100 }
  effort.spend(101)
  expect effort.is_hopeful()
  effort.note_new_clash()
  expect not effort.is_hopeful()

  effort.start_again(3_000)
  effort.spend(200)
  expect not effort.is_hopeful() and not effort.has_run_out()
  effort.spend(3_100)
  expect effort.is_hopeful() and effort.has_run_out()
}
