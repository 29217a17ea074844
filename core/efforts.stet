// Limits the screening that a search for pauses does in long moves. A draft costs one split however
// long its moves are, so the splits alone wouldn't bound the caller's wait.

// A lookout counts the reels, and these are marks on its count.
pub data Effort { limit: Int, patience: Int, last_new_clash: Int = 0 }

// However few the splits are, there are reels for a few seconds' work.
pub fn Effort.new(max_splits: Size) -> Effort {
  Effort { limit: 2_000_000 + 2 * max_splits, patience: 100_000 }
}

pub fn Effort.has_run_out(self, reel_count: Int) -> Bool { reel_count > @limit }

// Whether it has been so long since a new clash that no more are expected.
pub fn Effort.is_hopeful(self, reel_count: Int) -> Bool { reel_count - @last_new_clash > @patience }

// The next search is twice as patient. It has all of the splits again, so those that were wasted
// are paid for in reels, which take about as long.
pub fn Effort.start_again(edit self, reel_count: Int, wasted_splits: Int) {
  self = Effort {
    limit: @limit - wasted_splits,
    patience: 2 * @patience,
    last_new_clash: reel_count,
  }
}

test "a search is hopeful until it finds a new clash, and takes longer to be the next time" {
  var effort = Effort { limit: 6_400, patience: 100 }
  expect effort.is_hopeful(101)
  effort.last_new_clash = 101
  expect not effort.is_hopeful(101)

  effort.start_again(101, wasted_splits: 3_000)
  expect not effort.is_hopeful(301) and not effort.has_run_out(301)
  expect effort.is_hopeful(3_401) and effort.has_run_out(3_401)
}
