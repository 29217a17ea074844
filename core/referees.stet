// Decides which moves a search for pauses may go on with, and when it has to give up.
//
// A search that finds no new clash for a long time becomes hopeful, and only looks where it has
// found them. So it misses no plan, but its plan may not be clear, and then it has to start again.

import ./efforts { Effort }
import ./encounters { Encounters, Move }

pub type Referee {
  pub readonly encounters: Encounters,
  max_splits: Size,
  effort: Effort,

  // Whether this search has let any moves through, without screening all of them.
  has_hoped: Bool = false,

  // The first arm's lags, as bits, in the plans that weren't clear after all. They're always
  // screened in full.
  doubted_lags: Set<u64> = Set(),
}

pub fn Referee.new(take encounters: Encounters, max_splits: Size) -> Referee {
  encounters.allow_splits(max_splits)
  Referee { encounters, max_splits, effort: Effort(max_splits) }
}

pub fn Referee.splits_left(self) -> Size { @encounters.sweep.splits_left }

fn Referee.is_out_of_effort(self) -> Bool { @effort.has_run_out(@encounters.reel_count()) }

// Whether the splits or the effort have run out. If so, moves that were refused may still be clear.
pub fn Referee.has_run_out(self) -> Bool { @splits_left() == 0 or @is_out_of_effort() }

// Returns false if the search has to give up.
pub fn Referee.spend_split(edit self) -> Bool {
  not @is_out_of_effort() and @encounters.spend_split()
}

pub fn Referee.allows_any_timing(edit self) -> Bool { @encounters.may_be_timed() }

// Whether the moves are clear, or if the search is hopeful, whether they may be.
pub fn Referee.lets_through(edit self, moves: [Move; 2]) -> Bool {
  claim @splits_left() <= (old self).splits_left()

  (reel_count, lag) = (@encounters.reel_count(), moves[0].delay - moves[1].delay)
  is_hopeful = @effort.is_hopeful(reel_count) and not @doubted_lags.has(lag.bits())
  outcome = @encounters.judge(moves, if is_hopeful { :trouble_spots } else { :thorough })
  match outcome {
    :not_screened => @has_hoped = true
    :new_trouble => @effort.last_new_clash = reel_count
    :clear | :trouble => {}
  }

  outcome is :clear | :not_screened
}

// Prepares for another search, since a plan with these lags wasn't clear after all. Returns false
// if that would be of no use.
pub fn Referee.start_again(edit self, lags: [F64]) -> Bool {
  has_hoped = replace(edit @has_hoped, false)
  @doubted_lags.extend(lags.map(lag => lag.bits()))
  @effort.start_again(@encounters.reel_count(), wasted_splits: @max_splits - @splits_left())
  @encounters.allow_splits(@max_splits)
  has_hoped and not @is_out_of_effort()
}
