// A check takes no shortcuts if it's allowed few splits, which is how the tests turn them off.

import armclear { Options }
import /core/shortcuts { ample_splits }

pub const too_few_for_shortcuts = ample_splits - 1

pub fn without_shortcuts(options: Options) -> Options {
  Options { ..options, max_splits: too_few_for_shortcuts }
}
