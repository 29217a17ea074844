// Shares work among the cores. How it's cut up depends only on its size, so the answers are the
// same on any machine.

import parallel

// Work is cut into at least this many shares, if there's enough for that.
const usual_count = 4

// Items that are cut into `count` shares of `length` each, though the last may have fewer.
pub data Shares { count: Size, length: Size }

// Fewer than `least` items aren't worth waking another core for. Very many are cut further, for
// machines with more cores.
pub fn Shares.new(items: Size, least: Size) -> Shares {
  require least > 0
  claim result.length > 0
    and (result.count - 1) * result.length < items <= result.count * result.length

  wanted = max((items / least).clamp(1, usual_count), items / (16 * least))
  length = max(items.ceil_div(wanted), 1)
  Shares { count: items.ceil_div(length), length }
}

// Gives `work` each share's first item, and returns the results in order.
pub inline fn Shares.map<T>(self, work: pure fn(Size) -> T) -> List<T> {
  if @count == 1 { return [work(0)] }
  parallel.filled_by(@count, index => work(index * @length))
}

test "shares cover the items, and none is empty" (items: u16, least: u8) {
  shares = Shares(items, Int(least) + 1)
  expect (shares.count - 1) * shares.length < Int(items) <= shares.count * shares.length
}
