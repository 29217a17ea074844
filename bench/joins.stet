// Where two segments of a motion are joined, a sample can come twice. The tests use this too.

import armclear { Hold, Sample }

// The sample comes again, `seconds` later or at the next float. The copy goes after any that the
// sample has already.
pub fn repeat(edit motion: List<Sample>, at: Size, seconds: F64 = 0.0) {
  var last = at
  while motion.get(last + 1)?.time == next_float(motion[last].time) { last += 1 }

  time = max(motion[last].time + seconds, next_float(motion[last].time))
  motion.insert(last + 1, Sample { ..motion[last], time })
}

// Keeps each hold at its own sample, once the one at `repeated` comes twice.
pub fn renumber(edit holds: [Hold], repeated: Size) {
  for edit hold in holds {
    if hold.sample > repeated { hold.sample += 1 }
  }
}

pub fn next_float(time: F64) -> F64 { time.nextafter(F64.infinity()) }
