// Decides which pairs of parts are measured. Each part has a numbered slot, and eight slots make a
// block. Links come before fixtures, and a slot that only pads a block has no name.

import ./problems { Problem }
import ./rods { lane_count }

// The names of two parts.
pub type Pair = (Text, Text)

// The link in `slot`, against the parts of `block` whose lanes are true.
pub data Pairing { slot: Size, block: Size, lanes: [Bool; lane_count] }

// Pairs each link with every part in a later slot, unless the two are declared in `exempt`.
pub fn pair_up(names: [Text?], link_slots: Size, exempt: [Pair]) -> List<Pairing> fails Problem {
  require link_slots <= names.size, names.size % lane_count == 0

  skipped = exempt_slots(names, exempt)
  var pairings = List<Pairing>()
  for slot in 0..link_slots {
    for block in slot / lane_count..names.size / lane_count {
      var lanes = [false; lane_count]
      for lane in 0..lane_count {
        other = block * lane_count + lane
        is_pair = slot < other and names[slot] is not none and names[other] is not none
        lanes[lane] = is_pair and not skipped.has((slot, other))
      }

      if lanes.has(true) { pairings.push(Pairing { slot, block, lanes }) }
    }
  }

  pairings
}

// The slots of each declared pair, in both orders.
fn exempt_slots(names: [Text?], exempt: [Pair]) -> Set<(Int, Int)> fails Problem {
  var slots = Map<Text, Int>()
  for slot, entry in names {
    name = entry else continue

    // Otherwise one declaration would exempt several pairs.
    if slots.has(name) { fail :duplicate_name(name) }
    slots[name] = slot
  }

  var skipped = Set<(Int, Int)>()
  for (a, b) in exempt {
    first = slots.get(a) else fail :unknown_name(a)
    second = slots.get(b) else fail :unknown_name(b)
    skipped.add((first, second))
    skipped.add((second, first))
  }

  skipped
}
