// Decides which pairs of parts are measured. Each part has a numbered slot, and eight slots make a
// block. Links come before fixtures, and a slot that only pads a block has no name.

import ./problems { Problem }
import ./rows { lane_count }

// The names of two parts.
pub type Pair = (Text, Text)

// The link in `slot`, against the parts of `block` whose lanes are true.
pub data Pairing { slot: Size, block: Size, lanes: [Bool; lane_count] }

spec fn is_declared(exempt: [Pair], a: Text, b: Text) -> Bool {
  any pair in exempt {
    (pair.0 == a and pair.1 == b) or (pair.0 == b and pair.1 == a)
  }
}

// Two different parts that aren't declared, counted from the earlier one's side.
pub spec fn is_due(names: [Text?], exempt: [Pair], slot: Int, other: Int) -> Bool {
  0 <= slot < other < names.size
    and names[slot] is some(a)
    and names[other] is some(b)
    and not is_declared(exempt, a, b)
}

spec fn is_exact(names: [Text?], exempt: [Pair], pairing: Pairing) -> Bool {
  every lane in 0..lane_count {
    pairing.lanes[lane] == is_due(names, exempt, pairing.slot, pairing.block * lane_count + lane)
  }
}

pub spec fn covers(
  names: [Text?],
  exempt: [Pair],
  pairings: [Pairing],
  slot: Int,
  block: Int,
) -> Bool {
  (every lane in 0..lane_count { not is_due(names, exempt, slot, block * lane_count + lane) })
    or any pairing in pairings { pairing.slot == slot and pairing.block == block }
}

// Pairs each link with every part in a later slot, unless the two are declared in `exempt`.
pub fn pair_up(names: [Text?], link_slots: Size, exempt: [Pair]) -> List<Pairing> fails Problem {
  require link_slots <= names.size, names.size % lane_count == 0

  // Exactly the declared pairs are exempt: each lane is right, and no block that's due is missing.
  claim if succeeds {
    every pairing in result {
      pairing.slot < link_slots
        and pairing.block < names.size / lane_count
        and is_exact(names, exempt, pairing)
    }
  }

  claim if succeeds {
    every slot in 0..link_slots {
      every block in 0..names.size / lane_count { covers(names, exempt, result, slot, block) }
    }
  }

  skipped = exempt_slots(names, exempt)
  var pairings = List<Pairing>()
  for slot in 0..link_slots {
    for block in slot / lane_count..names.size / lane_count {
      var lanes = [false; lane_count]
      for lane in 0..lane_count {
        other = block * lane_count + lane
        is_pair = slot < other and names[slot] is not none and names[other] is not none
        lanes[lane] = is_pair and not skipped.has((slot, other))
      }

      if lanes.has(true) { pairings.push(Pairing { slot, block, lanes }) }
    }
  }

  pairings
}

// The slots of each declared pair, in both orders.
fn exempt_slots(names: [Text?], exempt: [Pair]) -> Set<(Int, Int)> fails Problem {
  claim if succeeds {
    every i, first in names {
      every j, second in names {
        if first is some(a) and second is some(b) {
          result.has((i, j)) == is_declared(exempt, a, b)
        }
      }
    }
  }

  var slots = Map<Text, Int>()
  for slot, entry in names {
    invariant every name, at in slots { 0 <= at < slot and names[at] == name }
    invariant every at in 0..slot {
      if names[at] is some(name) { slots.get(name) == at }
    }

    name = entry else continue

    // Otherwise one declaration would exempt several pairs.
    if slots.has(name) { fail :duplicate_name(name) }
    slots[name] = slot
  }

  var skipped = Set<(Int, Int)>()
  for done, (a, b) in exempt {
    invariant every i, one in names {
      every j, other in names {
        if one is some(x) and other is some(y) {
          skipped.has((i, j)) == is_declared(exempt[..done], x, y)
        }
      }
    }

    first = slots.get(a) else fail :unknown_name(a)
    second = slots.get(b) else fail :unknown_name(b)
    skipped.add((first, second))
    skipped.add((second, first))
  }

  skipped
}
