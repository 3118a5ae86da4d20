import ./test/support/rooms { narrow_pairs }

test "splitting the wide pairs reaches every narrow pair exactly once" {
  var pending = List.filled_by(wide_pair_count, index => wide_pair(index)), reached = Set<Pair>()
  while pending.pop() is some(pair) {
    if pair.width == :narrow {
      expect not reached.has(pair)
      reached.add(pair)
    } else {
      for index in 0..4 { pending.push(pair.quarter(index)) }
    }
  }

  expect reached.size == 32 * 32
}

test "a quarter lies inside its pair" {
  pair = Pair { base: 8, headset: 24, width: :wide }
  expect pair.quarter(0) == Pair { base: 8, headset: 24, width: :medium }
  expect pair.quarter(3) == Pair { base: 12, headset: 28, width: :medium }
}

test "a nudge wraps around the circle" {
  pair = Pair { base: 0, headset: 31 }
  expect pair.nudged(:headset_left) == Pair { base: 0, headset: 0 }
  expect pair.nudged(:headset_right) == Pair { base: 0, headset: 30 }
  expect pair.nudged(:base_left) == Pair { base: 1, headset: 31 }
  expect pair.nudged(:base_right) == Pair { base: 31, headset: 31 }
}

test "a pair has four neighbors, even where the circle wraps around" {
  pair = Pair { base: 0, headset: 31 }
  neighbors = narrow_pairs.filter(other => other.is_neighbor_of(pair))
  expect neighbors.map(other => (other.base, other.headset)) == [(0, 0), (0, 30), (1, 31), (31, 31)]
}

test "two pairs arrive near each other if they're within two directions at the headset" {
  for headset in 0..32 {
    for steps in -16..16 {
      other = Pair { base: 20, headset: u8((headset + steps).floor_mod(32)) }
      expect Pair { base: 0, headset: u8(headset) }.arrives_near(other) == (steps.abs() <= 2)
    }
  }
}

test "a pair overhears what's within its own width at both ends, even around the circle" {
  pair = Pair { base: 0, headset: 28, width: :medium }
  narrow = Pair { base: u8(each(0..32)), headset: u8(each(0..32)) }
  expect pair.overhears(narrow)
    == (narrow.base is 28..=31 | 0..=7 and narrow.headset is 24..=31 | 0..=3)
}
