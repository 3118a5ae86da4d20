import ./ideal { path_at }

// Few strengths and base directions, so that ties and repeats are common.
type Level = i8 where 0 <= it <= 3
type Heading = u8 where it < 32

type Change =
  | remember(Bool, Heading, Level)
  | forget(Heading)
  | forget_near(Heading)
  | take_strongest

fn is_near(a: u8, b: u8) -> Bool { [30, 31, 0, 1, 2].has((Int(a) - b).floor_mod(32)) }

test "the fallbacks agree with a plain sorted list" (changes: List<Change>) {
  var fallbacks = Fallbacks(), list = List<Path>()
  for change in changes {
    match change {
      :remember(is_other_base, headset, strength) => {
        path = path_at(u8(Int(is_other_base)), headset, strength)
        fallbacks.remember(path)
        rivals = list.filter(kept => is_near(kept.pair.headset, headset))
        if rivals.all(rival => rival.strength < strength) {
          list = list.filter(kept => not rivals.has(kept)) + [path]
          list.sort_by(kept => -Int(kept.strength))
          list.truncate(4)
        }
      }
      :forget(headset) => {
        fallbacks.forget(Pair { base: 0, headset })
        list.retain(kept => kept.pair != Pair { base: 0, headset })
      }
      :forget_near(headset) => {
        fallbacks.forget_near(Pair { base: 0, headset })
        list.retain(kept => not is_near(kept.pair.headset, headset))
      }
      :take_strongest => {
        expect fallbacks.take_strongest() == list.first()
        if not list.is_empty() { list.remove(0) }
      }
    }

    expect fallbacks.paths() == list
  }
}

test "when it's full, the weakest gives way" {
  var fallbacks = Fallbacks()
  for at, strength in [i8(12), 20, 9, 15, 30, 8] {
    fallbacks.remember(path_at(0, u8(at * 5), strength))
  }

  expect fallbacks.paths().map(path => path.strength) == [30, 20, 15, 12]
}

test "one cycle checks each fallback and its four neighbors, and nothing else" {
  var fallbacks = Fallbacks(), expected = Set<Pair>(), checked = Set<Pair>()
  expect fallbacks.next_to_check() is none
  for at in 0..each(1..=4) {
    headset = u8(at * 5 + 1)
    fallbacks.remember(path_at(7, headset, 20))
    for base in [u8(6), 7, 8] { expected.add(Pair { base, headset }) }
    for beside in [headset - 1, headset + 1] { expected.add(Pair { base: 7, headset: beside }) }
  }

  for _ in 0..5 * fallbacks.size { checked.add(fallbacks.next_to_check() else panic("none")) }
  expect checked == expected
}

test "a fallback's neighbors are checked after it, even if it's dropped or the head turns" {
  var fallbacks = Fallbacks()
  fallbacks.remember(path_at(7, 1, 20))
  expect fallbacks.next_to_check() == Pair { base: 7, headset: 1 }
  fallbacks.forget(Pair { base: 7, headset: 1 })
  fallbacks.nudge_all(:headset_left)
  for nudge in Nudge.all {
    expect fallbacks.next_to_check() == Pair { base: 7, headset: 2 }.nudged(nudge)
  }

  expect fallbacks.next_to_check() is none
}
