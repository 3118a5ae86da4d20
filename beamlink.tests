import ./ideal { IdealRadio, path_at, run, times }

// Returns a link that has just come up on the strongest of these paths.
fn connected(paths: [Path], options: Options = Options {}) -> (Link, IdealRadio) {
  var link = Link(options), radio = IdealRadio { paths }
  expect run(edit link, edit radio, 28) == times(28, :search)
  expect link.is_up()
  (link, radio)
}

test "a new link searches, and then carries frames on the strongest path" {
  var (link, radio) = connected([path_at(3, 20, 15), path_at(12, 5, 30)])
  expect link.path == path_at(12, 5, 30)
  with Radio = edit radio {
    expect link.step("one") == :carried
    expect link.step("") == :idle
    expect link.step("two") == :carried
  }

  expect radio.received.map(frame => frame.utf8_lossy()) == ["one", "", "two"]
  expect link.log.gaps == [
    Gap { first: 0, last: 27, stride: 1, outcome: :search },
    Gap { first: 29, last: 29, stride: 1, outcome: :idle },
  ]
}

test "a path that's too weak isn't used" {
  var link = Link(), radio = IdealRadio { paths: [path_at(3, 20, 7)] }
  expect run(edit link, edit radio, 100) == times(100, :search)
  _ = connected([path_at(3, 20, 8)])
}

test "two lost frames aren't a blockage, and three are" {
  var (link, radio) = connected([path_at(12, 5, 30)])
  for _ in 0..2 {
    radio.paths = []
    expect run(edit link, edit radio, 2) == times(2, :lost)
    radio.paths = [path_at(12, 5, 30)]
    expect run(edit link, edit radio, 1) == [:carried]
  }

  radio.paths = [path_at(25, 25, 12)]
  expect run(edit link, edit radio, 32) == times(3, :lost) + times(28, :search) + [:carried]
  expect link.path == path_at(25, 25, 12)
}

test "skipped slots are logged, and a new log takes up where the last one ended" {
  var (link, radio) = connected([path_at(12, 5, 30)])
  link.skip(5)
  first = link.take_log()
  link.skip(1)
  _ = run(edit link, edit radio, 1)
  expect (first.start, first.end, first.count(:skipped)) == (0, 33, 5)
  expect [32, 33, 34, 35].map(slot => link.log.outcome_at(slot)) == [none, :skipped, :carried, none]
}

test "a healthy link probes in exactly one slot of each period" {
  period = each(2, 3, 20, 100)
  var (link, radio) = connected([path_at(12, 5, 30)], Options { probe_period: period })
  for _ in 0..10 {
    expect run(edit link, edit radio, period) == times(period - 1, :carried) + [:upkeep]
  }

  expect radio.probed.size == 28 + 10
  expect link.log.gaps.size == 2
}

test "the link follows a neighbor that has become stronger, without losing a frame" {
  neighbor = each(path_at(0, 0, 30), path_at(0, 30, 30), path_at(1, 31, 30), path_at(31, 31, 30))
  var (link, radio) = connected([path_at(0, 31, 30)])
  radio.paths = [path_at(0, 31, 28), neighbor]
  expect not run(edit link, edit radio, 16 * 20).has(:lost)
  expect link.path == neighbor
}

test "a neighbor that's within the margin is left alone" {
  var (link, radio) = connected([path_at(0, 31, 30)])
  radio.paths.push(path_at(0, 0, 31))
  _ = run(edit link, edit radio, 2000)
  expect link.path == path_at(0, 31, 30)
}

test "the link moves just when a path is stronger by more than the caller's margin" {
  margin = u8(each(0, 1, 5, 60))
  lead = Int(margin) + each(0, 1)

  // One is a neighbor, and the other takes a search.
  other = each(path_at(0, 0, i8(30 + lead)), path_at(20, 12, i8(30 + lead)))
  var (link, radio) = connected([path_at(0, 31, 30)], Options { switch_margin: margin })
  radio.paths.push(other)
  _ = run(edit link, edit radio, 4000)
  expect link.path == if lead > margin { other } else { path_at(0, 31, 30) }
}

test "the widest margin holds against the widest difference in strength" {
  margin = u8(each(254, 255))
  options = Options { usable: -128, switch_margin: margin }
  var (link, radio) = connected([path_at(0, 31, -128)], options)
  radio.paths.push(path_at(0, 0, 127))
  _ = run(edit link, edit radio, 20)
  expect link.path == if margin == 254 { path_at(0, 0, 127) } else { path_at(0, 31, -128) }
}

test "a link compares a neighbor with its latest reading, even when it's idle" {
  frame = each("", "frame")

  // The neighbor is weaker than the first reading, and stronger than the latest.
  var (link, radio) = connected([path_at(0, 31, 30)])
  radio.paths = [path_at(0, 31, 12), path_at(0, 0, 20)]
  _ = run(edit link, edit radio, 20, frame)
  expect link.path == path_at(0, 0, 20)

  // Now it's the other way around.
  radio.paths = [path_at(0, 31, 30), path_at(0, 0, 40)]
  for _ in 0..16 * 20 {
    _ = run(edit link, edit radio, 1, frame)
    expect link.path == path_at(0, 0, 40)
  }
}

test "a search accepts a path just when it reaches the caller's `usable`" {
  usable = i8(each(-20, 0, 25))
  var link = Link(Options { usable }), radio = IdealRadio { paths: [path_at(3, 20, usable - 1)] }
  expect run(edit link, edit radio, 100) == times(100, :search)
  _ = connected([path_at(3, 20, usable)], Options { usable })
}

const direct = path_at(0, 0, 36)
const strong_wall = path_at(9, 26, 22)
const middle_wall = path_at(27, 9, 18)
const weak_wall = path_at(17, 17, 12)

// Returns a link that has had time to find all three walls, and has just sent a probe.
fn settled() -> (Link, IdealRadio) {
  var (link, radio) = connected([weak_wall, direct, strong_wall, middle_wall])
  expect run(edit link, edit radio, 4000).count(outcome => outcome == :carried) == 3800
  radio.probed.clear()
  (link, radio)
}

test "reflections are found within the budget, and kept strongest first" {
  (link, _) = settled()
  expect link.path == direct
  expect link.fallbacks() == [strong_wall, middle_wall, weak_wall]
}

test "a blockage costs four slots if the strongest fallback works" {
  var (link, radio) = settled()
  radio.paths = [weak_wall, strong_wall, middle_wall]
  expect run(edit link, edit radio, 5) == times(3, :lost) + [:fallback, :carried]
  expect link.path == strong_wall
  expect link.fallbacks() == [middle_wall, weak_wall]
}

test "a fallback that's taken up has the strength that was just measured" {
  var (link, radio) = settled()
  radio.paths = [Path { ..strong_wall, strength: 8 }]
  _ = run(edit link, edit radio, 4)
  expect link.path == Path { ..strong_wall, strength: 8 }
}

test "a fallback that's silent or too weak is passed over" {
  var (link, radio) = settled()
  radio.paths = [weak_wall, Path { ..middle_wall, strength: 7 }]
  expect run(edit link, edit radio, 7) == times(3, :lost) + times(3, :fallback) + [:carried]
  expect link.path == weak_wall
}

test "a full search begins only after every fallback has been tried, in order" {
  var (link, radio) = settled()
  radio.paths = []
  expect run(edit link, edit radio, 8) == times(3, :lost) + times(3, :fallback) + times(2, :search)
  expect radio.probed[..3] == [strong_wall.pair, middle_wall.pair, weak_wall.pair]
  expect radio.probed[3..] == [beams.wide_pair(0), beams.wide_pair(1)]
}

test "when the arm comes down, the link swaps back without losing a frame" {
  var (link, radio) = settled()
  radio.paths = [weak_wall, strong_wall, middle_wall]
  _ = run(edit link, edit radio, 1000)
  radio.paths.push(direct)
  expect not run(edit link, edit radio, 8000).has(:lost)
  expect link.path == direct
  expect link.fallbacks() == [strong_wall, middle_wall, weak_wall]
}

test "the link doesn't leave a working path for one that was blocked after the search heard it" {
  brief = path_at(20, 12, 50)
  var (link, radio) = settled()
  radio.paths.push(brief)
  while not radio.probed.has(brief.pair) and link.log.end < 10_000 {
    _ = run(edit link, edit radio, 1)
  }

  expect radio.probed.last() == brief.pair
  radio.paths.retain(path => path != brief)
  expect not run(edit link, edit radio, 1000).has(:lost)
  expect link.path == direct
}

test "a path that arrives beside the one in use isn't a fallback" {
  var (link, radio) = connected([direct, path_at(16, 30, 20), path_at(16, 3, 15)])
  _ = run(edit link, edit radio, 4000)
  expect link.fallbacks() == [path_at(16, 3, 15)]
}

test "a reflection is kept just when it reaches the caller's `usable`" {
  usable = i8(each(-20, 0, 8, 25))
  enough = Path { ..strong_wall, strength: usable }
  too_weak = Path { ..middle_wall, strength: usable - 1 }
  var (link, radio) = connected([direct, enough, too_weak], Options { usable })
  _ = run(edit link, edit radio, 4000)
  expect link.fallbacks() == [enough]
}

test "the path that the link leaves is a fallback at once, and one beside the new path isn't" {
  var (link, radio) = settled()
  beside_wall = path_at(20, 25, 50)
  radio.paths.push(beside_wall)
  while link.path == direct and link.log.end < 10_000 { _ = run(edit link, edit radio, 1) }
  expect link.path == beside_wall
  expect link.fallbacks() == [direct, middle_wall, weak_wall]
}

test "a fallback is followed as it drifts, reordered as it fades, and dropped when it's gone" {
  var (link, radio) = settled()
  drifted = path_at(10, 26, 23)
  faded = Path { ..middle_wall, strength: 9 }
  radio.paths = [direct, strong_wall, drifted, faded, weak_wall]
  _ = run(edit link, edit radio, 3000)
  expect link.fallbacks() == [drifted, weak_wall, faded]

  radio.paths = [direct, drifted, Path { ..weak_wall, strength: 7 }]
  _ = run(edit link, edit radio, 3000)
  expect link.fallbacks() == [drifted]
}

test "a fallback that has drifted without getting stronger still saves a search" {
  var (link, radio) = connected([direct, strong_wall])
  _ = run(edit link, edit radio, 4000)
  drifted = Path { ..strong_wall, pair: strong_wall.pair.nudged(:base_left) }
  radio = IdealRadio { paths: [direct, drifted], is_searchable: false }
  _ = run(edit link, edit radio, 1000)

  radio.paths = [drifted]
  expect run(edit link, edit radio, 5) == times(3, :lost) + [:fallback, :carried]
}

// Anything from `usable` up to the direct path's strength.
type WallStrength = i8 where 8 <= it <= 36
type WallCount = Int where 1 <= it <= 4

test "whenever and however a reflection moves by one beam, it's followed without a search" (
  count: WallCount,
  which: u8,
  nudge: Nudge,
  strength: WallStrength,
  fade: u8?,
  wait: u8,
) {
  var walls = copy [strong_wall, middle_wall, weak_wall, path_at(3, 13, 10)][..count]
  var (link, radio) = connected([direct] + walls)
  _ = run(edit link, edit radio, 5000 + 20 * Int(wait))
  expect link.fallbacks() == walls

  // The pair that it has left is weaker now, or silent.
  vacated = walls.remove(Int(which) % count).pair
  walls.push(Path { pair: vacated.nudged(nudge), strength })
  radio = IdealRadio { paths: [direct] + walls, is_searchable: false }
  if fade is some(by) {
    radio.paths.push(Path { pair: vacated, strength: strength - 1 - i8(by % 30) })
  }

  // A fallback's five checks take 400 slots, and it may have just had its turn.
  _ = run(edit link, edit radio, 3 * 400 * count)
  expect Set.of(link.fallbacks()) == Set.of(walls)
}

test "a turn of the head moves the fallbacks along with the pair in use" {
  var (link, radio) = settled()
  turned = radio.paths.map(path => Path { ..path, pair: path.pair.nudged(:headset_left) })
  radio.paths.push(Path { ..direct, pair: direct.pair.nudged(:headset_left), strength: 40 })
  while link.path == direct { _ = run(edit link, edit radio, 1) }
  expect link.fallbacks() == [turned[2], turned[3], turned[0]]
}

test "a turn of the head moves the fallbacks, even if the search hears of it first" {
  // The search probes this neighbor last of four, and then again before tracking gets to it.
  (ahead, turned) = (path_at(1, 0, 36), path_at(1, 1, 40))
  var (link, radio) = connected([ahead, strong_wall])
  _ = run(edit link, edit radio, 4000)
  for _ in 0..200 {
    _ = run(edit link, edit radio, 20)
    var turning = copy link, after = IdealRadio { paths: [ahead, turned, strong_wall] }
    while turning.path == ahead { _ = run(edit turning, edit after, 1) }
    expect turning.fallbacks() == [path_at(9, 27, 22)]
  }
}

test "a pause of any length keeps the link up, earns no probe and forgets no fallback" {
  var (link, radio) = settled()
  link.skip(each(0, 1, 101, u32.max_value()))
  expect run(edit link, edit radio, 20) == times(19, :carried) + [:upkeep]

  radio.paths = [weak_wall]
  expect run(edit link, edit radio, 7) == times(3, :lost) + times(3, :fallback) + [:carried]
}

test "in the middle of a blockage, a pause or a new log doesn't make the link lose its place" {
  var (link, radio) = settled()
  radio.paths = [weak_wall]
  var outcomes = List<Outcome>()
  for _ in 0..7 {
    link.skip(1000)
    _ = link.take_log()
    outcomes.append(run(edit link, edit radio, 1))
  }

  expect outcomes == times(3, :lost) + times(3, :fallback) + [:carried]
}

test "a healthy link's new log still needs only one entry" {
  period = each(2, 7, 20)
  var (link, radio) = connected([direct], Options { probe_period: period })
  _ = link.take_log()
  _ = run(edit link, edit radio, 10 * period)
  expect link.log.gaps
    == [Gap { first: 27 + period, last: 27 + 10 * period, stride: period, outcome: :upkeep }]
}

test "a move at the base leaves the fallbacks where they are" {
  var (link, radio) = settled()
  moved = path_at(each(1, 31), 0, 40)
  radio.paths.push(moved)
  while link.path == direct and link.log.end < 10_000 { _ = run(edit link, edit radio, 1) }
  expect link.path == moved
  expect link.fallbacks() == [strong_wall, middle_wall, weak_wall]
}
