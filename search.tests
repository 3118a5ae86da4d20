import random
import ./beamlink { Radio }
import ./ideal { hear, path_at }
import ./simulation { Point, Pose, Room, RoomRadio }
import ./test/support/rooms { narrow_pairs }

// With this as `usable`, every find counts as a source of glare.
const any_strength = Strength.min_value()

const no_failures = Failures(0)

test "any lone path is found in 28 probes, from wide to narrow" {
  target = Path { pair: Pair { base: u8(each(0..32)), headset: u8(each(0..32)) }, strength: -7 }
  var search = Search(any_strength), widths = List<beams.Width>(), found: Path? = none
  while found is none {
    widths.push(search.next_pair().width)
    found = search.record(hear([target], search.next_pair()), no_failures)
  }

  expect found == target
  expect widths.map(width => Int(width)) == [0; 16][..] + [1; 4] + [2; 4] + [3; 4]
}

test "paths come strongest first, and then the search begins again" {
  weak = Path { pair: Pair { base: 1, headset: 2 }, strength: 10 }
  strong = Path { pair: Pair { base: 30, headset: 17 }, strength: 30 }
  var search = Search(any_strength), found = List<Path>()
  for _ in 0..2 * (16 + 12 + 12) {
    if search.record(hear([weak, strong], search.next_pair()), no_failures) is some(path) {
      found.push(path)
    }
  }

  expect found == [strong, weak, strong, weak]
}

test "in silence it keeps sweeping" {
  var search = Search(any_strength)
  for n in 0..50 {
    expect search.next_pair() == wide_pair(n % 16)
    expect search.record(none, no_failures) is none
  }
}

test "a lead that goes silent is dropped for the next one" {
  var search = Search(any_strength)
  for index in 0..16 {
    _ = search.record(if index == 3 { 9 } else if index == 5 { 4 } else { none }, no_failures)
  }

  for _ in 0..4 { expect search.record(none, no_failures) is none }
  expect search.next_pair() == wide_pair(5).quarter(0)
}

test "whatever it hears, it returns the best of four narrow pairs, and a round always ends" (
  seed: Int,
) {
  var rng = random.new(seed), search = Search(any_strength), heard = List<Path>(), round_start = 0
  silence = rng.float()
  for at in 0..1000 {
    pair = search.next_pair()
    if pair == wide_pair(0) { round_start = at }

    // The first round knows of no glare.
    expect at - round_start < 16 + 16 * if round_start == 0 { 12 } else { 28 }

    reading: Strength? = if rng.chance(silence) { none } else { i8(rng.between(-128, 127)) }
    if pair.width != :narrow { expect heard.is_empty() }
    if pair.width == :narrow and reading is some(strength) { heard.push(Path { pair, strength }) }
    if search.record(reading, no_failures) is some(found) {
      expect heard.size <= 4 and heard.has(found)
      expect heard.all(path => path.strength <= found.strength)
      heard.clear()
    }
  }
}

// Runs a round, on beams that also hear a path that's just outside them, though 5 dB weaker.
// Returns what it found.
fn round_with_glare(
  edit search: Search,
  paths: [Path],
  failures: Failures = no_failures,
) -> List<Path> {
  glare = paths.flat_map(path => beams.Nudge.all.map(nudge => Path {
    pair: path.pair.nudged(nudge),
    strength: path.strength - 5,
  }))

  var found = List<Path>()
  loop {
    if search.record(hear(paths + glare, search.next_pair()), failures) is some(path) {
      found.push(path)
    }

    if search.is_between_rounds() { return found }
  }
}

const at_edge = path_at(7, 3, 30)
const its_glare = path_at(8, 3, 25)
const outshone = path_at(13, 5, 20)

test "the second round looks past the glare of the first one's finds, unless the link has moved" {
  (swapped_to, has_moved) =
    each((at_edge.pair.nudged(:headset_left), false), (Pair { base: 7, headset: 5 }, true))
  var search = Search(any_strength)
  expect round_with_glare(edit search, [at_edge, outshone]) == [at_edge, its_glare]
  search.note_swap(swapped_to)
  expect round_with_glare(edit search, [at_edge, outshone]).has(outshone) == not has_moved
}

test "even the first round looks past a suspect's glare, and gives the clear path first" {
  var search = Search(any_strength), failures = Failures(0)
  failures.begin_step()
  failures.record(at_edge.pair)
  expect round_with_glare(edit search, [at_edge, outshone], failures)
    == [outshone, its_glare, at_edge]
}

test "in a room, one round comes close to the best of all 1,024 narrow pairs" {
  var rng = random.new(1)
  for seed in 0..200 {
    at = Point { x: 0.3 + 7.4 * rng.float(), y: 0.3 + 5.4 * rng.float() }
    arm: F64? = if seed % 2 == 0 { 360.0 * rng.float() } else { none }
    var radio = RoomRadio(Room {}, Pose { at, heading: 360.0 * rng.float(), arm }, seed)
    var search = Search(any_strength), found = -F64.infinity()
    for _ in 0..16 + 16 * 12 {
      reading = with Radio = edit radio { Radio.probe(search.next_pair()) }
      if search.record(reading, no_failures) is some(path) {
        found = max(found, radio.level(path.pair))
      }
    }

    // At the edge of a beam, noise can tip the choice toward its neighbor.
    expect narrow_pairs.all(pair => found >= radio.level(pair) - 4.0)
  }
}
