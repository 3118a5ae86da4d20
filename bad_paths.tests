// Checks what the link does about a bad path, which answers probes and acknowledges no frame.
import random
import ./beamlink { Link, Options, Outcome, Pair, Path }
import ./beams
import ./ideal { IdealRadio, path_at, run, times }
import ./jammed { jammed_link }
import ./simulation { Point, Pose, Room }
import ./trials { Span, Tolerance }

const a = path_at(3, 5, 30)
const b = path_at(12, 20, 20)
const c = path_at(26, 12, 15)

// Runs the link until it carries a frame on this path. Returns false if that takes too long.
fn carries_on(path: Path, edit link: Link, edit radio: IdealRadio, slots: Size) -> Bool {
  for _ in 0..slots {
    if run(edit link, edit radio, 1) == [:carried] and link.path == path { return true }
  }

  false
}

test "a new link gets off a bad path, and carries frames on a weaker one" {
  var link = Link(), radio = IdealRadio { paths: [a, b], bad: [a] }
  expect carries_on(b, edit link, edit radio, 300)
}

test "a new link gets past two bad paths" {
  var link = Link(), radio = IdealRadio { paths: [a, b, c], bad: [a, b] }
  expect carries_on(c, edit link, edit radio, 300)
}

test "when every path is bad, the link comes back as soon as one heals" {
  (paths, healed) = each(([a, b][..], b), ([a, b][..], a), ([a][..], a))
  var link = Link(), radio = IdealRadio { paths, bad: paths }
  expect not run(edit link, edit radio, 100_000).has(:carried)
  radio.bad.retain(path => path != healed)
  expect carries_on(healed, edit link, edit radio, 300)
}

fn lost_in(outcomes: [Outcome]) -> Int { outcomes.count(outcome => outcome == :lost) }

test "a bad path is tried only once in each wait, and is taken again when it has healed" {
  var link = Link(), radio = IdealRadio { paths: [a, b], bad: [a] }
  outcomes = run(edit link, edit radio, 100_000)
  expect outcomes.count(outcome => outcome == :carried) >= 94_000
  expect lost_in(outcomes) <= 30

  radio.bad = []
  expect carries_on(a, edit link, edit radio, 15_000)
}

test "a path that goes bad during a session spoils no later trial" {
  var link = Link(), radio = IdealRadio { paths: [a, b] }
  _ = run(edit link, edit radio, 20_000)
  radio.bad = [a]
  expect lost_in(run(edit link, edit radio, 100_000)) <= 33

  trial = Span { start: 70_000, end: 120_000 }
  expect not trials.is_spoiled(link.log, trial, Tolerance { longest: 20, total: 100 })
}

test "skipped slots don't count toward the wait" {
  var link = Link(), radio = IdealRadio { paths: [a, b], bad: [a] }
  _ = run(edit link, edit radio, 1000)
  link.skip(1_000_000)
  expect lost_in(run(edit link, edit radio, 8000)) == 0
}

test "a shorter wait loses more frames, and gets back to a healed path sooner" {
  var link = Link(Options { retry_after: 2000 }), radio = IdealRadio { paths: [a, b], bad: [a] }
  expect lost_in(run(edit link, edit radio, 100_000)) <= 150
  radio.bad = []
  expect carries_on(a, edit link, edit radio, 5000)
}

test "an ordinary blockage starts no wait, even if only empty frames were acknowledged" {
  var link = Link(), radio = IdealRadio { paths: [a, b] }
  _ = run(edit link, edit radio, 20_000, each("frame", ""))
  radio.paths = [b]
  expect lost_in(run(edit link, edit radio, 5000)) == 3
  radio.paths = [a, b]
  expect carries_on(a, edit link, edit radio, 3000)
  expect link.log.count(:lost) == 3
}

test "after a blockage, a pair that's still waiting is taken only if there's no other" {
  others = each([c][..], [])
  var link = Link(), radio = IdealRadio { paths: [a, b], bad: [a] }
  _ = run(edit link, edit radio, 5000)
  expect link.fallbacks().is_empty()

  radio = IdealRadio { paths: [a] + others }
  expect carries_on(others.first() else a, edit link, edit radio, 60)
}

test "a failed pair that has carried a frame since is found at once, but waits to be swapped to" {
  var link = Link(), radio = IdealRadio { paths: [a], bad: [a] }
  _ = run(edit link, edit radio, 31)
  radio.bad = []
  expect carries_on(a, edit link, edit radio, 60)

  radio.paths = []
  _ = run(edit link, edit radio, 3)
  radio.paths = [a, b]
  expect run(edit link, edit radio, 28) == times(28, :search) and link.path == a

  _ = run(edit link, edit radio, 1)
  radio.paths = [b]
  expect carries_on(b, edit link, edit radio, 60)
  radio.paths = [a, b]
  expect not carries_on(a, edit link, edit radio, 9000)
  expect link.fallbacks() == [a]
  expect carries_on(a, edit link, edit radio, 2000)
}

test "a turn of the head doesn't make a fallback of a failed pair" {
  var link = Link(), radio = IdealRadio { paths: [a, b], bad: [a] }
  _ = run(edit link, edit radio, 100)
  beside_a = path_at(3, 4, 15)
  radio.paths = [beside_a, b]
  _ = run(edit link, edit radio, 5000)
  expect link.fallbacks() == [beside_a]

  radio.paths.push(path_at(12, 21, 25))
  expect carries_on(path_at(12, 21, 25), edit link, edit radio, 200)
  expect link.fallbacks().is_empty()
}

type Wait = Int where 0 <= it <= 4000
type PathCount = Int where 1 <= it <= 16
type DrawnPeriod = Int where 2 <= it <= 20
type DrawnLimit = Int where 1 <= it <= 60

// Usable paths in no order, each in a wide pair of its own, so that a search can find them all.
fn scattered(count: PathCount, seed: Int) -> List<Path> {
  var rng = random.new(seed), wides = List.filled_by(16, index => beams.wide_pair(index))
  rng.shuffle(edit wides)
  wides[..count].map(wide => {
    (base, headset) = (wide.base + u8(rng.below(8)), wide.headset + u8(rng.below(8)))
    path_at(base, headset, i8(rng.between(8, 30)))
  })
}

test "wherever the bad paths are, and whichever one heals, the link gets to it" (
  seed: Int,
  count: PathCount,
  period: DrawnPeriod,
  limit: DrawnLimit,
  wait: Wait,
  heals_at: u16,
) {
  paths = scattered(count, seed)
  var link = Link(Options { probe_period: period, miss_limit: limit, retry_after: wait })
  var radio = IdealRadio { paths, bad: paths }
  expect not run(edit link, edit radio, heals_at % 3000).has(:carried)

  // A turn is one search and the frames that it takes to give up, with any probes among them. Each
  // path may get one, besides the turn that's under way and one whole round of the search.
  turn = 28 + limit + limit.ceil_div(period - 1)
  healed = radio.bad.remove(0)
  expect carries_on(healed, edit link, edit radio, (count + 1) * turn + 16 + 12 * count)
}

test "while every path is bad, none gets another turn until all the others have had one" (
  seed: Int,
  count: PathCount,
  wait: Wait,
) {
  paths = scattered(count, seed)
  var link = Link(Options { retry_after: wait }), radio = IdealRadio { paths, bad: paths }
  var turns = List<Pair>()
  for _ in 0..2000 {
    was_up = link.is_up()
    _ = run(edit link, edit radio, 1)
    if not was_up and link.path is some(path) { turns.push(path.pair) }
  }

  expect turns.size >= 3 * count
  for at in 0..=turns.size - count {
    expect Set.of(turns[at..at + count]) == Set.of(paths.map(path => path.pair))
  }
}

test "a new path in a failed pair's wide pair gets its turn before any failed pair does" {
  var link = Link(), radio = IdealRadio { paths: [a, b], bad: [a, b] }
  expect lost_in(run(edit link, edit radio, 2 * 31)) == 6

  beside_b = path_at(13, 22, 25)
  radio.paths.push(beside_b)
  expect not run(edit link, edit radio, 100).has(:lost)
  expect link.path == beside_b
}

test "a path that appears after the search's round has ended may wait behind a suspect" {
  var link = Link(), radio = IdealRadio { paths: [a, b], bad: [a, b] }
  _ = run(edit link, edit radio, 412)
  radio.paths.push(path_at(13, 22, 25))
  _ = run(edit link, edit radio, 28)
  expect link.path == a
}

test "the link stays on a path that loses most frames, but never `miss_limit` in a row" {
  var link = Link(), radio = IdealRadio { paths: [a, b] }, sent = 0
  for _ in 0..100_000 {
    radio.bad = if sent % 3 == 2 { [] } else { [a] }
    if run(edit link, edit radio, 1)[0] is :carried | :lost { sent += 1 }
  }

  expect link.path == a and link.fallbacks() == [b]
  expect [Outcome.search, :upkeep, :carried, :lost].map(outcome => link.log.count(outcome))
    == [28, 4998, 31_658, 63_316]
}

test "wherever a bad path is, it's tried again after the caller's wait, and never before" (
  wait: Wait,
) {
  // The first takes a search. The others are neighbors in the next wide pair, which tracking finds.
  bad = each(path_at(20, 20, 30), path_at(8, 7, 30), path_at(7, 8, 30))
  var link = Link(Options { retry_after: wait })
  var radio = IdealRadio { paths: [path_at(7, 7, 20), bad], bad: [bad] }
  expect lost_in(run(edit link, edit radio, 31)) == 3
  for _ in 0..2 {
    expect lost_in(run(edit link, edit radio, wait)) == 0

    // A round of the search takes about 2,200 slots, and it may have just gone by.
    deadline = link.log.end + 2400
    while run(edit link, edit radio, 1) != [:lost] { expect link.log.end < deadline }
    expect lost_in(run(edit link, edit radio, 2)) == 2
  }
}

test "in a noisy room with the direct path jammed, the link settles on a reflection" {
  var rng = random.new(1)
  for seed in 0..40 {
    at = Point { x: 2.0 + 5.5 * rng.float(), y: 0.5 + 5.0 * rng.float() }
    pose = Pose { at, heading: 360.0 * rng.float() }
    link = jammed_link(Room {}, pose, seed, 5000)

    // The budget takes 5%, and finding the reflection may take 300 slots.
    expect link.log.count(:carried) >= 5000 - 250 - 300
    expect link.log.count(:lost) <= 30
  }
}
