// Checks that the link goes back to a working path that it left for one that carries nothing.
import ./beamlink { Link, Options, Path }
import ./ideal { IdealRadio, path_at, run, times }
import ./jammed { jammed_link }
import ./simulation { Point, Pose, Room }
import ./trials { Span, Tolerance }

const tolerance = Tolerance { longest: 20, total: 100 }

test "the link goes back from a stronger neighbor that's bad" {
  var link = Link(), radio = IdealRadio { paths: [path_at(3, 5, 20)] }
  _ = run(edit link, edit radio, 20_000)
  _ = link.take_log()
  radio.add_bad(path_at(3, 6, 30))
  _ = run(edit link, edit radio, 100_000)
  expect link.log.count(:carried) >= 94_000
  expect link.log.count(:lost) <= 33 and link.log.count(:search) == 0
}

test "retrying a bad path takes no search, though it arrives beside the working one" {
  (paths, bad) = each(
    ([path_at(3, 5, 30), path_at(12, 6, 20)], path_at(3, 5, 30)),
    ([path_at(7, 7, 20), path_at(20, 20, 15)], path_at(7, 8, 30)),
  )
  var link = Link(), radio = IdealRadio { paths }
  _ = run(edit link, edit radio, 20_000)
  radio.add_bad(bad)
  _ = run(edit link, edit radio, 50_000)
  expect not run(edit link, edit radio, 50_000).has(:search)
  expect not trials.is_spoiled(link.log, Span { start: 70_000, end: 120_000 }, tolerance)
}

test "retrying a jammed direct path spoils no trial, though a reflection arrives beside it" {
  pose = Pose { at: Point { x: 5.29, y: 3.15 }, heading: 178.0 }
  link = jammed_link(Room {}, pose, each(1, 2, 3), 200_000)
  expect not trials.is_spoiled(link.log, Span { start: 150_000, end: 200_000 }, tolerance)
}

const working = path_at(3, 5, 20)
const bad_neighbor = path_at(4, 5, 30)

// Adds a bad path, and runs the link until it has swapped to it without going down.
fn swap_to_bad(bad: Path, edit link: Link, edit radio: IdealRadio) {
  radio.add_bad(bad)
  before = link.path
  while link.path == before { _ = run(edit link, edit radio, 1) }
  expect link.path == bad
}

// Returns a link that has just swapped from the working path to its bad neighbor.
fn just_swapped(walls: [Path] = []) -> (Link, IdealRadio) {
  var link = Link(), radio = IdealRadio { paths: [working] }
  _ = run(edit link, edit radio, 100)
  radio.paths.extend(walls)
  _ = run(edit link, edit radio, 6000)
  expect link.fallbacks() == walls

  swap_to_bad(bad_neighbor, edit link, edit radio)
  radio.probed.clear()
  (link, radio)
}

test "the previous path gets one probe, in its turn among the fallbacks" {
  (stronger, weaker) = (path_at(12, 20, 21), path_at(26, 12, each(15, 20)))
  var (link, radio) = just_swapped([stronger, weaker])
  radio.paths = [Path { ..working, strength: 7 }]
  expect run(edit link, edit radio, 7) == times(3, :lost) + times(3, :fallback) + [:search]
  expect radio.probed[..3] == [stronger.pair, working.pair, weaker.pair]
}

test "the previous path keeps its turn when a stronger fallback carries nothing either" {
  stronger = path_at(12, 20, 21)
  var (link, radio) = just_swapped([stronger])
  radio.add_bad(stronger)
  for _ in 0..2 {
    expect run(edit link, edit radio, 4) == times(3, :lost) + [:fallback]
  }

  expect link.path == working
}

test "the previous path is forgotten once the new one has acknowledged a frame" {
  var (link, radio) = just_swapped()
  radio.bad = []
  _ = run(edit link, edit radio, 1, each("frame", ""))
  radio.bad = [bad_neighbor]
  expect run(edit link, edit radio, 4) == times(3, :lost) + [:search]
}

test "a previous path that's also a fallback gets just one probe" {
  var link = Link(), radio = IdealRadio { paths: [working] }
  _ = run(edit link, edit radio, 20_000)
  swap_to_bad(path_at(20, 20, 30), edit link, edit radio)
  expect link.fallbacks() == [working]

  radio.paths.retain(path => path != working)
  expect run(edit link, edit radio, 5) == times(3, :lost) + [:fallback, :search]
}

test "swapping back to the previous path counts as its try" {
  var link = Link(Options { miss_limit: 1000 }), radio = IdealRadio { paths: [working] }
  _ = run(edit link, edit radio, 100)
  swap_to_bad(path_at(3, 6, 30), edit link, edit radio)
  swap_to_bad(Path { ..working, strength: 40 }, edit link, edit radio)

  while link.is_up() { _ = run(edit link, edit radio, 1) }
  expect link.log.count(:lost) == 1000
  expect run(edit link, edit radio, 1) == [:search]
}
