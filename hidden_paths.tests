// Checks that a strong path doesn't hide the reflections in other wide pairs from a wearer who
// stands still. That takes the simulated room, since an ideal beam hears nothing outside itself.
import random
import ./beamlink { Link, Nudge, Pair, Radio }
import ./jammed { JammedRadio, jammed_link }
import ./simulation { Point, Pose, Room, RoomRadio }
import ./steps { run_steps }
import ./test/support/rooms { booth, corridor, hall, lab, narrow_pairs }
import ./trials { Span, Tolerance }

test "a jammed direct path doesn't hide a reflection in the next wide pair" {
  (room, pose) = each(
    (lab, Pose { at: Point { x: 4.67, y: 1.36 }, heading: 185.0, arm: 14.0 }),
    (hall, Pose { at: Point { x: 7.59, y: 1.98 }, heading: 98.5, arm: -33.6 }),
  )
  expect jammed_link(room, pose, each(1, 2, 3), 200_000).log.count(:carried) >= 180_000
}

test "a wearer who faces the base has a fallback, so a raised arm takes no search" {
  pose = Pose { at: Point { x: 3.73, y: 1.31 }, heading: 162.0 }
  var link = Link(), radio = RoomRadio(lab, pose, each(1, 2, 3))
  with Radio = edit radio { _ = run_steps(edit link, 50_000) }
  _ = link.take_log()
  radio.move_to(Pose { ..pose, arm: 354.0 })
  with Radio = edit radio { _ = run_steps(edit link, 1000) }

  trial = Span { start: 50_000, end: 51_000 }
  expect link.log.count(:search) == 0
  expect not trials.is_spoiled(link.log, trial, Tolerance { longest: 20, total: 100 })
}

fn pose_in(room: Room, edit rng: random.Rng) -> Pose {
  (across, along) = (0.05 + 0.9 * rng.float(), 0.05 + 0.9 * rng.float())
  Pose {
    at: Point { x: room.width * across, y: room.depth * along },
    heading: 360.0 * rng.float(),
    arm: if rng.chance(0.5) { 360.0 * rng.float() } else { none },
  }
}

data Peak { pair: Pair, level: F64 }

// The plain way to find a room's paths: try all 1,024 pairs, for those that beat their neighbors.
fn peaks_of(radio: RoomRadio) -> List<Peak> {
  measured = narrow_pairs.map(pair => Peak { pair, level: radio.level(pair) })
  measured.filter(peak => Nudge.all.all(nudge => radio.level(peak.pair.nudged(nudge)) < peak.level))
}

fn apart(a: Int, b: Int) -> Int { min((a - b).floor_mod(32), (b - a).floor_mod(32)) }

fn are_within(beams: Int, a: Pair, b: Pair) -> Bool {
  apart(a.base, b.base) <= beams and apart(a.headset, b.headset) <= beams
}

// README.md's limits on what a search finds.
fn may_hide(other: Peak, peak: Peak) -> Bool {
  (a, b) = (other.pair, peak.pair)
  (a.base / 8, a.headset / 8) == (b.base / 8, b.headset / 8)
    or are_within(3, a, b)
    or other.level > peak.level + 17.0
}

fn findable(peaks: [Peak]) -> List<Peak> {
  peaks.filter(
    peak => peak.level >= 12.0 and peaks.all(other => other == peak or not may_hide(other, peak))
  )
}

test "wherever the wearer stands, every path within README.md's limits is found" (seed: Int) {
  room = each(lab, hall, booth, corridor)
  var rng = random.new(seed), link = Link(), radio = RoomRadio(room, pose_in(room, edit rng), seed)
  peaks = peaks_of(radio)

  // Of two that arrive within two beams, only one is kept, and each may be heard a beam to its
  // side.
  var missing = findable(peaks).filter(peak => {
    peaks.all(other => other == peak or apart(other.pair.headset, peak.pair.headset) > 4)
  })

  while not missing.is_empty() and link.log.end < 100_000 {
    with Radio = edit radio { _ = run_steps(edit link, 500) }
    known = link.fallbacks().map(path => path.pair) + [link.path?.pair else continue]
    missing.retain(peak => not known.any(pair => are_within(1, pair, peak.pair)))
  }

  expect missing == []
}

test "wherever the wearer stands, a jammed link gets to a reflection within those limits" (
  seed: Int,
) {
  room = each(lab, hall, booth, corridor)
  var rng = random.new(seed)
  for _ in 0..40 {
    pose = pose_in(room, edit rng)
    if jammed_link(room, pose, seed, 2000, until: :carried).log.count(:carried) > 0 { continue }
    radio = JammedRadio(room, pose, seed)
    expect findable(peaks_of(RoomRadio(room, pose, seed))).all(peak => radio.is_jammed(peak.pair))
  }
}
