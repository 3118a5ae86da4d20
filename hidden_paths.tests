// Checks that a strong path doesn't hide the reflections in other wide pairs from a wearer who
// stands still. That takes the simulated room, since an ideal beam hears nothing outside itself.
import ./beamlink { Link, Radio }
import ./jammed { jammed_link }
import ./simulation { Point, Pose, Room, RoomRadio }
import ./trials { Span, Tolerance }

const lab = Room {}
const hall = Room { width: 12.0, depth: 10.0, base: Point { x: 6.0, y: 5.0 } }

fn run(edit link: Link, edit radio: RoomRadio, steps: Size) {
  with Radio = edit radio {
    for _ in 0..steps { _ = link.step("frame") }
  }
}

test "a jammed direct path doesn't hide a reflection in the next wide pair" {
  (room, pose) = each(
    (lab, Pose { at: Point { x: 4.67, y: 1.36 }, heading: 185.0, arm: 14.0 }),
    (hall, Pose { at: Point { x: 7.59, y: 1.98 }, heading: 98.5, arm: -33.6 }),
  )
  expect jammed_link(room, pose, each(1, 2, 3), 200_000).log.count(:carried) >= 180_000
}

test "a wearer who faces the base has a fallback, so a raised arm takes no search" {
  pose = Pose { at: Point { x: 3.73, y: 1.31 }, heading: 162.0 }
  var link = Link(), radio = RoomRadio(lab, pose, each(1, 2, 3))
  run(edit link, edit radio, 50_000)
  _ = link.take_log()
  radio.move_to(Pose { ..pose, arm: 354.0 })
  run(edit link, edit radio, 1000)

  trial = Span { start: 50_000, end: 51_000 }
  expect link.log.count(:search) == 0
  expect not trials.is_spoiled(link.log, trial, Tolerance { longest: 20, total: 100 })
}
