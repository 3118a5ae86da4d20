// Checks that the link goes back to a working path that it left for one that carries nothing.
import ./beamlink { Link, Outcome }
import ./ideal { IdealRadio, path_at, run }
import ./jammed { jammed_link }
import ./simulation { Point, Pose, Room }
import ./trials { Span, Tolerance }

const tolerance = Tolerance { longest: 20, total: 100 }

test "the link goes back from a stronger neighbor that's bad" {
  var link = Link(), radio = IdealRadio { paths: [path_at(3, 5, 20)] }
  _ = run(edit link, edit radio, 20_000)
  _ = link.take_log()
  radio.add_bad(path_at(3, 6, 30))
  _ = run(edit link, edit radio, 100_000)
  expect link.log.count(:carried) >= 94_000
  expect link.log.count(:lost) <= 33 and link.log.count(:search) == 0
}

test "retrying a bad path takes no search, though it arrives beside the working one" {
  (paths, bad) = each(
    ([path_at(3, 5, 30), path_at(12, 6, 20)], path_at(3, 5, 30)),
    ([path_at(7, 7, 20), path_at(20, 20, 15)], path_at(7, 8, 30)),
  )
  var link = Link(), radio = IdealRadio { paths }
  _ = run(edit link, edit radio, 20_000)
  radio.add_bad(bad)
  _ = run(edit link, edit radio, 50_000)
  expect not run(edit link, edit radio, 50_000).has(:search)
  expect not trials.is_spoiled(link.log, Span { start: 70_000, end: 120_000 }, tolerance)
}

test "retrying a jammed direct path spoils no trial, though a reflection arrives beside it" {
  pose = Pose { at: Point { x: 5.29, y: 3.15 }, heading: 178.0 }
  link = jammed_link(Room {}, pose, each(1, 2, 3), 200_000)
  expect not trials.is_spoiled(link.log, Span { start: 150_000, end: 200_000 }, tolerance)
}
