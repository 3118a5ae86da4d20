import ./beamlink { Link, Radio }
import ./simulation { RoomRadio }
import ./steps { run_steps }
import ./test/support/walking { Wearer, count_probes }

test "a walker stays in the room, at a human pace, and raises an arm at times" {
  var walk = Walk(Room {}, each(1, 2)), raised = 0
  for _ in 0..30_000 {
    before = walk.pose
    after = walk.advance()
    expect Room {}.has(after.at)
    expect (after.at.x - before.at.x).hypot(after.at.y - before.at.y) < 0.00121
    expect (after.heading - before.heading).abs() < 0.2501
    if after.arm is not none { raised += 1 }
  }

  expect 3000 < raised < 15_000
}

test "a walk needs a valid room" { expect Walk(Room { depth: 0.0 }, 1) fails :bad_room }

test "on a walk, searching takes little airtime, and nearly all the rest carries data" {
  var wearer = Wearer(Room {}, each(1, 2, 3))
  wearer.walk_for(20s)
  log = wearer.link.log
  expect count_probes(log) * 1000 <= log.end * 53
  expect log.count(:carried) * 1000 >= log.end * 946
}

test "the link follows a head that turns at 600 degrees a second, without losing a frame" {
  var pose = Pose { at: Point { x: 4.0, y: 2.8 }, heading: 90.0 }
  var radio = RoomRadio(Room {}, pose, 1), link = Link()
  for millisecond in 0..600 {
    pose.heading += if millisecond < 300 { 0.6 } else { -0.6 }
    radio.move_to(pose)
    with Radio = edit radio { _ = run_steps(edit link, 10) }
  }

  expect (link.log.count(:search), link.log.count(:lost)) == (28, 0)
}

test "on a walk, the link usually has a fallback, and its fallbacks really work" {
  var wearer = Wearer(Room {}, 1), covered = 0, remembered = 0, working = 0
  for _ in 0..30_000 {
    wearer.walk_for(1ms)
    good = wearer.link.fallbacks().count(fallback => wearer.radio.level(fallback.pair) >= 8.0)
    covered += Int(good > 0)
    working += good
    remembered += wearer.link.fallbacks().size
  }

  expect covered * 100 >= 30_000 * 60
  expect working * 100 >= remembered * 85
}

test "a link saves airtime while a scene loads, and probes more during the walk" {
  var wearer = Wearer(Room {}, 1)
  wearer.link.set_probe_period(50)
  with Radio = edit wearer.radio { _ = run_steps(edit wearer.link, 10_000) }
  expect wearer.link.take_log().count(:upkeep) == 199

  wearer.link.set_probe_period(10)
  wearer.walk_for(1s)
  expect wearer.link.take_log().count(:upkeep) == 1000
}
