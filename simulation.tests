// The wearer stands 3 m due east of the base and faces it. A little is added to each angle, so that
// the direct path lies in the middle of direction 0 at both ends.
const facing_base = Pose { at: Point { x: 3.9856, y: 2.794 }, heading: 180.0 }
const direct = Pair { base: 0, headset: 0 }

fn level_at(pose: Pose, pair: Pair) -> F64 { RoomRadio(Room {}, pose, 1).level(pair) }

fn is_about(level: F64, expected: F64) -> Bool { (level - expected).abs() < 0.1 }

test "the direct path weakens with the square of the distance" {
  // With the base's height, the squared distance is 9 + 1.
  expect is_about(level_at(facing_base, direct), 46.0 - 10.0)
}

test "a neighboring beam and a wide beam are both weaker" {
  expect is_about(level_at(facing_base, Pair { base: 0, headset: 31 }), 36.0 - 12.0)
  expect 36.0 - 24.0 < level_at(facing_base, Pair { ..direct, width: :wide }) < 36.0 - 18.0
}

test "turning the head left moves the path to the right" {
  turned = Pose { ..facing_base, heading: 180.0 + 3.0 * 11.25 }
  expect is_about(level_at(turned, Pair { base: 0, headset: 29 }), 36.0)
}

test "the head blocks a path from behind" {
  turned = Pose { ..facing_base, heading: 0.0 }
  expect level_at(turned, Pair { base: 0, headset: 16 }) < weakest_frame
}

test "an arm blocks the direct path, but not the north wall's reflection" {
  // The image is at (1, 9.5), so the ray leaves at 66 degrees and arrives from 66 to the right.
  reflection = Pair { base: 5, headset: 26 }
  raised = Pose { ..facing_base, arm: 0.0 }
  expect level_at(raised, direct) < weakest_frame
  expect level_at(raised, reflection) > 15.0
  expect level_at(raised, reflection) == level_at(facing_base, reflection)
}

test "a probe is heard where a frame is lost" {
  var radio = RoomRadio(Room {}, Pose { ..facing_base, arm: 0.0 }, 1)
  with Radio = edit radio {
    expect Radio.probe(direct) is some(strength) and -5 <= strength <= -3
    expect Radio.send(direct, "frame") is none
  }
}

test "an impossible room or pose is refused" {
  expect RoomRadio(Room { width: 0.5 }, facing_base, 1) fails :bad_room
  expect RoomRadio(Room { wall_loss: -1.0 }, facing_base, 1) fails :bad_room
  var radio = RoomRadio(Room {}, facing_base, 1)
  expect radio.move_to(Pose { ..facing_base, at: Point { x: 9.0, y: 1.0 } }) fails :bad_pose
  expect radio.move_to(Pose { ..facing_base, heading: F64.nan() }) fails :bad_pose
  expect radio.move_to(Pose { ..facing_base, arm: F64.infinity() }) fails :bad_pose
  expect is_about(radio.level(direct), 36.0)
}

test "any room and pose is either refused or can be measured" (room: Room, pose: Pose, pair: Pair) {
  var radio = RoomRadio(room, pose, 1) catch _ { RoomRadio(Room {}, facing_base, 1) }
  reading = with Radio = edit radio { Radio.probe(pair) }
  expect (reading else 0) <= 47
}
