// A simulated participant, who walks from place to place, looks around and now and then raises an
// arm. The same seed gives the same walk.

pub module

import random
import ./simulation { Point, Pose, Problem, Room }

const meters_per_second = 1.2

// A brisk turn of the head.
const degrees_per_second = 250.0

// How far to either side of the way ahead a glance or an arm may point, in degrees.
const widest_glance = 70.0

pub type Walk {
  pub readonly pose: Pose,
  room: Room,
  goal: Point,
  glance: F64,  // Where the walker wants to look, from the way ahead.
  until_glance: Duration,
  until_arm_moves: Duration,
  rng: random.Rng,
}

pub fn Walk.new(room: Room, seed: Int) -> Walk fails Problem {
  if not room.is_valid() { fail :bad_room }
  var rng = random.stream(seed, 1)  // A radio with the same seed gets other numbers.
  Walk {
    pose: Pose { at: somewhere(room, edit rng), heading: 360.0 * rng.float() },
    room,
    goal: somewhere(room, edit rng),
    glance: 0.0,
    until_glance: 0s,
    until_arm_moves: 2s,
    rng,
  }
}

// Moves on by one millisecond, and returns the new pose.
pub fn Walk.advance(edit self) -> Pose {
  @change_mind()
  (dx, dy) = (@goal.x - @pose.at.x, @goal.y - @pose.at.y)
  distance = dx.hypot(dy)
  stride = meters_per_second / 1000.0
  if distance <= stride {
    @goal = somewhere(@room, edit @rng)
  } else {
    @pose.at = Point {
      x: @pose.at.x + dx / distance * stride,
      y: @pose.at.y + dy / distance * stride,
    }
  }

  wanted = dy.atan2(dx).to_degrees() + @glance
  turn = (wanted - @pose.heading + 180.0).floor_mod(360.0) - 180.0
  most = degrees_per_second / 1000.0
  @pose.heading += turn.clamp(-most, most)
  @pose
}

fn Walk.change_mind(edit self) {
  @until_glance -= 1ms
  if @until_glance <= 0s {
    @glance = sideways(edit @rng)
    @until_glance = Duration.from_ms(@rng.between(300, 2000))
  }

  @until_arm_moves -= 1ms
  if @until_arm_moves > 0s { return }
  if @pose.arm is none {
    @pose.arm = sideways(edit @rng)
    @until_arm_moves = Duration.from_ms(@rng.between(300, 1500))
  } else {
    @pose.arm = none
    @until_arm_moves = Duration.from_ms(@rng.between(1000, 4000))
  }
}

fn sideways(edit rng: random.Rng) -> F64 { widest_glance * (2.0 * rng.float() - 1.0) }

// The walker keeps a little way from the walls.
fn somewhere(room: Room, edit rng: random.Rng) -> Point {
  Point { x: room.width * (0.1 + 0.8 * rng.float()), y: room.depth * (0.1 + 0.8 * rng.float()) }
}
