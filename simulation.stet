// A simulated radio in a rectangular room, seen from above. A signal reaches the headset directly
// and by one bounce off each wall, unless the wearer's head or arm is in its way.
//
// Lengths are in meters, levels are in decibels, and angles are in degrees counterclockwise.

pub module

import random
import ./beamlink { Pair, Radio, Strength }
import ./beams { direction_count }

// The direct path at one meter, along the middle of two narrow beams.
const strength_at_one_meter = 46.0

// The base station hangs this far above the wearer's head.
const base_height = 1.0

// A probe is coded to be heard far below the noise, which is what lets a wide beam find a path.
const weakest_probe = -16.0
const weakest_frame = 5.0

// A beam leaks this much in every direction, compared with the middle of a narrow beam.
const sidelobe_gain = -30.0

// What a head or an arm takes from a signal.
const body_loss = 40.0

// The head's shadow begins this far from straight ahead, and is at its deepest after the fade.
const head_shadow_start = 130.0
const head_shadow_fade = 20.0

// An arm shades this much on each side of its bearing.
const arm_half_width = 35.0

// Measured from the room's southwest corner, with x to the east and y to the north.
pub data Point { x: F64, y: F64 }

pub data Room {
  width: F64 = 8.0,
  depth: F64 = 6.0,
  base: Point = Point { x: 1.0, y: 2.5 },  // The base station, which faces east.
  wall_loss: F64 = 7.0,
}

pub data Pose {
  at: Point,
  heading: F64,      // Where the head faces. East is 0.
  arm: F64? = none,  // The bearing of a raised arm, from where the head faces.
}

pub type Problem = bad_room | bad_pose

Problem is Shown {
  fn text(self) -> Text {
    match self {
      :bad_room => "a room needs a finite size, a base inside it, and a wall loss of 0 or more"
      :bad_pose => "a pose needs a place inside the room, and finite angles"
    }
  }
}

// One way from the base to the headset. Each angle is from where that end faces.
data Ray { leaves: F64, arrives: F64, level: F64 }

pub type RoomRadio { room: Room, rays: [Ray; 5], noise: random.Rng }

// The seed sets the noise in the measurements, so a run can be repeated.
pub fn RoomRadio.new(room: Room, pose: Pose, seed: Int) -> RoomRadio fails Problem {
  if not room.is_valid() { fail :bad_room }
  RoomRadio { room, rays: room.rays(pose), noise: random.new(seed) }
}

pub fn RoomRadio.move_to(edit self, pose: Pose) fails Problem { @rays = @room.rays(pose) }

// A pair's true level, with no noise. It's that of the strongest ray, since rays aren't summed.
pub fn RoomRadio.level(self, pair: Pair) -> F64 {
  var best = -F64.infinity()
  for ray in @rays {
    at_base = gain(pair.base, pair.width, ray.leaves)
    at_headset = gain(pair.headset, pair.width, ray.arrives)
    best = max(best, ray.level + at_base + at_headset)
  }

  best
}

pub RoomRadio is Radio {
  fn probe(edit self, pair: Pair) -> Strength? { @measure(pair, weakest_probe) }
  fn send(edit self, pair: Pair, _frame: [u8]) -> Strength? { @measure(pair, weakest_frame) }
}

// A measurement is up to one decibel off, either way.
fn RoomRadio.measure(edit self, pair: Pair, weakest: F64) -> Strength? {
  level = @level(pair) + 2.0 * @noise.float() - 1.0
  if level < weakest { return none }
  i8(level.round().to_int(-128, 127) else panic("nothing is stronger than the path at one meter"))
}

// Halving a beam's width gains 3 dB. From its middle it falls off as a parabola, by 3 dB at its
// edge.
fn gain(first: beams.Direction, width: beams.Width, angle: F64) -> F64 {
  degrees_each = 360.0 / F64(direction_count)
  span = F64(width.directions) * degrees_each
  middle = F64(first) * degrees_each + span / 2.0
  off_center = between(angle, middle) / span
  peak = 3.0 * F64(Int(width) - Int(beams.Width.narrow))
  max(peak - 12.0 * off_center * off_center, sidelobe_gain)
}

// The angle between two bearings, from 0 to 180.
fn between(a: F64, b: F64) -> F64 {
  turns = (a - b) / 360.0
  (turns - (turns + 0.5).floor()).abs() * 360.0
}

pub fn Room.is_valid(self) -> Bool {
  @width.is_finite() and @depth.is_finite() and @has(@base) and @wall_loss >= 0.0
}

pub fn Room.has(self, point: Point) -> Bool { 0.0 < point.x < @width and 0.0 < point.y < @depth }

// A reflection seems to come from the base's mirror image behind that wall.
fn Room.rays(self, pose: Pose) -> [Ray; 5] fails Problem {
  if not @has(pose.at) or not pose.heading.is_finite() { fail :bad_pose }
  if pose.arm is some(bearing) and not bearing.is_finite() { fail :bad_pose }

  Point { x, y } = @base
  [
    ray_from(@base, pose, :direct, 0.0),
    ray_from(Point { x: -x, y }, pose, :east_west, @wall_loss),
    ray_from(Point { x: 2.0 * @width - x, y }, pose, :east_west, @wall_loss),
    ray_from(Point { x, y: -y }, pose, :north_south, @wall_loss),
    ray_from(Point { x, y: 2.0 * @depth - y }, pose, :north_south, @wall_loss),
  ]
}

type Mirror = direct | east_west | north_south

fn ray_from(image: Point, pose: Pose, mirror: Mirror, wall_loss: F64) -> Ray {
  (dx, dy) = (pose.at.x - image.x, pose.at.y - image.y)
  travel = dy.atan2(dx).to_degrees()
  leaves = match mirror {
    :direct => travel
    :east_west => 180.0 - travel
    :north_south => -travel
  }

  arrives = travel + 180.0 - pose.heading
  distance_loss = 10.0 * (dx * dx + dy * dy + base_height * base_height).log10()
  level = strength_at_one_meter - distance_loss - wall_loss - pose.shadow(arrives)
  Ray { leaves, arrives, level }
}

// What the wearer's body takes from a signal that arrives on this bearing.
fn Pose.shadow(self, arrives: F64) -> F64 {
  if @arm is some(bearing) and between(arrives, bearing) <= arm_half_width { return body_loss }
  body_loss * ((between(arrives, 0.0) - head_shadow_start) / head_shadow_fade).clamp(0.0, 1.0)
}
