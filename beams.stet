// The beams that the base station and the headset can form, and how strong a signal is.

// Each end divides the full circle around it into this many directions, of 11.25 degrees each.
pub const direction_count = 32

// Directions count counterclockwise from the one that begins straight ahead of the antenna.
pub type Direction = u8 where it < direction_count

// A signal's strength in whole decibels above the noise.
pub type Strength = i8

// A beam of each width splits into two beams of the next.
pub table Width | directions: u8 {
  wide          | 8
  medium        | 4
  fine          | 2
  narrow        | 1
}

// A beam at each end. Each covers `width.directions` directions, beginning with the one given.
pub data Pair { base: Direction, headset: Direction, width: Width = :narrow }

// A pair that was heard, and how strong it was when it was last measured.
pub data Path { pair: Pair, strength: Strength }

// A move by one direction, at one end.
pub table Nudge | base: Int | headset: Int {
  headset_left  | 0         | 1
  headset_right | 0         | -1
  base_left     | 1         | 0
  base_right    | -1        | 0
}

const wide_directions = Width.wide.directions

// Each end has this many wide beams.
const wide_beam_count = 4

pub const wide_pair_count = wide_beam_count * wide_beam_count

pub fn wide_pair(index: Int) -> Pair {
  require 0 <= index < wide_pair_count

  Pair {
    base: u8(index / wide_beam_count * wide_directions),
    headset: u8(index % wide_beam_count * wide_directions),
    width: :wide,
  }
}

// Returns one of the four pairs of the next width that together cover this one.
pub fn Pair.quarter(self, index: Int) -> Pair {
  require @width != :narrow, 0 <= index < 4

  width: Width = match @width {
    :wide => :medium
    :medium => :fine
    :fine | :narrow => :narrow
  }

  Pair {
    base: turned(@base, index / 2 * width.directions),
    headset: turned(@headset, index % 2 * width.directions),
    width,
  }
}

pub fn Pair.nudged(self, nudge: Nudge) -> Pair {
  claim result.base == (@base + nudge.base).floor_mod(direction_count)
  claim result.headset == (@headset + nudge.headset).floor_mod(direction_count)
  claim result.width == @width

  Pair { ..self, base: turned(@base, nudge.base), headset: turned(@headset, nudge.headset) }
}

// Whether a narrow pair lies inside this one, at both ends.
pub fn Pair.covers(self, narrow: Pair) -> Bool {
  0 <= Int(narrow.base) - @base < @width.directions
    and 0 <= Int(narrow.headset) - @headset < @width.directions
}

// Whether a narrow pair lies inside this one or within a beam's width of it, at both ends. A beam
// fades gradually past its edge, so it still hears a strong path there.
pub fn Pair.overhears(self, narrow: Pair) -> Bool {
  size = Int(@width.directions)
  (Int(narrow.base) - @base + size).floor_mod(direction_count) < 3 * size
    and (Int(narrow.headset) - @headset + size).floor_mod(direction_count) < 3 * size
}

pub fn Pair.shares_wide_pair(self, other: Pair) -> Bool {
  @base / wide_directions == other.base / wide_directions
    and @headset / wide_directions == other.headset / wide_directions
}

// Whether one nudge takes the other pair to this one.
pub fn Pair.is_neighbor_of(self, other: Pair) -> Bool {
  Nudge.all.any(nudge => self == other.nudged(nudge))
}

// Whether two narrow pairs reach the headset from within two directions of each other. If so, they
// are either one path, or two that the same arm would block, so neither can back up the other.
pub fn Pair.arrives_near(self, other: Pair) -> Bool {
  claim result == ((Int(@headset) - other.headset) is -31 | -30 | -2..=2 | 30 | 31)

  apart = (Int(@headset) - other.headset).abs()
  min(apart, direction_count - apart) <= 2
}

fn turned(direction: Direction, steps: Int) -> Direction {
  require -direction_count <= steps <= direction_count

  u8((Int(direction) + steps + direction_count) % direction_count)
}
