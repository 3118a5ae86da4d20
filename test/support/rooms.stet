// The rooms that the tests and the scripts use, and every pair to measure in them.
import beamlink { Pair }
import beamlink/simulation { Point, Room }

pub const lab = Room {}
pub const padded_lab = Room { wall_loss: 25.0 }
pub const hall = Room { width: 12.0, depth: 10.0, base: Point { x: 6.0, y: 5.0 } }
pub const booth = Room { width: 3.0, depth: 3.0, base: Point { x: 0.2, y: 0.2 } }
pub const corridor = Room { width: 20.0, depth: 2.0, base: Point { x: 0.5, y: 1.0 } }

// All 1,024, in order of base and then headset.
pub const narrow_pairs =
  List.filled_by(32 * 32, at => Pair { base: u8(at / 32), headset: u8(at % 32) })
