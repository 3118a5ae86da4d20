// A radio for tests, with the direct path jammed.
import ./beamlink { Link, Outcome, Pair, Radio, Strength }
import ./simulation { Pose, Room, RoomRadio }
import ./steps { run_steps }

// A simulated room, in which interference takes every frame on a pair that's aimed along the direct
// path. Several neighboring pairs then fail, and noise decides which of them a search finds.
pub type JammedRadio { room: RoomRadio, without_walls: RoomRadio }

pub fn JammedRadio.new(room: Room, pose: Pose, seed: Int) -> JammedRadio {
  JammedRadio {
    room: RoomRadio(room, pose, seed),
    without_walls: RoomRadio(Room { ..room, wall_loss: 1000.0 }, pose, seed),
  }
}

pub fn JammedRadio.is_jammed(self, pair: Pair) -> Bool {
  @without_walls.level(pair) >= @room.level(pair)
}

pub JammedRadio is Radio {
  fn probe(edit self, pair: Pair) -> Strength? {
    with Radio = edit @room { Radio.probe(pair) }
  }

  fn send(edit self, pair: Pair, frame: [u8]) -> Strength? {
    if @is_jammed(pair) { return none }
    with Radio = edit @room { Radio.send(pair, frame) }
  }
}

// Returns a new link that has run as `run_steps` does, while the wearer stood still.
pub fn jammed_link(room: Room, pose: Pose, seed: Int, count: Size, until: Outcome? = none) -> Link {
  var link = Link()
  with Radio = JammedRadio(room, pose, seed) { _ = run_steps(edit link, count, until: until) }
  link
}
