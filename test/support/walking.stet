// A link that follows a simulated walker, for the tests and the scripts.
import beamlink { Link, Outcome, Radio, SlotLog }
import beamlink/simulation { Room, RoomRadio }
import beamlink/walk { Walk }

// A slot is 100 microseconds.
const slots_per_ms = 10

pub data Wearer { walk: Walk, radio: RoomRadio, link: Link }

pub fn Wearer.new(room: Room, seed: Int) -> Wearer {
  walk = Walk(room, seed)
  Wearer { radio: RoomRadio(room, walk.pose, seed), walk, link: Link() }
}

pub fn Wearer.walk_for(edit self, time: Duration, frame: Str = "frame") {
  for _ in 0..time.ms() { _ = @advance(frame) }
}

// Walks on for one millisecond, and returns the outcomes of its slots.
pub fn Wearer.advance(edit self, frame: Str = "frame") -> [Outcome; slots_per_ms] {
  @radio.move_to(@walk.advance())
  var outcomes = [Outcome.skipped; slots_per_ms]
  with Radio = edit @radio {
    for edit outcome in outcomes { outcome = @link.step(frame) }
  }

  outcomes
}

// All of a log's probes, whether the link was up or down.
pub fn count_probes(log: SlotLog) -> Int {
  log.count(:upkeep) + log.count(:fallback) + log.count(:search)
}
