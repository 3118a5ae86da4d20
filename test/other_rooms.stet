// Walks through rooms of several kinds. In some there's often no path at all, so the link is judged
// against all 1,024 pairs: it may be down for long only while none of them would do.
import beamlink { Pair }
import beamlink/simulation { Point, Room, RoomRadio }
import ./support/walking { Wearer, count_probes }

// A path this strong measures as usable whatever the noise.
const surely_usable = 9.0

// A round of a search takes at most 16 + 16 * 12 slots, unless it has glare to look past.
const longest_wait_ms = 21

data Case { name: Str, room: Room, reflects_well: Bool }

fn has_usable_pair(radio: RoomRadio) -> Bool {
  for base in 0..32 {
    for headset in 0..32 {
      if radio.level(Pair { base: u8(base), headset: u8(headset) }) >= surely_usable { return true }
    }
  }

  false
}

// Returns the rule that a minute's walk broke, if any.
fn broken_rule(case: Case, seed: Int) -> Text? {
  var wearer = Wearer(case.room, seed), waited_ms = 0
  for _ in 0..60_000 {
    has_carried = wearer.advance().has(:carried)
    waited_ms = if not has_carried and has_usable_pair(wearer.radio) { waited_ms + 1 } else { 0 }
    if waited_ms > longest_wait_ms { return "a usable path is found within {longest_wait_ms} ms" }
  }

  log = wearer.link.log
  probes = count_probes(log)
  if log.count(:upkeep) * 20 > log.end { return "upkeep takes at most 5% of the airtime" }
  if case.reflects_well and probes * 1000 > log.end * 52 { return "probes take at most 5.2%" }
  none
}

fn main() -> u8 {
  booth = Room { width: 3.0, depth: 3.0, base: Point { x: 0.2, y: 0.2 } }
  hall = Room { width: 12.0, depth: 10.0, base: Point { x: 6.0, y: 5.0 } }
  corridor = Room { width: 20.0, depth: 2.0, base: Point { x: 0.5, y: 1.0 } }
  cases = [
    Case { name: "lab", room: Room {}, reflects_well: true },
    Case { name: "booth", room: booth, reflects_well: true },
    Case { name: "hall", room: hall, reflects_well: true },
    Case { name: "corridor", room: corridor, reflects_well: false },
    Case { name: "padded lab", room: Room { wall_loss: 25.0 }, reflects_well: false },
  ]

  var status: u8 = 0
  for case in cases {
    for seed in 0..4 {
      if broken_rule(case, seed) is some(rule) {
        Log.line("broken in the {case.name}, with seed {seed}: {rule}")
        status = 1
      }
    }
  }

  status
}
