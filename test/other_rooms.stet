// Walks through rooms of several kinds. In some there's often no path at all, so the link is judged
// against all 1,024 pairs: it may be down for long only while none of them would do.
import beamlink/simulation { Room, RoomRadio }
import ./support/rooms { booth, corridor, hall, lab, narrow_pairs, padded_lab }
import ./support/walking { Wearer, count_probes }

// A path this strong measures as usable whatever the noise.
const surely_usable = 9.0

// A round of a search takes at most 16 + 16 * 12 slots, unless it has glare to look past.
const longest_wait_ms = 21

data Case { name: Str, room: Room, reflects_well: Bool }

fn has_usable_pair(radio: RoomRadio) -> Bool {
  narrow_pairs.any(pair => radio.level(pair) >= surely_usable)
}

// Returns the rule that a minute's walk broke, if any.
fn broken_rule(case: Case, seed: Int) -> Text? {
  var wearer = Wearer(case.room, seed), waited_ms = 0
  for _ in 0..60_000 {
    has_carried = wearer.advance().has(:carried)
    waited_ms = if not has_carried and has_usable_pair(wearer.radio) { waited_ms + 1 } else { 0 }
    if waited_ms > longest_wait_ms { return "a usable path is found within {longest_wait_ms} ms" }
  }

  log = wearer.link.log
  probes = count_probes(log)
  if log.count(:upkeep) * 20 > log.end { return "upkeep takes at most 5% of the airtime" }
  if case.reflects_well and probes * 1000 > log.end * 52 { return "probes take at most 5.2%" }
  none
}

fn main() -> u8 {
  cases = [
    Case { name: "lab", room: lab, reflects_well: true },
    Case { name: "booth", room: booth, reflects_well: true },
    Case { name: "hall", room: hall, reflects_well: true },
    Case { name: "corridor", room: corridor, reflects_well: false },
    Case { name: "padded lab", room: padded_lab, reflects_well: false },
  ]

  var status: u8 = 0
  for case in cases {
    for seed in 0..4 {
      if broken_rule(case, seed) is some(rule) {
        Log.line("broken in the {case.name}, with seed {seed}: {rule}")
        status = 1
      }
    }
  }

  status
}
