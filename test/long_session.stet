// Runs a session of an hour, and checks the log against what each step returned.
import beamlink { Link, Outcome, Radio }
import beamlink/simulation { Room, RoomRadio }
import beamlink/walk { Walk }

fn main() -> u8 {
  var walker = Walk(Room {}, 7), radio = RoomRadio(Room {}, walker.pose, 7), link = Link()
  var seen = [0; 7]
  for _ in 0..3_600_000 {
    radio.move_to(walker.advance())
    with Radio = edit radio {
      for _ in 0..10 { seen[Int(link.step("frame"))] += 1 }
    }
  }

  log = link.log
  probes = log.count(:upkeep) + log.count(:fallback) + log.count(:search)
  checks = [
    ("the log has every slot", Outcome.all.all(each => log.count(each) == seen[Int(each)])),
    ("probes take at most 5.1% of the airtime", probes * 1000 <= log.end * 51),
    ("data takes at least 94.9%", log.count(:carried) * 1000 >= log.end * 949),
    ("the log stays under 10,000 entries", log.gaps.size < 10_000),
  ]

  for (rule, holds) in checks {
    if not holds { Log.line("broken: {rule}") }
  }

  u8(checks.count(((_, holds)) => not holds))
}
