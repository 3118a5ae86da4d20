// Runs a session of an hour, and checks the log against what each step returned.
import beamlink { Outcome }
import beamlink/simulation { Room }
import ./support/walking { Wearer, count_probes }

fn main() -> u8 {
  var wearer = Wearer(Room {}, 7), seen = [0; 7]
  for _ in 0..3_600_000 {
    for outcome in wearer.advance() { seen[Int(outcome)] += 1 }
  }

  log = wearer.link.log
  probes = count_probes(log)
  checks = [
    ("the log has every slot", Outcome.all.all(each => log.count(each) == seen[Int(each)])),
    ("probes take at most 5.1% of the airtime", probes * 1000 <= log.end * 51),
    ("data takes at least 94.9%", log.count(:carried) * 1000 >= log.end * 949),
    ("the log stays under 10,000 entries", log.gaps.size < 10_000),
  ]

  for (rule, holds) in checks {
    if not holds { Log.line("broken: {rule}") }
  }

  u8(checks.count(((_, holds)) => not holds))
}
