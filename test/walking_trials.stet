// Counts the five-second trials that are spoiled on 50 walks, so that a change to the search can't
// help a wearer who stands at the cost of one who walks.
import beamlink { SlotLog }
import beamlink/simulation { Room }
import beamlink/trials { Span, Tolerance }
import ./support/walking { Wearer, count_probes }

const tolerance = Tolerance { longest: 20, total: 100 }

// Returns a log for each trial of a 125-second walk, apart from the first.
fn trial_logs(seed: Int) -> List<SlotLog> {
  var wearer = Wearer(Room {}, seed), logs = List<SlotLog>()
  for _ in 0..25 {
    wearer.walk_for(5s)
    logs.push(wearer.link.take_log())
  }

  logs.split_off(1)
}

fn main() -> u8 {
  var spoiled = 0, probes = 0, slots = 0
  for seed in 1..=50 {
    for log in trial_logs(seed) {
      spoiled += Int(trials.is_spoiled(log, Span { start: log.start, end: log.end }, tolerance))
      probes += count_probes(log)
      slots += log.end - log.start
    }
  }

  Log.line("{spoiled} of 1,200 trials were spoiled, and {probes} of {slots} slots were probes")
  if spoiled <= 620 and probes * 1000 <= slots * 51 { 0 } else { 1 }
}
