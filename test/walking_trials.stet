// Counts the five-second trials that are spoiled on 50 walks, so that a change to the search can't
// help a wearer who stands at the cost of one who walks.
import beamlink { Link, Radio, SlotLog }
import beamlink/simulation { Room, RoomRadio }
import beamlink/trials { Span, Tolerance }
import beamlink/walk { Walk }

const tolerance = Tolerance { longest: 20, total: 100 }

// Returns a log for each trial of a 125-second walk, apart from the first.
fn trial_logs(seed: Int) -> List<SlotLog> {
  var walker = Walk(Room {}, seed), radio = RoomRadio(Room {}, walker.pose, seed), link = Link()
  var logs = List<SlotLog>()
  for _ in 0..25 {
    for _ in 0..5000 {
      radio.move_to(walker.advance())
      with Radio = edit radio {
        for _ in 0..10 { _ = link.step("frame") }
      }
    }

    logs.push(link.take_log())
  }

  logs.split_off(1)
}

fn main() -> u8 {
  var spoiled = 0, probes = 0, slots = 0
  for seed in 1..=50 {
    for log in trial_logs(seed) {
      spoiled += Int(trials.is_spoiled(log, Span { start: log.start, end: log.end }, tolerance))
      probes += log.count(:upkeep) + log.count(:fallback) + log.count(:search)
      slots += log.end - log.start
    }
  }

  Log.line("{spoiled} of 1,200 trials were spoiled, and {probes} of {slots} slots were probes")
  if spoiled <= 620 and probes * 1000 <= slots * 51 { 0 } else { 1 }
}
