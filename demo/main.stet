// Follows a simulated participant through twelve trials of five seconds, and says which to exclude.
import beamlink { Link, Outcome, Radio }
import beamlink/simulation { Room, RoomRadio }
import beamlink/trials { Span, Tolerance }
import beamlink/walk { Walk }

const seed = 1
const slots_per_ms = 10

// This study can bear 2 ms without a picture at a time, and 10 ms in all.
const tolerance = Tolerance { longest: 2 * slots_per_ms, total: 10 * slots_per_ms }

fn main() {
  var walker = Walk(Room {}, seed), radio = RoomRadio(Room {}, walker.pose, seed), link = Link()

  // The first second is for finding the beams, as it would be in a real session.
  run(edit link, edit radio, edit walker, 1000)

  Console.print("trial  interruptions  longest  verdict")
  for number in 1..=12 {
    start = link.log.end
    run(edit link, edit radio, edit walker, 5000)
    trial = Span { start, end: link.log.end }

    spans = trials.interruptions(link.log, trial)
    longest = F64(spans.map(span => span.end - span.start).max() else 0) / F64(slots_per_ms)
    verdict = if trials.is_spoiled(link.log, trial, tolerance) { "exclude" } else { "keep" }
    Console.print(
      "{column(number, 5)}{column(spans.size, 15)}{longest.to_fixed(1).pad_start(6)} ms  {verdict}"
    )
  }

  Console.print("\noutcome     slots    share")
  for outcome in Outcome.all {
    count = link.log.count(outcome)
    percent = (100.0 * F64(count) / F64(link.log.end)).to_fixed(3)
    Console.print("{outcome.name.pad_end(9)}{column(count, 8)}{percent.pad_start(8)}%")
  }
}

fn run(edit link: Link, edit radio: RoomRadio, edit walker: Walk, milliseconds: Int) {
  for _ in 0..milliseconds {
    radio.move_to(walker.advance())
    with Radio = edit radio {
      // A real sender would move on to its next frame whenever this returns :carried.
      for _ in 0..slots_per_ms { _ = link.step("a piece of the picture") }
    }
  }
}

fn column(number: Int, width: Size) -> Text { "{number}".pad_start(width) }
