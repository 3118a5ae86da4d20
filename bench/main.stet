// Times the link by itself, and then a simulated session of an hour. Both are 36 million slots.
import beamlink { Link, Pair, Radio, Strength }
import beamlink/simulation { Room, RoomRadio }
import beamlink/trials { Span }
import beamlink/walk { Walk }

const milliseconds = 3_600_000
const slots_per_ms = 10

// A radio that costs next to nothing. Everything is blocked for 50 slots in every 65,536.
type CheapRadio { slot: Int = 0 }

fn CheapRadio.answer(edit self, pair: Pair) -> Strength? {
  @slot += 1
  if @slot % 65_536 < 50 { none } else { i8(10 + Int(pair.base ^ pair.headset)) }
}

CheapRadio is Radio {
  fn probe(edit self, pair: Pair) -> Strength? { @answer(pair) }
  fn send(edit self, pair: Pair, _frame: [u8]) -> Strength? { @answer(pair) }
}

fn link_alone() -> Link {
  var link = Link()
  with Radio = CheapRadio {} {
    for _ in 0..milliseconds * slots_per_ms { _ = link.step("frame") }
  }

  link
}

fn session() -> Link {
  var walker = Walk(Room {}, 1), radio = RoomRadio(Room {}, walker.pose, 1), link = Link()
  for _ in 0..milliseconds {
    radio.move_to(walker.advance())
    with Radio = edit radio {
      for _ in 0..slots_per_ms { _ = link.step("frame") }
    }
  }

  link
}

fn report(name: Str, run: fn() -> Link fails simulation.Problem) {
  start = Clock.monotonic()
  link = run()
  seconds = (Clock.monotonic() - start).float_seconds()
  log = link.log
  probes = log.count(:upkeep) + log.count(:fallback) + log.count(:search)
  interruptions = trials.interruptions(log, Span { start: 0, end: log.end })
  Console.print("{name}: {(seconds * 1e9 / F64(log.end)).to_fixed(1)} ns a slot")
  Console.print("  {(100.0 * F64(probes) / F64(log.end)).to_fixed(2)}% of slots were probes")
  Console.print("  {interruptions.size} interruptions, in {log.gaps.size} log entries")
}

fn main() {
  report("link alone", link_alone)
  report("simulated session", session)
}
