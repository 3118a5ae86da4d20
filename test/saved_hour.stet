// Saves sessions of an hour as 720 pieces, and checks their tables and how long those take.
import beamlink { Link, Pair, Radio, Strength }
import beamlink/exclusions
import beamlink/records { Trial }
import beamlink/simulation { Room }
import beamlink/trials { Span, Tolerance }
import ./support/walking { Wearer }

const tolerance = Tolerance { longest: 20, total: 100 }

// A record, and the verdicts that the live logs gave.
data Saved { record: List<u8> = [], verdicts: List<Text> = [] }

fn Saved.add(edit self, edit link: Link) {
  log = link.take_log()
  span = Span { start: log.start, end: log.end }
  @verdicts.push(if trials.is_spoiled(log, span, tolerance) { "exclude" } else { "keep" })
  @record.append(records.save("P07", 100, log, [Trial { name: "trial {@verdicts.size}", span }]))
}

fn walked_hour(frame: Str) -> Saved {
  var wearer = Wearer(Room {}, 7), saved = Saved {}
  for _ in 0..720 {
    wearer.walk_for(5s, frame)
    saved.add(edit wearer.link)
  }

  saved
}

// Loses every other frame.
type FlickeringRadio { is_lost: Bool = false }

FlickeringRadio is Radio {
  fn probe(edit self, _pair: Pair) -> Strength? { 30 }

  fn send(edit self, _pair: Pair, _frame: [u8]) -> Strength? {
    @is_lost = not @is_lost
    if @is_lost { none } else { 30 }
  }
}

// Each of 200,000 trials has most of some 200,000 interruptions in it, as a forger would arrange.
fn overlapping_trials() -> Saved {
  var link = Link()
  with Radio = FlickeringRadio {} {
    for _ in 0..400_000 { _ = link.step("frame") }
  }

  all = List.filled_by(200_000, at => Trial { name: "", span: Span { start: at, end: 400_000 } })
  Saved { record: records.save("P07", 100, link.log, all), verdicts: all.map(_ => "exclude") }
}

// Returns whether the table has the right verdicts, and was ready in time.
fn check(name: Str, saved: Saved, limit: Duration) -> Bool {
  start = Clock.monotonic()
  text = exclusions.csv(records.read(saved.record), tolerance)
  time = Clock.monotonic() - start

  is_right = text.lines()[1..].map(row => copy (row.cut_last(',').1 else "")) == saved.verdicts
  Log.line("{name}: {saved.record.size} bytes, {time} of {limit}, right verdicts: {is_right}")
  is_right and time < limit
}

fn main() -> u8 {
  busy = walked_hour("frame")
  results = [
    busy.record.size < 1_000_000,
    busy.verdicts.has("keep") and busy.verdicts.has("exclude"),
    check("a busy hour", busy, 1s),
    check("an idle hour", walked_hour(""), 10s),
    check("overlapping trials", overlapping_trials(), 10s),
  ]

  u8(results.count(holds => not holds))
}
