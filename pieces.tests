import codec
import ./exclusions
import ./records
import ./sample_logs { Entry, log_and_list }
import ./sample_session { first_log, trial_at }
import ./slot_log { Gap, Parts }

test "a piece gives back what was saved" (
  name: Text,
  slot_micros: SlotMicros,
  start: u32,
  entries: List<Entry>,
  named: List<(Text, Size, Size)>,
) {
  (log, _) = log_and_list(start, entries)
  trials = named.map(((trial, from, length)) => trial_at(trial, from, from + length))
  piece = encode(name, slot_micros, log, trials)
  expect decode(piece)
    == Piece { part: Session { name, slot_micros, log, trials }, size: piece.size }
}

test "any name reads back unchanged, and trials may share one" {
  name = each("two\nlines", "", "Küche")
  trials = [trial_at(name, 0, 5), trial_at(name, 0, Int.max_value())]
  part = (decode(encode(name, 100, first_log(), trials)) else panic("unreadable")).part
  expect part.name == name and part.trials == trials
}

test "a slot's length has to be from 1 to 1,000,000 microseconds" {
  expect encode("P07", each(1, 1_000_000), first_log(), []) succeeds
  expect encode("P07", each(0, 1_000_001, -1), first_log(), []) fails :bad_slot_length(_)
}

test "a trial can't start below slot 0, or end before it starts" {
  trials = [trial_at("fine", 0, 0), each(trial_at("bad", 10, 9), trial_at("bad", -1, 5))]
  expect encode("P07", 100, first_log(), trials) fails :bad_trial(Trial { name: "bad", .. })
}

test "a forged piece is unreadable if a trial or its log breaks a rule" {
  log = Parts { start: 0, end: 1 << 62, gaps: [], upkeep_period: 20 }
  trial = SavedTrial { session: "P07", name: "maze", start: 0, end: 5 }
  good = Contents { session: "P07", slot_micros: 100, log, trials: [trial] }
  expect decode(envelope.wrap(bytes.encode(good))) is not none

  endless_upkeep = Gap { first: 0, last: 1 << 61, stride: 1, outcome: :upkeep }
  bad = each(
    Contents { ..good, trials: [SavedTrial { ..trial, start: Int.min_value() }] },
    Contents { ..good, trials: [SavedTrial { ..trial, start: 6 }] },
    Contents { ..good, trials: [SavedTrial { ..trial, session: "" }] },
    Contents { ..good, log: Parts { ..log, gaps: [endless_upkeep] } },
  )
  expect decode(envelope.wrap(bytes.encode(bad))) is none
}

// These have the fields of a piece's contents without their ranges, as a forger's would.
data LooseContents is Bytes {
  session: Text,
  slot_micros: Int,
  log: LooseLog,
  trials: List<SavedTrial>,
}

data LooseLog { start: Int, end: Int, gaps: List<LooseGap>, upkeep_period: Int }
data LooseGap { first: Int, last: Int, stride: Int, outcome: slot_log.Outcome }

test "a forged piece is unreadable if a number is out of its range" {
  gap = LooseGap { first: 10, last: 30, stride: 20, outcome: :upkeep }
  log = LooseLog { start: 0, end: 100, gaps: [gap], upkeep_period: 20 }
  good = LooseContents { session: "F", slot_micros: 100, log, trials: [] }
  expect decode(envelope.wrap(bytes.encode(good))) is not none

  bad = each(
    LooseContents { ..good, slot_micros: 0 },
    LooseContents { ..good, slot_micros: 1_000_001 },
    LooseContents { ..good, log: LooseLog { ..log, upkeep_period: 1 } },
    LooseContents { ..good, log: LooseLog { ..log, gaps: [LooseGap { ..gap, first: 50 }] } },
    LooseContents { ..good, log: LooseLog { ..log, gaps: [LooseGap { ..gap, last: 31 }] } },
    LooseContents { ..good, log: LooseLog { ..log, gaps: [LooseGap { ..gap, stride: 0 }] } },
  )
  expect decode(envelope.wrap(bytes.encode(bad))) is none
}

test "a forged piece is read if it only has two gaps where saving would write one" {
  gaps = [1, 2].map(slot => Gap { first: slot, last: slot, stride: 1, outcome: :lost })
  reading = records.read(envelope.wrap(bytes.encode(Contents {
    session: "F",
    slot_micros: 100,
    log: Parts { start: 0, end: 100, gaps, upkeep_period: 20 },
    trials: [SavedTrial { session: "F", name: "t", start: 0, end: 100 }],
  })))

  expect reading.ending == :reached_end
  expect exclusions.csv(reading, trials.Tolerance { longest: 20, total: 100 }).lines()[1..]
    == ["F,t,0.000,10.000,1,0.200,0.200,0.000,keep"]
}

// Records outlive the program that wrote them, so these bytes have to go on being read.
test "a piece that the first version saved still reads" {
  header = "424c52315c000000000000005c00000000000000f1ff1313"
  contents = "843d15006ea88f28e1a104241fdf30f461a88f19dc05466d617a65203119f401"
    + "4350303784241f9e22f461ce8719f703a30421730881c090f8bb01c09aa80018"
    + "1b14c0ed58182f19db0301c099cb19e80319f6030014435030371864"
  saved = codec.from_hex(header + contents) else panic("not hex")
  part = (decode(saved) else panic("unreadable")).part
  expect part == Session {
    name: "P07",
    slot_micros: 100,
    log: first_log(),
    trials: [trial_at("maze 1", 500, 1500)],
  }
}
