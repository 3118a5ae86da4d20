import ./sample_logs { Entry, log_and_list }

type Entries = List<Entry> where it.size <= 10

// The plain version, which asks about one trial at a time.
fn plain_tally(log: SlotLog, trial: Span) -> Tally? {
  spans = trials.interruptions(log, trial) catch _ { return none }
  lengths = spans.map(span => span.end - span.start)
  var skipped = 0
  for slot in trial.start..trial.end { skipped += Int(log.outcome_at(slot) == :skipped) }
  Tally {
    interruptions: Lengths {
      count: spans.size,
      longest: lengths.max() else 0,
      total: lengths.sum(),
    },
    skipped,
  }
}

fn expect_plain_tallies(log: SlotLog) {
  index = LogIndex(log)
  for start in log.start - 1..=log.end + 1 {
    for end in start - 1..=log.end + 1 {
      expect index.tally(Span { start, end }) == plain_tally(log, Span { start, end })
    }
  }
}

test "every trial in a log has the plain version's tally" (start: u8, entries: Entries) {
  expect_plain_tallies(log_and_list(start, entries).0)
}

test "so has every trial in every log of six slots" {
  outcomes = [Outcome.carried, :upkeep, :lost, :skipped]
  for number in 0..1 << 12 {
    entries = List.filled_by(6, at => Entry.slots(outcomes[(number >> (2 * at)) % 4], 1))
    expect_plain_tallies(log_and_list(0, entries).0)
  }
}
