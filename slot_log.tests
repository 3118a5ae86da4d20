type Length = u8 where it <= 4

// A round is what a healthy link does, which random slots would seldom add up to.
type Entry = slots(Outcome, Length) | rounds(Length) | skip(Length)

const period = 3

// Returns the log, and the plain version of it: a list with an item for each slot.
fn log_and_list(start: Int, entries: [Entry]) -> (SlotLog, List<Outcome>) {
  var log = starting_at(start, period), list = List<Outcome>()
  for entry in entries {
    outcomes: List<Outcome> = match entry {
      :slots(outcome, length) => List.filled(length, outcome)
      :rounds(length) => List.filled_by(length * period, i => if i % period == 0 {
        Outcome.upkeep
      } else {
        :carried
      })
      :skip(length) => List.filled(length, Outcome.skipped)
    }

    if entry is :skip(length) {
      record_skipped(edit log, length)
    } else {
      for outcome in outcomes { record(edit log, outcome) }
    }

    list.append(outcomes)
  }

  (log, list)
}

test "the log agrees with a plain list of slots" (start: u8, entries: List<Entry>) {
  (log, list) = log_and_list(start, entries)
  expect log.end == start + list.size
  for slot in -1..=log.end { expect log.outcome_at(slot) == list.get(slot - start) }
  for outcome in Outcome.all {
    expect log.count(outcome) == list.count(each => each == outcome)
  }
}

test "steady upkeep takes one entry, and so does a run of losses" {
  (log, _) = log_and_list(0, [:rounds(4), :rounds(4), :slots(:lost, 3), :skip(2), :skip(1)])
  expect log.gaps == [
    Gap { first: 0, last: 21, stride: 3, outcome: :upkeep },
    Gap { first: 24, last: 26, stride: 1, outcome: :lost },
    Gap { first: 27, last: 29, stride: 1, outcome: :skipped },
  ]
}
