import ./sample_logs { Entry, log_and_list }

test "the log agrees with a plain list of slots" (start: u8, entries: List<Entry>) {
  (log, list) = log_and_list(start, entries)
  expect log.end == start + list.size
  for slot in -1..=log.end { expect log.outcome_at(slot) == list.get(slot - start) }
  for outcome in Outcome.all {
    expect log.count(outcome) == list.count(each => each == outcome)
  }
}

test "steady upkeep takes one entry, and so does a run of losses" {
  (log, _) = log_and_list(0, [:rounds(4), :rounds(4), :slots(:lost, 3), :skip(2), :skip(1)])
  expect log.gaps == [
    Gap { first: 0, last: 21, stride: 3, outcome: :upkeep },
    Gap { first: 24, last: 26, stride: 1, outcome: :lost },
    Gap { first: 27, last: 29, stride: 1, outcome: :skipped },
  ]
}
