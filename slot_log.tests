import ./sample_logs { Entry, log_and_list }
import ./sample_session { first_log, second_log, whole_log }

test "the log agrees with a plain list of slots" (start: u8, entries: List<Entry>) {
  (log, list) = log_and_list(start, entries)
  expect log.end == start + list.size
  for slot in -1..=log.end { expect log.outcome_at(slot) == list.get(slot - start) }
  for outcome in Outcome.all {
    expect log.count(outcome) == list.count(each => each == outcome)
  }
}

test "steady upkeep takes one entry, and so does a run of losses" {
  (log, _) = log_and_list(0, [:rounds(4), :rounds(4), :slots(:lost, 3), :skip(2), :skip(1)])
  expect log.gaps == [
    Gap { first: 0, last: 21, stride: 3, outcome: :upkeep },
    Gap { first: 24, last: 26, stride: 1, outcome: :lost },
    Gap { first: 27, last: 29, stride: 1, outcome: :skipped },
  ]
}

test "upkeep at a new period takes one more entry" {
  var (log, _) = log_and_list(0, [:rounds(4)])
  for at in 0..20 {
    record(edit log, if at % 5 == 0 { :upkeep } else { :carried }, 5)
  }

  expect log.gaps == [
    Gap { first: 0, last: 9, stride: 3, outcome: :upkeep },
    Gap { first: 12, last: 27, stride: 5, outcome: :upkeep },
  ]
}

test "a session's two logs join into the one that was never taken" {
  var log = first_log()
  log.join(second_log())
  whole = whole_log()
  expect (log.start, log.end, log.gaps) == (0, 2000, whole.gaps)
  for slot in -1..=2000 { expect log.outcome_at(slot) == whole.outcome_at(slot) }
}

test "logs that are out of order, overlap or leave a hole aren't joined" {
  (earlier, later) = each(
    (second_log(), first_log()),
    (first_log(), first_log()),
    (first_log(), starting_at(1014, 20)),
    (first_log(), starting_at(1016, 20)),
  )
  var log = copy earlier
  expect log.join(later) fails NotAdjacent { .. }
  expect log == earlier
}

test "wherever a log was taken, joining undoes it" (start: u8, a: List<Entry>, b: List<Entry>) {
  var (log, _) = log_and_list(start, a)
  log.join(log_and_list(log.end, b).0)
  expect log == log_and_list(start, a + b).0
}

test "a log's parts make the same log" (start: u8, entries: List<Entry>) {
  (log, _) = log_and_list(start, entries)
  expect from_parts(to_parts(log)) == log
}

fn run_of(outcome: Outcome, first: Int, last: Int) -> Gap {
  Gap { first, last, stride: 1, outcome }
}

test "parts that break a rule make no log" {
  good = Parts { start: 10, end: 20, gaps: [run_of(:lost, 10, 19)], upkeep_period: 3 }
  expect from_parts(good) is not none

  bad = each(
    Parts { ..good, start: -1 },
    Parts { ..good, start: 21, gaps: [] },
    Parts { ..good, start: 11 },
    Parts { ..good, end: 19 },
    Parts { ..good, gaps: [run_of(:lost, 10, 12), run_of(:idle, 12, 13)] },
    Parts { ..good, gaps: [run_of(:lost, 15, 16), run_of(:idle, 12, 13)] },
    Parts { ..good, gaps: [run_of(:carried, 10, 19)] },
    Parts { ..good, gaps: [run_of(:upkeep, 10, 19)] },
    Parts { ..good, gaps: [Gap { first: 10, last: 18, stride: 2, outcome: :lost }] },
  )
  expect from_parts(bad) is none
}
