import ./sample_logs { Entry, log_and_list }
import ./sample_session { first_log, second_log }

// The plain version, which looks at every slot.
fn runs_in(slots: [Outcome], trial: Span) -> List<Span> {
  var runs = List<Span>(), start = trial.start
  for at in trial.start..=trial.end {
    if at == trial.end or slots[at] == :carried or slots[at] == :idle {
      if slots[start..at].any(slot => slot != :upkeep) { runs.push(Span { start, end: at }) }
      start = at + 1
    }
  }

  runs
}

test "interruptions agree with a look at every slot" (entries: List<Entry>, from: u8, length: u8) {
  (log, slots) = log_and_list(0, entries)
  start = Int(from) % (log.end + 1)
  part = Span { start, end: min(start + length, log.end) }
  for trial in [part, Span { start: 0, end: log.end }] {
    expect interruptions(log, trial) == runs_in(slots, trial)
  }
}

test "a trial is spoiled just when it's one slot or more past either tolerance" (
  entries: List<Entry>,
) {
  (log, slots) = log_and_list(0, entries)
  whole = Span { start: 0, end: log.end }
  lengths = runs_in(slots, whole).map(run => run.end - run.start)
  exact = Tolerance { longest: lengths.max() else 0, total: lengths.sum() }
  expect not is_spoiled(log, whole, exact)
  if not lengths.is_empty() {
    expect is_spoiled(log, whole, Tolerance { ..exact, longest: exact.longest - 1 })
    expect is_spoiled(log, whole, Tolerance { ..exact, total: exact.total - 1 })
  }
}

test "a thousand single lost frames all count toward the total" {
  entries = List.filled_by(2000, at => Entry.slots(if at % 2 == 0 { :lost } else { :idle }, 1))
  (log, _) = log_and_list(0, entries)
  whole = Span { start: 0, end: 2000 }
  expect not is_spoiled(log, whole, Tolerance { longest: 1, total: 1000 })
  expect is_spoiled(log, whole, Tolerance { longest: 1, total: 999 })
}

// Upkeep is at 0, 3, 6 and 9. Then come 10 and 11 carried, 12 and 13 lost, 14 upkeep, 15 and 16
// search, 17 upkeep, 18 and 19 carried, and 20 lost.
fn sample() -> SlotLog {
  log_and_list(0, [
    :rounds(4),
    :slots(:lost, 2),
    :slots(:upkeep, 1),
    :slots(:search, 2),
    :rounds(1),
    :slots(:lost, 1),
  ]).0
}

test "a probe among lost slots doesn't split an interruption in two" {
  expect interruptions(sample(), Span { start: 0, end: 21 })
    == [Span { start: 12, end: 18 }, Span { start: 20, end: 21 }]
}

test "a trial is spoiled by one long interruption, or by too many short ones" {
  whole = Span { start: 0, end: 21 }
  expect not is_spoiled(sample(), whole, Tolerance { longest: 6, total: 7 })
  expect is_spoiled(sample(), whole, Tolerance { longest: 5, total: 7 })
  expect is_spoiled(sample(), whole, Tolerance { longest: 6, total: 6 })
}

test "upkeep alone spoils nothing, and nor does an interruption outside the trial" {
  strict = Tolerance { longest: 0, total: 0 }
  expect not is_spoiled(sample(), Span { start: 0, end: 12 }, strict)
  expect is_spoiled(sample(), Span { start: 0, end: 13 }, strict)
  expect not is_spoiled(sample(), Span { start: 13, end: 13 }, strict)
}

test "a trial that the log doesn't cover is never called clean" {
  (log, _) = log_and_list(10, [:slots(:carried, 4)])
  trial = each(Span { start: 9, end: 12 }, Span { start: 12, end: 15 }, Span { start: 12, end: 11 })
  expect is_spoiled(log, trial, Tolerance { longest: 9, total: 9 }) fails NotLogged { .. }
}

test "an interruption across the seam of two logs is one interruption" {
  tolerance = Tolerance { longest: 20, total: 100 }
  var log = first_log()
  expect not is_spoiled(log, Span { start: 500, end: 1015 }, tolerance)
  expect not is_spoiled(second_log(), Span { start: 1015, end: 1500 }, tolerance)

  log.join(second_log())
  expect interruptions(log, Span { start: 500, end: 1500 }) == [Span { start: 1000, end: 1025 }]
  expect is_spoiled(log, Span { start: 500, end: 1500 }, tolerance)
}
