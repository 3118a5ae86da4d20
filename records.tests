import ./sample_logs { Entry, log_and_list }
import ./sample_session { first_piece, second_piece, trial_at, whole_log }
import ./slot_log { starting_at }

fn session_in(record: [u8]) -> Session { read(record).session else panic("nothing was read") }

test "two pieces read to the end, and give the whole session" {
  record = first_piece() + second_piece()
  expect (read(record).used, read(record).ending) == (record.size, :reached_end)

  session = session_in(record)
  expect session.name == "P07" and session.slot_micros == 100 and session.log == whole_log()
  expect session.trials == [
    trial_at("warm-up", 0, 500),
    trial_at("maze 1", 500, 1500),
    trial_at("maze 2", 1500, 2000),
    trial_at("late", 1900, 2100),
  ]
}

test "an empty record reaches the end, with no log or trials" {
  expect read([]) == Reading { session: none, used: 0, ending: :reached_end }
}

test "a record may begin at any slot" {
  log = session_in(second_piece()).log
  expect (log.start, log.end, read(second_piece()).ending) == (1015, 2000, :reached_end)
}

test "reading stops at a piece that's cut short, or has any byte changed to any value" {
  (before, piece) = each((List<u8>(), first_piece()), (first_piece(), second_piece()))
  expected = Reading { session: read(before).session, used: before.size, ending: :unreadable }
  var record = before + piece
  for at in before.size..record.size {
    if at > before.size { expect read(record[..at]) == expected }
    original = record[at]
    for change in 1..=255 {
      record[at] = original ^ u8(change)
      expect read(record) == expected
    }

    record[at] = original
  }
}

test "reading stops at a piece that doesn't follow on, even if a later one would" {
  next = each(
    first_piece(),
    save("P07", 100, starting_at(2000, 20), [trial_at("extra", 0, 10)]),
    second_piece(session: "P08"),
    second_piece(slot_micros: 125),
  )
  expect read(first_piece() + next + each(List<u8>(), second_piece())) == Reading {
    session: session_in(first_piece()),
    used: first_piece().size,
    ending: :does_not_follow,
  }
}

test "a piece that's appended after a cut one isn't read" {
  piece = second_piece()
  reading = read(first_piece() + piece[..each(1..piece.size)] + piece)
  expect (reading.used, reading.ending) == (first_piece().size, :unreadable)
}

test "a record gives back the same session, however it was divided" (
  start: u32,
  parts: List<(List<Entry>, List<(Text, u8, u8)>)>,
) {
  var record = save("P07", 100, starting_at(start, 3), [])
  var end = Int(start), all_entries = List<Entry>(), all_trials = List<Trial>()
  for (entries, named) in parts {
    (log, _) = log_and_list(end, entries)
    trials = named.map(((name, from, length)) => trial_at(name, from, Int(from) + length))
    record.append(save("P07", 100, log, trials))
    end = log.end
    all_entries.extend(entries)
    all_trials.extend(trials)
  }

  session = session_in(record)
  (whole, slots) = log_and_list(start, all_entries)
  expect session.log == whole and session.trials == all_trials
  for at, outcome in slots { expect session.log.outcome_at(start + at) == outcome }
  expect (read(record).used, read(record).ending) == (record.size, :reached_end)
}
