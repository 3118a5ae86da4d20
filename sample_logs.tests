// Builds logs for tests.
import ./slot_log { Outcome, SlotLog, record, record_skipped, starting_at }

pub type Length = u8 where it <= 4

// A round is what a healthy link does, which random slots would seldom add up to.
pub type Entry = slots(Outcome, Length) | rounds(Length) | skip(Length)

const period = 3

// Returns the log, and the plain version of it: a list with an item for each slot.
pub fn log_and_list(start: Int, entries: [Entry]) -> (SlotLog, List<Outcome>) {
  var log = starting_at(start, period), list = List<Outcome>()
  for entry in entries {
    outcomes: List<Outcome> = match entry {
      :slots(outcome, length) => List.filled(length, outcome)
      :rounds(length) => List.filled_by(length * period, i => if i % period == 0 {
        Outcome.upkeep
      } else {
        :carried
      })
      :skip(length) => List.filled(length, Outcome.skipped)
    }

    if entry is :skip(length) {
      record_skipped(edit log, length)
    } else {
      for outcome in outcomes { record(edit log, outcome, period) }
    }

    list.append(outcomes)
  }

  (log, list)
}
