// Writes a saved session's exclusion table.

pub module

// The session may have been forged, so none may cause a panic.
must only panic explicitly

import ./records { Reading, SlotMicros }
import ./tallies { LogIndex }
import ./trials { Span, Tolerance }

const header =
  "session,trial,start_ms,length_ms,interruptions,longest_ms,total_ms,skipped_ms,verdict\n"

const needs_quotes = ascii_set(",\"\r\n")

// Returns CSV text, with a row for each trial that was read. The tolerance is in slots.
pub fn csv(reading: Reading, tolerance: Tolerance) -> Text {
  claim terminates

  var text: Text = header
  session = reading.session else return text
  index = LogIndex(session.log)
  for trial in session.trials {
    text.add("{cell(session.name)},{cell(trial.name)},")
    text.add(figures(index, trial.span, session.slot_micros, tolerance))
  }

  text
}

// The rest of a trial's row, after the names.
fn figures(index: LogIndex, trial: Span, micros: SlotMicros, tolerance: Tolerance) -> Text {
  proved require 0 <= trial.start <= trial.end
  claim if index.log.start <= trial.start and trial.end <= index.log.end {
    result.ends_with(
      if trials.is_spoiled(index.log, trial, tolerance) { ",exclude\n" } else { ",keep\n" }
    )
  } else {
    result.ends_with(",,,,,unknown\n")
  }

  times = "{ms(trial.start, micros)},{ms(trial.end - trial.start, micros)}"
  tally = index.tally(trial) else return "{times},,,,,unknown\n"
  found = tally.interruptions
  lengths = "{ms(found.longest, micros)},{ms(found.total, micros)},{ms(tally.skipped, micros)}"
  verdict = if tally.exceeds(tolerance) { "exclude" } else { "keep" }
  "{times},{found.count},{lengths},{verdict}\n"
}

// Stet's csv package won't do, since it also quotes a name that starts with a byte-order mark.
fn cell(name: Str) -> Text {
  if name.find_in(needs_quotes) is none { name } else { `"` + name.replace(`"`, `""`) + `"` }
}

// A number of slots, in milliseconds with three decimals.
fn ms(slots: Int, slot_micros: SlotMicros) -> Text {
  require slots >= 0

  micros = i128(slots) * slot_micros
  "{micros / 1000}.{Int(micros % 1000).zero_pad(3)}"
}
