// Writes a saved session's exclusion table.

pub module

// The session may have been forged, so none may cause a panic.
must only panic explicitly

import ./records { Reading, SlotMicros }
import ./tallies { LogIndex }
import ./trials { Tolerance }

const header =
  "session,trial,start_ms,length_ms,interruptions,longest_ms,total_ms,skipped_ms,verdict\n"

const needs_quotes = ascii_set(",\"\r\n")

// Returns CSV text, with a row for each trial that was read. The tolerance is in slots.
pub fn csv(reading: Reading, tolerance: Tolerance) -> Text {
  var text: Text = header
  session = reading.session else return text
  micros = session.slot_micros
  index = LogIndex(session.log)
  for trial in session.trials {
    span = trial.span
    text.add("{cell(session.name)},{cell(trial.name)},")
    text.add("{ms(span.start, micros)},{ms(span.end - span.start, micros)},")
    if index.tally(span) is some(tally) {
      verdict = if tally.exceeds(tolerance) { "exclude" } else { "keep" }
      found = tally.interruptions
      text.add("{found.count},{ms(found.longest, micros)},{ms(found.total, micros)},")
      text.add("{ms(tally.skipped, micros)},{verdict}\n")
    } else {
      text.add(",,,,unknown\n")
    }
  }

  text
}

// Stet's csv package won't do, since it also quotes a name that starts with a byte-order mark.
fn cell(name: Str) -> Text {
  if name.find_in(needs_quotes) is none { name } else { `"` + name.replace(`"`, `""`) + `"` }
}

// A number of slots, in milliseconds with three decimals.
fn ms(slots: Int, slot_micros: SlotMicros) -> Text {
  require slots >= 0

  micros = i128(slots) * slot_micros
  "{micros / 1000}.{Int(micros % 1000).zero_pad(3)}"
}
