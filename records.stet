// Saves a session piece by piece as it runs, and reads it back with no link or radio. A record is
// pieces laid end to end. The caller keeps it, in a file or anywhere else.

pub module

// A record comes from outside, so no bytes may cause a panic.
must only panic explicitly

import ./beamlink { SlotLog }
import ./pieces

pub type Refusal = pieces.Refusal
pub type Session = pieces.Session
pub type SlotMicros = pieces.SlotMicros
pub type Trial = pieces.Trial

// Why reading stopped.
pub type Ending =
  | reached_end
  | unreadable       // The next piece is cut short or damaged.
  | does_not_follow  // It has another session name or slot length, or its log starts elsewhere.

pub data Reading {
  session: Session?,  // All the pieces that were read, or none if there weren't any.
  used: Size,         // The number of bytes in those pieces.
  ending: Ending,
}

// Returns a piece, to append to the session's record. A slot's length is in microseconds.
pub fn save(session: Str, slot_micros: Int, log: SlotLog, trials: [Trial]) -> List<u8>
    fails Refusal {
  pieces.encode(session, slot_micros, log, trials)
}

// Reads up to the first piece that's unreadable or doesn't follow on.
pub fn read(record: [u8]) -> Reading {
  var session: Session? = none, used = 0
  while used < record.size {
    piece = pieces.decode(record[used..]) else return Reading { session, used, ending: :unreadable }
    if edit session is some(so_far) {
      if not pieces.extend(edit so_far, piece.part) {
        return Reading { session, used, ending: :does_not_follow }
      }
    } else {
      session = take piece.part
    }

    used += piece.size
  }

  Reading { session, used, ending: :reached_end }
}
