// Saves a session piece by piece as it runs, and reads it back with no link or radio. A record is
// pieces laid end to end. The caller keeps it, in a file or anywhere else.

pub module

// A record comes from outside, so no bytes may cause a panic.
must only panic explicitly

import ./beamlink { SlotLog }
import ./envelope
import ./pieces { Piece }
import ./tallies { count_skipped }
import ./trials { Span, Tolerance }

pub type Refusal = pieces.Refusal
pub type Session = pieces.Session
pub type SlotMicros = pieces.SlotMicros
pub type Trial = pieces.Trial

// Why reading stopped.
pub type Ending =
  | reached_end
  | unreadable       // The next piece is cut short or damaged, or its contents are invalid.
  | does_not_follow  // It has another session name or slot length, or its log starts elsewhere.

pub data Reading {
  session: Session?,  // All the pieces that were read, or none if there weren't any.
  used: Size,         // The number of bytes in those pieces.
  ending: Ending,
}

// Returns a piece, to append to the session's record. A slot's length is in microseconds.
pub fn save(session: Str, slot_micros: Int, log: SlotLog, trials: [Trial]) -> List<u8>
    fails Refusal {
  claim succeeds
    == (1 <= slot_micros <= 1_000_000
      and every trial in trials { 0 <= trial.span.start <= trial.span.end })
  claim if succeeds {
    pieces.is_saved_as(result, session, slot_micros, log, trials)
  }

  pieces.encode(session, slot_micros, log, trials)
}

// Reads up to the first piece that's unreadable or doesn't follow on.
pub fn read(record: [u8]) -> Reading {
  claim terminates
  claim result.used <= record.size
    and (result.ending == :reached_end) == (result.used == record.size)
  claim if result.used < record.size {
    (result.ending == :unreadable) == (pieces.decode(record[result.used..]) is none)
  }

  // It gives all the pieces before the first bad one, just as they were saved, and nothing more.
  claim every saved: List<Piece> {
    if has_good_pieces(record, saved) {
      result.used == size_of(saved) and is_made_of(result.session, saved)
    }
  }

  spec var count = 0
  var session: Session? = none, used = 0
  while used < record.size {
    invariant 0 <= used <= record.size and count >= 0
    invariant every saved: List<Piece> {
      if has_good_pieces(record, saved) {
        count <= saved.size
          and used == size_of(saved[..count])
          and is_made_of(session, saved[..count])
      }
    }

    decreases record.size - used

    piece = pieces.decode(record[used..]) else return Reading { session, used, ending: :unreadable }
    if edit session is some(so_far) {
      if not pieces.extend(edit so_far, piece.part) {
        return Reading { session, used, ending: :does_not_follow }
      }
    } else {
      session = take piece.part
    }

    used += piece.size
    spec count += 1
  }

  Reading { session, used, ending: :reached_end }
}

spec fn size_of(saved: [Piece]) -> Int { saved.sum(piece => piece.size) }

spec fn follow_on(saved: [Piece]) -> Bool {
  every at in 1..saved.size { saved[at].part.follows(saved[at - 1].part) }
}

// Whether the record starts with these pieces, each following on, and then ends, or goes on with
// something cut short or damaged, or with a piece that doesn't follow on.
spec fn has_good_pieces(record: [u8], saved: [Piece]) -> Bool {
  (every at in 0..saved.size {
    0 <= size_of(saved[..at]) < record.size
      and pieces.begins_with(record[size_of(saved[..at])..], saved[at])
  })
    and follow_on(saved)
    and 0 <= size_of(saved) <= record.size
    and (envelope.open(record[size_of(saved)..]) is none or any next: Piece {
      pieces.begins_with(record[size_of(saved)..], next)
        and saved.last() is some(last)
        and not next.part.follows(last.part)
    })
}

// Whether a session has the slots and the trials of these pieces, and no others.
spec fn is_made_of(session: Session?, saved: [Piece]) -> Bool {
  whole = session else return saved.is_empty()
  saved.size > 0
    and whole.log.start == saved[0].part.log.start
    and whole.log.end == saved[saved.size - 1].part.log.end
    and whole.trials == saved.flat_map(piece => piece.part.trials)
    and every piece in saved {
      whole.name == piece.part.name
        and whole.slot_micros == piece.part.slot_micros
        and whole.log.includes(piece.part.log)
    }
}

// Losing pieces never changes a trial that's still covered, so it can't make one look cleaner.
internal proof fn losses_change_no_trial(
  all: [Piece],
  whole: Session,
  kept: [Piece],
  part: Session,
  trial: Span,
  tolerance: Tolerance,
) {
  require is_made_of(whole, all) and is_made_of(part, kept)
  require follow_on(all) and follow_on(kept)
  require every piece in kept {
    any saved in all { identical(saved, piece) }
  }

  require part.log.start <= trial.start <= trial.end <= part.log.end
  claim trials.interruptions(part.log, trial) == trials.interruptions(whole.log, trial)
  claim trials.is_spoiled(part.log, trial, tolerance)
    == trials.is_spoiled(whole.log, trial, tolerance)
  claim count_skipped(part.log, trial.start, trial.end)
    == count_skipped(whole.log, trial.start, trial.end)

  prove every at in 0..all.size {
    whole.log.start <= all[at].part.log.start and all[at].part.log.end <= whole.log.end
  } by {
    are_in_sequence(all, 0, at)
    are_in_sequence(all, at, all.size - 1)
  }

  prove whole.log.start <= part.log.start and part.log.end <= whole.log.end
  prove every slot in trial.start..trial.end {
    part.log.outcome_at(slot) == whole.log.outcome_at(slot)
  } by {
    has_slot(kept, slot)
  }

  prove every slot in trial.start..trial.end {
    part.log.lists(slot, :skipped) == whole.log.lists(slot, :skipped)
  }

  trials.depends_on_its_own_slots(part.log, whole.log, trial)
}

proof fn are_in_sequence(saved: [Piece], first: Int, last: Int) {
  require 0 <= first <= last < saved.size
  require follow_on(saved)
  decreases last - first
  claim saved[first].part.log.start <= saved[last].part.log.start
    and saved[first].part.log.end <= saved[last].part.log.end

  if first < last { are_in_sequence(saved, first, last - 1) }
}

proof fn has_slot(saved: [Piece], slot: Int) {
  require saved.size > 0 and saved[0].part.log.start <= slot < saved[saved.size - 1].part.log.end
  require follow_on(saved)
  decreases saved.size
  claim any piece in saved { piece.part.log.start <= slot < piece.part.log.end }

  if slot < saved[saved.size - 1].part.log.start { has_slot(saved[..saved.size - 1], slot) }
}
