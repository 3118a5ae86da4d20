// One piece of a session's record, and its bytes.

import bytes { Bytes }
import ./envelope
import ./slot_log { SlotLog }
import ./trials { Span }

// The length of a slot, in microseconds.
pub type SlotMicros = Int where 1 <= it <= 1_000_000

pub data Trial { name: Text, span: Span }

// Why a piece wasn't saved.
pub type Refusal = bad_slot_length(Int) | bad_trial(Trial)

Refusal is Shown {
  fn text(self) -> Text {
    match self {
      :bad_slot_length(micros) => "a slot has to last 1 to 1,000,000 microseconds, not {micros}"
      :bad_trial(trial) => "a trial can't run from slot {trial.span.start} up to {trial.span.end}"
    }
  }
}

// All or part of a session. Its trials may reach outside its log.
pub type Session {
  pub readonly name: Text,
  pub readonly slot_micros: SlotMicros,
  pub readonly log: SlotLog,
  pub readonly trials: List<Trial>,
}
  claim every trial in @trials { 0 <= trial.span.start <= trial.span.end }

pub spec fn Session.follows(self, earlier: Session) -> Bool {
  @name == earlier.name and @slot_micros == earlier.slot_micros and @log.start == earlier.log.end
}

// Adds the next part of a session. Returns false, and changes nothing, if it doesn't follow on.
pub fn extend(edit session: Session, next: Session) -> Bool {
  claim result == next.follows(old session)
  claim result or identical(session, old session)
  claim session.name == old session.name and session.slot_micros == old session.slot_micros
  claim if result {
    session.trials == old session.trials + next.trials
      and session.log.start == old session.log.start
      and session.log.end == next.log.end
      and session.log.includes(old session.log)
      and session.log.includes(next.log)
  }

  if next.name != session.name or next.slot_micros != session.slot_micros { return false }
  session.log.join(next.log) catch _ { return false }
  session.trials.extend(next.trials)
  true
}

// What's in a piece's envelope. README.md describes it, and saved records depend on it.
data Contents is Bytes {
  session: Text,
  slot_micros: SlotMicros,
  log: slot_log.Parts,
  trials: List<SavedTrial>,
}

// Each trial repeats the session's name, as its row of the table does. Otherwise a forged piece of
// a megabyte, with a long name and many trials, could ask for a table that fills the memory.
data SavedTrial { session: Text, name: Text, start: Int, end: Int }

spec fn Contents.describe(self, part: Session) -> Bool {
  @session == part.name
    and @slot_micros == part.slot_micros
    and slot_log.has_parts(part.log, @log)
    and @trials.size == part.trials.size
    and every at, trial in part.trials {
      @trials[at].session == part.name
        and @trials[at].name == trial.name
        and @trials[at].start == trial.span.start
        and @trials[at].end == trial.span.end
    }
}

// Whether the input starts with the bytes of this piece.
pub spec fn begins_with(input: [u8], piece: Piece) -> Bool {
  opaque
  envelope.open(input) is some(opened) and opened.size == piece.size and any contents: Contents {
    bytes.spells(opened.contents, contents) and contents.describe(piece.part)
  }
}

fn is_valid(span: Span) -> Bool { 0 <= span.start <= span.end }

pub fn encode(session: Str, slot_micros: Int, log: SlotLog, trials: [Trial]) -> List<u8>
    fails Refusal {
  claim succeeds
    == (1 <= slot_micros <= 1_000_000
      and every trial in trials { 0 <= trial.span.start <= trial.span.end })
  claim if succeeds { is_saved_as(result, session, slot_micros, log, trials) }

  micros = SlotMicros.of(slot_micros) else fail Refusal.bad_slot_length(slot_micros)
  if trials.first_where(trial => not is_valid(trial.span)) is some(trial) {
    fail Refusal.bad_trial(trial)
  }

  envelope.wrap(bytes.encode(Contents {
    session,
    slot_micros: micros,
    log: slot_log.to_parts(log),
    trials: trials.map(trial => SavedTrial {
      session,
      name: trial.name,
      start: trial.span.start,
      end: trial.span.end,
    }),
  }))
}

// Whether any input that starts with these bytes begins with a piece that has just these things.
pub spec fn is_saved_as(
  saved: [u8],
  name: Str,
  slot_micros: Int,
  log: SlotLog,
  trials: [Trial],
) -> Bool {
  every piece: Piece {
    if piece.size == saved.size
        and piece.part.name == name
        and piece.part.slot_micros == slot_micros
        and identical(piece.part.log, log)
        and piece.part.trials == trials {
      every input: List<u8> {
        if input.starts_with(saved) { begins_with(input, piece) }
      }
    }
  }
}

// A piece's part of the session, and the number of its bytes.
pub data Piece { part: Session, size: Size }

// Reads the piece at the start of the input. Returns none if it's cut short or damaged, or if its
// contents don't make a valid session.
pub fn decode(input: [u8]) -> Piece? {
  claim if result is some(piece) {
    envelope.open(input) is some(opened) and opened.size == piece.size
  }

  claim every piece: Piece {
    if begins_with(input, piece) { identical(result, piece) }
  }

  opened = try envelope.open(input)
  Contents { session, slot_micros, log, trials: saved } =
    try bytes.try_decode<Contents>(opened.contents)
  if saved.any(trial => trial.session != session) { return none }

  trials = saved.map(trial => Trial {
    name: trial.name,
    span: Span { start: trial.start, end: trial.end },
  })

  if not trials.all(trial => is_valid(trial.span)) { return none }

  part = Session { name: session, slot_micros, log: try slot_log.from_parts(log), trials }
  Piece { part, size: opened.size }
}

pub proof fn reads_back(name: Str, slot_micros: Int, log: SlotLog, trials: [Trial]) {
  claim if encode(name, slot_micros, log, trials) returns saved {
    decode(saved) is some(piece)
      and piece.size == saved.size
      and piece.part.name == name
      and piece.part.slot_micros == slot_micros
      and identical(piece.part.log, log)
      and piece.part.trials == trials
  }

  if 1 <= slot_micros <= 1_000_000
      and trials.all(trial => is_valid(trial.span))
      and encode(name, slot_micros, log, trials) returns saved {
    prove begins_with(saved, Piece {
      part: Session { name, slot_micros, log, trials },
      size: saved.size,
    })
  }
}
