// One piece of a session's record, and its bytes.

import bytes { Bytes }
import ./envelope
import ./slot_log { SlotLog }
import ./trials { Span }

// The length of a slot, in microseconds.
pub type SlotMicros = Int where 1 <= it <= 1_000_000

pub data Trial { name: Text, span: Span }

// Why a piece wasn't saved.
pub type Refusal = bad_slot_length(Int) | bad_trial(Trial)

Refusal is Shown {
  fn text(self) -> Text {
    match self {
      :bad_slot_length(micros) => "a slot has to last 1 to 1,000,000 microseconds, not {micros}"
      :bad_trial(trial) => "a trial can't run from slot {trial.span.start} up to {trial.span.end}"
    }
  }
}

// All or part of a session. Its trials may reach outside its log.
pub type Session {
  pub readonly name: Text,
  pub readonly slot_micros: SlotMicros,
  pub readonly log: SlotLog,
  pub readonly trials: List<Trial>,
}
  claim every trial in @trials { 0 <= trial.span.start <= trial.span.end }

// Adds the next part of a session. Returns false, and changes nothing, if it doesn't follow on.
pub fn extend(edit session: Session, next: Session) -> Bool {
  if next.name != session.name or next.slot_micros != session.slot_micros { return false }
  session.log.join(next.log) catch _ { return false }
  session.trials.extend(next.trials)
  true
}

// What's in a piece's envelope. README.md describes it, and saved records depend on it.
data Contents is Bytes {
  session: Text,
  slot_micros: SlotMicros,
  log: slot_log.Parts,
  trials: List<SavedTrial>,
}

// Each trial repeats the session's name, as its row of the table does. Otherwise a forged piece of
// a megabyte, with a long name and many trials, could ask for a table that fills the memory.
data SavedTrial { session: Text, name: Text, start: Int, end: Int }

fn is_valid(span: Span) -> Bool { 0 <= span.start <= span.end }

pub fn encode(session: Str, slot_micros: Int, log: SlotLog, trials: [Trial]) -> List<u8>
    fails Refusal {
  micros = SlotMicros.of(slot_micros) else fail Refusal.bad_slot_length(slot_micros)
  if trials.first_where(trial => not is_valid(trial.span)) is some(trial) {
    fail Refusal.bad_trial(trial)
  }

  envelope.wrap(bytes.encode(Contents {
    session,
    slot_micros: micros,
    log: slot_log.to_parts(log),
    trials: trials.map(trial => SavedTrial {
      session,
      name: trial.name,
      start: trial.span.start,
      end: trial.span.end,
    }),
  }))
}

// A piece's part of the session, and the number of its bytes.
pub data Piece { part: Session, size: Size }

// Reads the piece at the start of the input. Returns none if it's cut short or damaged, or holds
// something that `encode` never writes.
pub fn decode(input: [u8]) -> Piece? {
  opened = try envelope.open(input)
  Contents { session, slot_micros, log, trials: saved } =
    try bytes.try_decode<Contents>(opened.contents)
  if saved.any(trial => trial.session != session) { return none }

  trials = saved.map(trial => Trial {
    name: trial.name,
    span: Span { start: trial.start, end: trial.end },
  })

  if not trials.all(trial => is_valid(trial.span)) { return none }

  part = Session { name: session, slot_micros, log: try slot_log.from_parts(log), trials }
  Piece { part, size: opened.size }
}
