// Reads a link's log to tell which trials of a study were spoiled.

pub module

import ./beamlink { Outcome, SlotLog }

// The slots from `start` up to but not including `end`.
pub data Span { start: Int, end: Int }

// How much interruption a trial can bear, in slots. That depends on the study, so there's no
// default.
pub data Tolerance { longest: Size, total: Size }

// The trial ends before it starts, or the log doesn't cover all of it.
pub data NotLogged { trial: Span }

NotLogged is Shown {
  fn text(self) -> Text {
    "the log doesn't cover slots {@trial.start} up to {@trial.end}"
  }
}

// Whether a slot with this outcome shows that the link wasn't doing its job.
table interrupts(outcome: Outcome) -> Bool {
  :carried or :idle or :upkeep              => false
  :lost or :fallback or :search or :skipped => true
}

// Returns each run of slots in which no frame was acknowledged, unless it was nothing but upkeep.
// A run that crosses an end of the trial is cut off there.
pub fn interruptions(log: SlotLog, trial: Span) -> List<Span> fails NotLogged {
  if not (log.start <= trial.start <= trial.end <= log.end) { fail NotLogged { trial } }

  var found = List<Span>()
  for gap in log.gaps[log.gaps.partition_point(gap => gap.last < trial.start)..] {
    var start = max(gap.first, trial.start), end = min(gap.last + 1, trial.end)
    if start >= trial.end { break }
    if not interrupts(gap.outcome) { continue }

    // The wearer can't tell a probe from the lost slots beside it, so it makes the run longer.
    while start > trial.start and log.outcome_at(start - 1) == :upkeep { start -= 1 }
    while end < trial.end and log.outcome_at(end) == :upkeep { end += 1 }
    if edit found.last() is some(latest) and latest.end >= start {
      latest.end = end
    } else {
      found.push(Span { start, end })
    }
  }

  found
}

// Whether any one interruption, or all of them together, took more slots than the tolerance allows.
pub fn is_spoiled(log: SlotLog, trial: Span, tolerance: Tolerance) -> Bool fails NotLogged {
  lengths = interruptions(log, trial).map(span => span.end - span.start)
  lengths.any(length => length > tolerance.longest) or lengths.sum() > tolerance.total
}
