// Adds up what happened in a trial.

import ./slot_log { SlotLog }
import ./trials { Span, Tolerance }

// How many interruptions a trial had, and then three lengths in slots.
pub data Tally { interruptions: Int, longest: Int, total: Int, skipped: Int }

pub fn Tally.exceeds(self, tolerance: Tolerance) -> Bool {
  @longest > tolerance.longest or @total > tolerance.total
}

// Returns none if the log doesn't cover the trial.
pub fn tally(log: SlotLog, trial: Span) -> Tally? {
  spans = trials.interruptions(log, trial) catch _ { return none }
  lengths = spans.map(span => span.end - span.start)
  skipped = log.gaps
    .filter(gap => gap.outcome == :skipped)
    .sum(gap => max(0, min(gap.last + 1, trial.end) - max(gap.first, trial.start)))

  Tally { interruptions: spans.size, longest: lengths.max() else 0, total: lengths.sum(), skipped }
}
