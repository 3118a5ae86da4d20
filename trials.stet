// Reads a link's log to tell which trials of a study were spoiled.

pub module

import ./beamlink { Outcome, SlotLog }

// The slots from `start` up to but not including `end`.
pub data Span { start: Int, end: Int }

// How much interruption a trial can bear, in slots. That depends on the study, so there's no
// default.
pub data Tolerance { longest: Size, total: Size }

// The trial ends before it starts, or the log doesn't cover all of it.
pub data NotLogged { trial: Span }

NotLogged is Shown {
  fn text(self) -> Text {
    "the log doesn't cover slots {@trial.start} up to {@trial.end}"
  }
}

// Whether a slot with this outcome shows that the link wasn't doing its job.
table interrupts(outcome: Outcome) -> Bool {
  :carried or :idle or :upkeep              => false
  :lost or :fallback or :search or :skipped => true
}

// Returns each run of slots in which no frame was acknowledged, unless it was nothing but upkeep.
// A run that crosses an end of the trial is cut off there.
pub fn interruptions(log: SlotLog, trial: Span) -> List<Span> fails NotLogged {
  claim succeeds == (log.start <= trial.start <= trial.end <= log.end)
  claim if succeeds {
    are_apart(result) and every span in result { trial.start <= span.start <= span.end }
  }

  claim if succeeds {
    every slot in trial.start..trial.end {
      if is_interrupted(log, slot) { is_within(result, slot) }
    }
  }

  if not (log.start <= trial.start <= trial.end <= log.end) { fail NotLogged { trial } }

  var found = List<Span>()
  for at in log.gaps.partition_point(gap => gap.last < trial.start)..log.gaps.size {
    invariant every span in found { trial.start <= span.start <= span.end <= trial.end }
    invariant if log.gaps.get(at) is some(next) {
      next.last >= trial.start and every span in found { span.start <= next.first }
    }

    invariant every i in 0..at {
      every slot in trial.start..trial.end {
        if log.gaps[i].first <= slot <= log.gaps[i].last and interrupts(log.gaps[i].outcome) {
          is_within(found, slot)
        }
      }
    }

    gap = log.gaps[at]
    var start = max(gap.first, trial.start), end = min(gap.last + 1, trial.end)
    if start >= trial.end { break }
    if not interrupts(gap.outcome) { continue }

    // The wearer can't tell a probe from the lost slots beside it, so it makes the run longer.
    while start > trial.start and log.outcome_at(start - 1) == :upkeep { start -= 1 }
    while end < trial.end and log.outcome_at(end) == :upkeep { end += 1 }
    if edit found.last() is some(latest) and latest.end >= start {
      latest.end = max(latest.end, end)
    } else {
      found.push(Span { start, end })
    }
  }

  found
}

// Whether any one interruption, or all of them together, took more slots than the tolerance allows.
pub fn is_spoiled(log: SlotLog, trial: Span, tolerance: Tolerance) -> Bool fails NotLogged {
  claim succeeds == (log.start <= trial.start <= trial.end <= log.end)

  // A trial with too many interrupted slots in a row is never called clean.
  claim if succeeds and not result {
    every first in trial.start..trial.end - tolerance.longest {
      any slot in first..=first + tolerance.longest { not is_interrupted(log, slot) }
    }
  }

  spans = interruptions(log, trial)

  // Spans never touch, so a run of interrupted slots can't be shared between two of them.
  prove every span in spans { not is_within(spans, span.end) }

  lengths = spans.map(span => span.end - span.start)
  lengths.any(length => length > tolerance.longest) or lengths.sum() > tolerance.total
}

// This names the outcomes itself, so that a slip in `interrupts` fails the proof.
spec fn is_interrupted(log: SlotLog, slot: Int) -> Bool {
  any gap in log.gaps {
    gap.covers(slot) and gap.outcome is :lost | :fallback | :search | :skipped
  }
}

spec fn is_within(spans: [Span], slot: Int) -> Bool {
  any span in spans { span.start <= slot < span.end }
}

spec fn are_apart(spans: [Span]) -> Bool {
  every j in 0..spans.size {
    every i in 0..j { spans[i].end < spans[j].start }
  }
}
