// Reads a link's log to tell which trials of a study were spoiled.

pub module

must only panic explicitly

import ./beamlink { Outcome, SlotLog }

// The slots from `start` up to but not including `end`.
pub data Span { start: Int, end: Int }

// How much interruption a trial can bear, in slots. That depends on the study, so there's no
// default.
pub data Tolerance { longest: Size, total: Size }

// The trial ends before it starts, or the log doesn't cover all of it.
pub data NotLogged { trial: Span }

NotLogged is Shown {
  fn text(self) -> Text {
    "the log doesn't cover slots {@trial.start} up to {@trial.end}"
  }
}

// Whether a slot with this outcome shows that the link wasn't doing its job.
internal table interrupts(outcome: Outcome) -> Bool {
  :carried or :idle or :upkeep              => false
  :lost or :fallback or :search or :skipped => true
}

// Returns each run of slots in which no frame was acknowledged, unless it was nothing but upkeep.
// A run that crosses an end of the trial is cut off there.
pub fn interruptions(log: SlotLog, trial: Span) -> List<Span> fails NotLogged {
  claim succeeds == (log.start <= trial.start <= trial.end <= log.end)
  claim if succeeds {
    are_apart(result) and every span in result { is_interruption(log, trial, span) }
  }

  claim if succeeds {
    every slot in trial.start..trial.end {
      if is_interrupted(log, slot) { is_within(result, slot) }
    }
  }

  if not (log.start <= trial.start <= trial.end <= log.end) { fail NotLogged { trial } }

  var found = List<Span>()
  for at in log.gaps.partition_point(gap => gap.last < trial.start)..log.gaps.size {
    invariant are_apart(found) and every span in found { is_interruption(log, trial, span) }
    invariant if log.gaps.get(at) is some(next) {
      next.last >= trial.start and every span in found { span.start <= next.first }
    }

    invariant every i in 0..at {
      every slot in trial.start..trial.end {
        if log.gaps[i].first <= slot <= log.gaps[i].last and interrupts(log.gaps[i].outcome) {
          is_within(found, slot)
        }
      }
    }

    gap = log.gaps[at]
    var start = max(gap.first, trial.start), end = min(gap.last + 1, trial.end)
    if start >= trial.end { break }
    if not interrupts(gap.outcome) { continue }

    // The wearer can't tell a probe from the lost slots beside it, so it makes the run longer.
    spec first = start
    spec past = end
    prove every slot in first..past { gap.covers(slot) and is_interrupted(log, slot) }
    while start > trial.start and log.outcome_at(start - 1) == :upkeep {
      invariant every slot in start..first { log.lists(slot, :upkeep) }

      start -= 1
    }

    while end < trial.end and log.outcome_at(end) == :upkeep {
      invariant every slot in past..end { log.lists(slot, :upkeep) }

      end += 1
    }

    if edit found.last() is some(latest) and latest.end >= start {
      latest.end = max(latest.end, end)
    } else {
      found.push(Span { start, end })
    }
  }

  found
}

// Whether any one interruption, or all of them together, took more slots than the tolerance allows.
pub fn is_spoiled(log: SlotLog, trial: Span, tolerance: Tolerance) -> Bool fails NotLogged {
  claim terminates
  claim succeeds == (log.start <= trial.start <= trial.end <= log.end)

  // A trial with too many interrupted slots in a row is never called clean.
  claim if succeeds and not result {
    every first in trial.start..trial.end - tolerance.longest {
      any slot in first..=first + tolerance.longest { not is_interrupted(log, slot) }
    }
  }

  // Nor is one with too many of them in all, however they're spread.
  claim if succeeds and not result {
    count_interrupted(log, trial.start, trial.end) <= tolerance.total
  }

  // A trial is only ever excluded for its interruptions, so one that had none is always kept.
  claim if succeeds and result {
    any slot in trial.start..trial.end { is_interrupted(log, slot) }
  }

  claim if succeeds {
    result
      == (interruptions(log, trial).any(span => span.end - span.start > tolerance.longest)
        or interruptions(log, trial).sum(span => span.end - span.start) > tolerance.total)
  }

  spans = interruptions(log, trial)
  proof spans_bound_the_count(log, spans, trial.start, trial.end)

  // Spans never touch, so a run of interrupted slots can't be shared between two of them.
  prove every span in spans { not is_within(spans, span.end) }

  spans.any(span => span.end - span.start > tolerance.longest)
    or spans.sum(span => span.end - span.start) > tolerance.total
}

// This names the outcomes itself, so that a slip in `interrupts` fails the proof.
internal spec fn is_interrupted(log: SlotLog, slot: Int) -> Bool {
  any gap in log.gaps {
    gap.covers(slot) and gap.outcome is :lost | :fallback | :search | :skipped
  }
}

spec fn count_interrupted(log: SlotLog, start: Int, end: Int) -> Int {
  range_list(start, end).count(slot => is_interrupted(log, slot))
}

// Whether a span of the trial has an interrupted slot, has nothing else but upkeep, and takes in
// all the upkeep beside it.
internal spec fn is_interruption(log: SlotLog, trial: Span, span: Span) -> Bool {
  trial.start <= span.start < span.end <= trial.end
    and (any slot in span.start..span.end { is_interrupted(log, slot) })
    and (every slot in span.start..span.end {
      is_interrupted(log, slot) or log.lists(slot, :upkeep)
    })
    and (span.start == trial.start or not log.lists(span.start - 1, :upkeep))
    and (span.end == trial.end or not log.lists(span.end, :upkeep))
}

// Whether these are all of the trial's interruptions, in order.
internal spec fn are_interruptions(log: SlotLog, trial: Span, spans: [Span]) -> Bool {
  are_apart(spans)
    and (every span in spans { is_interruption(log, trial, span) })
    and every slot in trial.start..trial.end {
      if is_interrupted(log, slot) { is_within(spans, slot) }
    }
}

internal spec fn is_within(spans: [Span], slot: Int) -> Bool {
  any span in spans { span.start <= slot < span.end }
}

internal spec fn are_apart(spans: [Span]) -> Bool {
  every j in 0..spans.size {
    every i in 0..j { spans[i].end < spans[j].start }
  }
}

// Spans that take in every interrupted slot add up to at least the number of those slots, and fit
// in the trial.
proof fn spans_bound_the_count(log: SlotLog, spans: [Span], start: Int, end: Int) {
  require start <= end and are_apart(spans)
  require every span in spans { start <= span.start <= span.end <= end }
  require every slot in start..end {
    if is_interrupted(log, slot) { is_within(spans, slot) }
  }

  decreases spans.size
  claim count_interrupted(log, start, end)
    <= spans.sum(span => span.end - span.start)
    <= end - start

  if spans.last() is some(last) {
    spans_bound_the_count(log, spans[..spans.size - 1], start, last.start)
    range_list_join(start, last.start, end)
    range_list_join(last.start, last.end, end)
    prove every slot in last.end..end { not is_interrupted(log, slot) }
    prove count_interrupted(log, last.end, end) == 0
  }
}

// Nothing outside a trial makes a difference to its interruptions.
internal proof fn depends_on_its_own_slots(a: SlotLog, b: SlotLog, trial: Span) {
  require max(a.start, b.start) <= trial.start <= trial.end <= min(a.end, b.end)
  require every slot in trial.start..trial.end { a.outcome_at(slot) == b.outcome_at(slot) }
  claim interruptions(a, trial) == interruptions(b, trial)

  prove every slot in trial.start..trial.end {
    every listed: Outcome { a.lists(slot, listed) == b.lists(slot, listed) }
  }

  prove every slot in trial.start..trial.end { is_interrupted(a, slot) == is_interrupted(b, slot) }

  if interruptions(a, trial) returns in_a and interruptions(b, trial) returns in_b {
    interruptions_are_unique(b, trial, in_a, in_b)
  }
}

// A trial has only one list of interruptions, however they're found.
internal proof fn interruptions_are_unique(log: SlotLog, trial: Span, a: [Span], b: [Span]) {
  require are_interruptions(log, trial, a) and are_interruptions(log, trial, b)
  claim a == b

  // Each list has all of the other's spans, and both are in order.
  prove every span in a { b.has(span) } by { has_interruption(log, trial, a, b, span) }
  prove every span in b { a.has(span) } by { has_interruption(log, trial, b, a, span) }

  same_members_sorted(a, b, (earlier, later) => earlier.start < later.start)
}

proof fn has_interruption(log: SlotLog, trial: Span, a: [Span], b: [Span], span: Span) {
  require are_interruptions(log, trial, a) and are_interruptions(log, trial, b) and a.has(span)
  claim b.has(span)

  // Two interruptions that share a slot are the same, since neither can run past the other's ends.
  prove every slot in span.start..span.end {
    every other in b {
      if other.start <= slot < other.end { other == span }
    }
  } by {
    is_bounded(log, trial, a, span)
    is_bounded(log, trial, b, other)
  }
}

// The slots on either side of an interruption can't be part of one.
proof fn is_bounded(log: SlotLog, trial: Span, spans: [Span], span: Span) {
  require are_interruptions(log, trial, spans) and spans.has(span)
  claim span.start == trial.start or not is_interrupted(log, span.start - 1)
  claim span.end == trial.end or not is_interrupted(log, span.end)
}
