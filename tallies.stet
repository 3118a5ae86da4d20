// Adds up what happened in a trial, in a time that doesn't depend on how long the trial is. Trials
// may overlap, so going through each one's part of the log could take hours on a forged record.

part proofs/tallies

import ./slot_log { Outcome, SlotLog }
import ./span_index { Lengths, SpanIndex, are_in_order, cut, reaching_into }
import ./trials { Span, Tolerance, are_interruptions, is_interrupted, is_interruption, is_within }

pub data Tally { interruptions: Lengths, skipped: Int }

pub fn Tally.exceeds(self, tolerance: Tolerance) -> Bool {
  @interruptions.longest > tolerance.longest or @interruptions.total > tolerance.total
}

pub type LogIndex {
  pub readonly log: read SlotLog,
  interruptions: SpanIndex,  // Those of the whole log.
  outages: List<Span>,       // The gaps that interrupt, without the upkeep beside them.
  skips: SpanIndex,
}
  claim are_interruptions(@log, Span { start: @log.start, end: @log.end }, @interruptions.spans)
  claim are_in_order(@outages)
  claim every slot: Int { is_within(@outages, slot) == is_interrupted(@log, slot) }
  claim every slot: Int { is_within(@skips.spans, slot) == @log.lists(slot, :skipped) }

pub fn LogIndex.new(log: SlotLog) -> LogIndex {
  claim identical(result.log, log)

  whole = Span { start: log.start, end: log.end }
  interruptions = trials.interruptions(log, whole) catch _ { panic("a log covers itself") }
  LogIndex {
    log,
    interruptions: SpanIndex(interruptions),
    outages: spans_of(log, trials.interrupts),
    skips: SpanIndex(spans_of(log, outcome => outcome == :skipped)),
  }
}

// Returns none if the log doesn't cover the trial.
pub fn LogIndex.tally(self, trial: Span) -> Tally? {
  claim (result is not none) == (@log.start <= trial.start <= trial.end <= @log.end)
  claim if result is some(tally) {
    tally.interruptions.measures(trials.interruptions(@log, trial))
      and tally.skipped == count_skipped(@log, trial.start, trial.end)
  }

  claim if result is some(tally) {
    tally.interruptions.longest >= 0 and tally.interruptions.total >= 0 and tally.skipped >= 0
  }

  if not (@log.start <= trial.start <= trial.end <= @log.end) { return none }

  proof skips_add_up(self, trial)
  Tally { interruptions: @interruptions_in(trial), skipped: @skips.measure(trial, trial).total }
}

fn LogIndex.interruptions_in(self, trial: Span) -> Lengths {
  proved require @log.start <= trial.start <= trial.end <= @log.end
  claim result.longest >= 0 and result.total >= 0
  claim every spans: List<Span> {
    if are_interruptions(@log, trial, spans) { result.measures(spans) }
  }

  (from, to) = reaching_into(@outages, trial)
  if from == to or trial.start == trial.end {
    prove every slot in trial.start..trial.end { not is_within(@outages, slot) }
    prove every spans: List<Span> {
      if are_interruptions(@log, trial, spans) { spans.is_empty() }
    } by {
      prove are_interruptions(@log, trial, [])
      trials.interruptions_are_unique(@log, trial, spans, [])
    }

    return Lengths {}
  }

  // An interruption of the log isn't one of the trial's if only its upkeep is inside. So it has to
  // reach in between the trial's first interrupted slot and its last.
  core = Span {
    start: max(@outages[from].start, trial.start),
    end: min(@outages[to - 1].end, trial.end),
  }

  prove is_within(@outages, core.start) and is_within(@outages, core.end - 1)
  prove every slot in trial.start..trial.end {
    if is_within(@outages, slot) { core.start <= slot < core.end }
  }

  proof cuts_are_interruptions(@log, @interruptions, core, trial)
  prove every spans: List<Span> {
    if are_interruptions(@log, trial, spans) { spans == @interruptions.cut_spans(core, trial) }
  } by {
    trials.interruptions_are_unique(@log, trial, spans, @interruptions.cut_spans(core, trial))
  }

  @interruptions.measure(core, trial)
}

fn spans_of(log: SlotLog, is_chosen: pure fn(Outcome) -> Bool) -> List<Span> {
  claim are_in_order(result)
  claim every slot: Int {
    is_within(result, slot)
      == any gap in log.gaps { gap.first <= slot <= gap.last and is_chosen(gap.outcome) }
  }

  var spans = List<Span>()
  for at, gap in log.gaps {
    invariant are_in_order(spans)
    invariant every span in spans { at > 0 and span.end <= log.gaps[at - 1].last + 1 }
    invariant every slot: Int {
      is_within(spans, slot) == any i in 0..at {
        log.gaps[i].first <= slot <= log.gaps[i].last and is_chosen(log.gaps[i].outcome)
      }
    }

    if is_chosen(gap.outcome) { spans.push(Span { start: gap.first, end: gap.last + 1 }) }
  }

  spans
}

pub spec fn count_skipped(log: SlotLog, start: Int, end: Int) -> Int {
  range_list(start, end).count(slot => log.lists(slot, :skipped))
}
