// Adds up what happened in a trial, in a time that doesn't depend on how long the trial is. Trials
// may overlap, so going through each one's part of the log could take hours on a forged record.

import ./slot_log { Outcome, SlotLog }
import ./span_index { Lengths, SpanIndex, reaching_into }
import ./trials { Span, Tolerance }

pub data Tally { interruptions: Lengths, skipped: Int }

pub fn Tally.exceeds(self, tolerance: Tolerance) -> Bool {
  @interruptions.longest > tolerance.longest or @interruptions.total > tolerance.total
}

pub type LogIndex {
  covered: Span,
  interruptions: SpanIndex,  // Those of the whole log.
  outages: List<Span>,       // The gaps that interrupt, without the upkeep beside them.
  skips: SpanIndex,
}

pub fn LogIndex.new(log: SlotLog) -> LogIndex {
  covered = Span { start: log.start, end: log.end }
  interruptions = trials.interruptions(log, covered) catch _ { panic("a log covers itself") }
  LogIndex {
    covered,
    interruptions: SpanIndex(interruptions),
    outages: spans_of(log, trials.interrupts),
    skips: SpanIndex(spans_of(log, outcome => outcome == :skipped)),
  }
}

// Returns none if the log doesn't cover the trial.
pub fn LogIndex.tally(self, trial: Span) -> Tally? {
  if not (@covered.start <= trial.start <= trial.end <= @covered.end) { return none }

  Tally { interruptions: @interruptions_in(trial), skipped: @skips.measure(trial, trial).total }
}

fn LogIndex.interruptions_in(self, trial: Span) -> Lengths {
  (from, to) = reaching_into(@outages, trial)
  if from == to or trial.start == trial.end { return Lengths {} }

  // An interruption of the log isn't one of the trial's if only its upkeep is inside. So it has to
  // reach in between the trial's first interrupted slot and its last.
  core = Span {
    start: max(@outages[from].start, trial.start),
    end: min(@outages[to - 1].end, trial.end),
  }

  @interruptions.measure(core, trial)
}

fn spans_of(log: SlotLog, is_chosen: pure fn(Outcome) -> Bool) -> List<Span> {
  var spans = List<Span>()
  for gap in log.gaps {
    if is_chosen(gap.outcome) { spans.push(Span { start: gap.first, end: gap.last + 1 }) }
  }

  spans
}
