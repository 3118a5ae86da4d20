// Adds up what happened in a trial, in a time that doesn't depend on how long the trial is. Trials
// may overlap, so going through each one's part of the log could take hours on a forged record.

import ./slot_log { Outcome, SlotLog }
import ./span_index { Lengths, SpanIndex, are_in_order, cut, reaching_into }
import ./trials { Span, Tolerance, are_interruptions, is_interrupted, is_interruption, is_within }

pub data Tally { interruptions: Lengths, skipped: Int }

pub fn Tally.exceeds(self, tolerance: Tolerance) -> Bool {
  @interruptions.longest > tolerance.longest or @interruptions.total > tolerance.total
}

pub type LogIndex {
  pub readonly log: read SlotLog,
  interruptions: SpanIndex,  // Those of the whole log.
  outages: List<Span>,       // The gaps that interrupt, without the upkeep beside them.
  skips: SpanIndex,
}
  claim are_interruptions(@log, Span { start: @log.start, end: @log.end }, @interruptions.spans)
  claim are_in_order(@outages)
  claim every slot: Int { is_within(@outages, slot) == is_interrupted(@log, slot) }
  claim every slot: Int { is_within(@skips.spans, slot) == @log.lists(slot, :skipped) }

pub fn LogIndex.new(log: SlotLog) -> LogIndex {
  claim identical(result.log, log)

  whole = Span { start: log.start, end: log.end }
  interruptions = trials.interruptions(log, whole) catch _ { panic("a log covers itself") }
  LogIndex {
    log,
    interruptions: SpanIndex(interruptions),
    outages: spans_of(log, trials.interrupts),
    skips: SpanIndex(spans_of(log, outcome => outcome == :skipped)),
  }
}

// Returns none if the log doesn't cover the trial.
pub fn LogIndex.tally(self, trial: Span) -> Tally? {
  claim (result is not none) == (@log.start <= trial.start <= trial.end <= @log.end)
  claim if result is some(tally) {
    tally.interruptions.measures(trials.interruptions(@log, trial))
      and tally.skipped == count_skipped(@log, trial.start, trial.end)
  }

  claim if result is some(tally) {
    tally.interruptions.longest >= 0 and tally.interruptions.total >= 0 and tally.skipped >= 0
  }

  if not (@log.start <= trial.start <= trial.end <= @log.end) { return none }

  proof skips_add_up(self, trial)
  Tally { interruptions: @interruptions_in(trial), skipped: @skips.measure(trial, trial).total }
}

fn LogIndex.interruptions_in(self, trial: Span) -> Lengths {
  proved require @log.start <= trial.start <= trial.end <= @log.end
  claim result.longest >= 0 and result.total >= 0
  claim every spans: List<Span> {
    if are_interruptions(@log, trial, spans) { result.measures(spans) }
  }

  (from, to) = reaching_into(@outages, trial)
  if from == to or trial.start == trial.end {
    prove every slot in trial.start..trial.end { not is_within(@outages, slot) }
    prove every spans: List<Span> {
      if are_interruptions(@log, trial, spans) { spans.is_empty() }
    } by {
      prove are_interruptions(@log, trial, [])
      trials.interruptions_are_unique(@log, trial, spans, [])
    }

    return Lengths {}
  }

  // An interruption of the log isn't one of the trial's if only its upkeep is inside. So it has to
  // reach in between the trial's first interrupted slot and its last.
  core = Span {
    start: max(@outages[from].start, trial.start),
    end: min(@outages[to - 1].end, trial.end),
  }

  prove is_within(@outages, core.start) and is_within(@outages, core.end - 1)
  prove every slot in trial.start..trial.end {
    if is_within(@outages, slot) { core.start <= slot < core.end }
  }

  proof cuts_are_interruptions(@log, @interruptions, core, trial)
  prove every spans: List<Span> {
    if are_interruptions(@log, trial, spans) { spans == @interruptions.cut_spans(core, trial) }
  } by {
    trials.interruptions_are_unique(@log, trial, spans, @interruptions.cut_spans(core, trial))
  }

  @interruptions.measure(core, trial)
}

fn spans_of(log: SlotLog, is_chosen: pure fn(Outcome) -> Bool) -> List<Span> {
  claim are_in_order(result)
  claim every slot: Int {
    is_within(result, slot)
      == any gap in log.gaps { gap.first <= slot <= gap.last and is_chosen(gap.outcome) }
  }

  var spans = List<Span>()
  for at, gap in log.gaps {
    invariant are_in_order(spans)
    invariant every span in spans { at > 0 and span.end <= log.gaps[at - 1].last + 1 }
    invariant every slot: Int {
      is_within(spans, slot) == any i in 0..at {
        log.gaps[i].first <= slot <= log.gaps[i].last and is_chosen(log.gaps[i].outcome)
      }
    }

    if is_chosen(gap.outcome) { spans.push(Span { start: gap.first, end: gap.last + 1 }) }
  }

  spans
}

pub spec fn count_skipped(log: SlotLog, start: Int, end: Int) -> Int {
  range_list(start, end).count(slot => log.lists(slot, :skipped))
}

// Cutting the log's interruptions down to a trial gives the trial's own, if `core` runs from the
// trial's first interrupted slot to its last.
proof fn cuts_are_interruptions(log: SlotLog, index: SpanIndex, core: Span, trial: Span) {
  require are_interruptions(log, Span { start: log.start, end: log.end }, index.spans)
  require log.start <= trial.start <= core.start < core.end <= trial.end <= log.end
  require is_interrupted(log, core.start) and is_interrupted(log, core.end - 1)
  require every slot in trial.start..trial.end {
    if is_interrupted(log, slot) { core.start <= slot < core.end }
  }

  claim are_interruptions(log, trial, index.cut_spans(core, trial))

  (from, to) = reaching_into(index.spans, core)
  cuts = index.cut_spans(core, trial)
  prove cuts.size == to - from
    and every at in from..to { cuts[at - from] == cut(index.spans[at], trial) }
  prove trials.are_apart(cuts)
  prove every at in 0..cuts.size { is_interruption(log, trial, cuts[at]) } by {
    cut_is_interruption(log, index.spans[from + at], core, trial)
  }

  prove every slot in core.start..core.end {
    every at in 0..index.spans.size {
      if index.spans[at].start <= slot < index.spans[at].end {
        from <= at < to
          and cuts[at - from].start <= slot < cuts[at - from].end
          and is_within(cuts, slot)
      }
    }
  }
}

proof fn cut_is_interruption(log: SlotLog, span: Span, core: Span, trial: Span) {
  require is_interruption(log, Span { start: log.start, end: log.end }, span)
  require log.start <= trial.start <= core.start < core.end <= trial.end <= log.end
  require is_interrupted(log, core.start) and is_interrupted(log, core.end - 1)
  require span.end > core.start and span.start < core.end
  claim is_interruption(log, trial, cut(span, trial))
}

proof fn skips_add_up(index: LogIndex, trial: Span) {
  require 0 <= trial.start <= trial.end
  claim index.skips.cut_spans(trial, trial).sum(span => span.end - span.start)
    == count_skipped(index.log, trial.start, trial.end)

  spans = index.skips.spans
  (from, to) = reaching_into(spans, trial)
  cuts = index.skips.cut_spans(trial, trial)
  prove cuts.size == to - from and every at in from..to { cuts[at - from] == cut(spans[at], trial) }
  prove every slot in trial.start..trial.end {
    every at in 0..spans.size {
      if spans[at].start <= slot < spans[at].end {
        from <= at < to
          and cuts[at - from].start <= slot < cuts[at - from].end
          and is_within(cuts, slot)
      }
    }
  }

  prove every slot in trial.start..trial.end { is_within(cuts, slot) == is_within(spans, slot) }
  lengths_count_the_slots(index.log, cuts, trial.start, trial.end)
}

proof fn lengths_count_the_slots(log: SlotLog, spans: [Span], start: Int, end: Int) {
  require start <= end and every span in spans { start <= span.start <= span.end <= end }
  require every j in 0..spans.size {
    every i in 0..j { spans[i].end <= spans[j].start }
  }

  require every slot in start..end { is_within(spans, slot) == log.lists(slot, :skipped) }
  decreases spans.size
  claim count_skipped(log, start, end) == spans.sum(span => span.end - span.start)

  if spans.last() is some(last) {
    lengths_count_the_slots(log, spans[..spans.size - 1], start, last.start)
    range_list_join(start, last.start, end)
    range_list_join(last.start, last.end, end)
    prove every slot in last.end..end { not log.lists(slot, :skipped) }
    prove count_skipped(log, last.end, end) == 0
    prove every slot in last.start..last.end { log.lists(slot, :skipped) }
    prove count_skipped(log, last.start, last.end) == last.end - last.start
  }
}
