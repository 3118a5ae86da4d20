// The lemmas for tallies.stet.

part of tallies

// Cutting the log's interruptions down to a trial gives the trial's own, if `core` runs from the
// trial's first interrupted slot to its last.
proof fn cuts_are_interruptions(log: SlotLog, index: SpanIndex, core: Span, trial: Span) {
  require are_interruptions(log, Span { start: log.start, end: log.end }, index.spans)
  require log.start <= trial.start <= core.start < core.end <= trial.end <= log.end
  require is_interrupted(log, core.start) and is_interrupted(log, core.end - 1)
  require every slot in trial.start..trial.end {
    if is_interrupted(log, slot) { core.start <= slot < core.end }
  }

  claim are_interruptions(log, trial, index.cut_spans(core, trial))

  (from, to) = reaching_into(index.spans, core)
  cuts = index.cut_spans(core, trial)
  prove cuts.size == to - from
    and every at in from..to { cuts[at - from] == cut(index.spans[at], trial) }
  prove trials.are_apart(cuts)
  prove every at in 0..cuts.size { is_interruption(log, trial, cuts[at]) } by {
    cut_is_interruption(log, index.spans[from + at], core, trial)
  }

  prove every slot in core.start..core.end {
    every at in 0..index.spans.size {
      if index.spans[at].start <= slot < index.spans[at].end {
        from <= at < to
          and cuts[at - from].start <= slot < cuts[at - from].end
          and is_within(cuts, slot)
      }
    }
  }
}

proof fn cut_is_interruption(log: SlotLog, span: Span, core: Span, trial: Span) {
  require is_interruption(log, Span { start: log.start, end: log.end }, span)
  require log.start <= trial.start <= core.start < core.end <= trial.end <= log.end
  require is_interrupted(log, core.start) and is_interrupted(log, core.end - 1)
  require span.end > core.start and span.start < core.end
  claim is_interruption(log, trial, cut(span, trial))
}

proof fn skips_add_up(index: LogIndex, trial: Span) {
  require 0 <= trial.start <= trial.end
  claim index.skips.cut_spans(trial, trial).sum(span => span.end - span.start)
    == count_skipped(index.log, trial.start, trial.end)

  spans = index.skips.spans
  (from, to) = reaching_into(spans, trial)
  cuts = index.skips.cut_spans(trial, trial)
  prove cuts.size == to - from and every at in from..to { cuts[at - from] == cut(spans[at], trial) }
  prove every slot in trial.start..trial.end {
    every at in 0..spans.size {
      if spans[at].start <= slot < spans[at].end {
        from <= at < to
          and cuts[at - from].start <= slot < cuts[at - from].end
          and is_within(cuts, slot)
      }
    }
  }

  prove every slot in trial.start..trial.end { is_within(cuts, slot) == is_within(spans, slot) }
  lengths_count_the_slots(index.log, cuts, trial.start, trial.end)
}

proof fn lengths_count_the_slots(log: SlotLog, spans: [Span], start: Int, end: Int) {
  require start <= end and every span in spans { start <= span.start <= span.end <= end }
  require every j in 0..spans.size {
    every i in 0..j { spans[i].end <= spans[j].start }
  }

  require every slot in start..end { is_within(spans, slot) == log.lists(slot, :skipped) }
  decreases spans.size
  claim count_skipped(log, start, end) == spans.sum(span => span.end - span.start)

  if spans.last() is some(last) {
    lengths_count_the_slots(log, spans[..spans.size - 1], start, last.start)
    range_list_join(start, last.start, end)
    range_list_join(last.start, last.end, end)
    prove every slot in last.end..end { not log.lists(slot, :skipped) }
    prove count_skipped(log, last.end, end) == 0
    prove every slot in last.start..last.end { log.lists(slot, :skipped) }
    prove count_skipped(log, last.start, last.end) == last.end - last.start
  }
}
