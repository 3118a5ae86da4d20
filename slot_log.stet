// The record of every slot that carried no data.

// What became of a slot. Only `carried` means that a beam carried data.
pub type Outcome =
  | carried   // A frame was sent and acknowledged.
  | idle      // An empty frame was sent and acknowledged.
  | upkeep    // A probe out of the budget, while the link was up.
  | lost      // A frame was sent and not acknowledged.
  | fallback  // A probe of a fallback, or of the path that the link had left, while it was down.
  | search    // A probe of a full search, while the link was down.
  | skipped   // The caller didn't run the link.

// A number of slots from one probe to the next. With less than 2, no data would ever be sent.
pub type Period = Int where it >= 2

// The slots `first`, `first + stride` and so on up to `last`, none of which carried data. The
// stride is 1 except for upkeep, so that a healthy link needs one entry however long it runs.
pub data Gap { first: Int, last: Int, stride: Int, outcome: Outcome }
  where 0 <= first <= last and stride >= 1 and (last - first) % stride == 0

pub spec fn Gap.covers(self, slot: Int) -> Bool {
  @first <= slot <= @last and (slot - @first) % @stride == 0
}

// Covers the slots from `start` up to but not including `end`. Its gaps are in order.
pub type SlotLog {
  pub readonly start: Int,
  pub readonly end: Int,
  pub readonly gaps: List<Gap>,

  // The link's probe period when the log began. It's only here to be written into saved pieces, and
  // has no effect on the gaps, whose strides come from `record`.
  period_to_save: Period,
}
  claim 0 <= @start <= @end
  claim every gap in @gaps {
    @start <= gap.first and gap.last < @end and gap.outcome != :carried
  }
  claim every gap in @gaps { gap.outcome == :upkeep or gap.stride == 1 }
  claim every gap in @gaps { gap.outcome != :upkeep or gap.stride > 1 }
  claim every j in 0..@gaps.size {
    every i in 0..j { @gaps[i].last < @gaps[j].first }
  }

// Whether the log has this slot down as one that carried no data, for this reason.
pub spec fn SlotLog.lists(self, slot: Int, outcome: Outcome) -> Bool {
  any gap in @gaps { gap.covers(slot) and gap.outcome == outcome }
}

// Whether the log gives each of another log's slots the outcome that it has there.
pub spec fn SlotLog.includes(self, part: SlotLog) -> Bool {
  every slot in part.start..part.end { @outcome_at(slot) == part.outcome_at(slot) }
}

pub fn starting_at(start: Int, period_to_save: Period) -> SlotLog {
  require start >= 0

  SlotLog { start, end: start, gaps: [], period_to_save }
}

// What a log is made of, in a form that can be saved. It needn't make a valid log. The fields'
// names are part of the saved bytes, so they can't change.
pub data Parts { start: Int, end: Int, gaps: List<Gap>, upkeep_period: Period }

pub spec fn has_parts(log: SlotLog, parts: Parts) -> Bool {
  log.start == parts.start
    and log.end == parts.end
    and log.gaps == parts.gaps
    and log.period_to_save == parts.upkeep_period
}

pub fn to_parts(log: SlotLog) -> Parts {
  Parts { start: log.start, end: log.end, gaps: log.gaps, upkeep_period: log.period_to_save }
}

// Returns none unless the parts keep all of a log's rules. Among them is that upkeep is never every
// slot of a gap: callers step through upkeep slot by slot, and a forged gap could last for ever.
pub fn from_parts(take parts: Parts) -> SlotLog? {
  claim every log: SlotLog {
    if has_parts(log, old parts) { identical(result, log) }
  }

  Parts { start, end, gaps, upkeep_period } = take parts
  if not (0 <= start <= end) { return none }

  var next_free = start
  for gap in gaps {
    if gap.first < next_free or gap.last >= end or gap.outcome == :carried { return none }
    if (gap.outcome == :upkeep) != (gap.stride > 1) { return none }
    next_free = gap.last + 1
  }

  SlotLog { start, end, gaps, period_to_save: upkeep_period }
}

// Adds the next slot, in which the link had this probe period.
pub fn record(edit log: SlotLog, outcome: Outcome, period: Period) {
  claim log.start == old log.start and log.end == old log.end + 1
  claim every slot: Int {
    every listed: Outcome {
      log.lists(slot, listed)
        == ((old log).lists(slot, listed)
          or (slot == old log.end and listed == outcome and outcome != :carried))
    }
  }

  if outcome != :carried {
    stride = if outcome == :upkeep { period } else { 1 }
    add(edit log.gaps, Gap { first: log.end, last: log.end, stride, outcome })
  }

  log.end += 1
}

pub fn record_skipped(edit log: SlotLog, count: u32) {
  claim log.start == old log.start and log.end == old log.end + count
  claim every slot: Int {
    every listed: Outcome {
      log.lists(slot, listed)
        == ((old log).lists(slot, listed) or (old log.end <= slot < log.end and listed == :skipped))
    }
  }

  if count == 0 { return }
  first = log.end
  log.end = first.checked_add(count) else panic("slot numbers last for millions of years")
  add(edit log.gaps, Gap { first, last: log.end - 1, stride: 1, outcome: :skipped })
}

// The later log doesn't start at the slot where the earlier one ends.
pub data NotAdjacent { earlier_end: Int, later_start: Int }

NotAdjacent is Shown {
  fn text(self) -> Text {
    "a log that ends at slot {@earlier_end} can't be joined to one that starts at {@later_start}"
  }
}

// Adds a log that starts where this one ends, as if this one had never been taken.
pub fn SlotLog.join(edit self, later: SlotLog) fails NotAdjacent {
  claim succeeds == (later.start == old @end)
  claim if fails { identical(self, old self) }
  claim if succeeds { @start == old @start and @end == later.end }
  claim if succeeds {
    every slot: Int {
      every listed: Outcome {
        @lists(slot, listed) == ((old self).lists(slot, listed) or later.lists(slot, listed))
      }
    }
  }

  claim if succeeds { @includes(old self) and @includes(later) }

  if later.start != @end {
    fail NotAdjacent { earlier_end: @end, later_start: later.start }
  }

  @end = later.end
  if later.gaps.first() is some(first) {
    add(edit @gaps, first)
    @gaps.extend(later.gaps[1..])
  }
}

fn add(edit gaps: List<Gap>, gap: Gap) {
  if edit gaps.last() is some(latest) and gap.continues(latest) {
    latest.last = gap.last
  } else {
    gaps.push(gap)
  }
}

fn Gap.continues(self, earlier: Gap) -> Bool {
  @outcome == earlier.outcome and @stride == earlier.stride and @first - earlier.last == @stride
}

// Returns none for a slot that the log doesn't cover.
pub fn SlotLog.outcome_at(self, slot: Int) -> Outcome? {
  claim (result is not none) == (@start <= slot < @end)
  claim every listed: Outcome {
    @lists(slot, listed) == (result == listed and listed != :carried)
  }

  if not (@start <= slot < @end) { return none }
  gap = @gaps.get(@gaps.partition_point(gap => gap.last < slot)) else return :carried
  if gap.first <= slot and (slot - gap.first) % gap.stride == 0 { gap.outcome } else { :carried }
}

// The number of slots that had this outcome.
pub fn SlotLog.count(self, outcome: Outcome) -> Int {
  claim result == range_list(@start, @end).count(slot => if outcome == :carried {
    not @gaps.any(gap => gap.covers(slot))
  } else {
    @lists(slot, outcome)
  })

  if outcome == :carried {
    // The slots that are in no gap are those that are left when the gaps are taken away.
    prove range_list(@start, @end).count(slot => not @gaps.any(gap => gap.covers(slot)))
      == @end - @start - count_covered(@gaps, @start, @end, _ => true)

    return @end - @start - @slots_in_gaps(_ => true)
  }

  @slots_in_gaps(gap => gap.outcome == outcome)
}

fn SlotLog.slots_in_gaps(self, is_chosen: pure fn(Gap) -> Bool) -> Int {
  claim result == count_covered(@gaps, @start, @end, is_chosen)

  proof sizes_add_up(@gaps, @start, @end, is_chosen)
  @gaps.sum(gap => if is_chosen(gap) { gap.size() } else { 0 })
}

fn Gap.size(self) -> Int {
  require @last < Int.max_value()
  claim result >= 1

  (@last - @first) / @stride + 1
}

// Gaps don't overlap, so the sizes of any that are chosen add up to the slots that they cover.
proof fn sizes_add_up(gaps: [Gap], start: Int, end: Int, is_chosen: fn(Gap) -> Bool) {
  require start <= end and every gap in gaps { start <= gap.first and gap.last < end }
  require every j in 0..gaps.size {
    every i in 0..j { gaps[i].last < gaps[j].first }
  }

  decreases gaps.size
  claim count_covered(gaps, start, end, is_chosen)
    == gaps.sum(gap => if is_chosen(gap) { (gap.last - gap.first) / gap.stride + 1 } else { 0 })

  if gaps.last() is some(last) {
    earlier = gaps[..gaps.size - 1]
    sizes_add_up(earlier, start, last.first, is_chosen)

    // The slots fall into three parts: before the last gap, within it, and after it.
    range_list_join(start, last.first, end)
    range_list_join(last.first, last.last + 1, end)
    count_strides(last, last.last)
    prove count_covered(gaps, start, last.first, is_chosen)
      == count_covered(earlier, start, last.first, is_chosen)
    prove count_covered(gaps, last.last + 1, end, is_chosen) == 0
    prove count_covered(gaps, last.first, last.last + 1, is_chosen)
      == if is_chosen(last) {
        range_list(last.first, last.last + 1).count(slot => last.covers(slot))
      } else {
        0
      }
  }
}

spec fn count_covered(gaps: [Gap], start: Int, end: Int, is_chosen: fn(Gap) -> Bool) -> Int {
  range_list(start, end).count(slot => gaps.any(gap => gap.covers(slot) and is_chosen(gap)))
}

proof fn count_strides(gap: Gap, through: Int) {
  require gap.first <= through <= gap.last
  decreases through - gap.first
  claim range_list(gap.first, through + 1).count(slot => gap.covers(slot))
    == (through - gap.first) / gap.stride + 1

  if through > gap.first { count_strides(gap, through - 1) }
}
