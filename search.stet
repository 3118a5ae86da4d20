// A search from wide beams to narrow ones, taken one probe at a time.
//
// It sweeps the 16 wide pairs, and then narrows down each one that was heard, strongest first. So
// the first narrow pair usually takes 16 + 12 probes, where trying them all would take 1,024. When
// no wide pair remains, the round is over, and it begins again.

import ./beams { Pair, Path, Strength, wide_pair, wide_pair_count }
import ./failures { Failures }
import ./glare { Glare }
import ./narrowing { Narrowing }

type WideIndex = u8 where it < wide_pair_count

type Stage = sweeping(WideIndex) | narrowing(Narrowing)

pub type Search {
  stage: Stage,
  leads: [Strength?; wide_pair_count],  // The wide pairs that were heard and not yet narrowed down.
  glare: Glare,
}

pub fn Search.new(usable: Strength) -> Search {
  Search { stage: :sweeping(0), leads: [none; wide_pair_count], glare: Glare(usable) }
}

pub fn Search.is_between_rounds(self) -> Bool { @stage is :sweeping(0) }

pub fn Search.note_swap(edit self, to: Pair) { @glare.note_swap(to) }

pub fn Search.next_pair(self) -> Pair {
  match @stage {
    :sweeping(index) => wide_pair(index)
    :narrowing(narrowing) => narrowing.next_pair()
  }
}

// Takes the reading for `next_pair`. Returns a narrow pair whenever it has arrived at one.
pub fn Search.record(edit self, reading: Strength?, failures: Failures) -> Path? {
  claim if result is some(path) { path.pair.width == :narrow }

  match edit @stage {
    :sweeping(index) => {
      @leads[index] = reading
      if index + 1 < wide_pair_count { index += 1 } else { @follow_next_lead(failures) }
      none
    }
    :narrowing(narrowing) => {
      progress = narrowing.record(reading, @glare, failures)
      if progress.found is some(found) { @glare.add_find(found) }
      if progress.is_finished { @follow_next_lead(failures) }
      progress.found
    }
  }
}

// A wide pair that was heard. `failed_at` is the step in which a suspect there last failed, or 0.
data Lead { index: WideIndex, strength: Strength, failed_at: Int }

// A wide pair that covers a suspect goes after the others, and the one with the latest failure goes
// last of all. So a link that searches again after each failure takes the paths in turn.
fn Lead.goes_before(self, other: Lead) -> Bool {
  if @failed_at == other.failed_at {
    @strength > other.strength
  } else {
    @failed_at < other.failed_at
  }
}

fn Search.follow_next_lead(edit self, failures: Failures) {
  var next: Lead? = none
  for index, reading in @leads {
    strength = reading else continue
    lead = Lead { index: u8(index), strength, failed_at: failures.recency(wide_pair(index)) }
    if next is some(best) and not lead.goes_before(best) { continue }
    next = lead
  }

  if next is some(lead) {
    @leads[lead.index] = none
    @stage = :narrowing(Narrowing(wide_pair(lead.index)))
  } else {
    @stage = :sweeping(0)
    @glare.end_round()
  }
}
