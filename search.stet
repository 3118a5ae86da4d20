// A search from wide beams to narrow ones, taken one probe at a time.
//
// It sweeps the 16 wide pairs. Then it narrows down each one that was heard, strongest first, by
// probing its four quarters and keeping the best. So the first narrow pair takes 16 + 3 * 4 probes,
// where trying them all would take 1,024. When no wide pair is left, it begins again.
//
// A wide pair that covers a suspect goes after the others, and the one with the latest failure goes
// last of all. So a link that searches again after each failure takes the paths in turn.

import ./beams { Pair, Path, Strength, wide_pair, wide_pair_count }
import ./failures { Failures }

type WideIndex = u8 where it < wide_pair_count
type QuarterIndex = u8 where it < 4

data Narrowing { parent: Pair, next: QuarterIndex = 0, best: Path? = none }
  where parent.width != :narrow

type Stage = sweeping(WideIndex) | narrowing(Narrowing)

pub type Search {
  stage: Stage,
  leads: [Strength?; wide_pair_count],  // The wide pairs that were heard and not yet narrowed down.
}

pub fn Search.new() -> Search {
  Search { stage: :sweeping(0), leads: [none; wide_pair_count] }
}

pub fn Search.is_between_rounds(self) -> Bool { @stage is :sweeping(0) }

pub fn Search.next_pair(self) -> Pair {
  match @stage {
    :sweeping(index) => wide_pair(index)
    :narrowing(narrowing) => narrowing.parent.quarter(narrowing.next)
  }
}

// Takes the reading for `next_pair`. Returns a narrow pair whenever it has arrived at one.
pub fn Search.record(edit self, reading: Strength?, failures: Failures = Failures()) -> Path? {
  claim if result is some(path) { path.pair.width == :narrow }

  match @stage {
    :sweeping(index) => {
      @leads[index] = reading
      if index + 1 < wide_pair_count {
        @stage = :sweeping(index + 1)
      } else {
        @follow_next_lead(failures)
      }

      none
    }
    :narrowing(narrowing) => @narrow_down(narrowing, reading, failures)
  }
}

fn Search.narrow_down(
  edit self,
  narrowing: Narrowing,
  reading: Strength?,
  failures: Failures,
) -> Path? {
  var best = narrowing.best
  if reading is some(strength) and not (best is some(path) and path.strength >= strength) {
    best = Path { pair: narrowing.parent.quarter(narrowing.next), strength }
  }

  if narrowing.next < 3 {
    @stage = :narrowing(Narrowing { parent: narrowing.parent, next: narrowing.next + 1, best })
    return none
  }

  if best is some(path) and path.pair.width != :narrow {
    @stage = :narrowing(Narrowing { parent: path.pair })
    return none
  }

  @follow_next_lead(failures)
  best
}

fn Search.follow_next_lead(edit self, failures: Failures) {
  var next: WideIndex? = none, top = (Int.max_value(), 0)
  for index, lead in @leads {
    strength = lead else continue
    rank = (failures.recency(wide_pair(index)), -Int(strength))
    if rank < top { (next, top) = (u8(index), rank) }
  }

  if next is some(index) {
    @leads[index] = none
    @stage = :narrowing(Narrowing { parent: wide_pair(index) })
  } else {
    @stage = :sweeping(0)
  }
}
