// A search from wide beams to narrow ones, taken one probe at a time.
//
// It sweeps the 16 wide pairs. Then it narrows down each one that was heard, strongest first, by
// probing its four quarters and keeping the best. So the first narrow pair takes 16 + 3 * 4 probes,
// where trying them all would take 1,024. When no wide pair is left, it begins again.
//
// If the best medium pair may only be glare, it splits every medium pair that it heard there. If
// the best of those fine pairs may be glare too, it narrows down the best one that's clear, and
// then that one. So a wide pair takes up to 4 + 16 + 2 * 4 probes, and may give two narrow pairs.
//
// A wide pair that covers a suspect goes after the others, and the one with the latest failure goes
// last of all. So a link that searches again after each failure takes the paths in turn.

import ./beams { Pair, Path, Strength, wide_pair, wide_pair_count }
import ./failures { Failures }
import ./glare { Glare }

type WideIndex = u8 where it < wide_pair_count
type QuarterIndex = u8 where it < 4

data Narrowing { parent: Pair, next: QuarterIndex = 0 } where parent.width != :narrow

type Stage = sweeping(WideIndex) | narrowing(Narrowing)

pub type Search {
  stage: Stage,
  leads: [Strength?; wide_pair_count],  // The wide pairs that were heard and not yet narrowed down.

  heard: List<Path>,   // The quarters that were heard so far, at the width that's being probed.
  rivals: List<Pair>,  // Other pairs to split before the best of all their quarters is chosen.
  put_off: Pair?,      // A pair to narrow down before the next lead.
  glare: Glare,
}
  claim @put_off?.width != :narrow
  claim if @stage is :narrowing(Narrowing { parent, .. }) {
    (every path in @heard { path.pair.width == parent.quarter(0).width })
      and every rival in @rivals { rival.width == parent.width }
  } else {
    @heard.is_empty() and @rivals.is_empty()
  }

pub fn Search.new(usable: Strength = Strength.min_value()) -> Search {
  Search {
    stage: :sweeping(0),
    leads: [none; wide_pair_count],
    heard: [],
    rivals: [],
    put_off: none,
    glare: Glare(usable),
  }
}

pub fn Search.is_between_rounds(self) -> Bool { @stage is :sweeping(0) }

pub fn Search.note_swap(edit self, to: Pair) { @glare.note_swap(to) }

pub fn Search.next_pair(self) -> Pair {
  match @stage {
    :sweeping(index) => wide_pair(index)
    :narrowing(narrowing) => narrowing.parent.quarter(narrowing.next)
  }
}

// Takes the reading for `next_pair`. Returns a narrow pair whenever it has arrived at one.
pub fn Search.record(edit self, reading: Strength?, failures: Failures = Failures()) -> Path? {
  claim if result is some(path) { path.pair.width == :narrow }

  match @stage {
    :sweeping(index) => {
      @leads[index] = reading
      if index + 1 < wide_pair_count {
        @stage = :sweeping(index + 1)
      } else {
        @follow_next_lead(failures)
      }

      none
    }
    :narrowing(narrowing) => @narrow_down(narrowing, reading, failures)
  }
}

fn Search.narrow_down(
  edit self,
  narrowing: Narrowing,
  reading: Strength?,
  failures: Failures,
) -> Path? {
  proved require @stage == :narrowing(narrowing)

  if reading is some(strength) {
    @heard.push(Path { pair: narrowing.parent.quarter(narrowing.next), strength })
  }

  if narrowing.next < 3 {
    @stage = :narrowing(Narrowing { parent: narrowing.parent, next: narrowing.next + 1 })
    return none
  }

  if @rivals.pop() is some(parent) {
    @stage = :narrowing(Narrowing { parent })
    return none
  }

  best = strongest(@heard)
  if best is some(path) and path.pair.width != :narrow {
    @split_best(path, failures)
    return none
  }

  @heard.clear()
  if best is some(found) { @glare.add_find(found) }
  if @put_off.take() is some(parent) {
    @stage = :narrowing(Narrowing { parent })
  } else {
    @follow_next_lead(failures)
  }

  best
}

// Goes on to the next width. If the best pair may only be glare, others get a turn as well.
fn Search.split_best(edit self, best: Path, failures: Failures) {
  proved require @heard.has(best) and best.pair.width != :narrow and @rivals.is_empty()

  var parent = best.pair
  if @glare.may_explain(best, failures) {
    if best.pair.width == :medium {
      @rivals = @heard.filter(other => other != best).map(other => other.pair)
    } else if strongest(@heard.filter(path => not @glare.may_explain(path, failures)))
        is some(clear) {
      @put_off = best.pair
      parent = clear.pair
    }
  }

  @heard.clear()
  @stage = :narrowing(Narrowing { parent })
}

fn strongest(paths: [Path]) -> Path? { paths.min_by(path => -Int(path.strength)) }

fn Search.follow_next_lead(edit self, failures: Failures) {
  proved require @heard.is_empty() and @rivals.is_empty()

  var next: WideIndex? = none, top = (Int.max_value(), 0)
  for index, lead in @leads {
    strength = lead else continue
    rank = (failures.recency(wide_pair(index)), -Int(strength))
    if rank < top { (next, top) = (u8(index), rank) }
  }

  if next is some(index) {
    @leads[index] = none
    @stage = :narrowing(Narrowing { parent: wide_pair(index) })
  } else {
    @stage = :sweeping(0)
    @glare.end_round()
  }
}
