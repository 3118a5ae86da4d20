// Narrows one wide pair down, a probe at a time. It probes the pair's four quarters, splits the
// best of them in the same way, and so gets to a narrow pair in 3 * 4 probes.
//
// Where the best quarter may only be glare, it looks more closely. A wide pair then takes up to
// 4 + 16 + 2 * 4 probes, and may give two narrow pairs.

import ./beams { Pair, Path, Strength }
import ./failures { Failures }
import ./glare { Glare }

type QuarterIndex = u8 where it < 4

pub type Narrowing {
  parent: Pair,  // The pair whose quarters are being probed.
  next: QuarterIndex,
  heard: List<Path>,   // The quarters that were heard so far, at the width that's being probed.
  rivals: List<Pair>,  // Other pairs to split before the best of all their quarters is chosen.
  put_off: Pair?,      // A pair to narrow down afterward.
}
  claim @parent.width != :narrow and @put_off?.width != :narrow
  claim every path in @heard { path.pair.width == @parent.quarter(0).width }
  claim every rival in @rivals { rival.width == @parent.width }

// The narrow pair that a reading has led to, if any, and whether the wide pair is done with.
pub data Progress { found: Path?, is_finished: Bool }

const under_way = Progress { found: none, is_finished: false }

pub fn Narrowing.new(wide: Pair) -> Narrowing {
  proved require wide.width == :wide

  Narrowing { parent: wide, next: 0, heard: [], rivals: [], put_off: none }
}

pub fn Narrowing.next_pair(self) -> Pair { @parent.quarter(@next) }

// Takes the reading for `next_pair`.
pub fn Narrowing.record(
  edit self,
  reading: Strength?,
  glare: Glare,
  failures: Failures,
) -> Progress {
  claim if result.found is some(path) { path.pair.width == :narrow }

  if reading is some(strength) { @heard.push(Path { pair: @next_pair(), strength }) }
  if @next < 3 {
    @next += 1
    return under_way
  }

  @next = 0
  if @rivals.pop() is some(rival) {
    @parent = rival
    return under_way
  }

  best = strongest(@heard)
  if best is some(path) and path.pair.width != :narrow {
    if not glare.may_explain(path, failures) {
      @split(path.pair)
    } else if path.pair.width == :medium {
      @split_all_heard(path)
    } else {
      @split_clear_first(path, glare, failures)
    }

    return under_way
  }

  pair = @put_off.take() else return Progress { found: best, is_finished: true }
  @split(pair)
  Progress { found: best, is_finished: false }
}

fn Narrowing.split(edit self, pair: Pair) {
  proved require pair.width != :narrow and @rivals.is_empty()

  @heard.clear()
  @parent = pair
}

// A medium pair is wide enough to hear glare and hold a reflection too, so its reading can't rule
// it in or out. All that were heard are split, and the choice is made among their fine pairs.
fn Narrowing.split_all_heard(edit self, best: Path) {
  proved require @heard.has(best) and best.pair.width == :medium and @rivals.is_empty()

  others = @heard.filter(other => other != best).map(other => other.pair)
  @split(best.pair)
  @rivals = others
}

// A fine pair that hears glare is too near its source to hold a path that could be told from it. So
// the best one that's clear of glare goes first. The best of all is only put off, since it may be a
// real path after all.
fn Narrowing.split_clear_first(edit self, best: Path, glare: Glare, failures: Failures) {
  proved require @heard.has(best) and best.pair.width != :narrow and @rivals.is_empty()

  clear = strongest(@heard.filter(path => not glare.may_explain(path, failures)))
    else return @split(best.pair)
  @put_off = best.pair
  @split(clear.pair)
}

fn strongest(paths: [Path]) -> Path? { paths.min_by(path => -Int(path.strength)) }
