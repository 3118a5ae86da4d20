// What a link that's down tries before any search: its fallbacks, and its previous path.
//
// The previous path is a working one that the link has swapped away from, in case the new one
// carries nothing. It may arrive too near the new one to be a fallback, so it's remembered
// separately. It's owed one try, unless a frame gets through first.

import ./beams { Pair, Path }
import ./fallbacks { Fallbacks }

pub type Reserves { pub fallbacks: Fallbacks, pub readonly previous: Path? }

pub fn Reserves.new() -> Reserves { Reserves { fallbacks: Fallbacks(), previous: none } }

// The order in which they're tried, which is strongest first. The previous path goes first in a
// tie, and isn't listed again if it's a fallback too.
pub spec fn Reserves.in_order(self) -> [Path] {
  claim every fallback in @fallbacks.paths() { result.has(fallback) }
  claim if @previous is some(previous) { result.any(reserve => reserve.pair == previous.pair) }
  claim every at in 1..result.size { result[at - 1].strength >= result[at].strength }

  paths = @fallbacks.paths()
  previous = @previous else return paths
  if paths.any(fallback => fallback.pair == previous.pair) { return paths }
  at = paths.find_where(fallback => fallback.strength <= previous.strength) else paths.size
  paths[..at] + [previous] + paths[at..]
}

// A path that the link leaves is owed a try if it has worked. Swapping back counts as that try.
pub fn Reserves.note_swap(edit self, from: Path, to: Pair, has_worked: Bool) {
  if has_worked { @previous = from }
  @note_try(to)
}

// A frame has got through, so the link needs no way back.
pub fn Reserves.note_acknowledgment(edit self) { @previous = none }

// Returns the next path to try, and forgets it.
pub fn Reserves.take_next(edit self) -> Path? {
  spec before = (old @fallbacks).paths()
  claim result == (old self).in_order().first()
  claim if result is not none { @in_order() == (old self).in_order()[1..] }
  claim if result is some(taken) and before.first()?.pair == taken.pair {
    @fallbacks.paths() == before[1..]
      and every fallback in @fallbacks.paths() { not fallback.pair.arrives_near(taken.pair) }
  } else {
    @fallbacks.paths() == before
  }

  if @is_previous_next() { return @previous.take() }
  strongest = try @fallbacks.take_strongest()
  @note_try(strongest.pair)
  strongest
}

fn Reserves.is_previous_next(self) -> Bool {
  previous = @previous else return false
  @fallbacks.paths()
    .all(other => other.pair != previous.pair and other.strength <= previous.strength)
}

fn Reserves.note_try(edit self, pair: Pair) {
  if @previous?.pair == pair { @previous = none }
}
