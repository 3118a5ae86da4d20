// The pairs that have failed: the link moved to each, and went down with no frame acknowledged
// there.

import ./beams { Pair }

// A search finds one path in each wide pair, so this is enough to give them all a turn.
const capacity = 16

pub type Failures {
  pairs: List<Pair>,  // Oldest first.
}

pub fn Failures.new() -> Failures { Failures { pairs: [] } }

// Whether this pair should be left alone while there's any other to try.
pub fn Failures.suspects(self, pair: Pair) -> Bool { @pairs.has(pair) }

// Orders beams by the latest failure of a suspect that they cover. It's 0 if they cover none.
pub fn Failures.recency(self, beams: Pair) -> Int {
  (@pairs.find_last_where(pair => beams.covers(pair)) else return 0) + 1
}

pub fn Failures.record(edit self, pair: Pair) {
  @pairs.retain(other => other != pair)
  if @pairs.size == capacity { _ = @pairs.remove(0) }
  @pairs.push(pair)
}

// Takes note that a frame got through.
pub fn Failures.acknowledge(edit self) { @pairs.clear() }
