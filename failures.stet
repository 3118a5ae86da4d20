// The pairs that have failed, which means that the link came up on one or swapped to it, and then
// went down with no frame acknowledged there.
//
// A failed pair is a suspect, to be left alone while there's any other to try, until it carries a
// frame or its wait is over.

import ./beams { Pair }

// A search usually finds one path in each wide pair, so this is enough to give them all a turn.
const capacity = 16

pub type StepCount = Int where it >= 0

// A pair's latest failure. It has healed if a frame has been acknowledged there since.
pub data Failure { pair: Pair, step: Size, has_healed: Bool = false }

pub type Failures {
  pub readonly retry_after: StepCount,
  pub readonly step: Size,            // The link's steps so far, which leave out skipped slots.
  pub readonly items: List<Failure>,  // Oldest first.
  pub readonly worked_at: Size,       // When the link last began to get frames through.
}
  claim @items.size <= capacity
  claim every j in 0..@items.size {
    every i in 0..j { @items[i].pair != @items[j].pair }
  }

  claim @worked_at <= @step and every failure in @items { failure.step <= @step }

pub fn Failures.new(retry_after: StepCount) -> Failures {
  Failures { retry_after, step: 0, items: [], worked_at: 0 }
}

pub fn Failures.begin_step(edit self) {
  claim every pair: Pair { (old self).suspects(pair) or not @suspects(pair) }

  @step += 1
}

// Whether this pair failed too lately for a link that's up to swap to it, even if it has healed.
pub fn Failures.is_waiting(self, pair: Pair) -> Bool {
  @items.any(failure => failure.pair == pair and @is_recent(failure))
}

pub fn Failures.suspects(self, pair: Pair) -> Bool {
  claim if result {
    any failure in @items { failure.pair == pair and not failure.has_healed }
  }

  @items.any(failure => failure.pair == pair and @is_suspect(failure))
}

pub fn Failures.has_suspect_near(self, beams: Pair) -> Bool {
  @items.any(failure => beams.overhears(failure.pair) and @is_suspect(failure))
}

// Orders beams by the latest failure of a suspect that they cover. It's 0 if they cover none.
pub fn Failures.recency(self, beams: Pair) -> Int {
  @items.last_where(failure => beams.covers(failure.pair) and @is_suspect(failure))?.step else 0
}

// Whether these are the earlier failures and one more, of this pair in this step. Only the latest
// 16 pairs are kept.
pub spec fn Failures.adds_to(self, earlier: Failures, pair: Pair) -> Bool {
  @items
    == earlier.items.filter(other => other.pair != pair).last_items(15)
      + [Failure { pair, step: @step }]
}

// Whether these are the same pairs, and each failed in the same step.
pub spec fn Failures.is_same_history(self, earlier: Failures) -> Bool {
  @items.size == earlier.items.size
    and every i, was in earlier.items { @items[i].pair == was.pair and @items[i].step == was.step }
}

pub fn Failures.record(edit self, pair: Pair) {
  claim @adds_to(old self, pair)
  claim every other: Pair {
    other == pair or (old self).suspects(other) or not @suspects(other)
  }

  claim @suspects(pair)

  @items.retain(failure => failure.pair != pair)
  if @items.size == capacity { _ = @items.remove(0) }
  @items.push(Failure { pair, step: @step })
}

// Takes note that frames have begun to get through on this pair.
pub fn Failures.acknowledge(edit self, pair: Pair) {
  claim @is_same_history(old self) and not @suspects(pair)
  claim every other: Pair { (old self).suspects(other) or not @suspects(other) }

  @worked_at = @step
  if @items.find_where(failure => failure.pair == pair) is some(at) { @items[at].has_healed = true }
}

fn Failures.is_recent(self, failure: Failure) -> Bool { @step - failure.step <= @retry_after }

// However short the wait, a pair stays a suspect until some frame gets through. Otherwise a strong
// one could take every turn.
fn Failures.is_suspect(self, failure: Failure) -> Bool {
  not failure.has_healed and (@is_recent(failure) or failure.step > @worked_at)
}
