// A directional radio link that finds, follows and swaps narrow beams.
//
// Time is divided into slots. Call `Link.step` once in each, with the frame that you'd like to
// send. The link either sends it or probes a pair of beams, and logs any slot that carried no data.
//
// This file has the link's state, its public calls and their rules. What it probes while it's up is
// in upkeep.stet, and what it probes while it's down is in recovery.stet.

pub module

// A panic would end a session, so no answer from the radio and no option may cause one.
must only panic explicitly

import ./beams
import ./failures { Failures }
import ./fallbacks { makes_needless }
import ./reserves { Reserves }
import ./search { Search }
import ./slot_log

part recovery, upkeep

pub type Direction = beams.Direction
pub type Nudge = beams.Nudge
pub type Pair = beams.Pair
pub type Path = beams.Path
pub type Strength = beams.Strength
pub type Width = beams.Width

pub type Gap = slot_log.Gap
pub type NotAdjacent = slot_log.NotAdjacent
pub type Outcome = slot_log.Outcome
pub type Period = slot_log.Period
pub type SlotLog = slot_log.SlotLog

// The hardware, or a simulation of it. Each call takes one slot of airtime.
pub port Radio {
  // Measures a pair of beams of any width. Returns none if nothing was heard.
  probe(pair: Pair) -> Strength?

  // Sends a frame on a pair of narrow beams. Returns the strength of its acknowledgment, or none if
  // there was none.
  send(pair: Pair, frame: [u8]) -> Strength?
}

pub type MissLimit = Int where it >= 1
pub type StepCount = failures.StepCount

pub data Options {
  // The airtime budget. While the link is up, at most one slot in this many is a probe.
  probe_period: Period = 20,

  // The weakest narrow pair that's worth using. Set it a little above what a frame needs.
  usable: Strength = 8,

  // This many lost frames in a row are taken for a blockage.
  miss_limit: MissLimit = 3,

  // The link moves to another pair only if it's stronger by more than this, so noise won't move it.
  switch_margin: u8 = 1,

  // A pair has failed if the link moved to it, and went down with no frame acknowledged there. For
  // this many steps after that, a link that's up doesn't swap to it. With 0, there's no wait.
  retry_after: StepCount = 10_000,
}

pub type Link {
  pub readonly options: Options,
  pub readonly path: Path?,  // The beams that carry data, or none while the link is down.
  pub readonly log: SlotLog,
  pub readonly misses: Int,     // How many frames in a row have been lost.
  pub readonly sends_due: Int,  // How many more frames have to be sent before the next probe.

  // While the link is up, this many frames have been sent since the last probe, even lost ones.
  internal readonly sends_since_probe: Int,

  turn: Turn,
  search: Search,
  candidate: Pair?,  // A find of the search that has to be measured again before it's swapped in.
  in_reserve: Reserves,
  failures: Failures,
  is_acknowledged: Bool,   // Whether a frame has got through since the link moved to this pair.
  has_searched_all: Bool,  // Whether a search has run its whole round since a frame got through.
}
  // A period is one probe and `probe_period - 1` frames. `sends_due` is what remains of those.
  claim @sends_since_probe >= 0
    and @sends_due == max(@options.probe_period - 1 - @sends_since_probe, 0)

  claim 0 <= @misses < @options.miss_limit
  claim @failures.retry_after == @options.retry_after
  claim if @is_acknowledged {
    @path is some(path)
      and not @failures.suspects(path.pair)
      and @in_reserve.previous is none
      and not @has_searched_all
      and every failure in @failures.items { failure.step <= @failures.worked_at }
  }

  // Frames only ever go out on narrow beams, and every fallback was usable when it was measured.
  claim if @path is some(path) { path.pair.width == :narrow }
  claim if @candidate is some(pair) { pair.width == :narrow }
  claim @in_reserve.fallbacks.center.width == :narrow
  claim every fallback in @in_reserve.fallbacks.paths() {
    fallback.pair.width == :narrow and fallback.strength >= @options.usable
  }

  claim if @in_reserve.previous is some(previous) {
    previous.pair.width == :narrow
      and @path?.pair != previous.pair
      and not @failures.suspects(previous.pair)
  }

  // This isn't a claim on the type, since it's false for a moment while the link follows a turn.
  claim every pub method {
    if (old self).has_fallbacks_apart() { @has_fallbacks_apart() }
  }

  // A pair that fails was the one in use, so it can't have been a fallback too.
  claim every pub method {
    if (old self).has_fallbacks_apart() and (old self).trusts_fallbacks() { @trusts_fallbacks() }
  }

  // Only a step can use the radio, or count as a frame toward the next probe.
  claim every pub method except [step] {
    @sends_since_probe == old @sends_since_probe
      and Radio.probe never called
      and Radio.send never called
  }

  // Only these two can change anything but the log. So no other call, even one that's added later,
  // takes the link down, forgets a fallback or earns a probe.
  claim every pub method except [step, set_probe_period] {
    identical(self, Link { ..old self, log: @log })
  }

// A new link is down, and starts with a full search at slot 0.
pub fn Link.new(options: Options = Options {}) -> Link {
  claim result.options == options and result.path is none and result.fallbacks().is_empty()
  claim result.misses == 0 and result.log.start == 0 and result.log.end == 0
  claim result.has_fallbacks_apart() and result.failures.items.is_empty()

  Link {
    options,
    path: none,
    log: slot_log.starting_at(0, options.probe_period),
    misses: 0,
    sends_due: 0,
    sends_since_probe: options.probe_period - 1,  // The first probe has nothing to wait for.
    turn: 0,
    search: Search(options.usable),
    candidate: none,
    in_reserve: Reserves(),
    failures: Failures(options.retry_after),
    is_acknowledged: false,
    has_searched_all: false,
  }
}

pub fn Link.is_up(self) -> Bool { @path is not none }

spec fn Link.is_on(self, pair: Pair) -> Bool { @path is some(path) and path.pair == pair }

// The paths that are kept to be tried after a blockage, strongest first.
pub fn Link.fallbacks(self) -> [Path] {
  claim every j in 0..result.size {
    every i in 0..j { result[i].strength >= result[j].strength }
  }

  @in_reserve.fallbacks.paths()
}

// What a link that's down probes before any search, in order.
internal spec fn Link.reserves(self) -> [Path] { @in_reserve.in_order() }

// Whether no fallback arrives beside the path in use, where the same arm would block it.
pub spec fn Link.has_fallbacks_apart(self) -> Bool {
  if @path is some(path) {
    every fallback in @fallbacks() { not fallback.pair.arrives_near(path.pair) }
  } else {
    true
  }
}

spec fn Link.trusts_fallbacks(self) -> Bool {
  every fallback in @fallbacks() { not @failures.suspects(fallback.pair) }
}

// Whether the link has done right by a path that it knows of and isn't using. It has to be a
// fallback, unless it's too weak, it's a suspect, it arrives beside the one in use, or the others
// make it needless.
pub spec fn Link.accounts_for(self, other: Path) -> Bool {
  other.strength < @options.usable
    or @failures.suspects(other.pair)
    or (@path is some(path) and other.pair.arrives_near(path.pair))
    or makes_needless(@fallbacks(), other)
}

pub spec fn Link.accounts_for_all_but_one(self, others: [Path]) -> Bool {
  every a in others {
    every b in others { a.pair == b.pair or @accounts_for(a) or @accounts_for(b) }
  }
}

// Runs one slot, with exactly one call to the radio. The frame has arrived if this returns
// `:carried`. Otherwise offer it again, or a newer one. With nothing to send, pass an empty frame,
// which lets the link go on watching its beams.
pub fn Link.step(edit self, frame: [u8]) -> Outcome uses Radio {
  claim Radio.probe.calls.size + Radio.send.calls.size == 1
  claim terminates

  // 1. Frames: what's sent, and what the caller is told.

  // The caller's frame goes out on the path in use.
  claim before Radio.send(pair, sent) {
    sent == frame and old @path is some(path) and pair == path.pair
  }

  // It's reported as carried just when it was acknowledged. An empty one is idle instead, so it can
  // never count against a trial.
  claim (result == :carried) == (Radio.send returned some(_) and not frame.is_empty())
  claim (result == :idle) == (Radio.send returned some(_) and frame.is_empty())
  claim (result == :lost) == (Radio.send returned none)

  // 2. The log: it gains this slot, and its other slots stay as they were.

  claim @log.start == old @log.start and @log.end == old @log.end + 1
  claim every slot: Int {
    @log.outcome_at(slot)
      == if slot == old @log.end { some(result) } else { (old @log).outcome_at(slot) }
  }

  // 3. The budget: a link that's up probes just when a period's frames have followed any probe.

  claim @options == old @options
  claim @sends_since_probe == if Radio.send called { old @sends_since_probe + 1 } else { 0 }
  claim (result == :upkeep) == (old @is_up() and Radio.probe called)
  claim (result == :upkeep)
    == (old @is_up() and old @sends_since_probe >= @options.probe_period - 1)

  // It can't get around the budget by calling itself down. Only a run of lost frames does that.
  claim if old @is_up() {
    @is_up() == not (result == :lost and old @misses + 1 == @options.miss_limit)
  }

  claim @misses
    == if Radio.probe called {
      old @misses
    } else if result == :lost and @is_up() {
      old @misses + 1
    } else {
      0
    }

  // 4. The path in use: it's usable at first, and gives way only to a clearly stronger one.

  claim if not old @is_up() and @path is some(path) { path.strength >= @options.usable }
  claim if result == :upkeep and old @path is some(from) and @path is some(to) {
    to == from or to.strength > from.strength + @options.switch_margin
  }

  // It never gives up a working path on an old reading. The new one was measured in this very slot.
  claim if result == :upkeep and @path != old @path {
    every Radio.probe(pair) returned reading {
      reading is some(strength) and @path == Path { pair, strength }
    }
  }

  // Any acknowledgment, even of an empty frame, gives the path its strength, which is what tracking
  // compares a neighbor with.
  claim every Radio.send(pair, _) returned reading {
    if reading is some(strength) {
      @path == Path { pair, strength }
    } else {
      @path == old @path or @path is none
    }
  }

  // 5. Fallbacks: none is lost without a reason.

  // A blockage loses none, and a routine probe that leaves the path alone gives up on one at most.
  claim if Radio.send called { @fallbacks() == (old self).fallbacks() }
  claim if result == :upkeep and @path == old @path {
    @accounts_for_all_but_one((old self).fallbacks())
  }

  // However the link comes to move to a neighbor at the headset, the fallbacks turn with it.
  claim if old @path is some(from) and @path is some(to) {
    every nudge: Nudge {
      if nudge.headset != 0 and to.pair == from.pair.nudged(nudge) {
        every fallback in (old self).fallbacks() {
          @accounts_for(Path { ..fallback, pair: fallback.pair.nudged(nudge) })
        }
      }
    }
  }

  // Trying a reserve keeps the others, apart from any that arrive beside the previous path.
  claim if result == :fallback and (old self).fallbacks().first() is some(strongest) {
    if Radio.probe(strongest.pair) called {
      @fallbacks() == (old self).fallbacks()[1..]
    } else {
      every fallback in (old self).fallbacks() { @accounts_for(fallback) }
    }
  }

  // 6. The previous path: a working path that the link swaps away from is remembered, however close
  //    the new one is, until a frame gets through or the link has tried it again.

  claim if old @is_acknowledged and old @path is some(from) and @path is some(to) {
    to.pair == from.pair or @in_reserve.previous == from
  }

  claim if @in_reserve.previous != old @in_reserve.previous
      and @in_reserve.previous is some(previous) {
    result == :upkeep and old @is_acknowledged and old @path == previous
  }

  claim if old @in_reserve.previous is some(previous) {
    (@in_reserve.previous is none)
      == (Radio.send returned some(_)
        or @is_on(previous.pair)
        or (result == :fallback and Radio.probe(previous.pair) called))
  }

  // 7. After a blockage: the reserves are tried in order until one is usable, before any search.

  claim if not old @is_up() and (old self).reserves().first() is some(strongest) {
    result == :fallback
      and Radio.probe(strongest.pair) called
      and (@is_up() or @reserves() == (old self).reserves()[1..])
  }

  claim if result == :fallback {
    every Radio.probe(pair) returned reading {
      if reading is some(strength) and strength >= @options.usable {
        @path == Path { pair, strength }
      } else {
        @path is none
      }
    }
  }

  claim (result == :search)
    == (not old @is_up() and (old self).fallbacks().is_empty() and old @in_reserve.previous is none)

  // 8. Failed pairs: one has failed just when the link goes down with no frame acknowledged since
  //    it moved there.

  claim @is_acknowledged
    == (Radio.send returned some(_)
      or (old @is_acknowledged and old @path is some(from) and @is_on(from.pair)))

  claim @failures.step == old @failures.step + 1
  claim if old @path is some(from) and @path is none and not old @is_acknowledged {
    @failures.adds_to(old @failures, from.pair)
  } else {
    @failures.is_same_history(old @failures)
  }

  // The link never gives up a path for a pair that failed within the last `retry_after` steps.
  claim if old @path is some(from) and @path is some(to) and to.pair != from.pair {
    every failure in old @failures.items {
      failure.pair != to.pair or @failures.step - failure.step > @options.retry_after
    }
  }

  // It comes up on a suspect only after a search has run to the end of its round.
  claim if result == :search and @path is some(path) and @failures.suspects(path.pair) {
    old @has_searched_all
  }

  claim if @has_searched_all and not old @has_searched_all {
    result == :search and @search.is_between_rounds()
  }

  @failures.begin_step()
  outcome = if @path is some(path) {
    if @sends_due > 0 { @send(path.pair, frame) } else { @run_upkeep(path) }
  } else {
    @recover()
  }

  slot_log.record(edit @log, outcome, @options.probe_period)
  outcome
}

// Logs slots that went by without a step, so that slot numbers keep time with the caller's clock.
pub fn Link.skip(edit self, count: u32) {
  claim @log.start == old @log.start and @log.end == old @log.end + count
  claim every slot: Int {
    @log.outcome_at(slot)
      == if old @log.end <= slot < @log.end {
        some(Outcome.skipped)
      } else {
        (old @log).outcome_at(slot)
      }
  }

  slot_log.record_skipped(edit @log, count)
}

// Hands over the log so far, and starts a new one at the next slot. This frees the link's memory.
pub fn Link.take_log(edit self) -> SlotLog {
  claim identical(result, old @log) and @log.start == result.end and @log.end == result.end

  next = slot_log.starting_at(@log.end, @options.probe_period)
  replace(edit @log, next)
}

// Changes the airtime budget. A link that's up probes next as soon as `period - 1` frames have been
// sent since its last probe, which is in the very next step if they already have.
pub fn Link.set_probe_period(edit self, period: Period) {
  claim @options == Options { ..old @options, probe_period: period }
  claim if period == old @options.probe_period { identical(self, old self) }

  // It never takes the link down, forgets a path or a failure, restarts a search or takes a slot.
  claim identical(self, Link { ..old self, options: @options, sends_due: @sends_due })

  // Even a shorter period waits for its frames, or going back and forth could probe in every slot.
  @options.probe_period = period
  @sends_due = max(period - 1 - @sends_since_probe, 0)
}

fn Link.send(edit self, pair: Pair, frame: [u8]) -> Outcome {
  proved require @sends_due > 0 and pair.width == :narrow and @is_on(pair)
  claim if (old self).has_fallbacks_apart() and (old self).trusts_fallbacks() {
    @trusts_fallbacks()
  }

  @sends_since_probe += 1
  @sends_due -= 1
  if Radio.send(pair, frame) is some(strength) {
    if edit @path is some(path) { path.strength = strength }
    @misses = 0
    if not @is_acknowledged {
      @is_acknowledged = true
      @has_searched_all = false
      @in_reserve.note_acknowledgment()
      @failures.acknowledge(pair)
    }

    return if frame.is_empty() { :idle } else { :carried }
  }

  if @misses + 1 < @options.miss_limit { @misses += 1 } else { @go_down(pair) }
  :lost
}

fn Link.advance_search(edit self) -> Path? {
  reading = @probe(@search.next_pair())
  @search.record(reading, @failures)
}

// Every probe restarts the wait, even while the link is down. So a link that keeps dropping and
// coming back doesn't get extra probes.
fn Link.probe(edit self, pair: Pair) -> Strength? {
  @sends_since_probe = 0
  @sends_due = @options.probe_period - 1
  Radio.probe(pair)
}
