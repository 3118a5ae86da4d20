// A directional radio link that finds, follows and swaps narrow beams.
//
// Time is divided into slots. Call `Link.step` once in each, with the frame that you'd like to
// send. The link either sends it or probes a pair of beams, and logs any slot that carried no data.

pub module

import ./beams
import ./search { Search }
import ./slot_log

pub type Direction = beams.Direction
pub type Nudge = beams.Nudge
pub type Pair = beams.Pair
pub type Path = beams.Path
pub type Strength = beams.Strength
pub type Width = beams.Width

pub type Gap = slot_log.Gap
pub type Outcome = slot_log.Outcome
pub type Period = slot_log.Period
pub type SlotLog = slot_log.SlotLog

// The hardware, or a simulation of it. Each call takes one slot of airtime.
pub port Radio {
  // Measures a pair of beams of any width. Returns none if nothing was heard.
  probe(pair: Pair) -> Strength?

  // Sends a frame on a pair of narrow beams. Returns the strength of its acknowledgment, or none if
  // there was none.
  send(pair: Pair, frame: [u8]) -> Strength?
}

pub type MissLimit = Int where it >= 1

pub data Options {
  // The airtime budget. While the link is up, at most one slot in this many is a probe.
  probe_period: Period = 20,

  // The weakest narrow pair that's worth using. Set it a little above what a frame needs.
  usable: Strength = 8,

  // This many lost frames in a row are taken for a blockage.
  miss_limit: MissLimit = 3,

  // The link moves to another pair only if it's stronger by more than this, so noise won't move it.
  switch_margin: u8 = 1,
}

// What the budget's probes are spent on, in turn. A head turns much faster than its wearer walks
// around the base, so the headset's neighbors get most of them.
const rota: [Nudge; 6] = [
  :headset_left,
  :headset_right,
  :base_left,
  :headset_left,
  :headset_right,
  :base_right,
]

type RotaIndex = u8 where it < 6

pub type Link {
  pub readonly options: Options,
  pub readonly path: Path?,  // The beams that carry data, or none while the link is down.
  pub readonly log: SlotLog,
  misses: Int,     // How many frames in a row have been lost.
  sends_due: Int,  // How many more frames have to be sent before the budget allows a probe.
  turn: RotaIndex,
  search: Search,
}

// A new link is down, and starts with a full search at slot 0.
pub fn Link.new(options: Options = Options {}) -> Link {
  Link {
    options,
    path: none,
    log: slot_log.starting_at(0, options.probe_period),
    misses: 0,
    sends_due: 0,
    turn: 0,
    search: Search(),
  }
}

pub fn Link.is_up(self) -> Bool { @path is not none }

// Runs one slot, with exactly one call to the radio. The frame has arrived if this returns
// `:carried`. Otherwise offer it again, or a newer one. With nothing to send, pass an empty frame,
// which lets the link go on watching its beams.
pub fn Link.step(edit self, frame: [u8]) -> Outcome uses Radio {
  outcome = if @path is some(path) {
    if @sends_due > 0 { @send(path.pair, frame) } else { @keep_up(path) }
  } else {
    @recover()
  }

  slot_log.record(edit @log, outcome)
  outcome
}

// Logs slots that went by without a step, so that slot numbers keep time with the caller's clock.
pub fn Link.skip(edit self, count: u32) { slot_log.record_skipped(edit @log, count) }

// Hands over the log so far, and starts a new one at the next slot. This frees the link's memory.
pub fn Link.take_log(edit self) -> SlotLog {
  next = slot_log.starting_at(@log.end, @options.probe_period)
  replace(edit @log, next)
}

fn Link.send(edit self, pair: Pair, frame: [u8]) -> Outcome {
  @sends_due -= 1
  if Radio.send(pair, frame) is some(strength) {
    @path = Path { pair, strength }
    @misses = 0
    return if frame.is_empty() { :idle } else { :carried }
  }

  @misses += 1
  if @misses >= @options.miss_limit {
    @path = none
    @misses = 0
    @search = Search()  // What it had heard is from before the blockage.
  }

  :lost
}

// Spends a slot on getting the link up again.
fn Link.recover(edit self) -> Outcome {
  reading = @probe(@search.next_pair())
  if @search.record(reading) is some(found) and found.strength >= @options.usable { @path = found }
  :search
}

// Spends a slot of the budget.
fn Link.keep_up(edit self, current: Path) -> Outcome {
  pair = current.pair.nudged(rota[@turn])
  @turn = (@turn + 1) % 6
  if @probe(pair) is some(strength) and Int(strength) - current.strength > @options.switch_margin {
    @path = Path { pair, strength }
  }

  :upkeep
}

// Every probe restarts the wait, even while the link is down. So a link that keeps dropping and
// coming back doesn't get extra probes.
fn Link.probe(edit self, pair: Pair) -> Strength? {
  @sends_due = @options.probe_period - 1
  Radio.probe(pair)
}
