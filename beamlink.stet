// A directional radio link that finds, follows and swaps narrow beams.

pub module

import ./beams

pub type Nudge = beams.Nudge

pub type Direction = beams.Direction
pub type Pair = beams.Pair
pub type Strength = beams.Strength
pub type Width = beams.Width

// The hardware, or a simulation of it. Each call takes one slot of airtime.
pub port Radio {
  // Measures a pair of beams of any width. Returns none if nothing was heard.
  probe(pair: Pair) -> Strength?

  // Sends a frame on a pair of narrow beams. Returns the strength of its acknowledgment, or none if
  // there was none.
  send(pair: Pair, frame: [u8]) -> Strength?
}
