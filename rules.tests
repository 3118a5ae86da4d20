// Checks the link's rules from the radio's side, with a radio whose answers make no physical sense.
import random
import ./beamlink { Link, Options, Outcome, Pair, Radio, Strength }
import ./beams

type Call = probe(Pair) | send(Pair, Bool)

type ErraticRadio { rng: random.Rng, loss: F64 = 0.0, calls: List<Call> = [] }

fn ErraticRadio.answer(edit self) -> Strength? {
  if @rng.chance(0.01) { @loss = [0.0, 0.0, 0.3, 0.7, 1.0][@rng.below(5)] }
  if @rng.chance(@loss) { return none }
  i8(if @rng.chance(0.05) { @rng.between(-128, 127) } else { @rng.between(0, 30) })
}

ErraticRadio is Radio {
  fn probe(edit self, pair: Pair) -> Strength? {
    @calls.push(:probe(pair))
    @answer()
  }

  fn send(edit self, pair: Pair, _frame: [u8]) -> Strength? {
    reading = @answer()
    @calls.push(:send(pair, reading is not none))
    reading
  }
}

// What was seen of the link just before a slot, and what it then did.
data Slot { was_up: Bool, fallbacks: List<beamlink.Path>, call: Call, outcome: Outcome }

fn watch(options: Options, seed: Int) -> (Link, List<Slot>) {
  var link = Link(options), radio = ErraticRadio { rng: random.new(seed) }, slots = List<Slot>()
  for at in 0..3000 {
    (was_up, fallbacks) = (link.is_up(), copy link.fallbacks())
    outcome = with Radio = edit radio { link.step("frame") }
    expect radio.calls.size == at + 1
    slots.push(Slot { was_up, fallbacks, call: radio.calls[at], outcome })
  }

  (link, slots)
}

type SmallPeriod = Int where 2 <= it <= 7
type SmallLimit = Int where 1 <= it <= 4

test "no window of a period has a second probe while the link is up" (
  seed: Int,
  period: SmallPeriod,
  limit: SmallLimit,
) {
  (_, slots) = watch(Options { probe_period: period, miss_limit: limit }, seed)
  for at, slot in slots {
    if slot.was_up and slot.call is :probe(_) {
      expect at >= period and slots[at - period + 1..at].all(earlier => earlier.call is :send(_, _))
    }
  }
}

test "each outage tries the fallbacks by strength, and only then searches" (
  seed: Int,
  limit: SmallLimit,
) {
  (_, slots) = watch(Options { probe_period: 2, miss_limit: limit }, seed)
  for at in 1..slots.size {
    if slots[at].was_up or not slots[at - 1].was_up { continue }
    expect slots[at - limit * 2 + 1..at].count(slot => slot.outcome == :lost) >= limit

    ranked = slots[at - 1].fallbacks.sorted_by(path => -Int(path.strength))
    for n, slot in slots[at..] {
      if slot.was_up { break }
      if n < ranked.size { expect slot.call == :probe(ranked[n].pair) }
      if n == ranked.size { expect slot.call == :probe(beams.wide_pair(0)) }
    }
  }
}

test "the log has exactly the slots in which no frame was acknowledged" (
  seed: Int,
  period: SmallPeriod,
) {
  (link, slots) = watch(Options { probe_period: period }, seed)
  expect link.log.end == slots.size
  for at, slot in slots {
    expect link.log.outcome_at(at) == slot.outcome
    expect (slot.outcome == :carried) == (slot.call is :send(_, true))
    if slot.call is :send(pair, _) { expect pair.width == :narrow }
  }
}
