// Checks the link's rules from the radio's side, with a radio whose answers make no physical sense.
import random
import ./beamlink { Link, Options, Outcome, Pair, Path, Radio, SlotLog, Strength }
import ./beams
import ./records
import ./trials { Span, Tolerance }

type Call = probe(Pair) | send(Pair, Bool)

type ErraticRadio { rng: random.Rng, loss: F64 = 0.0, calls: List<Call> = [] }

fn ErraticRadio.answer(edit self) -> Strength? {
  if @rng.chance(0.01) { @loss = [0.0, 0.0, 0.3, 0.7, 1.0][@rng.below(5)] }
  if @rng.chance(@loss) { return none }
  i8(if @rng.chance(0.05) { @rng.between(-128, 127) } else { @rng.between(0, 30) })
}

ErraticRadio is Radio {
  fn probe(edit self, pair: Pair) -> Strength? {
    @calls.push(:probe(pair))
    @answer()
  }

  fn send(edit self, pair: Pair, _frame: [u8]) -> Strength? {
    reading = @answer()
    @calls.push(:send(pair, reading is not none))
    reading
  }
}

// What was seen of the link just before a slot, and what it then did.
data Slot {
  was_up: Bool,
  fallbacks: List<Path>,
  previous: Path?,  // The working path that it swapped away from, if it still owes that a try.
  call: Call,
  outcome: Outcome,
}

fn watch(options: Options, seed: Int) -> (Link, List<Slot>) {
  var link = Link(options), radio = ErraticRadio { rng: random.new(seed) }, slots = List<Slot>()
  var previous: Path? = none, is_working = false
  for at in 0..3000 {
    (before, fallbacks) = (link.path, copy link.fallbacks())
    outcome = with Radio = edit radio { link.step("frame") }
    expect radio.calls.size == at + 1
    call = radio.calls[at]
    slots.push(Slot { was_up: before is not none, fallbacks, previous, call, outcome })

    if call is :send(_, true) { (previous, is_working) = (none, true) }
    if link.path?.pair != before?.pair {
      if is_working and link.is_up() { previous = before }
      is_working = false
    }

    // It has had its try once the link has probed it while down, or has swapped back to it.
    if previous is some(path)
        and ((before is none and call == :probe(path.pair)) or link.path?.pair == path.pair) {
      previous = none
    }
  }

  (link, slots)
}

type SmallPeriod = Int where 2 <= it <= 7
type SmallLimit = Int where 1 <= it <= 4

test "no window of a period has a second probe while the link is up" (
  seed: Int,
  period: SmallPeriod,
  limit: SmallLimit,
) {
  (_, slots) = watch(Options { probe_period: period, miss_limit: limit }, seed)
  for at, slot in slots {
    if slot.was_up and slot.call is :probe(_) {
      expect at >= period and slots[at - period + 1..at].all(earlier => earlier.call is :send(_, _))
    }
  }
}

test "each outage tries the fallbacks by strength, and only then searches" (
  seed: Int,
  limit: SmallLimit,
) {
  (_, slots) = watch(Options { probe_period: 2, miss_limit: limit }, seed)
  for at in 1..slots.size {
    if slots[at].was_up or not slots[at - 1].was_up { continue }
    expect slots[at - limit * 2 + 1..at].count(slot => slot.outcome == :lost) >= limit

    // The previous path takes its turn among them, and goes first in a tie.
    var ranked = copy slots[at - 1].fallbacks
    if slots[at].previous is some(previous) and not ranked.any(path => path.pair == previous.pair) {
      ranked.insert(0, previous)
    }

    ranked.sort_by(path => -Int(path.strength))
    for n, slot in slots[at..] {
      if slot.was_up { break }
      expect slot.outcome == if n < ranked.size { :fallback } else { :search }
      if n < ranked.size { expect slot.call == :probe(ranked[n].pair) }
      if n == ranked.size { expect slot.call == :probe(beams.wide_pair(0)) }
    }
  }
}

test "a link that has left a working path never searches without trying it" (
  seed: Int,
  period: SmallPeriod,
  limit: SmallLimit,
) {
  (_, slots) = watch(Options { probe_period: period, miss_limit: limit }, seed)
  for slot in slots {
    if slot.outcome == :search { expect slot.previous is none }
  }
}

test "a link that's up never swaps to one of the latest 16 failed pairs during its wait" (
  seed: Int,
  period: SmallPeriod,
  limit: SmallLimit,
  wait: u16,
) {
  var link = Link(Options { probe_period: period, miss_limit: limit, retry_after: wait })
  var radio = ErraticRadio { rng: random.new(seed) }
  var failed = List<(Pair, Int)>(), is_acknowledged = false
  for at in 0..10_000 {
    before = link.path?.pair
    _ = with Radio = edit radio { link.step("frame") }
    if radio.calls[at] is :send(_, true) { is_acknowledged = true }
    after = link.path?.pair
    if after == before { continue }

    if before is some(from) {
      if after is some(taken) {
        expect failed.last_items(16).all(((pair, step)) => pair != taken or at - step > wait)
      } else if not is_acknowledged {
        failed = failed.filter(((pair, _)) => pair != from) + [(from, at)]
      }
    }

    is_acknowledged = false
  }
}

test "the log has exactly the slots in which no frame was acknowledged" (
  seed: Int,
  period: SmallPeriod,
) {
  (link, slots) = watch(Options { probe_period: period }, seed)
  expect link.log.end == slots.size
  for at, slot in slots {
    expect link.log.outcome_at(at) == slot.outcome
    expect (slot.outcome == :carried) == (slot.call is :send(_, true))
    if slot.call is :send(pair, _) { expect pair.width == :narrow }
  }
}

const periods = [2, 3, 4, 5, 7, 20, Int.max_value()]

type PeriodChoice = Int where 0 <= it < 7
type FrameCount = Int where 1 <= it <= 7

// What a caller may do with a link.
type Move = send(FrameCount) | idle(FrameCount) | set(PeriodChoice) | skip(u16) | take_log

data Step { was_up: Bool, call: Call, outcome: Outcome }

// A link on an erratic radio, and the logs that have been taken from it.
type Caller { link: Link, radio: ErraticRadio, logs: List<SlotLog> = [] }

fn Caller.new(options: Options, seed: Int) -> Caller {
  Caller { link: Link(options), radio: ErraticRadio { rng: random.new(seed) } }
}

// Returns the steps that the move took, if any.
fn Caller.make(edit self, move: Move) -> List<Step> {
  match move {
    :send(count) => return List.filled_by(count, _ => @step("frame"))
    :idle(count) => return List.filled_by(count, _ => @step(""))
    :set(choice) => @link.set_probe_period(periods[choice])
    :skip(count) => @link.skip(count)
    :take_log => @logs.push(@link.take_log())
  }

  []
}

fn Caller.step(edit self, frame: Str) -> Step {
  (was_up, at) = (@link.is_up(), @radio.calls.size)
  outcome = with Radio = edit @radio { @link.step(frame) }
  expect @radio.calls.size == at + 1
  Step { was_up, call: @radio.calls[at], outcome }
}

test "pauses, new logs and empty frames never change what the link does with its beams" (
  seed: Int,
  period: SmallPeriod,
  limit: SmallLimit,
  moves: List<Move>,
) {
  options = Options { probe_period: period, miss_limit: limit }
  var caller = Caller(options, seed), steady = Caller(options, seed)
  var outcomes = List<Outcome>(), skipped = 0
  while outcomes.size < 3000 {
    for move in moves + [:send(1)] {
      steady_steps = match move {
        :send(_) | :set(_) => steady.make(move)
        :idle(count) => steady.make(:send(count))
        :skip(_) | :take_log => []
      }

      if move is :skip(count) { skipped += count }
      for at, step in caller.make(move) {
        usual = steady_steps[at]
        is_idle = move is :idle(_) and usual.outcome == :carried
        expect step == if is_idle { Step { ..usual, outcome: :idle } } else { usual }
        expect caller.link.log.outcome_at(outcomes.size + skipped) == step.outcome
        outcomes.push(step.outcome)
      }
    }
  }

  expect caller.link.path == steady.link.path and caller.link.fallbacks() == steady.link.fallbacks()

  // Between them, the logs have each slot once.
  logs = caller.logs + [caller.link.take_log()]
  for at, log in logs {
    expect log.start == if at == 0 { 0 } else { logs[at - 1].end }
  }

  for outcome in Outcome.all {
    steps = outcomes.count(each => each == outcome)
    expect logs.sum(log => log.count(outcome)) == if outcome == :skipped { skipped } else { steps }
  }
}

test "however the period changes, a probe comes just when the one that's set allows it" (
  seed: Int,
  limit: SmallLimit,
  moves: List<Move>,
) {
  var caller = Caller(Options { miss_limit: limit }, seed)
  var period = 20, sent = 19  // A new link has a probe due.
  for _ in 0..30 {
    for move in moves {
      before = (caller.link.path, copy caller.link.fallbacks(), caller.link.misses)
      for step in caller.make(move) {
        is_due = not step.was_up or sent >= period - 1
        expect (step.call is :probe(_)) == is_due
        sent = if is_due { 0 } else { sent + 1 }
      }

      if move is :set(choice) {
        period = periods[choice]
        expect (caller.link.path, copy caller.link.fallbacks(), caller.link.misses) == before
      }

      expect caller.link.sends_due == max(period - 1 - sent, 0)
    }
  }
}

// Makes these moves 30 times over, and returns the logs that were taken.
fn logs_of(seed: Int, moves: [Move]) -> List<SlotLog> {
  var caller = Caller(Options {}, seed)
  for _ in 0..30 {
    for move in moves { _ = caller.make(move) }
  }

  caller.logs + [caller.link.take_log()]
}

test "however the period changes, saved logs read back as the one that was never taken" (
  seed: Int,
  moves: List<Move>,
) {
  var record = List<u8>()
  for log in logs_of(seed, moves) { record.append(records.save("P07", 100, log, [])) }
  whole = logs_of(seed, moves.filter(move => move != :take_log))[0]
  expect records.read(record).session?.log == whole
}

type Level = i8 where 0 <= it <= 30

// Reports in other units than decibels above the noise.
type RescaledRadio { inner: ErraticRadio, scale: Int, offset: Int }

fn RescaledRadio.rescale(self, strength: Strength) -> Strength {
  i8(Int(strength).clamp(0, 30) * @scale + @offset)
}

RescaledRadio is Radio {
  fn probe(edit self, pair: Pair) -> Strength? {
    @rescale(try with Radio = edit @inner { Radio.probe(pair) })
  }

  fn send(edit self, pair: Pair, frame: [u8]) -> Strength? {
    @rescale(try with Radio = edit @inner { Radio.send(pair, frame) })
  }
}

fn calls_in_units(scale: Int, offset: Int, usable: Level, margin: Level, seed: Int) -> List<Call> {
  var radio = RescaledRadio { inner: ErraticRadio { rng: random.new(seed) }, scale, offset }
  var link = Link(Options {
    probe_period: 2,
    usable: radio.rescale(usable),
    switch_margin: u8(Int(margin) * scale),
  })

  with Radio = edit radio {
    for _ in 0..3000 { _ = link.step("frame") }
  }

  radio.inner.calls
}

// This fails if any threshold is built in, and isn't taken from the options.
test "the link does the same when the readings and the options are in other units" (
  seed: Int,
  usable: Level,
  margin: Level,
) {
  plain = calls_in_units(1, 0, usable, margin, seed)
  expect calls_in_units(4, -128, usable, margin, seed) == plain
  expect calls_in_units(2, 67, usable, margin, seed) == plain
}

test "a trial is judged by the runs of slots in which the radio acknowledged nothing" (
  seed: Int,
  period: SmallPeriod,
  limit: SmallLimit,
) {
  (link, slots) = watch(Options { probe_period: period, miss_limit: limit }, seed)

  // A routine probe between two acknowledged frames is no interruption.
  var lengths = List<Int>()
  for run in slots.split_where(slot => slot.call is :send(_, true)) {
    if run.any(slot => not slot.was_up or slot.call is :send(_, _)) { lengths.push(run.size) }
  }

  whole = Span { start: 0, end: slots.size }
  expect trials.interruptions(link.log, whole).map(span => span.end - span.start) == lengths

  exact = Tolerance { longest: lengths.max() else 0, total: lengths.sum() }
  expect not trials.is_spoiled(link.log, whole, exact)
  expect trials.is_spoiled(link.log, whole, Tolerance { ..exact, longest: exact.longest - 1 })
  expect trials.is_spoiled(link.log, whole, Tolerance { ..exact, total: exact.total - 1 })
}
