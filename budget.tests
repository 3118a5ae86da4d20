// Checks changes to the probe period of a running link.
import ./beamlink { Gap, Link, Options, Outcome, Radio, SlotLog }
import ./exclusions
import ./ideal { IdealRadio, path_at, run, times }
import ./records
import ./sample_session { trial_at }
import ./trials { Span, Tolerance }

const direct = path_at(3, 5, 30)
const wall = path_at(12, 20, 18)

// With the default options, the link searches in slots 0 to 27, and probes in 47, 67, 87 and so on.
fn after(steps: Size, options: Options = Options {}) -> (Link, IdealRadio) {
  var link = Link(options), radio = IdealRadio { paths: [direct] }
  _ = run(edit link, edit radio, steps)
  (link, radio)
}

fn upkeep_slots(log: SlotLog) -> List<Int> {
  List.filled_by(log.end, slot => slot).filter(slot => log.outcome_at(slot) == :upkeep)
}

test "setting the period changes no other option, takes no slot and doesn't use the radio" {
  options = each(Options {}, Options { usable: 3, miss_limit: 7, switch_margin: 4, retry_after: 9 })
  var (link, radio) = after(100, options)
  with Radio = edit radio { link.set_probe_period(10) }
  expect link.options == Options { ..options, probe_period: 10 }
  expect link.path == direct and link.log.end == 100
  expect radio.probed.size + radio.received.size == 100
}

test "a shorter period starts at once" {
  var (link, radio) = after(100)
  link.set_probe_period(10)
  _ = run(edit link, edit radio, 100)
  expect upkeep_slots(link.log) == [47, 67, 87, 100, 110, 120, 130, 140, 150, 160, 170, 180, 190]
  expect (link.log.count(:search), link.log.count(:carried)) == (28, 200 - 28 - 13)
}

test "just after a probe, a shorter period waits until its own budget allows another" {
  slot = each(88..=107)
  var (link, radio) = after(slot)
  link.set_probe_period(10)
  _ = run(edit link, edit radio, 20)
  expect upkeep_slots(link.log) == [47, 67, 87, max(slot, 97), max(slot, 97) + 10]
}

test "going back and forth between two periods gets no more probes than the shorter one" {
  var (link, radio) = after(88)
  for _ in 0..40 {
    link.set_probe_period(20)
    link.set_probe_period(10)
    _ = run(edit link, edit radio, 1)
  }

  expect upkeep_slots(link.log) == [47, 67, 87, 97, 107, 117, 127]
}

test "a longer period counts from the last probe, whatever was set in between" {
  var (link, radio) = after(100)
  if each(false, true) { link.set_probe_period(each(2, 10, 1000, Int.max_value())) }
  link.set_probe_period(50)
  _ = run(edit link, edit radio, 100)
  expect upkeep_slots(link.log) == [47, 67, 87, 137, 187]
}

test "the same period changes nothing" {
  var (link, radio) = after(0)
  for _ in 0..200 {
    link.set_probe_period(20)
    _ = run(edit link, edit radio, 1)
  }

  expect link == after(200).0
}

test "a period that's set during a search applies from when the link comes up" {
  var (link, radio) = after(each(0, 5, 27))
  link.set_probe_period(10)
  _ = run(edit link, edit radio, 100 - link.log.end)
  expect link.log.gaps == after(100, Options { probe_period: 10 }).0.log.gaps
  expect link.log.gaps == [
    Gap { first: 0, last: 27, stride: 1, outcome: :search },
    Gap { first: 37, last: 97, stride: 10, outcome: :upkeep },
  ]
}

test "a shorter period's first probe waits out a pause" {
  var (link, radio) = after(100)
  link.set_probe_period(10)
  link.skip(15)
  _ = run(edit link, edit radio, 85)
  expect upkeep_slots(link.log) == [47, 67, 87, 115, 125, 135, 145, 155, 165, 175, 185, 195]
  expect trials.interruptions(link.log, Span { start: 90, end: 130 })
    == [Span { start: 100, end: 116 }]
}

test "the count of lost frames outlasts a change" {
  var (link, radio) = after(98)
  radio.bad = [direct]
  expect run(edit link, edit radio, 2) == times(2, :lost)
  link.set_probe_period(10)
  expect run(edit link, edit radio, 1) == [:upkeep] and link.is_up()
  expect run(edit link, edit radio, 1) == [:lost] and not link.is_up()
}

test "the fallbacks outlast a change, and still save a search" {
  var link = Link(), radio = IdealRadio { paths: [direct, wall] }
  _ = run(edit link, edit radio, 20_000)
  expect link.fallbacks() == [wall]
  link.set_probe_period(50)
  expect link.fallbacks() == [wall]

  radio.paths = [wall]
  expect run(edit link, edit radio, 5) == times(3, :lost) + [:fallback, :carried]
  expect link.path == wall
}

test "a failed pair's wait outlasts a change" {
  var link = Link(), radio = IdealRadio { paths: [direct, wall], bad: [direct] }
  _ = run(edit link, edit radio, 1000)
  link.set_probe_period(each(2, 30))
  expect not run(edit link, edit radio, 9000).has(:lost)
  expect run(edit link, edit radio, 9000).has(:lost)
}

test "a healthy link's log needs one entry at the new period" {
  var (link, radio) = after(100)
  link.set_probe_period(each(2, 10, 19, 21, 50))
  _ = run(edit link, edit radio, 5000)
  expect link.log.gaps.size == 3
}

test "pieces from before, across and after a change read back as one session" {
  var (link, radio) = after(60)
  var record = records.save("P07", 100, link.take_log(), [])
  _ = run(edit link, edit radio, 40)
  link.set_probe_period(10)
  _ = run(edit link, edit radio, 5)
  record.append(records.save("P07", 100, link.take_log(), []))
  _ = run(edit link, edit radio, 95)
  record.append(records.save("P07", 100, link.take_log(), [trial_at("walk", 50, 200)]))

  var (whole, _) = after(100)
  whole.set_probe_period(10)
  _ = run(edit whole, edit radio, 100)

  reading = records.read(record)
  expect reading.ending == :reached_end and reading.session?.log == whole.log
  expect exclusions.csv(reading, Tolerance { longest: 0, total: 0 }).lines()[1..]
    == ["P07,walk,5.000,15.000,0,0.000,0.000,0.000,keep"]
}

// Returns a link with a period of 10, whose log has the slots 100 up to 200.
fn late_starter() -> Link {
  var (link, radio) = after(0, Options { probe_period: 10 })
  link.skip(100)
  _ = link.take_log()
  _ = run(edit link, edit radio, 100)
  link
}

test "logs join by their slot numbers, even from links with different periods" {
  var log = copy after(100).0.log
  log.join(late_starter().log)
  expect (log.start, log.end) == (0, 200)
  expect (log.count(:search), log.count(:upkeep), log.count(:carried)) == (56, 10, 134)
}

test "a piece with an empty log follows itself, and its trials of no slots are judged by place" {
  var link = late_starter()
  first = records.save("P07", 100, link.take_log(), [])
  instants = [99, 100, 200, 201].map(slot => trial_at("at {slot}", slot, slot))
  empty = records.save("P07", 100, link.take_log(), instants)

  reading = records.read(first + empty + empty)
  expect reading.ending == :reached_end
  rows = [
    "P07,at 99,9.900,0.000,,,,,unknown",
    "P07,at 100,10.000,0.000,0,0.000,0.000,0.000,keep",
    "P07,at 200,20.000,0.000,0,0.000,0.000,0.000,keep",
    "P07,at 201,20.100,0.000,,,,,unknown",
  ]

  expect exclusions.csv(reading, Tolerance { longest: 0, total: 0 }).lines()[1..] == rows[..] + rows
}
