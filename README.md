# beamlink

This package runs the radio link between a base station and a wireless headset, whose narrow beams can be blocked by a turned head or a raised arm. It finds the beams, follows them as the wearer moves, and swaps to a wall reflection when they're blocked. It carries your data meanwhile, and logs every interruption, so that a study can exclude the trials that were spoiled.

## How the link works
Time is divided into **slots**, and you call `link.step` once in each. A step either sends one frame of your data, or makes a **probe**, which measures a signal.

A **pair** is a beam at the base and a beam at the headset. Each end has 4 wide beams, which divide into 32 narrow ones. A **path** is a narrow pair on which a signal gets through, directly or off a wall, together with its strength. In each round of a **search** for paths, the link probes all the wide pairs, and narrows down each one that it hears.

The link is **up** while it has a path in use. It then makes a routine probe in one slot out of 20, to follow that path and to find **fallbacks**, which are up to four other paths that it remembers. Three lost frames in a row are a blockage, and take it **down**. It then probes in every slot until it's up again, trying its fallbacks before it searches. The [options](#options) `probe_period` and `miss_limit` set how often it probes and how many lost frames take it down.

## Running a session
Make a program, remove its sample code, and add this package:

```sh
stet new study tool
cd study
rm src/main.tests src/rules.stet test/run.sh
stet add PATH/TO/beamlink lab/beamlink
```

To run either example, put it in src/main.stet in place of what's there, and type `stet run`. This one runs a trial in a simulated room:

```stet
import lab/beamlink { Link, Radio }
import lab/beamlink/simulation { Room, RoomRadio }
import lab/beamlink/trials { Span, Tolerance }
import lab/beamlink/walk { Walk }

fn main() {
  var walker = Walk(Room {}, 1), radio = RoomRadio(Room {}, walker.pose, 1), link = Link()

  // Five seconds, in slots of 100 microseconds.
  var delivered = 0
  for _ in 0..5000 {
    radio.move_to(walker.advance())
    with Radio = edit radio {
      for _ in 0..10 {
        // Unless the frame was carried, the next slot offers the same one again.
        if link.step("frame {delivered}") == :carried { delivered += 1 }
      }
    }
  }

  // The trial began after the first second, and can bear 2 ms at a time and 10 ms in all.
  trial = Span { start: 10_000, end: link.log.end }
  spoiled = trials.is_spoiled(link.log, trial, Tolerance { longest: 20, total: 100 })
  Console.print("{delivered} frames delivered, trial spoiled: {spoiled}")
}
```

An **interruption** is a run of slots in which nothing got through, other than a routine probe by itself. Your **tolerance** gives the `longest` one and the `total` that a trial can bear, in slots. There's no default, since that depends on the study.

For real hardware, provide the `Radio` port's two operations, `probe` and `send`. To see twelve trials, and where their airtime went, type `stet run demo/main.stet` in this package's folder.

## Getting the exclusion table
After each trial, save its log as a **piece**, and append that to the session's **record**. Days later, you can read the record and get the table at any tolerance, with no link or radio.

The next example does both, with the file P07.record. Stet refuses to run it until you allow that, so add the `may edit` line to the limits in your program's package.stet:

```text
limits src/main.stet
  may read args
  may edit P07.record
```

```stet
import io
import lab/beamlink { Link, Radio }
import lab/beamlink/exclusions
import lab/beamlink/records { Trial }
import lab/beamlink/simulation { Room, RoomRadio }
import lab/beamlink/trials { Span, Tolerance }
import lab/beamlink/walk { Walk }

// Appends a piece to the record. If that fails, it repairs the file and tries once more.
fn append(path: Path, piece: [u8]) {
  var file = io.open_appender(path)
  size_before = file.size
  write(edit file, piece) catch e {
    Log.line("appending again, after: {e}")
    file.cut_to(size_before)
    write(edit file, piece)
  }
}

fn write(edit file: io.Appender, piece: [u8]) {
  file.add(piece)
  file.sync()
}

// Runs two trials of five seconds, in slots of 100 microseconds.
fn run_session(path: Path) {
  io.save_new(path, [])  // This fails if there's a record already, so none is ever overwritten.
  var walker = Walk(Room {}, 1), radio = RoomRadio(Room {}, walker.pose, 1), link = Link()
  for name in ["warm-up", "maze 1"] {
    start = link.log.end
    for _ in 0..5000 {
      radio.move_to(walker.advance())
      with Radio = edit radio {
        for _ in 0..10 { _ = link.step("frame") }
      }
    }

    trial = Trial { name, span: Span { start, end: link.log.end } }
    append(path, records.save("P07", 100, link.take_log(), [trial]))
  }
}

fn print_table(path: Path, tolerance: Tolerance) {
  reading = records.read(io.read(path))
  if reading.ending != :reached_end {
    Log.line("only the first {reading.used} bytes were used: {reading.ending}")
  }

  io.write_stdout(exclusions.csv(reading, tolerance))
}

fn main() {
  run_session("P07.record")
  print_table("P07.record", Tolerance { longest: 20, total: 100 })
}
```

It prints this table. To run it again, first remove P07.record.

```csv
session,trial,start_ms,length_ms,interruptions,longest_ms,total_ms,skipped_ms,verdict
P07,warm-up,0.000,5000.000,4,2.800,3.600,0.000,exclude
P07,maze 1,5000.000,5000.000,5,0.500,1.500,0.000,keep
```

Times are exact, and `start_ms` counts from slot 0. `skipped_ms` is the time that your own program skipped, which is also part of `total_ms`. If the log doesn't cover all of a trial, its verdict is `unknown` and the four columns before that are empty.

**If an append fails,** cut the file back to the size that it had before that append, and append the same piece again, as the example does. Never cut it any further. In particular, don't cut it to `reading.used`, since there may be good pieces after a damaged one.

**If you don't know that size,** as after a crash or a restart, leave the file alone and start a new record in another file. Do the same if you give up on a piece, since no later piece would follow on.

## Limits
### Paths that lose frames
**The link stays on a path that loses most of its frames, if it never loses `miss_limit` in a row.** It does so even if it has a perfect fallback. The lost frames are all logged, and count against your trials.

It does get off a pair that answers probes and carries nothing. A pair has **failed** if the link comes up on it or swaps to it, and then goes down with no frame acknowledged there. A link that's up then waits `retry_after` steps (10,000 by default) before swapping to it again. The pair is also a **suspect** until it carries a frame, or until its wait is over and another pair has carried one.

A link that's down passes over suspects until its search has ended a round, and then tries them in turn. So a path that appears after that round has ended may have to wait behind a suspect.

The link remembers only the latest 16 failed pairs, and a wearer who moves may meet the same bad path on another pair. Right under the base, one jammed path is usable on so many pairs that retrying them can spoil a trial.

### Paths that stay hidden
A path is found only if its wide pair can be heard, so your radio has to hear probes about 24 dB below the weakest usable signal. With the default options, a standing wearer's reflections are then found within 100,000 steps, and nearly always within 50,000. But a path can stay hidden until the wearer moves if:
- it shares its wide pair with another path, even one that has failed or is too weak to use;
- it's within three narrow beams of another path, at both ends; or
- it's too faint beside what the strongest path leaks into every beam. In the simulation, that begins at about 17 dB below the strongest path, and hides about one in six at 25 dB below.

A path that's found still isn't kept as a fallback if it reaches the headset within two beams of the one in use, or of a stronger fallback, since one arm would block both.

### Damage that goes unnoticed
A record that's cut exactly between pieces looks whole. The trials in the lost pieces are absent, and any that reach into them are `unknown`. A careful forgery needn't be noticed either, since anyone can work out the checksum.

## What's proved
These hold for any [options](#options) and whatever the radio answers, provided that it returns and doesn't call the Radio port itself.

**Airtime and frames**
- While the link is up, a step is a probe just when at least `probe_period - 1` frames have been sent since the last probe. So any n steps have at most n / `probe_period` routine probes, rounded up. If you change the period during those steps, divide by the shortest. There's no limit while the link is down.
- Only `miss_limit` lost frames in a row take the link down. `skip` and `take_log` change only the log, and `set_probe_period` changes only the period and the wait for the next probe. Setting the same period changes nothing.
- Each step calls the radio once. It's reported as carried just when your frame was sent, wasn't empty, and was acknowledged. Frames go out on the path in use, and every acknowledgment updates its strength.

**Paths and fallbacks**
- The link comes up only on a path that reaches `usable`. While it's up, it swaps only to one that it has measured in that very slot as stronger by more than `switch_margin`. A neighboring pair that's tracked and measures that much is always taken, unless it's a suspect or in its wait.
- After a blockage, the fallbacks are probed one by one, strongest first by their remembered strength, until one is usable. No search begins while one remains.
- If the link has swapped away from a working path, and no frame has been acknowledged since, that **previous path** takes its turn among them, unless the link has already tried it again.
- Each fallback was usable when it was measured, and none arrives within two beams of another, or of the path in use.
- Sending a frame, or losing one, forgets no fallback. A routine probe that leaves the path alone gives up on one at most, apart from any that give way to one that's at least as strong. Following a turn of the head loses none without a reason, such as turning onto a suspect.

**Failed pairs**
- A pair is remembered as failed just when it has failed, and is forgotten only when 16 others have failed since.
- A link that's up never swaps to a remembered pair during its wait. Once a frame has got through on the pair in use, a failure whose wait is over doesn't rule out a swap.
- A pair is a suspect when it fails. A suspect is never a fallback, and the link comes up on one only if a search has ended a round since a frame last got through.

**The log and trials**
- The log gives every step the outcome that it returned, and every skipped slot `skipped`. Later slots never change earlier ones, and `count` agrees with the slots.
- A trial's interruptions are exactly its runs of lost, fallback, search and skipped slots, together with the routine probes among and beside them.
- A trial is spoiled just when one of those is longer than `longest`, or they add up to more than `total`. It gets no verdict if the log doesn't cover it.
- Two logs join just when the second starts where the first ends, and every slot keeps its outcome.

**Records and the table**
- Saving is refused just for a bad slot length or a bad trial. Any other piece reads back as it was saved.
- A piece that's cut short, or has one byte changed, is unreadable. Wider damage is left to the checksum, which misses about one case in four billion.
- Reading gives the pieces before the first that's cut short, has a bad header or checksum, or doesn't follow on, and nothing more.
- The verdict that's worked out for a trial is `unknown` just when the log doesn't cover it, and otherwise is the one that `is_spoiled` gives. Its counts agree with its interruptions and its skipped slots.
- Losing pieces never changes those counts or the verdict of a trial that's still covered.

`step`, the two calls in `trials`, reading and the table always end, even on forged bytes. Their indexes and arithmetic are proved safe, as are those of the rest of the link and the log, apart from counters such as the slot number, which would panic at 2^63.

## What's only tested
- The search finds a pair that's close to the best of all 1,024, returns only pairs that it measured, and ends each round within 464 probes.
- A standing wearer's paths of 12 dB or more are found, apart from those that can stay hidden, at random poses in four rooms. With the direct path jammed, the link gets to one of them.
- Tracking keeps up with a turning head, and turns the fallbacks onto the right beams. Reflections are found and followed. The proofs cover the decision to keep a path, but not which pairs get probed, or that every path which is measured gets that far.
- A pair stays a suspect for as long as described, and suspects are tried in turn. The link gets to one that heals among up to 16, and goes back to a stronger one after its wait.
- At most 620 of 1,200 five-second trials are spoiled on 50 simulated walks, at the examples' tolerance.
- On four walks in each of five rooms, the link is never down for more than 21 ms while some pair is clearly usable. A rare walk can take longer.
- All probing together stays near 5% in the three of those rooms that reflect well. A long corridor or a padded room often has no path at all, and in the corridor, probes took about a fifth of the airtime.
- An idle link treats its beams just as a busy one does, and a healthy, busy link's log stays small. A joined log has the same entries as one that was never taken.
- The table has a row for each trial, in order, which is judged at your tolerance and written out as described.
- A forged piece is refused for the faults listed under [Reading a record](#reading-a-record). Records are small, and reading and the table are quick, even with 200,000 overlapping trials.
- On a simulated disk that fails, the example's `append` removes no byte that was in the record, and adds just the whole piece if it succeeds.
- The simulation's indexes and arithmetic are checked at run time. It's flat, with one bounce off each wall, and hasn't been compared with a real room.

## Reference
NOTES.md has the rules that must always hold, and some finer points.

### Calls
| Call | What it does |
|-|-|
| `Link(options)` | Makes a link, which is down at first. |
| `link.step(frame)` | Runs one slot, which sends the frame or probes. Returns the slot's outcome. With nothing to send, pass an empty frame. |
| `link.skip(count)` | Logs slots that you missed, so that slot numbers keep time with your clock. |
| `link.set_probe_period(period)` | Changes `link.options.probe_period`. It takes no slot, and doesn't use the radio. |
| `link.path`, `link.fallbacks()` | Give the path in use, if any, and the fallbacks, which needn't include the previous path. |
| `link.misses`, `link.sends_due` | Count the frames that have been lost in a row, and those still to be sent before the next probe. |
| `link.log` | Has `outcome_at(slot)`, `count(outcome)`, and the raw `gaps`. |
| `link.take_log()` | Hands over the log and starts a new one. Call it between trials, since the log is the only part of a link that grows. |
| `log.join(later)` | Adds a log that starts where this one ends, as if this one had never been taken. It fails for any other, and changes nothing. |
| `trials.interruptions(log, trial)` | Lists a trial's interruptions. |
| `trials.is_spoiled(log, trial, tolerance)` | Says whether they were too long. Both calls fail if the log doesn't cover the trial. |
| `records.save(session, slot_micros, log, trials)` | Returns a piece's bytes. The log may be empty, and the trials may overlap or reach into other pieces. It fails unless a slot is 1 to 1,000,000 microseconds, or if a trial starts below slot 0 or ends before it starts. |
| `records.read(record)` | Returns the bytes `used`, the `ending`, and the `session`, which is none if no piece was read. A session has its `name`, `slot_micros`, joined `log` and `trials`. |
| `exclusions.csv(reading, tolerance)` | Returns the table, with a row for each trial in the order saved. A name is quoted just when it has a comma, a double quote, a carriage return or a line feed. |

A slot's outcome is `carried` or `lost` for a frame, `idle` for an empty one that was acknowledged, `upkeep` for a routine probe, or `skipped`. While the link is down, it's `fallback` for a probe of a fallback or the previous path, and otherwise `search`.

### Options
| Option | Default | Meaning |
|-|-|-|
| `probe_period` | 20 | While the link is up, one slot in this many is a probe. It's at least 2. |
| `usable` | 8 dB | This is the weakest path that the link accepts. |
| `miss_limit` | 3 | This many lost frames in a row are a blockage. |
| `switch_margin` | 1 dB | The link swaps to a path that's stronger by more than this, without waiting for a blockage. |
| `retry_after` | 10,000 | A failed pair waits this many steps, which may be 0. Skipped slots don't count. |

### Changing the probe budget
You can change the period at any time, such as to save airtime while a scene loads. While the link is up, the next probe comes as soon as `period - 1` frames have been sent since the last one. Lost and empty frames count, and skipped slots don't. So if the last probe was in slot 87, a period of 10 that's set at slot 90 probes in slot 97, and one that's set at slot 100 probes at once. A link that's down goes on probing in every slot.

### Costs
In a simulated hour of walking (bench/main.stet), probes took 5.04% of the airtime. The link's own work takes about 5 ns a slot. A blockage costs 4 slots if the first fallback works, and about 31 if it takes a search, as about four in ten do. Retrying a pair that's still bad costs three frames, and a probe to get back.

Such an hour logs about 7,000 entries, and its record takes 170 KB. An idle hour logs 3.6 million, and takes 47 MB.

### Reading a record
Reading gives you the pieces before the first that it can't use. That piece `does_not_follow` if it has another session name or slot length, or its log doesn't start where the last one ended. It's `unreadable` if it's cut short, or its header or checksum is wrong. A piece with a good checksum is still `unreadable` if:
- its contents can't be decoded as the fields below;
- its slot length isn't 1 to 1,000,000, or its `upkeep_period` is below 2;
- its log or a trial starts below slot 0, or ends before it starts;
- a trial has another session's name;
- a gap reaches outside the log, or doesn't begin after the one before it has ended; or
- a gap is marked `carried`, has the wrong stride for its outcome, or doesn't get from `first` to `last` in whole strides forward.

Anything else is read, even if saving would never write it, such as two gaps that could have been one.

### The format
A record is pieces laid end to end, with nothing before or between them. The numbers in a piece's header are little-endian.

| Bytes | What they hold |
|-|-|
| 4 | `BLR1`, in ASCII |
| 8 | The size of the contents |
| 8 | That size again, so that a change to either always shows |
| 4 | The CRC-32 of the contents, as in gzip |
| The size | The contents |

The contents are these fields, in Stet's own binary format, which `stet doc BYTES.binary` describes byte by byte:

| Field | What it holds |
|-|-|
| `session` | The session's name |
| `slot_micros` | A slot's length, from 1 to 1,000,000 |
| `log` | `start` and `end`, for the slots from one up to the other; `upkeep_period`, which was the link's `probe_period` when the log began; and `gaps` |
| `log.gaps` | A list in order of slot, with no overlaps. Each has `first`, `last`, `stride` and `outcome`, and gives that outcome to the slots `first`, `first + stride` and so on through `last`. The stride is above 1 for `upkeep`, and 1 for the rest. A slot that's in no gap was `carried`. |
| `trials` | A list, each with `session`, `name`, `start` and `end`. The session's name is repeated, so that a small forged record can't ask for a huge table. |
