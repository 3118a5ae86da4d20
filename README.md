# beamlink

A directional radio link for a wireless headset. It searches pairs of beams from wide to narrow, follows them as the wearer walks and turns, and swaps to a remembered wall reflection when a head or an arm gets in the way. It carries your frames between probes, and logs every slot that carried no data, so that you can exclude spoiled trials.

Add it to a program with `stet add PATH/TO/beamlink lab/beamlink`. This runs one trial in a simulated room:

```stet
import lab/beamlink { Link, Radio }
import lab/beamlink/simulation { Room, RoomRadio }
import lab/beamlink/trials { Span, Tolerance }
import lab/beamlink/walk { Walk }

fn main() {
  var walker = Walk(Room {}, 1), radio = RoomRadio(Room {}, walker.pose, 1), link = Link()

  // Five seconds, in slots of 100 microseconds.
  var delivered = 0
  for _ in 0..5000 {
    radio.move_to(walker.advance())
    with Radio = edit radio {
      for _ in 0..10 {
        // Unless the frame was carried, the next slot offers the same one again.
        if link.step("frame {delivered}") == :carried { delivered += 1 }
      }
    }
  }

  // The trial began after the first second, and can bear 2 ms at a time and 10 ms in all.
  trial = Span { start: 10_000, end: link.log.end }
  spoiled = trials.is_spoiled(link.log, trial, Tolerance { longest: 20, total: 100 })
  Console.print("{delivered} frames delivered, trial spoiled: {spoiled}")
}
```

demo/main.stet runs twelve trials, and shows where the airtime went. Build it with `stet build demo/main.stet -o tmp/demo`, and run `tmp/demo`. For real hardware, provide the `Radio` port's two operations, `probe` and `send`. Your radio has to hear probes about 24 dB below `usable`, since a path is found only if its wide beams can be heard.

## Saving a session, and its exclusion table
Append a piece to the session's record after each trial. Days later, read the record and get the table at any tolerance, with no link or radio. This does both:

```stet
import io
import lab/beamlink { Link, Radio }
import lab/beamlink/exclusions
import lab/beamlink/records { Trial }
import lab/beamlink/simulation { Room, RoomRadio }
import lab/beamlink/trials { Span, Tolerance }
import lab/beamlink/walk { Walk }

// Appends a piece to the record. If that fails, it repairs the file and tries once more.
fn append(path: Path, piece: [u8]) {
  var file = io.open_appender(path)
  size_before = file.size
  write(edit file, piece) catch e {
    Log.line("appending again, after: {e}")
    file.cut_to(size_before)
    write(edit file, piece)
  }
}

fn write(edit file: io.Appender, piece: [u8]) {
  file.add(piece)
  file.sync()
}

// Runs two trials of five seconds, in slots of 100 microseconds.
fn run_session(path: Path) {
  io.save_new(path, [])  // This fails if there's a record already, so none is ever overwritten.
  var walker = Walk(Room {}, 1), radio = RoomRadio(Room {}, walker.pose, 1), link = Link()
  for name in ["warm-up", "maze 1"] {
    start = link.log.end
    for _ in 0..5000 {
      radio.move_to(walker.advance())
      with Radio = edit radio {
        for _ in 0..10 { _ = link.step("frame") }
      }
    }

    trial = Trial { name, span: Span { start, end: link.log.end } }
    append(path, records.save("P07", 100, link.take_log(), [trial]))
  }
}

fn print_table(path: Path, tolerance: Tolerance) {
  reading = records.read(io.read(path))
  if reading.ending != :reached_end {
    Log.line("only the first {reading.used} bytes were used: {reading.ending}")
  }

  io.write_stdout(exclusions.csv(reading, tolerance))
}

fn main() {
  run_session("P07.record")
  print_table("P07.record", Tolerance { longest: 20, total: 100 })
}
```

It prints:

```csv
session,trial,start_ms,length_ms,interruptions,longest_ms,total_ms,skipped_ms,verdict
P07,warm-up,0.000,5000.000,4,2.800,3.600,0.000,exclude
P07,maze 1,5000.000,5000.000,5,0.500,1.500,0.000,keep
```

Times are exact, and `start_ms` counts from slot 0. `skipped_ms` is the time that your own program skipped, which is also part of `total_ms`. If the log doesn't cover all of a trial, its verdict is `unknown` and the four columns before that are empty. A name is quoted just when it has a comma, a double quote, a carriage return or a line feed.

Reading stops at the first piece that's cut short or damaged (`unreadable`), or that has another session name or slot length, or whose log doesn't start where the last one ended (`does_not_follow`). You get all the pieces before it, and nothing after.

**If an append fails,** cut the file back to the size that it had before that append, and then append the same piece again, as `append` does above. Never cut it any further. In particular, don't cut it to `reading.used`, since there may be good pieces after a damaged one.

**If you don't know that size,** as after a crash or a restart, leave the file alone and start a new record in another file. Do the same if you give up on a piece, since no later piece would follow on.

A changed byte is always noticed. There are two limits:
- **A record that's cut exactly between pieces looks whole.** The trials in the lost pieces are absent, and any that reach into them are `unknown`.
- **A careful forgery needn't be noticed.** Anyone can work out the checksum. But no bytes can crash or hang the reading or the table.

A simulated hour's walk, in 720 pieces, takes 170 KB, and about a millisecond to read and make the table. An idle hour takes 47 MB and 0.2 s. Overlapping trials cost no more than others.

### The format
A record is pieces laid end to end, with nothing before or between them. The numbers in a piece's header are little-endian.

| Bytes | What they hold |
|-|-|
| 4 | `BLR1`, in ASCII |
| 8 | The size of the contents |
| 8 | That size again, so that a change to either always shows |
| 4 | The CRC-32 of the contents, as in gzip |
| The size | The contents |

The contents are these fields, in Stet's own binary format, which `stet doc BYTES.binary` describes byte by byte:

| Field | What it holds |
|-|-|
| `session` | The session's name |
| `slot_micros` | A slot's length, from 1 to 1,000,000 |
| `log` | `start` and `end`, for the slots from one up to the other; `upkeep_period`, which was the link's `probe_period` when the log began; and `gaps` |
| `log.gaps` | A list in order of slot, with no overlaps. Each has `first`, `last`, `stride` and `outcome`, and gives that outcome to the slots `first`, `first + stride` and so on through `last`. The stride is above 1 for `upkeep`, and 1 for the rest. A slot that's in no gap was `carried`. |
| `trials` | A list, each with `session`, `name`, `start` and `end`. The session's name is repeated, so that a small forged record can't ask for a huge table. |

## Changing the probe budget
Call `link.set_probe_period(period)` at any time, with a period of 2 or more. This saves airtime while a scene loads, and probes more during the trial:

```stet
import lab/beamlink { Link, Radio }
import lab/beamlink/simulation { Room, RoomRadio }
import lab/beamlink/walk { Walk }

fn main() {
  var walker = Walk(Room {}, 1), radio = RoomRadio(Room {}, walker.pose, 1), link = Link()
  for is_walking in [false, true] {
    link.set_probe_period(if is_walking { 10 } else { 50 })
    for _ in 0..1000 {
      if is_walking { radio.move_to(walker.advance()) }
      with Radio = edit radio {
        for _ in 0..10 { _ = link.step("frame") }
      }
    }

    probes = link.take_log().count(:upkeep)
    Console.print("one slot in {link.options.probe_period}: {probes} routine probes")
  }
}
```

While the link is up, the next probe comes as soon as `period - 1` frames have been sent since the last one. Lost and empty frames count, and skipped slots don't. Say that the period is 20, and the last probe was in slot 87:

| You set | At slot | The next probes are in slots | Why |
|-|-|-|-|
| 10 | 100 | 100, 110 | A shorter period starts at once. |
| 10 | 90 | 97, 107 | Any sooner would put two probes in 10 slots, which is over even the new budget. |
| 50 | 100 | 137, 187 | A longer period counts from the last probe. |
| 20 | 100 | 107, 127 | The same period changes nothing. |

A link that's down goes on probing in every slot, and the new period applies from when it comes up. The link keeps its path and all that it remembers. Its log runs on, and joins and saves like any other.

## Calls
| Call | What it does |
|-|-|
| `Link(options)` | Makes a link. `Options` sets the budget (one probe in 20 slots), the weakest usable signal (8 dB), how many lost frames in a row mean a blockage (3), the margin for changing beams (1 dB), and `retry_after`, the wait before swapping to a pair that has failed (10,000 steps, or 0 for none). |
| `link.step(frame)` | Runs one slot, which sends the frame or probes. Returns the slot's outcome. With nothing to send, pass an empty frame. |
| `link.skip(count)` | Logs slots that you missed, so that slot numbers keep time with your clock. |
| `link.set_probe_period(period)` | Changes the budget, which `link.options` then shows. It takes no slot, and doesn't use the radio. |
| `link.path`, `link.fallbacks()` | The beams in use, and those in reserve. |
| `link.log` | Has `outcome_at(slot)`, `count(outcome)`, and the raw `gaps`. |
| `link.take_log()` | Hands over the log and starts a new one. Call it between trials, since the log is the only part of a link that grows. |
| `log.join(later)` | Adds a log that starts where this one ends, as if this one had never been taken. It fails for any other, and changes nothing. |
| `trials.interruptions(log, trial)` | Lists the runs of slots in which nothing got through. A routine probe by itself isn't one. |
| `trials.is_spoiled(log, trial, tolerance)` | Says whether they were too long. Both calls fail if the log doesn't cover the trial. |
| `records.save(session, slot_micros, log, trials)` | Returns a piece's bytes. The log may be empty, and the trials may overlap or reach into other pieces. It fails unless a slot is 1 to 1,000,000 microseconds, or if a trial starts below slot 0 or ends before it starts. |
| `records.read(record)` | Returns the bytes `used`, the `ending`, and the `session`, which is none if no piece was read. A session has its `name`, `slot_micros`, joined `log` and `trials`. |
| `exclusions.csv(reading, tolerance)` | Returns the table, with a row for each trial in the order saved. |

A slot's outcome is `carried`, `idle` (an empty frame), `upkeep` (a probe while the link was up), `lost`, `fallback` or `search` (probes while it was down), or `skipped`.

## How it works
Each end has 4 wide beams, which halve three times into 32 narrow ones. A search usually finds a narrow pair in 28 probes, out of 1,024 pairs. While the link is up, the budget goes to the neighbors of the pair in use, to measuring up to four fallbacks again, and to a slow search for more. The fallbacks turn with the head.

In a simulated hour of walking (bench/main.stet), probes took 5.04% of the airtime. A blockage costs 4 slots if the first fallback works, and about 31 if it takes a search, as about four in ten do. The link's own work takes about 5 ns a slot, and that hour's log had about 7,000 entries. Idle slots between probes need entries of their own, so a link that's mostly idle logs two entries for each probe.

### Paths that can stay hidden
A beam also hears a strong path that lies just outside it, and that glare can outshine a reflection. So the search looks more closely beside a pair that has failed and, while the wearer keeps still, beside the paths that it found in its last round. With the default options, a standing wearer's reflections are found within 100,000 steps, and nearly always within 50,000.

No quick search finds every path. One can stay hidden until the wearer moves if:
- it shares its wide pair with another path, even one that has failed;
- it's within three narrow beams of another path, at both ends; or
- it's too faint beside what the strongest path leaks into every beam. In the simulation, whose beams leak at -30 dB, that begins at about 17 dB below the strongest path, and hides about one in six at 25 dB below.

A path that's found still isn't kept as a fallback if it reaches the headset within two beams of the one in use, or of a stronger fallback.

### Pairs that carry no frames
A pair can answer probes and still carry nothing, as when interference hits only frames. It has *failed* if the link comes up on it or swaps to it, and then goes down with no frame acknowledged there, not even an empty one. Losing a pair after an acknowledgment is an ordinary blockage.

- A link that's up doesn't swap to a pair that failed within the last `retry_after` steps. Skipped slots don't count. After that wait it's like any other pair, so trying one that's still bad costs three frames each time, and a probe to get back.
- If the link swaps away from a pair on which a frame was acknowledged, and goes down before another is, the pair that it left gets one probe before any search, however close the two are. It takes its turn among the fallbacks by its remembered strength, and the slot is logged as `fallback`, though `link.fallbacks()` needn't list it.
- A failed pair is a *suspect* until it carries a frame, or until its wait is over and another pair has carried one. A link that's down tries every other usable pair that a full search finds before any suspect. If they all fail, it keeps trying them in turn, at 31 slots each, or up to 47 if it has to look past their glare.

The link remembers only the latest 16 failed pairs. And it's the pair of beams that's remembered, so a wearer who moves may meet the same bad path sooner, on another pair. A good path that shares its wide pair with a failed one may stay hidden. Right under the base, one jammed path is usable on so many pairs that retrying them can add up to a spoiled trial.

## What's proved
These hold for any options and whatever the radio answers, provided that it returns and doesn't call the Radio port itself.

**Airtime**
- While the link is up, a step is a probe just when at least `probe_period - 1` frames have been sent since the last probe. So any n steps have at most n / `probe_period` such probes, rounded up. If you change the period during those steps, divide by the shortest. There's no limit while the link is down.
- Only `miss_limit` lost frames in a row take the link down. `skip` and `take_log` change nothing but the log.
- `set_probe_period` changes nothing but the period and the wait for the next probe, and doesn't call the radio. So the path, the fallbacks, the failed pairs and their waits, the count of lost frames, any search and the log all stay as they were. The same period changes nothing at all.
- Each step calls the radio once, and is reported as carried just when your frame was sent, wasn't empty, and was acknowledged. An empty one that was acknowledged is reported as idle.

**Beams**
- Frames go out on the path in use, which is always a narrow pair. Every acknowledgment updates its strength, even that of an empty frame.
- The link comes up only on a path that reaches `usable`. While it's up, it moves only to one that it has measured in that very slot as stronger by more than `switch_margin`. A neighbor that's tracked and measures that much is always taken, unless it's a suspect or in its wait. Which pairs get probed, and what a search makes of its readings, is only tested.

**Failed pairs**
- A pair is remembered as failed just when the link goes down on it with no frame acknowledged since it moved there. It's forgotten only when 16 other pairs have failed since.
- A link that's up never swaps to a remembered pair that failed within the last `retry_after` steps, and skipped slots don't count. Once a frame has got through on the pair in use, a failure whose wait is over doesn't rule out a swap.
- A suspect is never a fallback, and the link comes up on one only if a search has ended a round since a frame last got through. Only a remembered pair can be a suspect, and each is one when it fails. How long it stays one, and where a round ends, are only tested.

**Fallbacks**
- After a blockage, the fallbacks are probed one by one, strongest first by their remembered strength, until one is usable. No search begins while one is left.
- If the link has swapped away from a working pair, and no frame has been acknowledged since, that pair takes its turn among them, unless the link has already tried it again. No search begins before that, and the link comes up on it if it's usable.
- Each is a narrow pair whose remembered strength reaches `usable`. None arrives within two directions of another, or of the path in use.
- Whenever the link moves to a neighbor at the headset, the fallbacks turn with it. What's proved is that the move loses none without a reason, such as turning onto a suspect. That each ends up on the right beams is only tested.
- Sending a frame, or losing one, forgets no fallback. A routine probe that leaves the path alone gives up on one at most, apart from any that give way to one that's at least as strong.

**The log and trials**
- The log gives every step the outcome that it returned, and every skipped slot `skipped`. Later slots never change earlier ones, and `count` agrees with the slots.
- A trial's interruptions are exactly its runs of lost, fallback, search and skipped slots, together with the routine probes among and beside them.
- A trial is spoiled just when one of those is longer than `longest`, or they add up to more than `total`. So it's never called clean with more than `longest` interrupted slots in a row, or more than `total` in all, and it's always kept if it had none. It gets no verdict if the log doesn't cover it.
- Two logs join just when the second starts where the first ends, and every slot keeps its outcome.

**Records and the table**
- Saving is refused just for a bad slot length or a bad trial. Any other piece reads back with its name, slot length, log and trials as they were.
- A piece that's cut short, or has one byte changed, is unreadable. Wider damage is left to the checksum, which misses about one case in four billion.
- Reading gives the pieces before the first that's cut short, has a bad header or checksum, or doesn't follow on, and nothing more. Every slot has the outcome that was saved, the trials are in order, and `used` is the size of those pieces.
- The verdict that's worked out for a trial is `unknown` just when the log doesn't cover it, and otherwise is the one that `is_spoiled` gives. Its counts agree with `trials.interruptions` and with its skipped slots. Making the table from these is only tested: that each row gets its own trial and your tolerance, and that the counts are written out correctly.
- Losing pieces never changes the interruptions, the skipped slots or the verdict of a trial that's still covered.

`step`, the two trial calls, reading and the table always end. Indexes and arithmetic in the link, the log, the trial calls, records and the table are proved safe, apart from counters such as the slot number, which is checked at run time and would panic at 2^63.

## What's only tested
- That the search finds a good pair (against trying all 1,024), returns a pair that it really measured, and ends each round within 464 probes.
- That a standing wearer's paths of 12 dB or more are found, apart from those that can stay hidden, at drawn poses in four rooms. With the direct path jammed, the link gets to one of them.
- That at most 620 of 1,200 five-second trials are spoiled on 50 simulated walks, at a tolerance of 20 slots at a time and 100 in all.
- That bad paths are tried in turn, that the link gets to one that works or heals among up to 16, and that it goes back to a stronger one after the wait. With the direct path jammed in the simulated lab, it settles on a reflection.
- That tracking keeps up with a turning head, and that reflections are found, followed from beam to beam, and worth having. The proofs cover the decision to keep a path, but not that every path which is measured gets that far.
- That the link is never down for more than 21 ms while some pair is clearly usable, on four simulated walks in each of five rooms. A rare walk can take longer.
- That all probing together, with the link up or down, stays near 5% in the three of those rooms that reflect well. In a long corridor or a padded room there's often no path at all, and every slot is then a probe. In the corridor, that came to about a fifth of the airtime.
- That an idle link treats its beams just as a busy one does, and that a healthy, busy link's log stays small, after a change of period too.
- That the table has a row for each trial, in order, with its columns, times and quoting as described.
- That a joined log has the very same `gaps` as one that was never taken, and that a forged piece is unreadable if it holds what saving never writes.
- That the example's `append` removes no byte that was in the record, and adds just the whole piece if it succeeds, on a simulated disk that fails.
- The size of a record, and that reading and the table are quick, even with 200,000 overlapping trials.
- The simulation, whose indexes and arithmetic are checked at run time. It's flat, with one bounce off each wall, and hasn't been compared with a real room.
