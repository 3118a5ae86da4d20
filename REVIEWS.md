# Reviews

## 2027-01-07, at 4ff7605

### What I tried
- **Simulated rooms:** 3,000 standing poses in each of the five rooms of test/other_rooms.stet, with and without the direct path jammed. A minute's walk with 60 seeds in each, and with 600 in the lab, the padded lab and the corridor. Without jamming, a standing wearer got a path wherever one was clearly usable.
- **An ideal radio:** bad paths that appear mid-session, paths that lose most frames, and four fallbacks that drift at once while the period changes.
- **Records:** forged pieces with good checksums (huge counts, deep nesting, unknown fields, bad strides, the largest slots), 300,000 pieces, and 100,000 overlapping trials over a million gaps. None crashed, and none took over 0.3 s.
- **The last ticket:** with the period never set, 13 walks give the same records and tables, byte for byte, as at 06cdb49.

Options are the defaults, and every step offers a frame. "Jammed" is `JammedRadio` of bad_paths.tests, built as its test builds it.

### Bugs
**1. With the direct path jammed, the link can carry nothing for good, though a strong reflection works.**
- Input: `Room {}`, jammed, with the wearer standing at `Pose { at: Point { x: 4.67, y: 1.36 }, heading: 185.0, arm: 14.0 }`. Run a new link for 200,000 steps, with seed 1, 2 or 3.
- Right: it carries frames on base 5, headset 25, which is 18 dB and acknowledged 1,000 frames of 1,000. README.md says "With the direct path jammed in the simulated lab, it settles on a reflection", and neither of its limits on failed pairs applies. With seed 1, only two pairs ever fail, (30, 29) and (30, 30). They're in another wide pair, and seven beams from the reflection at the base.
- Seen: 0 frames carried, about 3,890 lost, and the rest search.
- Likewise in the hall of test/other_rooms.stet at (7.59, 1.98), heading 98.5, arm -33.6. Only (26, 1) fails, and 0 frames are carried, though (30, 24) at 18 dB and (17, 6) at 13 dB work, each in a wide pair of its own.
- It's rare: 3 of the lab's 3,000 poses carried under 85%, counting those that come under questions 1 and 2. NOTES.md's line on a path that's hidden by one "too weak to use" could be stretched to cover it, but no other pair in the reflection's wide pair has failed, and README.md gives no warning.

**2. On an ordinary walk, the link can be down for longer than README.md's 21 ms while a strong path is clear.**
- Input: test/other_rooms.stet with seed 30, in the padded lab (`Room { wall_loss: 25.0 }`). Nothing is jammed.
- Right: "never down for more than 21 ms while some pair is clearly usable".
- Seen: a 28 dB path is clear from millisecond 55,083, and the first frame is carried in 55,110, which is 27 ms later. The script prints "broken". This was the only such walk of about 1,900.

**3. A link that's down can come up on a suspect ahead of a usable pair that has never failed.**
- Input: `IdealRadio` with two bad paths, (3, 5) at 30 dB and (12, 20) at 20 dB. After 412 steps, when the link has just gone down, add a good path (13, 22) at 25 dB.
- Right: it comes up on (13, 22), which a full search finds. README.md says that it "tries every other usable pair that a full search finds before any suspect".
- Seen: after 440 steps it's up on the suspect (3, 5). The harm is small, at one more turn of 31 slots here.

**4. A forged piece can hold what saving never writes, and still be read.**
- Input: a piece with a good checksum, whose log has the two gaps `lost` 1 to 1 and `lost` 2 to 2. A link, and `join`, always make those one gap.
- Right: `unreadable`, by NOTES.md and README.md.
- Seen: `reached_end`. Its row in the table is right, so I see no harm, and the promise may just be too broad.

### For the owner to decide
README.md or NOTES.md allows each of these, but they could hurt a study.

1. **Should the link get back to the path that it has just left?** It has run for 20,000 steps on (3, 5) at 20 dB, when a bad neighbor appears, (3, 6) at 30 dB. The link swaps to it, and never returns to (3, 5), which still works: 45 frames are carried in the next 100,000 slots. This is the limit of one path in each wide pair, but here the link gave up a working path itself. The same limit leaves a new link with 0 frames in the jammed lab at (1.17, 4.08), heading 264, arm 35.7, beside a 28 dB reflection.
2. **Are 16 failed pairs enough?** Near the base, a single jammed path is usable on dozens of pairs. In the jammed hall at (5.7, 4.98), heading 289.15, arm -42.1, the link tries over 50 pairs, and carries 34% to 52% of 200,000 slots, though a 14 dB reflection works throughout. Every one-second trial is spoiled, at 20 slots at a time and 100 in all.
3. **Should the link leave a path that loses most frames, but never three in a row?** If (3, 5) at 30 dB acknowledges every third frame, the link stays on it and loses 63,316 frames in 100,000 slots, though (12, 20) at 20 dB is perfect. At every fourth frame, it moves and loses 291. The log is right in both.
4. **May a shorter period wait?** This is NOTES.md's open question. A period of 10 that's set at slot 90 probes in slot 97, where the ticket says 90. The wait is always shorter than the new period, and I see no harm in it.

## 2027-01-07, second review, at e5e90ab

The code is as it was for the review above, so its findings stand and aren't repeated.

### What I tried
- **A link that has settled:** whether its later trials are clean, at 600 standing poses in each of the five rooms, with and without jamming. Without jamming, it lost no frame and was within 3 dB of the best pair wherever a path was clearly usable. I also raised an arm at 600 poses in each of three rooms.
- **Other options:** 12 walks under each of 26 settings, such as periods from 2 to the largest, and `usable` down to -128. Then 6,000 random histories of good and bad paths on an ideal radio, with random options. Each got to a working path if there was one. With no bad path, it got the strongest, within the margin, and the right fallbacks.
- **Records, from a program that adds the package:** 500 random sessions with skips, changes of period and odd names. A Python reader, written from README.md's format, got every slot's outcome back and agreed with all 21,359 rows. Of 500,000 altered pieces with good checksums, none crashed or hung.
- `stet release`, the demo and the benchmark run, and the benchmark bears out README.md's 5.04%, 5 ns and 7,000 entries.

Options are the defaults, every step offers a frame, and the tolerance is README.md's 20 slots at a time and 100 in all.

### Bugs
**1. Retrying a bad path can take a full search each time, which spoils every trial, though the working path never falters.**
- Input: the test "a path that goes bad during a session spoils no later trial" in bad_paths.tests, with `b` moved from (12, 20) to (12, 6). So (3, 5) at 30 dB goes bad after 20,000 steps, and (12, 6) at 20 dB, in a wide pair of its own, always works.
- Right: slots 70,000 up to 120,000 are a clean trial. README.md says that trying a pair that's still bad "costs three frames each time", and this spoiled trial is the fault that the ticket in 1563433 asked to have fixed. With `b` at (12, 20), each retry takes 5 slots and the trial is kept.
- Seen: five interruptions of 32 slots, and the trial is spoiled. Of the 960 places for `b` outside the bad path's wide pair, it's spoiled at just the 120 with headset 3 to 7. NOTES.md says that such a path isn't a fallback, since one arm would block both, but no arm is raised here.
- A third path doesn't always help. With (7, 7) at 20 dB, a bad (7, 8) at 30 dB and (20, 20) at 15 dB, each retry takes 33 slots.
- In the jammed lab, standing at (5.29, 3.15) with heading 178, the link is on a 22 dB reflection. It's interrupted for 87 to 118 slots about once a second, for the whole minute, with seed 1, 2 or 3.
- With jamming, slots 50,000 up to 100,000 were spoiled at 36 of 600 lab poses, and at 377 of 521 in the corridor. I didn't sort those by cause, and some near the base may come under question 2 above.

**2. A wearer who stands facing the base may never get a fallback, though two strong reflections are clear. Nothing is jammed.**
- Input: `Room {}`, with the wearer at `Pose { at: Point { x: 3.73, y: 1.31 }, heading: 162.0 }`, and seed 1, 2 or 3. Run a new link for 600,000 steps. Then raise an arm at 354.0, and run 1,000 more.
- Right: (27, 6) at 24 dB and (6, 27) at 19 dB are fallbacks, and the arm costs 4 slots. SPEC.md says that the package "remembers wall reflections as fallbacks". The link is on (29, 31), and each reflection is in a wide pair of its own and more than two beams from it at the headset, so NOTES.md's limits don't apply. README.md's "a reflection that runs close to a stronger path" could be stretched to, but (6, 27) is nine beams away at the base.
- Seen: `fallbacks()` is empty in every one of the 600,000 slots. The arm costs 31 slots, which spoils the trial. The search then comes up on (27, 6).
- Likewise at (4.0, 2.5), heading 180, arm 0, which is mid-room and looking straight at the base.
- It happened at 109 of 3,000 lab poses, over five seconds each. All were among the 688 whose path arrives within three beams of straight ahead, so that's about one in six of those. Bug 1 of the review above may be the same fault.

### For the owner to decide
Reading does what README.md says in each of these, but a study could lose good trials.

1. **Should README.md's advice on a failed append carry a warning?** It says to cut the file back to `reading.used`, which deletes good pieces too if there's earlier damage. With ten pieces, one changed bit in the third and a torn eleventh, `used` is 198 of 1,032 bytes. So the cut deletes seven intact pieces for good. The ending is `unreadable`, just as for a torn append alone.
2. **How should a session go on after the program restarts?** A new link starts at slot 0, so nothing that it appends is read. With ten pieces before a restart and ten after, the table has ten rows. Saving gives no sign, and `does_not_follow` shows only on reading, which may be days later. README.md's example refuses an existing record, but doesn't say how to resume one.
3. **Should the example keep the log and the piece until they're written?** It passes `link.take_log()` straight to `records.save`, and that straight to the file, so there's no piece left to "append again". A caller who copies it, and carries on after a failure, leaves a hole. With the second of ten saves refused, only the first trial is read.
