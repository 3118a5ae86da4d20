# Reviews

## 2027-01-07, at 4ff7605

### What I tried
- **Simulated rooms:** 3,000 standing poses in each of the five rooms of test/other_rooms.stet, with and without the direct path jammed. A minute's walk with 60 seeds in each, and with 600 in the lab, the padded lab and the corridor. Without jamming, a standing wearer got a path wherever one was clearly usable.
- **An ideal radio:** bad paths that appear mid-session, paths that lose most frames, and four fallbacks that drift at once while the period changes.
- **Records:** forged pieces with good checksums (huge counts, deep nesting, unknown fields, bad strides, the largest slots), 300,000 pieces, and 100,000 overlapping trials over a million gaps. None crashed, and none took over 0.3 s.
- **The last ticket:** with the period never set, 13 walks give the same records and tables, byte for byte, as at 06cdb49.

Options are the defaults, and every step offers a frame. "Jammed" is `JammedRadio` of bad_paths.tests, built as its test builds it.

### Bugs
**1. With the direct path jammed, the link can carry nothing for good, though a strong reflection works.**
- Input: `Room {}`, jammed, with the wearer standing at `Pose { at: Point { x: 4.67, y: 1.36 }, heading: 185.0, arm: 14.0 }`. Run a new link for 200,000 steps, with seed 1, 2 or 3.
- Right: it carries frames on base 5, headset 25, which is 18 dB and acknowledged 1,000 frames of 1,000. README.md says "With the direct path jammed in the simulated lab, it settles on a reflection", and neither of its limits on failed pairs applies. With seed 1, only two pairs ever fail, (30, 29) and (30, 30). They're in another wide pair, and seven beams from the reflection at the base.
- Seen: 0 frames carried, about 3,890 lost, and the rest search.
- Likewise in the hall of test/other_rooms.stet at (7.59, 1.98), heading 98.5, arm -33.6. Only (26, 1) fails, and 0 frames are carried, though (30, 24) at 18 dB and (17, 6) at 13 dB work, each in a wide pair of its own.
- It's rare: 3 of the lab's 3,000 poses carried under 85%, counting those that come under questions 1 and 2. NOTES.md's line on a path that's hidden by one "too weak to use" could be stretched to cover it, but no other pair in the reflection's wide pair has failed, and README.md gives no warning.

**2. On an ordinary walk, the link can be down for longer than README.md's 21 ms while a strong path is clear.**
- Input: test/other_rooms.stet with seed 30, in the padded lab (`Room { wall_loss: 25.0 }`). Nothing is jammed.
- Right: "never down for more than 21 ms while some pair is clearly usable".
- Seen: a 28 dB path is clear from millisecond 55,083, and the first frame is carried in 55,110, which is 27 ms later. The script prints "broken". This was the only such walk of about 1,900.

**3. A link that's down can come up on a suspect ahead of a usable pair that has never failed.**
- Input: `IdealRadio` with two bad paths, (3, 5) at 30 dB and (12, 20) at 20 dB. After 412 steps, when the link has just gone down, add a good path (13, 22) at 25 dB.
- Right: it comes up on (13, 22), which a full search finds. README.md says that it "tries every other usable pair that a full search finds before any suspect".
- Seen: after 440 steps it's up on the suspect (3, 5). The harm is small, at one more turn of 31 slots here.

**4. A forged piece can hold what saving never writes, and still be read.**
- Input: a piece with a good checksum, whose log has the two gaps `lost` 1 to 1 and `lost` 2 to 2. A link, and `join`, always make those one gap.
- Right: `unreadable`, by NOTES.md and README.md.
- Seen: `reached_end`. Its row in the table is right, so I see no harm, and the promise may just be too broad.

### For the owner to decide
README.md or NOTES.md allows each of these, but they could hurt a study.

1. **Should the link get back to the path that it has just left?** It has run for 20,000 steps on (3, 5) at 20 dB, when a bad neighbor appears, (3, 6) at 30 dB. The link swaps to it, and never returns to (3, 5), which still works: 45 frames are carried in the next 100,000 slots. This is the limit of one path in each wide pair, but here the link gave up a working path itself. The same limit leaves a new link with 0 frames in the jammed lab at (1.17, 4.08), heading 264, arm 35.7, beside a 28 dB reflection.
2. **Are 16 failed pairs enough?** Near the base, a single jammed path is usable on dozens of pairs. In the jammed hall at (5.7, 4.98), heading 289.15, arm -42.1, the link tries over 50 pairs, and carries 34% to 52% of 200,000 slots, though a 14 dB reflection works throughout. Every one-second trial is spoiled, at 20 slots at a time and 100 in all.
3. **Should the link leave a path that loses most frames, but never three in a row?** If (3, 5) at 30 dB acknowledges every third frame, the link stays on it and loses 63,316 frames in 100,000 slots, though (12, 20) at 20 dB is perfect. At every fourth frame, it moves and loses 291. The log is right in both.
4. **May a shorter period wait?** This is NOTES.md's open question. A period of 10 that's set at slot 90 probes in slot 97, where the ticket says 90. The wait is always shorter than the new period, and I see no harm in it.
