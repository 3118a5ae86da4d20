# Notes

## Rules that must always hold
1. While my link is up, probing never takes more than its share of the airtime, over any stretch of time. Each probe is held to the period that's set when it's made. So a shorter period waits for its frames: its first probe comes only once the new period less one have been sent since the last probe.
2. After a blockage, my remembered fallbacks are all tried, strongest first, before any full search.
3. Every slot that carried no data is in the log, once, with its reason. No slot that carried data is.
4. I'm never told that a frame arrived unless the other end acknowledged it.
5. A trial that was interrupted for longer than I allow is never called clean.
6. As I walk, turn and raise an arm, the link stays with me, and wherever there's a usable path, searching takes a small share of all the airtime.
7. A pair that carries no frames never keeps me off a working path that the search can find, within the limits that README.md gives.
8. My link never gives up a working path for a pair that it remembers as having failed within `retry_after` steps.
9. A record gives back every slot's outcome and every trial just as I saved them, however I divided the session into pieces.
10. A record that's cut short, damaged or missing a piece never makes a trial look cleaner than it was. Each row is either as in the whole record, `unknown`, or absent.
11. A changed byte in a record is always noticed, and no input, even forged, can crash or hang the reading or the table.
12. Changing the budget never takes my link down, and never makes it forget a path.
13. Records that I've already saved read just as before.
14. Repairing a failed append as README.md says never removes a byte that was in my record before that append.
15. If my link leaves a working path for one that carries nothing, it tries the path that it left before any search.
16. A strong, clear reflection in a wide pair of its own gets found while I stand still, within the limits that README.md gives.

## Other rules
- The airtime budget is one slot in any 20 in a row, unless the caller changes it. Unused probes aren't saved up, since a burst of them would itself stall the picture.
- If the period is set several times between two steps, only the last one counts. So a shorter period that's taken back before the next step brings no probe.
- The link is up from the probe that finds a usable pair until three frames in a row go unacknowledged, unless the caller changes that number.
- While the link is down, every slot is a probe. So with no path at all, searching takes all the airtime.
- A search usually finds just one path in each wide pair. A second one there can stay hidden until the wearer moves, even if the first has failed or is too weak to use.
- Probes have to be heard about 24 dB below `usable`. The link never falls back on trying narrow pairs one by one.
- An idle link's log grows until it's taken, by 3.6 million entries an hour in slots of 100 microseconds.
- There's no default tolerance. The caller says how much interruption a trial can bear.
- A frame whose acknowledgment is lost is logged as lost, though it may have arrived. A receiver that minds repeats has to number its frames.
- A fallback gets one probe after a blockage. If that fails, it's forgotten until a search finds it again.
- The working path that the link left goes before a fallback of the same strength. If it's a fallback too, it gets just one probe, in that fallback's turn. Its beams don't turn with the head.
- If the link swaps back to the path that it left, that counts as its try. Should it then carry nothing, it has failed like any other pair.
- While the link is up, a fallback that moves by one beam is followed, as long as it's still usable there.
- A path that reaches the headset within two narrow beams of the one in use, or of a stronger fallback, isn't kept as a fallback, since one arm would block both.
- The link swaps to a path that's stronger by more than `switch_margin` without waiting for a blockage, unless that pair is in its wait after a failure. It does so at once for a neighbor or a fallback, and for a search's find once that's been narrowed down and measured again. A swap costs no slot.
- A pause, however long, leaves the link as it was, with its path, its fallbacks, its failed pairs and its count of lost frames. If the wearer has moved meanwhile, that shows as an ordinary blockage.
- A search after a blockage stops at the first usable pair that isn't a suspect. Better ones are looked for within the budget.
- A suspect is never a fallback. So a failed pair isn't one during its wait, unless it has carried a frame since.
- A frame on a failed pair doesn't end its wait. If the link then leaves that pair, it won't swap back until the wait is over, though it may come up on it at once after a blockage.
- Even with a `retry_after` of 0, a failed pair stays a suspect until a frame gets through on some pair. Until then, a link that has come up on another pair doesn't swap to it.
- Skipped slots count as an interruption, and earn no probes. Idle slots don't count as one, and do earn probes.
- An interruption that crosses the start or end of a trial counts only for the part that's inside.
- Joining looks only at slot numbers, so logs from different links, even with different options, join if one starts where the other ends.
- A piece that's damaged counts as unreadable, whether or not it would have followed on. So does one with a good checksum that holds something which saving never writes.
- A piece with an empty log follows on from itself, so appending it twice gives its trials twice.
- A trial of no slots is `keep` if it's within the log or at either end of it, and `unknown` elsewhere.
- Names go into the table as they are, even one that a spreadsheet would take for a formula.
