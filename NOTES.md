# Notes

## Rules that must always hold
1. While my link is up, probing never takes more than its share of the airtime, over any stretch of time. Each probe is held to the period that's set when it's made. So a shorter period waits for its frames: its first probe comes only once the new period less one have been sent since the last probe.
2. Changing the budget never takes my link down, and never makes it forget a path.
3. After a blockage, my remembered fallbacks are all tried, strongest first, before any search. So is a working path that my link left for one that carries nothing.
4. As I walk, turn and raise an arm, the link stays with me, and wherever there's a usable path, searching takes a small share of all the airtime.
5. A strong, clear reflection in a wide pair of its own gets found while I stand still, within the limits that README.md gives.
6. A pair that carries no frames never keeps me off a working path that the search can find, within the limits that README.md gives. Nor does my link ever give up a working path for a pair that it remembers as having failed within `retry_after` steps.
7. I'm never told that a frame arrived unless the other end acknowledged it.
8. Every slot that carried no data is in the log, once, with its reason. No slot that carried data is.
9. A trial that was interrupted for longer than I allow is never called clean.
10. A record gives back every slot's outcome and every trial just as I saved them, however I divided the session into pieces, and whichever version saved them.
11. A record that's cut short, damaged or missing a piece never makes a trial look cleaner than it was. A changed byte is always noticed, and each row is either as in the whole record, `unknown`, or absent.
12. No input, even forged, can crash or hang the reading or the table.
13. Repairing a failed append as README.md says never removes a byte that was in my record before that append.

## Other rules
### Airtime and frames
- Unused probes aren't saved up, since a burst of them would itself stall the picture.
- If the period is set several times between two steps, only the last one counts. So a shorter period that's taken back before the next step brings no probe.
- A frame whose acknowledgment is lost is logged as lost, though it may have arrived. A receiver that minds repeats has to number its frames.
- If the wearer moves during skipped slots, however many, that shows as an ordinary blockage.

### Paths
- A search after a blockage stops at the first usable pair that isn't a suspect. Better ones are looked for within the budget.
- The link never resorts to trying the narrow pairs one by one, even if no wide pair can be heard.
- The link swaps at once to a neighbor or a fallback that measures strong enough. A search's find has to be narrowed down and measured again first. A swap costs no slot.
- While the link is up, a fallback that moves by one beam is followed, as long as it's still usable there.
- A fallback gets one probe after a blockage. If that fails, it's forgotten until a search finds it again.
- The previous path goes before a fallback of the same strength. If it's a fallback too, it gets just one probe, in that fallback's turn. Its beams don't turn with the head.
- If the link swaps back to the previous path, that counts as its try. Should it then carry nothing, it has failed like any other pair.
- A frame on a failed pair doesn't end its wait. If the link then leaves that pair, it won't swap back until the wait is over, though it may keep it as a fallback, and come up on it at once after a blockage.
- A link that's up doesn't swap to a suspect, even with a `retry_after` of 0.

### Logs, records and the table
- An interruption that crosses the start or end of a trial counts only for the part that's inside.
- Joining looks only at slot numbers, so logs from different links can be joined, even if their options differ.
- A piece that's damaged, or whose contents README.md lists as refused, is `unreadable` whether or not it would have followed on.
- A piece with an empty log follows on from itself, so appending it twice gives its trials twice.
- A trial of no slots is `keep` if it's within the log or at either end of it, and `unknown` elsewhere.
- Names go into the table as they are, even one that a spreadsheet would take for a formula.
