# Notes

## Open questions about the spec
- **How large is the airtime budget, and over what time?** The spec doesn't say. It's one slot in any 20 in a row (5%), which the caller can change. Unused probes aren't saved up, since a burst of them would itself stall the picture.
- **When is the link up?** From the probe that finds a usable pair of beams, until three frames in a row go unacknowledged. While it's down, every slot is a probe, because there's no data to protect.
- **Must searching stay a small share when there's no path at all?** The link searches in every slot until it finds one, since that ends the interruption soonest and there's no data to displace. So in a room with poor reflections, searching can take far more than the budget.
- **What spoils a trial?** That depends on the study, so the package has no default. The caller says how much interruption a trial can bear.

## Rules that must always hold
1. While my link is up, probing never takes more than its share of the airtime, over any stretch of time.
2. After a blockage, my remembered fallbacks are all tried, strongest first, before any full search.
3. Every slot that carried no data is in the log, once, with its reason. No slot that carried data is.
4. I'm never told that a frame arrived unless the other end acknowledged it.
5. A trial that was interrupted for longer than I allow is never called clean.
6. As I walk, turn and raise an arm, the link stays with me, and searching takes a small share of all the airtime.

## Other rules
- A frame whose acknowledgment is lost is logged as lost, though it may have arrived. A receiver that minds repeats has to number its frames.
- A fallback gets one probe after a blockage. If that fails, it's forgotten until a search finds it again.
- A path that reaches the headset within two narrow beams of the one in use, or of a stronger fallback, isn't kept as a fallback, since one arm would block both.
- The link swaps to a path that's stronger by more than `switch_margin` without waiting for a blockage. It does so at once for a neighbor or a fallback, and for a search's find once that's been narrowed down and measured again. A swap costs no slot.
- A pause, however long, leaves the link as it was, with its path, its fallbacks and its count of lost frames. If the wearer has moved meanwhile, that shows as an ordinary blockage.
- A search after a blockage stops at the first usable pair. Better ones are looked for within the budget.
- The link trusts a probe: a pair that measures `usable` or more is taken to carry frames. If `usable` is below what frames need, it will keep choosing such a pair and losing it, and the log will show that.
- A path can be found only if its wide beams can be heard, so a radio's probes have to reach about 24 dB below `usable`.
- Skipped slots count as an interruption, and earn no probes. Idle slots don't count as one, and do earn probes.
- An interruption that crosses the start or end of a trial counts only for the part that's inside.
