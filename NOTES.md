# Notes

## Open questions about the spec
- **How large is the airtime budget, and over what time?** The spec doesn't say. It's one slot in any 20 in a row (5%), which the caller can change. Unused probes aren't saved up, since a burst of them would itself stall the picture.
- **When is the link up?** From the probe that finds a usable pair of beams, until three frames in a row go unacknowledged. While it's down, every slot is a probe, because there's no data to protect.
- **Must searching stay a small share when there's no path at all?** The link searches in every slot until it finds one, since that ends the interruption soonest and there's no data to displace. So in a room with poor reflections, searching can take far more than the budget.
- **Must a full search find every usable path?** It narrows each wide pair down to one path, so a second path in the same wide pair stays hidden until the wearer moves. That one is never a fallback, and if the first is just too weak to use, a radio with no noise stays down. Following the runners-up too would find it, and would make each round several times longer.
- **Should the link avoid a pair that probes well but carries no frames?** It trusts a probe, so it keeps choosing that pair and losing it, even if a weaker path would work, and the log shows that. It can happen if `usable` is below what frames need, or if interference hits only frames. Barring such a pair for a while would help, but would also delay the return to a path that was only blocked.
- **How sensitive is the real radio?** A path can be found only if its wide beams can be heard, so probes have to reach about 24 dB below `usable`. The link never falls back on trying narrow pairs one by one, which would take 1,024 slots.
- **Must an idle link's log stay small?** Every idle slot is logged, so a link that's mostly idle adds 3.6 million entries an hour, in slots of 100 microseconds, until the caller takes the log.
- **What spoils a trial?** That depends on the study, so the package has no default. The caller says how much interruption a trial can bear.

## Rules that must always hold
1. While my link is up, probing never takes more than its share of the airtime, over any stretch of time.
2. After a blockage, my remembered fallbacks are all tried, strongest first, before any full search.
3. Every slot that carried no data is in the log, once, with its reason. No slot that carried data is.
4. I'm never told that a frame arrived unless the other end acknowledged it.
5. A trial that was interrupted for longer than I allow is never called clean.
6. As I walk, turn and raise an arm, the link stays with me, and searching takes a small share of all the airtime.

## Other rules
- A frame whose acknowledgment is lost is logged as lost, though it may have arrived. A receiver that minds repeats has to number its frames.
- A fallback gets one probe after a blockage. If that fails, it's forgotten until a search finds it again.
- While the link is up, a fallback that moves by one beam is followed, as long as it's still usable there.
- A path that reaches the headset within two narrow beams of the one in use, or of a stronger fallback, isn't kept as a fallback, since one arm would block both.
- The link swaps to a path that's stronger by more than `switch_margin` without waiting for a blockage. It does so at once for a neighbor or a fallback, and for a search's find once that's been narrowed down and measured again. A swap costs no slot.
- A pause, however long, leaves the link as it was, with its path, its fallbacks and its count of lost frames. If the wearer has moved meanwhile, that shows as an ordinary blockage.
- A search after a blockage stops at the first usable pair. Better ones are looked for within the budget.
- Skipped slots count as an interruption, and earn no probes. Idle slots don't count as one, and do earn probes.
- An interruption that crosses the start or end of a trial counts only for the part that's inside.
