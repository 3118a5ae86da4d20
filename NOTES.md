# Notes

## Open questions about the spec
- **How large is the airtime budget, and over what time?** The spec doesn't say. It's one slot in any 20 in a row (5%), which the caller can change. Unused probes aren't saved up, since a burst of them would itself stall the picture.
- **When is the link up?** From the probe that finds a usable pair of beams, until three frames in a row go unacknowledged. While it's down, every slot is a probe, because there's no data to protect.
- **What spoils a trial?** That depends on the study, so the package has no default. The caller says how much interruption a trial can bear.

## Rules that must always hold
1. While my link is up, probing never takes more than its share of the airtime, over any stretch of time.
2. After a blockage, my remembered fallbacks are all tried, strongest first, before any full search.
3. Every slot that carried no data is in the log, once, with its reason. No slot that carried data is.
4. I'm never told that a frame arrived unless the other end acknowledged it.
5. A trial that was interrupted for longer than I allow is never called clean.
6. As I walk, turn and raise an arm, the link stays with me, and searching takes a small share of all the airtime.
