# Notes

## Open questions about the spec
- **If the given round misses the train, should catching it come before the doors?** Today the doors come first: no move may add to their total, even one that catches the train and leaves them less late than they were given. In one three-stop round, given 7 minutes late at the doors and 8 for the train, the library returns 0 and 3, and reports the missed train, though one more move would give 1 and 0. The alternative is to put the train first, as long as the doors' total stays within the given round's. Both keep every rule in SPEC.md.
- **Does "total lateness" count the train?** The library keeps the rule on both readings: neither the doors' total nor the minutes by which the train is missed may grow.
- **What is "the slack at each door"?** It could be the minutes until that door's window closes, or the delay that the rest of the round can absorb. The timetable gives both, as `slack` and `leeway`.
- **How short is a "short run"?** The caller says, with `longest_run`, and the suggested length is 3. Longer runs miss far fewer trains (README.md has the counts), but take longer and may not count as short.

## Rules that must always hold
1. Every household is visited exactly once.
2. A pinned stop keeps its place in the order.
3. A round that met every window and the train still does afterward.
4. Total lateness never increases, and a train that was caught is never missed.
5. The timetable is true: arrivals follow the one-way travel times and the waits for tins, and every late stop is reported with its exact minutes.
6. A call that returns an error leaves the order as it was. A household that a refusal names really is unknown, repeated or missing.
7. The search ends, and only when no move that it knows would improve the round.

## Other rules that a user would notice
- A window includes both its ends, and reaching the station in the minute that the train leaves catches it.
- A carrier who is early waits for the tin. One who is late still collects it.
- The carrier sets off at the given time, and never later to save waiting.
- Handing over a tin and boarding the train take no time of their own. A planner adds them to the travel times.
- Travel times are used as given. They needn't be symmetric or shortest paths.
- Only the doors' total is protected, so in a round that was already late, one household may become later if others gain at least as much.
- If an order has several faults, the refusal names the first unknown or repeated number in it, or else the lowest one that's missing.
