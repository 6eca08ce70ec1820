# Notes

## Open questions about the spec
- **Should a move from the given order count too, when the result misses the train?** Today only moves from the result do, since the rule is about "one more move" and no other answer may change. But the search can pass by a move that would have caught the train at the outset. One four-stop round in tests/train.tests is given 8 minutes late at the doors and 2 for the train, and comes back as 4 and 1, though one move from the given order gives 4 and 0. Trying those moves too would catch a few more trains, and change those carriers' orders.

## Rules that must always hold
1. Every household is visited exactly once.
2. A pinned stop keeps its place in the order.
3. A round that met every window still does afterward, even if that misses the train. One that caught the train still does.
4. Neither the doors' total lateness nor the minutes by which the train is missed is ever more than in the given order. The two are never added together.
5. The timetable is true: arrivals follow the one-way travel times and the waits for tins, and every late stop is reported with its exact minutes.
6. A call that returns an error leaves the order as it was. A household that a refusal names really is unknown, repeated or missing.
7. The search ends, and only when no move that it knows would improve the round.
8. The train comes before the doors, within the given order's total lateness at the doors. A result never misses the train if one move from it would catch it with that total or less.
9. No minute at a door is spent just to miss the train by less.
10. Carriers learn their rounds by heart. So the answer is the one that putting the doors first gives, unless that one misses the train and the answer catches it.

## Other rules that a user would notice
- A window includes both its ends, and reaching the station in the minute that the train leaves catches it.
- A carrier who is early waits for the tin. One who is late still collects it.
- The carrier sets off at the given time, and never later to save waiting.
- Handing over a tin and boarding the train take no time of their own. A planner adds them to the travel times.
- Travel times are used as given. They needn't be symmetric or shortest paths.
- Only the doors' total is protected, so in a round that was already late, one household may become later if others gain at least as much.
- Each door has both a slack and a leeway.
- The caller chooses the longest run, and the suggested one is 3.
- If several moves would catch the train, the first that's found is made, and the order goes on improving from there.
- If an order has several faults, the refusal names the first unknown or repeated number in it, or else the lowest one that's missing.
