# Notes

## Open questions about the spec
None.

## Rules that must always hold
The *improved order* is the one that the search ends with, whatever the least saving.

1. Every household is collected exactly once, by the carrier or by the relief.
2. A pinned stop keeps its place in the order, and is never handed over. It comes one place sooner for each stop that's handed over from before it in the improved order.
3. A round that met every window still does afterward, even if that misses the train. One that caught the train still does.
4. Neither the total lateness at all the doors nor the minutes by which either rider misses the train is ever more than in the given order. The two are never added together.
5. The timetable is true: arrivals follow the one-way travel times and the waits for tins, and every late stop is reported with its exact minutes.
6. A call that returns an error leaves the order as it was, and sharing a round never rewrites it. A household that a refusal names really is unknown, repeated or missing.
7. The search ends, and only when no move that it knows would improve the round.
8. The train comes before the doors, within the given order's total lateness at the doors. The carrier never misses a train that one move, from the given order or from his result, would catch with that total or less.
9. No minute at a door is spent just to miss the train by less.
10. Carriers learn their rounds by heart. So the improved order is the one that putting the doors first gives, unless that one misses the train and the improved order catches it.
11. The relief never gets more tins than he has room for, and the carrier keeps at least one.
12. The relief is sent only if that gets the carrier onto a train that the improved order misses. Otherwise the carrier rides just what improving gives with the same least saving. If the relief is sent, the least saving changes nothing.
13. No allowed handover would leave fewer lunches missing the train. A handover is one stretch of the improved order's unpinned stops. It's allowed if the carrier then catches the train and rules 4 and 11 hold, so the relief may miss it. Handovers are compared as they're made, and not as they'd be once each rider's stops are improved.
14. After a handover, each rider's stops are improved as a round of their own, and no more tins change hands. Rules 7 to 10 hold of that, with the order that the handover left him as the given one. If the relief then misses a train that one move would catch, with the two riders' total at the doors no more than the planner's given order's, he makes that move and goes on improving. That changes neither the handover nor the carrier's order.
15. Improving gives either the given order or the improved one, and never a third. The timetable is that of the order that's to be ridden.
16. The given order is kept, though a move would improve it, unless the improved one is worth learning. It's worth learning if it catches a train that the given order misses, or if, as a whole, it saves at least the least saving in one of the doors' total lateness, the arrival at the station and the riding. The three aren't added together, and a loss in one doesn't count against another.
17. A least saving of 0 always gives the improved order, and a negative one is refused.
18. A least saving never changes how many lunches miss the train.

## Other rules that a user would notice
- A window includes both its ends, and reaching the station in the minute that the train leaves catches it.
- A carrier who is early waits for the tin. One who is late still collects it.
- The carrier sets off at the given time, and never later to save waiting.
- Handing over a tin and boarding the train take no time of their own. A planner adds them to the travel times.
- Travel times are used as given. They needn't be symmetric or shortest paths.
- Only the doors' total is protected, so in a round that was already late, one household may become later if others gain at least as much.
- Each door has both a slack and a leeway.
- The caller chooses the longest run, and the suggested one is 3.
- If several moves would catch the train, the first that's found is made, and the order goes on improving from there. A move from the given order is made only if improving would otherwise end by missing the train.
- If an order has several faults, the refusal names the first unknown or repeated number in it, or else the lowest one that's missing.
- The relief starts at the station, and sets off at his given time, which may be before the carrier's. He waits for tins and collects late ones as the carrier does.
- Between handovers that leave as many lunches missing the train, ties go to the least lateness at the doors in total, then the fewest tins, then the earliest stretch, then forward.
- The lunches that miss the train are all those of each rider who misses it, counted after both riders' stops are improved.
