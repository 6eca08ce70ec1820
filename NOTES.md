# Notes

## Open questions about the spec
None.

## Rules that must always hold
The *improved order* is the one that the search ends with, whatever the least saving.

1. Every household is collected exactly once, by the carrier or by the relief.
2. A pinned stop keeps its place in the order, and is never handed over. It comes one place sooner for each stop that's handed over from before it in the improved order.
3. Neither the total lateness at all the doors nor the minutes by which either rider misses the train is ever more than in the given order, and the two are never added together. So a round that caught the train still does, and one that met every window still does, even if that misses the train.
4. The timetable is true of the order that's to be ridden: arrivals follow the one-way travel times and the waits for tins, and every late stop is reported with its exact minutes.
5. A call that returns an error leaves the order as it was, and sharing a round never rewrites it. A household that a refusal names really is unknown, repeated or missing.
6. The search ends, and only when no move that it knows would improve the round.
7. The train comes before the doors, within the given order's total lateness at the doors: the carrier never misses a train that one move, from the given order or from his result, would catch with that total or less. Only catching it counts, so no minute at a door is spent just to miss it by less. Since carriers learn their rounds by heart, the improved order is the one that putting the doors first gives, unless that one misses the train and the improved order catches it.
8. Improving gives the improved order if it's worth learning, and otherwise the given one, though a move would improve that. It's worth learning if it catches a train that the given order misses, or if, as a whole, it saves at least the least saving in one of the doors' total lateness, the arrival at the station and the riding. The three aren't added together, and a loss in one doesn't count against another. A least saving of 0 always gives the improved order, and a negative one is refused. Sharing gives the carrier just what improving does, unless the relief is sent, and then the least saving changes nothing. So a least saving never changes how many lunches miss the train.
9. The relief is sent only if that gets the carrier onto a train that the improved order misses. He never gets more tins than he has room for, and the carrier keeps at least one.
10. No allowed handover would leave fewer lunches missing the train. A handover is one stretch of the improved order's unpinned stops. It's allowed if rules 3 and 9 hold, so the relief may miss the train. Handovers are compared as they're made, and not as they'd be once each rider's stops are improved.
11. After a handover, each rider's stops are improved as a round of their own, and no more tins change hands. Rules 6 and 7 hold of that, with the order that the handover left him as the given one. If the relief then misses a train that one move would catch, with the two riders' total at the doors no more than the planner's given order's, he makes that move and goes on improving. That changes neither the handover nor the carrier's order.

## Other rules that a user would notice
- A window includes both its ends, and reaching the station in the minute that the train leaves catches it.
- A carrier who is late still collects the tin, and so does the relief.
- The carrier sets off at the given time, and never later to save waiting.
- The relief may set off before the carrier.
- Handing over a tin and boarding the train take no time of their own. A planner adds them to the travel times.
- Travel times needn't be symmetric or shortest paths.
- If several moves would catch the train, the first that's found is made, and the order goes on improving from there. A move from the given order is made only if improving would otherwise end by missing the train.
- A stretch is unpinned stops that follow one another, passing over pinned ones. The relief is handed it forward or backward, and the carrier is left the rest in the same order.
- Between handovers that leave as many lunches missing the train, ties go to the least lateness at the doors in total, then the fewest tins, then the earliest stretch, then forward.
- The lunches that miss the train are all those of each rider who misses it, counted after both riders' stops are improved.
- If an order has several faults, the refusal names the first unknown or repeated number in it, or else the lowest one that's missing.
