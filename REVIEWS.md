# Reviews

## 2027-01-07, at 3adc038
**No bug found.** I called the released crate from Rust, and tried:
- 400,000 rounds of 0 to 8 stops against a model of my own, through all three calls, with least savings of 0, the exact saving, one more and the largest. They had pins, many ties, one-way times, `u32::MAX` for "no road", and the largest run and room. Every order and every number agreed.
- Bad orders: empty, too long, repeated, and numbers on each side of 2^56. Each was refused and left as it was.
- About 66,000 calls stopped by a time limit or a flag, in a `--cancelable` build. None changed the order.
- Improving 8,000 improved orders of 30 tins again, which changed none.
- Times, on shuffled, reversed, tied and hopelessly late rounds. With runs of 3, 200 stops took up to 1.4 s and 600 up to 50 s. With runs as long as the round, 40 took up to 51 ms and 200 up to 24 s. From an order that's already good, `share` took up to 2.6 times as long as `improve` (2.7 s against 1.0 s on 400 stops), which is more than README.md's "little longer".

### For the owner to decide
These all follow NOTES.md, but could hurt a user. The examples are on the tickets' straight road: the start is at mark 0 at minute 0, the station is at mark 6, the order is by household number, and the longest run is 3. The counts are from batches of 2,000 generated rounds of 30 tins.

1. **A least saving can cost the train.** This is NOTES.md's open question. Marks 2, 1, 3, 5, 4, windows 0–30, train at 7: with a least saving of 5, `improve` keeps the order and misses the train by 3, though 1, 0, 2, 4, 3 catches it. It isn't only small rounds. With 30-minute windows and a given order that's 3 minutes late for the train, 253 improved orders caught it, and a least saving of 5 lost 46 of those. With 5-minute windows and a late kitchen it lost none. Should catching the train always be worth learning?
2. **A carrier can be made to learn an order that saves too little and still misses the train.** Marks 7, 6, 2, 2, windows 7–9, 10–18, 4–10, 12–14, train at 17, least saving 5: the order becomes 2, 0, 1, 3, which saves 4 minutes at the doors and misses the train by 1, as the given order did. The ticket would keep the given order. Rule 8 won't, since one move, to 0, 2, 3, 1, would catch the train, and rule 15 forbids that third order. It happened 7 times in the batch with 30-minute windows. Which of the three should give way?
3. **A relief who isn't sent can decide whether the train is caught.** Share the round in 1 with a relief who has room for 3. If he would set off at 0, the carrier gets 1, 0, 2, 4, 3 and no lunch misses the train. If at 30, the order is kept and all 5 miss it. He's sent in neither case, and the ticket says that the carrier then gets what improving gives. A yes to 1 would end this.
4. **The relief can miss a train that one move would catch,** within the given order's lateness at the doors, since his limit is what the handover left him (rule 14). Marks 1, 4, 9, 4, windows 8–11, 8–12, 9–17, 6–7, train at 13, relief at 3 with room for 3: he rides 3, 0, 1, and 3 lunches miss the train by 1. Riding 0, 3, 1 would catch it with 4 minutes at all the doors, where the given order had 14. I saw this only in small rounds. Should he have the given order's limit?
5. **One household can take all the lateness.** Marks 9, 2, 0, windows 6–9, 7–8, 12–14, train at 40: household 0 was on time and becomes 12 minutes late, for the same total and less riding. With 5-minute windows and one kitchen 15 minutes behind, about half the rounds made an on-time door late, at worst by 57 minutes. Should there be a limit for one door?
6. **Zeros in the station's row give a wrong answer with no error,** as README.md warns. Marks 3, 20, windows 0–30, train at 20, relief at 0: with zeros, `share` says that no lunch misses the train, but the relief really misses it by 8. Should `share` refuse a row that's all zeros?

## 2027-01-07, at c631d0d
**No bug found.** I called the released crate from Rust, and tried what the review above didn't:
- The host's side: 32 threads at once, 3 million calls in a row, 40,000 short-lived threads, and junk in `Household`'s padding and in the matrix's diagonal and start column. The answers that I compared were the same, and memory stayed under 15 MB.
- Limits: about 22,000 memory limits on `improve` with 21 to 1,100 stops, 7,000 on `share`, and small stacks. Each call gave the whole answer or left the order alone. The exception is a thread with less than the 20 KiB of stack that the crate asks for, where the process can abort. Time limits on 600 and 2,000 stops were met within 10 ms, in both calls.
- Changing one argument, on 6,000 late mornings of 30 tins. More room, an earlier relief or a later train never lost a lunch. Runs of 30 in place of 3 caught 51 more trains, but lost 61 others. In 1.6 million rounds of 2 to 5 stops, a relief who set off a minute later did better twice, which rule 13 allows.
- Times, on random, one-way, squared and clustered travel times, on very fine units and with half the stops pinned. 200 stops took up to 1.9 s. A minute's search for a slow round of 40 reached 16 ms, against README.md's 10.
- README.md's commands in a fresh clone, and the planner's output.

### For the owner to decide
These follow NOTES.md too, and use the same straight road, with a least saving of 0. A late morning is one from hosts/rust/tests/large.rs, with 30 tins and 5-minute windows.

7. **Calling `improve` and then `share` can keep the relief at home.** It's natural to improve, see that the train is missed, and share the same array. But `improve` has rewritten it, so the limits on a handover are now the improved order's. Marks 4, 3, 0, windows 3–5, 10–18, 7–9, train at 13, relief at 5 with room for 3: `share` alone sends him, and no lunch misses the train. After `improve` he isn't sent, and all 3 miss it. On 2,000 late mornings, with a relief who has room for 6 and sets off an hour after the carrier, the missed lunches rose from 920 to 1,829. With one who sets off with the carrier, they didn't change. Should README.md say to share the order as it was before improving?
8. **Pins make the search miss far more trains.** Of 500 shuffled rounds of 30 that could be ridden on time, none missed the train with no pins, 56 did with up to three, and 100 with up to six. It can also miss a plain exchange across a pin. Marks 8, 2, 2, 3, 3, windows 8–16, 9–10, 9–17, 11–17, 8–16, household 2 pinned, train at 18: the order is kept with 4 minutes at the doors, even with runs of 5, though 4, 1, 2, 3, 0 is wholly on time. Should exchanging two stops be a move?
9. **Improving can lead away from a train that was one move off.** Marks 7, 9, 9, 0, windows 8–12, 0–8, 13–15, 8–10, train at 20: the order becomes 1, 0, 2, 3, which saves 1 minute at the doors and misses the train by 8. One move from the given order, to 3, 0, 1, 2, catches it with the doors no later. You settled this as rule 8, so here is its cost: 7 of the 676 trains missed on 2,000 late mornings, and 14 of 152 with 30-minute windows. Is that still acceptable?
10. **Every lunch can miss the train to spare one door one minute** (rule 3). Marks 5, 1, windows 3–7, 4–10, train at 11: the order is kept and misses the train by 3, though 1, 0 catches it with household 0 a minute late. Should a planner be able to allow a few minutes at the doors for the train?
