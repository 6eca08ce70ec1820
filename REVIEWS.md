# Reviews

## 2027-01-07, at 3adc038
**No bug found.** I called the released crate from Rust, and tried:
- 400,000 rounds of 0 to 8 stops against a model of my own, through all three calls, with least savings of 0, the exact saving, one more and the largest. They had pins, many ties, one-way times, `u32::MAX` for "no road", and the largest run and room. Every order and every number agreed.
- Bad orders: empty, too long, repeated, and numbers on each side of 2^56. Each was refused and left as it was.
- About 66,000 calls stopped by a time limit or a flag, in a `--cancelable` build. None changed the order.
- Improving 8,000 improved orders of 30 tins again, which changed none.
- Times, on shuffled, reversed, tied and hopelessly late rounds. With runs of 3, 200 stops took up to 1.4 s and 600 up to 50 s. With runs as long as the round, 40 took up to 51 ms and 200 up to 24 s. From an order that's already good, `share` took up to 2.6 times as long as `improve` (2.7 s against 1.0 s on 400 stops), which is more than README.md's "little longer".

### For the owner to decide
These all follow NOTES.md, but could hurt a user. The examples are on the tickets' straight road: the start is at mark 0 at minute 0, the station is at mark 6, the order is by household number, and the longest run is 3. The counts are from batches of 2,000 generated rounds of 30 tins.

1. **A least saving can cost the train.** This is NOTES.md's open question. Marks 2, 1, 3, 5, 4, windows 0–30, train at 7: with a least saving of 5, `improve` keeps the order and misses the train by 3, though 1, 0, 2, 4, 3 catches it. It isn't only small rounds. With 30-minute windows and a given order that's 3 minutes late for the train, 253 improved orders caught it, and a least saving of 5 lost 46 of those. With 5-minute windows and a late kitchen it lost none. Should catching the train always be worth learning?
2. **A carrier can be made to learn an order that saves too little and still misses the train.** Marks 7, 6, 2, 2, windows 7–9, 10–18, 4–10, 12–14, train at 17, least saving 5: the order becomes 2, 0, 1, 3, which saves 4 minutes at the doors and misses the train by 1, as the given order did. The ticket would keep the given order. Rule 8 won't, since one move, to 0, 2, 3, 1, would catch the train, and rule 15 forbids that third order. It happened 7 times in the batch with 30-minute windows. Which of the three should give way?
3. **A relief who isn't sent can decide whether the train is caught.** Share the round in 1 with a relief who has room for 3. If he would set off at 0, the carrier gets 1, 0, 2, 4, 3 and no lunch misses the train. If at 30, the order is kept and all 5 miss it. He's sent in neither case, and the ticket says that the carrier then gets what improving gives. A yes to 1 would end this.
4. **The relief can miss a train that one move would catch,** within the given order's lateness at the doors, since his limit is what the handover left him (rule 14). Marks 1, 4, 9, 4, windows 8–11, 8–12, 9–17, 6–7, train at 13, relief at 3 with room for 3: he rides 3, 0, 1, and 3 lunches miss the train by 1. Riding 0, 3, 1 would catch it with 4 minutes at all the doors, where the given order had 14. I saw this only in small rounds. Should he have the given order's limit?
5. **One household can take all the lateness.** Marks 9, 2, 0, windows 6–9, 7–8, 12–14, train at 40: household 0 was on time and becomes 12 minutes late, for the same total and less riding. With 5-minute windows and one kitchen 15 minutes behind, about half the rounds made an on-time door late, at worst by 57 minutes. Should there be a limit for one door?
6. **Zeros in the station's row give a wrong answer with no error,** as README.md warns. Marks 3, 20, windows 0–30, train at 20, relief at 0: with zeros, `share` says that no lunch misses the train, but the relief really misses it by 8. Should `share` refuse a row that's all zeros?
