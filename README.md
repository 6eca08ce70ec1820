# tiffin
A library for Rust, written in Stet, that improves the order of a tiffin carrier's pickups. You pass a travel-time matrix, each household's window, the train's time and the current order. It rewrites the order in place, and returns the arrival, wait, slack and lateness at each door. It can leave a round alone when a new order would save too little. On a morning when no reordering catches the train, it can share the round with a relief carrier.

## Using it
Build the crate, and add `stet_tiffin = { path = "…/dist/rust" }` to your dependencies.

```sh
stet release tiffin.stet --lib rust -o dist/rust
```

```rust
use stet_tiffin::{improve, Household, Round, USUAL_LONGEST_RUN};

fn main() -> Result<(), Box<dyn std::error::Error>> {
    let round = Round {
        // Times are whole minutes, here since midnight.
        households: vec![
            Household { ready: 550, due: 555, is_pinned: false },
            Household { ready: 540, due: 545, is_pinned: false },
        ],
        // The places are the households, then the start, then the station.
        travel: vec![
            0, 9, 6, 4, // from household 0
            3, 0, 2, 8, // from household 1
            6, 2, 0, 9, // from the start
            4, 8, 9, 0, // from the station
        ],
        start_time: 540,
        train_time: 560,
    };

    let mut order = [0, 1];
    let least_saving = 0; // Any better order is worth learning.
    let timetable = improve(&round, &mut order, USUAL_LONGEST_RUN, least_saving)?;
    assert_eq!(order, [1, 0]);
    assert_eq!((timetable.visits[1].arrival, timetable.visits[1].wait), (545, 5));

    // A round can't always be made on time, so look at what's still late.
    for stop in &timetable.late_stops {
        println!("household {} is {} min late", stop.household, stop.minutes);
    }
    if timetable.train_lateness > 0 {
        println!("the train is missed by {} min", timetable.train_lateness);
    }
    Ok(())
}
```

`timetable_of(&round, &order)` gives the timetable of an order without changing it. Each visit has two kinds of spare time: `slack` is how long that door's window stays open after the carrier arrives, and `leeway` is how much later they could arrive without adding to the lateness there, further on or at the train.

hosts/rust is a small planner with addresses and a map of one-way streets. Once the crate is built, this prints its round before and after, then a late morning that's shared with a relief, and then a round that's left alone:

```sh
cargo run --manifest-path hosts/rust/Cargo.toml
```

## How it chooses
A *move* takes a run of up to `longest_run` unpinned stops, and reverses it, puts it anywhere else, or both. Stops pass a pinned one without shifting it. The library keeps each move that makes the round *better*:
- An order that catches the train is better than one that misses it, if its total lateness at the doors is no more than that of the order you gave.
- Otherwise, a better order adds nothing to the minutes by which the train is missed, and is less late at the doors in total, or else sooner at the station, or else has less riding. So no minute at a door is spent just to miss the train by less.

A round that's given with every window met keeps them all, even if that misses the train.

The library first goes by the second rule alone, until no move helps. Only if that order misses the train does it go on by both. If it still misses the train, and one move from the order you gave would catch it with the doors no later in total, the library makes the first such move that it finds, and improves that order instead. So the *improved order* is either the one that the second rule gives, or one that catches a train which that order misses.

It's a local search, so it can stop short of the best order. The tests give it 100 shuffled rounds of 40 tins that could be ridden on time. With the usual `longest_run` of 3, it got 77 wholly on time, and 16 still missed the train. With one of 40, it got 89 wholly on time, and 1 still missed the train. So if a round is left late, try longer runs.

**Pins weaken the search.** A run that's moved past a pinned stop pushes other stops across it the other way, and there's no move that just exchanges two distant stops. Of 300 shuffled test rounds of 30 tins that could be on time, 0 missed the train with no pins, and 49 did with about a fifth of the stops pinned. On another 300, measured by hand, it was 0 and 24. So pin only the stops that must keep their places.

The time grows by at least the cube of the number of stops. With runs of 3, a round of 40 takes under 10 ms, 200 take a second or two, and 600 up to a minute and a half. With runs as long as the round, 40 take about 20 ms and 200 half a minute. If the search ends by missing the train, looking for one move from your order can add a quarter to a half. To be able to stop a call by `stet::Limits::time`, build the crate with `--cancelable`.

## Leaving a round alone
Carriers ride from memory, so the last argument of `improve` and `share` is a *least saving*, in whole minutes. The improved order is compared with yours as a whole, and is *worth learning* if it catches a train that yours misses, or if it saves at least that much in any one of three things: the total lateness at the doors, the arrival at the station, or the riding. They aren't added together, and a loss in one doesn't count against another.

If it isn't worth learning, your order stays as it is, and you get its timetable, late stops and all. With 0 you always get the improved order. A negative least saving is refused.

```rust
use stet_tiffin::{improve, Household, Round, USUAL_LONGEST_RUN};

fn main() -> Result<(), Box<dyn std::error::Error>> {
    // Three households, the start and the station, at these marks on one straight road.
    let marks: [u32; 5] = [3, 1, 5, 0, 6];
    let round = Round {
        households: vec![Household { ready: 0, due: 20, is_pinned: false }; 3],
        travel: marks.map(|from| marks.map(|to| from.abs_diff(to))).concat(),
        start_time: 0,
        train_time: 30,
    };

    // Calling at household 1 first would save 4 minutes.
    let mut order = [0, 1, 2];
    let timetable = improve(&round, &mut order, USUAL_LONGEST_RUN, 5)?;
    assert_eq!((order, timetable.riding), ([0, 1, 2], 10));

    let timetable = improve(&round, &mut order, USUAL_LONGEST_RUN, 4)?;
    assert_eq!((order, timetable.riding), ([1, 0, 2], 6));
    Ok(())
}
```

**A least saving never changes how many lunches miss the train,** since an order that catches it where yours doesn't is worth learning however little it saves.

## Sharing a round with a relief
`share` takes what `improve` does, and before the least saving a `Relief`: the minute at which he sets off, and the most tins that he has room for. It never rewrites your order. It returns the carrier's timetable, the relief's if he's sent, and the number of lunches that miss the train.

**Share the order as it was before improving.** `share` improves it for you, and the order that you pass sets the limits on a handover (step 3 below). One that `improve` has made less late sets tighter limits, which can keep the relief at home while every lunch misses the train. So if you call `improve` first to see whether the train is caught, give it a copy.

**Travel times from the station now matter.** The relief starts there, so `share` reads the matrix's last row, which the other calls never do. If you've been filling that row with zeros, put the real times in it.

```rust
use stet_tiffin::{share, Household, Relief, Round, USUAL_LONGEST_RUN};

fn main() -> Result<(), Box<dyn std::error::Error>> {
    let round = Round {
        households: vec![
            Household { ready: 550, due: 555, is_pinned: false },
            // This kitchen is running behind, and waiting for it would make both lunches late.
            Household { ready: 555, due: 560, is_pinned: false },
        ],
        travel: vec![
            0, 9, 6, 4, // from household 0
            3, 0, 2, 8, // from household 1
            6, 2, 0, 9, // from the start
            4, 7, 9, 0, // from the station
        ],
        start_time: 540,
        train_time: 560,
    };

    let relief = Relief { start_time: 545, room: 6 };
    let shared = share(&round, &[0, 1], USUAL_LONGEST_RUN, &relief, 0)?;
    assert_eq!((shared.carrier.visits[0].household, shared.carrier.station_arrival), (0, 554));

    // The relief misses the train, but with one lunch and not two.
    let fetched = shared.relief.ok_or("the relief wasn't sent")?;
    assert_eq!((fetched.visits[0].household, fetched.visits[0].arrival), (1, 552));
    assert_eq!((fetched.train_lateness, shared.missed_lunches), (3, 1));
    Ok(())
}
```

1. The order is improved as `improve` would with a least saving of 0. If that catches the train, the relief isn't sent, however late the doors are.
2. Otherwise he may take one *stretch* of it: unpinned stops that follow one another, passing over pinned ones, up to his room. He rides it forward or backward, and the carrier rides the rest in the same order.
3. A handover is *allowed* if the carrier keeps a stop and catches the train, the two riders' total lateness at the doors is no more than that of the order you gave, and the relief is no later for the train than that order is. If none is allowed, he isn't sent.
4. The one with the fewest lunches missing the train is chosen, comparing them as they're made, before step 5. Ties go to the least lateness at the doors, then the fewest tins, then the earliest stretch, then forward.
5. Each rider's stops are then improved as a round of their own, and no more tins change hands.
6. If the relief still misses the train, and one move of his would catch it with the two riders' total at the doors no more than that of the order you gave, he makes that move and goes on improving.

If the relief is sent, the least saving changes nothing. If he isn't, the carrier gets what `improve` gives with the same least saving.

The tests give it 200 rounds of 30 tins with one kitchen 15 minutes behind. With no relief, 2280 lunches miss the train, and with one who has room for six tins, 23 do.

**Sharing can take several times as long as improving.** If the improved order misses the train, `share` tries every stretch that the relief has room for, and then improves both riders' stops. On 400 stops with room for them all, it has taken 1.1 seconds where `improve` took 0.3. On 600, it added up to 7 seconds.

## What's proved
Here, a move *saves the train* if it catches it with the doors no later in total than in the order you gave. The *doors-first order* is the one that the library finds by the second rule alone, under "How it chooses".

Of `improve`, for every round and order that it accepts:
- Every household appears exactly once, and pinned stops keep their positions.
- A round that met every window still does, and one that caught the train still does.
- Neither the total lateness at the doors nor the lateness for the train increases.
- The order changes only for a better one.
- You get the improved order if it's worth learning, as it always is with a least saving of 0. Otherwise you keep yours.
- The least saving doesn't change how many lunches miss the train.
- If the result misses the train, no single move from it, or from the order you gave, would save the train.
- No single move would make the improved order better.
- The improved order is the doors-first order, unless that misses the train and the improved order catches it.

Of `share`, for every round, order and relief that it accepts:
- Every household is collected exactly once, by one rider or the other. The relief never gets a pinned stop, or more tins than he has room for.
- A pinned stop comes one place sooner for each stop that's handed over from before it in the improved order, and otherwise keeps its place.
- The relief is sent exactly when the improved order misses the train and a handover is allowed, whatever the least saving, and the carrier then catches it.
- If the relief isn't sent, the carrier rides what `improve` gives.
- The least saving doesn't change how many lunches miss the train.
- If the carrier misses the train, no single move from his order, or from the one you gave, would save the train.
- If the relief misses the train, no single move from his order would save the train, counting both riders' doors.
- The handover is the one that step 4 describes. Each rider then gets the improved order of his own stops, unless the relief's misses the train and he gets one that catches it.
- `missed_lunches` is exact, and no allowed handover would leave fewer missing the train. That compares handovers as they're made, before step 5.
- Neither the total lateness at all the doors nor either rider's lateness for the train is more than in the order you gave.

Of every timetable that any call returns:
- Every number in it is exact. Each leg takes its travel time, and the rider leaves a door as soon as the tin is ready and no sooner. The relief's first leg is from the station, at his own starting time.
- `late_stops` lists just the late stops, each with its minutes, and they add up to `door_lateness`.

For every call that passes the checks below:
- An order is refused exactly when it doesn't list each household once, and is then left as it was. The household that the refusal names really is unknown, repeated or missing.
- The call ends, and nothing overflows or panics, short of running out of memory.

The claims are in tiffin.stet. The terms that they use are in src/rules.stet and src/relief_rules.stet, which call none of the library's code. The exceptions are the doors-first order and the improved orders, which the claims take from the library's own search. A term could itself be wrong, so src/checks.stet proves that those for the timetable, a move, *better*, *worth learning*, a stretch and the relief's start agree with a second description of each.

**Where the proofs stop.** They're about the Stet code, and take the travel times and windows as given. They don't say that the order is the best one, that an on-time order is found when there is one, or how long a call takes. A result may miss a train that two moves would catch. And only the doors' total is protected: in a round that was already late, a household that was on time may become late.

**Checked on every call,** before anything runs: that the matrix is the right size, that no window closes before it opens, that no number in the order is over 2^56, that `longest_run` is at least 1, and that neither `least_saving` nor a relief's `room` is negative. A call that breaks one of these returns `stet::Error::Call`, where a refused order is `stet::Error::Failed`.

**Only tested,** by `stet test --scripts`:
- The passing of values to and from Rust: each field of a round, a relief, a timetable and a shared round, each kind of refusal, and that a call which fails the checks above leaves the order alone.
- That a call which is stopped by `stet::Limits::memory` leaves the order alone too.
- The examples above, which are run as they're written here, and what the planner prints.
- That the doors-first order is the very one that earlier versions returned, before they put the train first. The tests compare it with a plain model of that search.
- Which order catches the train, where several could. That includes going back to your order only as a last resort, taking the first move that's found, and the order that step 6 ends with. The tests compare these with a plain model too.
- That improving one rider's stops gives the same order as numbering them afresh and passing them to `improve` would. The tests compare it with a plain model that does so.
- The counts of test rounds that end on time or miss the train, and of lunches that miss it, which have to be exactly those above.
- The wording of a refusal, and which fault it names if there are several.

tests/ also compares the library with a slow, plain model. The running times and the time limit above were tried by hand, and no test checks them. NOTES.md has the decisions that the spec left open.
