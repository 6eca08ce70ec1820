# tiffin
In Mumbai, a tiffin carrier cycles from home to home each morning to collect freshly cooked lunches, and takes the tins to a train that carries them to offices in the city. Each household has a *window* of a few minutes in which its tin should be collected. A carrier who comes early has to wait, and if he misses the train, every lunch is late.

This library finds a better order for his stops. It's written in Stet, for a planner written in Rust. The planner keeps the addresses and the map, and passes in the travel times, the windows, the train's time and the current order. There are three calls:
- `improve` rewrites the order in place, and returns its timetable.
- `timetable_of` returns the timetable of an order as it stands.
- `share` hands some tins to a relief carrier, on a morning when the carrier would still miss the train.

## Improving a round
Build the crate, and add `stet_tiffin = { path = "…/dist/rust" }` to your dependencies.

```sh
stet release tiffin.stet --lib rust -o dist/rust
```

```rust
use stet_tiffin::{improve, Household, Round, USUAL_LONGEST_RUN};

fn main() -> Result<(), Box<dyn std::error::Error>> {
    let round = Round {
        // Times are whole minutes, here since midnight.
        households: vec![
            Household { ready: 550, due: 555, is_pinned: false },
            Household { ready: 540, due: 545, is_pinned: false },
        ],
        // The places are the households, then the start, then the station.
        travel: vec![
            0, 9, 6, 4, // from household 0
            3, 0, 2, 8, // from household 1
            6, 2, 0, 9, // from the start
            4, 8, 9, 0, // from the station
        ],
        start_time: 540,
        train_time: 560,
    };

    let mut order = [0, 1];
    let least_saving = 0; // Any better order is worth learning.
    let timetable = improve(&round, &mut order, USUAL_LONGEST_RUN, least_saving)?;
    assert_eq!(order, [1, 0]);
    assert_eq!((timetable.visits[1].arrival, timetable.visits[1].wait), (545, 5));

    // A round can't always be made on time, so look at what's still late.
    for stop in &timetable.late_stops {
        println!("household {} is {} min late", stop.household, stop.minutes);
    }
    if timetable.train_lateness > 0 {
        println!("the train is missed by {} min", timetable.train_lateness);
    }
    Ok(())
}
```

Each visit in the timetable has two kinds of spare time. Its `slack` is how long that door's window stays open after the carrier arrives. Its `leeway` is how much later he could arrive without adding to the lateness there, further on or at the train.

For a fuller example, with addresses and one-way streets, build the crate and then run the small planner in hosts/rust:

```sh
cargo run --manifest-path hosts/rust/Cargo.toml
```

### How the order is chosen
A *move* takes a run of up to `longest_run` stops, and reverses it, puts it somewhere else, or both. A *pinned* stop keeps its place while the others pass it. The library makes moves for as long as they give a *better* order, and an order can be better in two ways:
1. It's less late at the doors in total, or else sooner at the station, or else has less riding, and it's no later for the train.
2. It *saves the train*. That means that it catches a train which would be missed, with the doors no later in total than in the order you gave.

The library first goes by the first way alone, which gives the *doors-first order*. It turns to the second only if that order misses the train. What it ends with is the *improved order*.

Carriers ride from memory, so the last argument is a *least saving* in minutes. The improved order is *worth learning* if it catches a train that yours misses, or if it saves at least that much in one of three things: the total lateness at the doors, the arrival at the station, or the riding. Otherwise your order stays as it is, and you get its timetable, late stops and all. With 0 you always get the improved order.

## Sharing a round with a relief
`share` also takes a `Relief`, who sets off from the station at a given minute, with room for a given number of tins. It never rewrites your order. It returns the carrier's timetable, the relief's if he's sent, and the number of lunches that miss the train.

If the improved order misses the train, the relief may take one stretch of its unpinned stops. Such a *handover* is allowed if the carrier keeps a stop and catches the train, and neither the total lateness at the doors nor the relief's lateness for the train is more than in the order you gave. The library chooses the one that leaves the fewest lunches missing the train, and then improves each rider's stops.

```rust
use stet_tiffin::{share, Household, Relief, Round, USUAL_LONGEST_RUN};

fn main() -> Result<(), Box<dyn std::error::Error>> {
    let round = Round {
        households: vec![
            Household { ready: 550, due: 555, is_pinned: false },
            // This kitchen is running behind, and waiting for it would make both lunches late.
            Household { ready: 555, due: 560, is_pinned: false },
        ],
        travel: vec![
            0, 9, 6, 4, // from household 0
            3, 0, 2, 8, // from household 1
            6, 2, 0, 9, // from the start
            4, 7, 9, 0, // from the station
        ],
        start_time: 540,
        train_time: 560,
    };

    let relief = Relief { start_time: 545, room: 6 };
    let shared = share(&round, &[0, 1], USUAL_LONGEST_RUN, &relief, 0)?;
    assert_eq!((shared.carrier.visits[0].household, shared.carrier.station_arrival), (0, 554));

    // The relief misses the train, but with one lunch and not two.
    let fetched = shared.relief.ok_or("the relief wasn't sent")?;
    assert_eq!((fetched.visits[0].household, fetched.visits[0].arrival), (1, 552));
    assert_eq!((fetched.train_lateness, shared.missed_lunches), (3, 1));
    Ok(())
}
```

The tests share 200 rounds of 30 tins, each with one kitchen 15 minutes behind. With no relief, 2280 lunches miss the train, and with one who has room for six tins, 23 do.

**Share the order as it was before improving.** An order that `improve` has made less late sets tighter limits on a handover, which can keep the relief at home while every lunch misses the train. So if you call `improve` first, give it a copy.

**Put real travel times in the station's row of the matrix.** Only `share` reads that row, and zeros there give a wrong answer with no error.

## Warnings and limits
**The result may not be the best order,** and it may miss a train that two moves would catch. The tests give the library 100 shuffled rounds of 40 tins that could be ridden on time. With the usual `longest_run` of 3, it got 77 wholly on time, and 16 still missed the train. With one of 40, it got 89 wholly on time, and 1 still missed the train. So if a round is left late, try longer runs.

**Pins weaken the search,** so pin only the stops that must keep their places. Of 300 shuffled test rounds of 30 tins that could be on time, 0 missed the train with no pins, and 49 did with about a fifth of the stops pinned.

**Only the total lateness at the doors is protected.** In a round that was already late, a household that was on time may become late. A round that's given with every window met keeps them all, even if that misses the train.

**The time grows by at least the cube of the number of stops.** With runs of 3, a round of 40 usually takes under 10 ms, 200 take a second or two, and 600 up to a minute and a half. With runs as long as the round, 40 take about 20 ms and 200 half a minute. A search that ends by missing the train can take a quarter to a half longer. Sharing can take several times as long as improving: on 400 stops it has taken 1.1 seconds against 0.3, and on 600 it has added 7 seconds. To be able to stop a call by `stet::Limits::time`, build the crate with `--cancelable`.

**A call needs 20 KiB of free stack,** which the crate gives as `stet::STACK_WANTED`. On a thread with less, the call may be refused, or the process may abort.

**The arguments are checked on every call.** The matrix must be the right size, no window may close before it opens, no number in the order may be over 2^56, `longest_run` must be at least 1, and neither `least_saving` nor a relief's `room` may be negative. A call that breaks one of these returns `stet::Error::Call`. An order that doesn't list each household once is refused with `stet::Error::Failed`.

## What's proved
These hold of every call whose arguments pass those checks:
- The call ends, and nothing overflows or panics, short of running out of memory.
- An order is refused exactly when it doesn't list each household once, and is then left as it was. The household that the refusal names really is unknown, repeated or missing.
- Every number in a timetable is exact, and `late_stops` lists just the late stops, each with its minutes.

These hold of both `improve` and `share`:
- Every household is collected exactly once.
- Neither the total lateness at the doors nor a rider's lateness for the train is more than in your order. So a round that met every window still does, and one that caught the train still does.
- If the carrier misses the train, no single move from his order, or from yours, would save it.
- The least saving never changes how many lunches miss the train.

These hold of `improve`:
- Pinned stops keep their places, and the order changes only for a better one.
- You get the improved order if it's worth learning, and otherwise you keep yours.
- No single move would make the improved order better. It's the doors-first order, unless that misses the train and the improved order catches it.

These hold of `share`:
- The relief is sent exactly when the improved order misses the train and a handover is allowed, and the carrier then catches it. Otherwise the carrier rides what `improve` gives.
- The relief never gets a pinned stop, or more tins than he has room for. A pinned stop only moves up by one place for each stop that's handed over from before it in the improved order.
- `missed_lunches` is exact, and no allowed handover would leave fewer. That compares handovers as they're made, before each rider's stops are improved.
- Each rider gets the improved order of his own stops, unless the relief's misses the train and he gets one that catches it. If he still misses it, no single move from his order would save it, counting both riders' doors.

The proofs are about the Stet code, and take the travel times and windows as given. The claims are in tiffin.stet. They take the doors-first and improved orders from the library's own search. Their other terms are in src/rules.stet and src/relief_rules.stet, which call none of the library's code, and src/checks.stet proves that the main ones agree with a second description.

## What's only tested
`stet test --scripts` runs the tests. They check these things, which no proof covers:
- The search ends with the very order that a slow, plain model does, where several would meet the claims. That goes for each rider's share too.
- Values and refusals pass correctly to and from Rust.
- A call leaves the order alone if its arguments fail the checks, or if `stet::Limits::memory` stops it.
- A refusal has the right wording, and names the right fault if there are several.
- The examples on this page run as they're shown, its counts of rounds and lunches are exact, and the small planner prints what it should.

The running times, the time limit and the need for stack were tried by hand, and no test checks them. NOTES.md has the rules in full, and the decisions that SPEC.md left open.
