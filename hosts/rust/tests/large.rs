//! Rounds of a real size and far beyond it, checked by riding them in Rust.
//!
//! To time another size, set STOPS and run these with `--nocapture`.

use std::time::Instant;
use stet_tiffin::{
    improve, share, stet, timetable_of, Household, LateStop, Relief, Round, SharedRound, Timetable,
    Visit, USUAL_LONGEST_RUN,
};

struct Random(u64);

impl Random {
    fn below(&mut self, limit: usize) -> usize {
        self.0 = self.0.wrapping_mul(6364136223846793005).wrapping_add(1);
        (self.0 >> 33) as usize % limit
    }
}

struct Sample {
    round: Round,
    /// An order that meets every window and the train.
    on_time: Vec<usize>,
    /// The same stops, with the pinned ones in the same places.
    shuffled: Vec<usize>,
}

/// Makes a round on a grid of streets where riding west takes longer. It can be ridden on time:
/// the windows are laid along a route that always takes the nearest door.
fn solvable_round(seed: u64, stops: usize, window: u32) -> Sample {
    solvable_round_with_pins(seed, stops, window, 1)
}

/// The same, where about `pins_in_20` of every 20 stops are pinned.
fn solvable_round_with_pins(seed: u64, stops: usize, window: u32, pins_in_20: usize) -> Sample {
    let mut random = Random(seed);
    let side = (stops as f64).sqrt() as usize + 1;
    let places: Vec<_> = (0..stops + 2)
        .map(|_| (random.below(side), random.below(side)))
        .collect();
    let minutes = |from: usize, to: usize| {
        let (a, b) = (places[from], places[to]);
        (1 + a.0.abs_diff(b.0) + a.1.abs_diff(b.1) + usize::from(b.0 < a.0)) as u32
    };

    let mut households = vec![Household::with_defaults(0, 0); stops];
    let mut left: Vec<usize> = (0..stops).collect();
    let (mut order, mut here, mut now) = (Vec::new(), stops, window);
    while let Some(nearest) = (0..left.len()).min_by_key(|&at| minutes(here, left[at])) {
        let next = left.remove(nearest);
        (here, now) = (next, now + minutes(here, next));
        let ready = now - random.below(window as usize + 1) as u32;
        households[next] = Household::with_defaults(ready, ready + window);
        households[next].is_pinned = random.below(20) < pins_in_20;
        order.push(next);
    }

    let on_time = order.clone();
    let slots: Vec<_> = (0..stops)
        .filter(|&at| !households[order[at]].is_pinned)
        .collect();
    for slot in 1..slots.len() {
        order.swap(slots[slot], slots[random.below(slot + 1)]);
    }

    let travel = (0..stops + 2).flat_map(|from| (0..stops + 2).map(move |to| minutes(from, to)));
    let round = Round {
        households,
        travel: travel.collect(),
        start_time: window,
        train_time: now + minutes(here, stops + 1) + 5,
    };
    Sample {
        round,
        on_time,
        shuffled: order,
    }
}

/// Returns an order's timetable, with 0 for each leeway. The carrier is held up for `delay`
/// minutes on the way to position `delayed_at`.
fn ride(round: &Round, order: &[usize], delayed_at: usize, delay: i64) -> Timetable {
    let leg = |from: usize, to: usize| i64::from(round.travel[from * (order.len() + 2) + to]);
    let (mut visits, mut late_stops) = (Vec::new(), Vec::new());
    let (mut here, mut now, mut riding) = (order.len(), i64::from(round.start_time), 0);
    for (at, &household) in order.iter().enumerate() {
        let door = round.households[household];
        let (ready, due) = (i64::from(door.ready), i64::from(door.due));
        riding += leg(here, household);
        now += leg(here, household) + if at == delayed_at { delay } else { 0 };
        visits.push(Visit {
            household,
            arrival: now,
            wait: (ready - now).max(0),
            slack: (due - now).max(0),
            late: (now - due).max(0),
            leeway: 0,
        });
        if now > due {
            let minutes = now - due;
            late_stops.push(LateStop { household, minutes });
        }
        (here, now) = (household, now.max(ready));
    }

    let last_leg = leg(here, order.len() + 1);
    Timetable {
        visits,
        door_lateness: late_stops.iter().map(|stop| i128::from(stop.minutes)).sum(),
        late_stops,
        station_arrival: now + last_leg,
        train_lateness: (now + last_leg - i64::from(round.train_time)).max(0),
        riding: riding + last_leg,
    }
}

fn lateness(timetable: &Timetable) -> (i128, i64) {
    (timetable.door_lateness, timetable.train_lateness)
}

/// Checks every number in a timetable.
fn check_timetable(round: &Round, order: &[usize], timetable: &Timetable) {
    let mut expected = ride(round, order, 0, 0);
    for (at, visit) in timetable.visits.iter().enumerate() {
        let is_harmless = |delay| lateness(&ride(round, order, at, delay)) == lateness(&expected);
        assert!(is_harmless(visit.leeway) && !is_harmless(visit.leeway + 1));
        expected.visits[at].leeway = visit.leeway;
    }
    assert_eq!(*timetable, expected);
}

/// Checks that no move catches the train with a total of `door_limit` or less at the doors.
fn check_train_is_out_of_reach(round: &Round, order: &[usize], longest_run: i64, door_limit: i128) {
    let is_free = |household: &usize| !round.households[*household].is_pinned;
    let free: Vec<usize> = order.iter().copied().filter(is_free).collect();
    for size in 1..=free.len().min(longest_run as usize) {
        for from in 0..=free.len() - size {
            let mut rest = free.clone();
            let run: Vec<usize> = rest.drain(from..from + size).collect();
            for run in [run.clone(), run.into_iter().rev().collect()] {
                for to in 0..=rest.len() {
                    let mut moved = order.to_vec();
                    let stops = rest[..to].iter().chain(&run).chain(&rest[to..]);
                    for (slot, &stop) in moved.iter_mut().filter(|slot| is_free(slot)).zip(stops) {
                        *slot = stop;
                    }
                    let (at_doors, at_train) = lateness(&ride(round, &moved, 0, 0));
                    assert!(at_train > 0 || at_doors > door_limit, "{moved:?}");
                }
            }
        }
    }
}

/// Improves an order, checks the spec's rules, and returns the lateness that's left.
fn improve_and_check(round: &Round, given: &[usize], longest_run: i64) -> (i128, i64) {
    let mut order = given.to_vec();
    let after = improve(round, &mut order, longest_run, 0).unwrap();
    check_timetable(round, &order, &after);
    for (&before, &after) in given.iter().zip(&order) {
        assert!(before == after || !round.households[before].is_pinned);
    }

    let before = timetable_of(round, given).unwrap();
    check_timetable(round, given, &before);
    assert!(after.door_lateness <= before.door_lateness);
    assert!(after.train_lateness <= before.train_lateness);
    if after.train_lateness > 0 {
        check_train_is_out_of_reach(round, given, longest_run, before.door_lateness);
        check_train_is_out_of_reach(round, &order, longest_run, before.door_lateness);
    }

    order.sort();
    assert!(order.into_iter().eq(0..given.len()));
    lateness(&after)
}

/// Returns how many of 100 shuffled rounds end up wholly on time, and how many miss the train.
fn on_time_and_missed(longest_run: i64) -> (usize, usize) {
    let (mut on_time, mut missed) = (0, 0);
    for seed in 0..100 {
        let Sample {
            round, shuffled, ..
        } = solvable_round(seed, 40, 5);
        assert_ne!(lateness(&ride(&round, &shuffled, 0, 0)), (0, 0));
        let (at_doors, at_train) = improve_and_check(&round, &shuffled, longest_run);
        on_time += usize::from((at_doors, at_train) == (0, 0));
        missed += usize::from(at_train > 0);
    }
    (on_time, missed)
}

fn assert_readme_says(sentence: &str) {
    assert!(
        include_str!("../../../README.md").contains(sentence),
        "README.md should say: {sentence}"
    );
}

#[test]
fn as_many_shuffled_rounds_end_up_on_time_as_the_readme_says() {
    // The rounds and the search are the same on every run, so these are exact.
    for (longest_run, expected) in [(USUAL_LONGEST_RUN, (77, 16)), (40, (89, 1))] {
        assert_eq!(on_time_and_missed(longest_run), expected);
        let (on_time, missed) = expected;
        assert_readme_says(&format!(
            "of {longest_run}, it got {on_time} wholly on time, and {missed} still missed the train"
        ));
    }
}

#[test]
fn pins_cost_as_many_trains_as_the_readme_says() {
    let missed = [0, 4].map(|pins_in_20| {
        let samples = (0..300).map(|seed| solvable_round_with_pins(seed, 30, 5, pins_in_20));
        samples
            .filter(|each| improve_and_check(&each.round, &each.shuffled, USUAL_LONGEST_RUN).1 > 0)
            .count()
    });
    assert_eq!(missed, [0, 49]);
    let [free, pinned] = missed;
    assert_readme_says(&format!(
        "{free} missed the train with no pins, and {pinned} did with about a fifth of the stops"
    ));
}

/// This also shows that each of the shuffled rounds above could be ridden on time.
#[test]
fn rounds_that_are_on_time_stay_on_time() {
    for seed in 0..100 {
        let Sample { round, on_time, .. } = solvable_round(seed, 40, 5);
        assert_eq!(lateness(&ride(&round, &on_time, 0, 0)), (0, 0));
        let left = improve_and_check(&round, &on_time, USUAL_LONGEST_RUN);
        assert_eq!(left, (0, 0));
    }
}

/// Returns a round whose order would be on time, but for one kitchen that's 15 minutes behind.
fn late_morning(seed: u64, stops: usize) -> (Round, Vec<usize>) {
    let mut sample = solvable_round(seed, stops, 5);
    let kitchen = &mut sample.round.households[seed as usize % stops];
    (kitchen.ready, kitchen.due) = (kitchen.ready + 15, kitchen.due + 15);
    (sample.round, sample.on_time)
}

/// Before the train came first, 85 of these missed it.
#[test]
fn with_a_kitchen_running_behind_the_train_is_caught_where_a_move_can() {
    let mut missed = 0;
    for seed in 0..200 {
        let (round, order) = late_morning(seed, 30);
        let (_, at_train) = improve_and_check(&round, &order, USUAL_LONGEST_RUN);
        missed += usize::from(at_train > 0);
    }
    assert_eq!(missed, 76);
}

fn stops_of(timetable: &Timetable) -> Vec<usize> {
    timetable
        .visits
        .iter()
        .map(|visit| visit.household)
        .collect()
}

/// Checks every number in one rider's timetable, by riding his stops as a round of their own.
fn check_rider(round: &Round, start: usize, start_time: u32, timetable: &Timetable) {
    let (count, stops) = (round.households.len(), stops_of(timetable));
    let places = [&stops[..], &[start, count + 1]].concat();
    let row = |from: usize| {
        places
            .iter()
            .map(move |to| round.travel[from * (count + 2) + to])
    };
    let own_round = Round {
        households: stops.iter().map(|&stop| round.households[stop]).collect(),
        travel: places.iter().copied().flat_map(row).collect(),
        start_time,
        train_time: round.train_time,
    };

    let own_number = |household| stops.iter().position(|&stop| stop == household).unwrap();
    let mut renumbered = timetable.clone();
    for visit in &mut renumbered.visits {
        visit.household = own_number(visit.household);
    }
    for stop in &mut renumbered.late_stops {
        stop.household = own_number(stop.household);
    }
    check_timetable(&own_round, &Vec::from_iter(0..stops.len()), &renumbered);
}

/// Shares a round with a relief who sets off when the carrier does, and checks NOTES.md's rules.
fn share_and_check(round: &Round, given: &[usize], room: usize) -> SharedRound {
    let relief = Relief {
        start_time: round.start_time,
        room: room as i64,
    };
    let shared = share(round, given, USUAL_LONGEST_RUN, &relief, 0).unwrap();
    let alone = improve(round, &mut given.to_vec(), USUAL_LONGEST_RUN, 0).unwrap();
    let missed = |rider: &Timetable| rider.visits.len() as i64 * rider.train_lateness.signum();
    let Some(helper) = &shared.relief else {
        assert_eq!(
            (&shared.carrier, shared.missed_lunches),
            (&alone, missed(&alone))
        );
        return shared;
    };

    check_rider(round, given.len(), round.start_time, &shared.carrier);
    check_rider(round, given.len() + 1, relief.start_time, helper);
    assert!(alone.train_lateness > 0 && shared.carrier.train_lateness == 0);
    assert_eq!(shared.missed_lunches, missed(helper));

    let (at_doors, at_train) = lateness(&ride(round, given, 0, 0));
    assert!(shared.carrier.door_lateness + helper.door_lateness <= at_doors);
    assert!(helper.train_lateness <= at_train);

    let (kept, taken) = (stops_of(&shared.carrier), stops_of(helper));
    assert!(!kept.is_empty() && (1..=room).contains(&taken.len()));
    let mut place = 0;
    for household in stops_of(&alone) {
        assert!(!round.households[household].is_pinned || kept[place] == household);
        place += usize::from(!taken.contains(&household));
    }

    let mut collected = [kept, taken].concat();
    collected.sort();
    assert!(collected.into_iter().eq(0..given.len()));
    shared
}

#[test]
fn with_a_kitchen_running_behind_a_relief_gets_most_lunches_onto_the_train() {
    let missed_lunches = [0, 6].map(|room| {
        let mornings = (0..200).map(|seed| late_morning(seed, 30));
        mornings
            .map(|(round, order)| share_and_check(&round, &order, room).missed_lunches)
            .sum::<i64>()
    });
    assert_eq!(missed_lunches, [76 * 30, 23]);
    let [alone, shared] = missed_lunches;
    assert_readme_says(&format!(
        "{alone} lunches miss the train, and with one who has room for six tins, {shared} do"
    ));
}

/// Checks both calls against their answers with no least saving, and returns whether it kept the
/// given order in place of another.
fn check_least_saving(round: &Round, given: &[usize], least_saving: i64) -> bool {
    let (mut improved, mut order) = (given.to_vec(), given.to_vec());
    let after = improve(round, &mut improved, USUAL_LONGEST_RUN, 0).unwrap();
    let timetable = improve(round, &mut order, USUAL_LONGEST_RUN, least_saving).unwrap();
    check_timetable(round, &order, &timetable);

    let before = ride(round, given, 0, 0);
    let is_worth_learning = before.door_lateness - after.door_lateness >= least_saving.into()
        || before.station_arrival - after.station_arrival >= least_saving
        || before.riding - after.riding >= least_saving
        || (before.train_lateness > 0 && after.train_lateness == 0);
    assert_eq!(order, if is_worth_learning { &improved } else { given });
    assert_eq!(timetable.train_lateness > 0, after.train_lateness > 0);
    if order != improved && before.train_lateness > 0 {
        check_train_is_out_of_reach(round, given, USUAL_LONGEST_RUN, before.door_lateness);
    }

    let relief = Relief {
        start_time: round.start_time,
        room: 6,
    };
    let [plain, shared] = [0, least_saving]
        .map(|minutes| share(round, given, USUAL_LONGEST_RUN, &relief, minutes).unwrap());
    assert_eq!(shared.missed_lunches, plain.missed_lunches);
    if plain.relief.is_some() {
        assert_eq!(shared, plain);
    } else {
        assert_eq!((shared.carrier, shared.relief), (timetable, None));
    }
    order != improved
}

#[test]
fn a_least_saving_keeps_the_rules_on_late_mornings() {
    for least_saving in [5, i64::MAX] {
        let mornings = (0..200).map(|seed| late_morning(seed, 30));
        let kept = mornings.filter(|(round, order)| check_least_saving(round, order, least_saving));
        assert!((1..200).contains(&kept.count()));
    }
}

#[test]
fn a_least_saving_costs_no_train_that_leaves_a_little_earlier() {
    for seed in 0..200 {
        let Sample {
            mut round, on_time, ..
        } = solvable_round(seed, 30, 30);
        round.train_time -= 8;
        assert_eq!(lateness(&ride(&round, &on_time, 0, 0)), (0, 3));
        check_least_saving(&round, &on_time, 5);
    }
}

fn stops_in_a_very_long_round() -> usize {
    std::env::var("STOPS").map_or(200, |text| text.parse().unwrap())
}

#[test]
fn a_very_long_round_is_shared_with_a_relief_who_has_room_for_all_of_it() {
    let stops = stops_in_a_very_long_round();
    let Sample {
        mut round, on_time, ..
    } = solvable_round(1, stops, 100_000);
    // The windows are wide so that many handovers are allowed.
    round.train_time -= (round.train_time - round.start_time) / 4;
    let start = Instant::now();
    assert!(share_and_check(&round, &on_time, stops).relief.is_some());
    println!("{stops} stops shared: {:?}", start.elapsed());
}

#[test]
fn a_very_long_round_keeps_the_rules() {
    let stops = stops_in_a_very_long_round();
    for window in [5, 100_000] {
        let Sample {
            round, shuffled, ..
        } = solvable_round(1, stops, window);
        let start = Instant::now();
        improve_and_check(&round, &shuffled, USUAL_LONGEST_RUN);
        println!(
            "{stops} stops with {window} min windows: {:?}",
            start.elapsed()
        );
    }
}

#[test]
fn a_very_long_round_is_left_alone_if_no_move_would_catch_the_train() {
    let stops = stops_in_a_very_long_round();
    let Sample {
        mut round, on_time, ..
    } = solvable_round(1, stops, 100_000);
    round.train_time -= (round.train_time - round.start_time) / 4;
    let mut order = on_time.clone();
    let start = Instant::now();
    let timetable = improve(&round, &mut order, USUAL_LONGEST_RUN, i64::MAX).unwrap();
    println!("{stops} stops left alone: {:?}", start.elapsed());
    assert_eq!(order, on_time);
    check_timetable(&round, &order, &timetable);
}

/// No claim covers a call that's stopped, so this stops one at each point where it takes more
/// memory than it has before.
#[test]
fn wherever_a_call_is_stopped_it_gives_the_whole_answer_or_changes_nothing() {
    for stops in 0..=20 {
        // The later the carrier sets off, the more late stops there are to report.
        for delay in [0, 10, 1000] {
            let mut sample = solvable_round(stops as u64 + u64::from(delay), stops, 5);
            sample.round.start_time += delay;
            for least_saving in [0, i64::MAX] {
                check_every_memory_limit(&sample.round, &sample.shuffled, least_saving);
            }
        }
    }
}

fn check_every_memory_limit(round: &Round, given: &[usize], least_saving: i64) {
    let mut improved = given.to_vec();
    let expected = improve(round, &mut improved, USUAL_LONGEST_RUN, least_saving).unwrap();
    for bytes in (8..100_000).step_by(8) {
        let mut order = given.to_vec();
        let limits = stet::Limits::new().memory(bytes);
        match limits.run(|| improve(round, &mut order, USUAL_LONGEST_RUN, least_saving)) {
            Ok(timetable) => return assert_eq!((order, timetable), (improved, expected)),
            Err(stet::Error::Call(call)) if call.kind == stet::ErrorKind::TooLarge => {
                assert_eq!(order, given, "with a limit of {bytes} bytes")
            }
            Err(other) => panic!("{other}"),
        }
    }
    panic!("no limit was enough");
}
