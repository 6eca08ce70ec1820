//! Checks the library's answers by riding them in Rust.

use stet_tiffin::{
    improve, share, timetable_of, LateStop, Relief, Round, SharedRound, Timetable, Visit,
    USUAL_LONGEST_RUN,
};

/// Returns an order's timetable, with 0 for each leeway. The carrier is held up for `delay`
/// minutes on the way to position `delayed_at`.
pub fn ride(round: &Round, order: &[usize], delayed_at: usize, delay: i64) -> Timetable {
    let leg = |from: usize, to: usize| i64::from(round.travel[from * (order.len() + 2) + to]);
    let (mut visits, mut late_stops) = (Vec::new(), Vec::new());
    let (mut here, mut now, mut riding) = (order.len(), i64::from(round.start_time), 0);
    for (at, &household) in order.iter().enumerate() {
        let door = round.households[household];
        let (ready, due) = (i64::from(door.ready), i64::from(door.due));
        riding += leg(here, household);
        now += leg(here, household) + if at == delayed_at { delay } else { 0 };
        visits.push(Visit {
            household,
            arrival: now,
            wait: (ready - now).max(0),
            slack: (due - now).max(0),
            late: (now - due).max(0),
            leeway: 0,
        });
        if now > due {
            let minutes = now - due;
            late_stops.push(LateStop { household, minutes });
        }
        (here, now) = (household, now.max(ready));
    }

    let last_leg = leg(here, order.len() + 1);
    Timetable {
        visits,
        door_lateness: late_stops.iter().map(|stop| i128::from(stop.minutes)).sum(),
        late_stops,
        station_arrival: now + last_leg,
        train_lateness: (now + last_leg - i64::from(round.train_time)).max(0),
        riding: riding + last_leg,
    }
}

pub fn lateness(timetable: &Timetable) -> (i128, i64) {
    (timetable.door_lateness, timetable.train_lateness)
}

fn stops_of(timetable: &Timetable) -> Vec<usize> {
    timetable
        .visits
        .iter()
        .map(|visit| visit.household)
        .collect()
}

/// Checks every number in a timetable.
pub fn check_timetable(round: &Round, order: &[usize], timetable: &Timetable) {
    let mut expected = ride(round, order, 0, 0);
    for (at, visit) in timetable.visits.iter().enumerate() {
        let is_harmless = |delay| lateness(&ride(round, order, at, delay)) == lateness(&expected);
        assert!(is_harmless(visit.leeway) && !is_harmless(visit.leeway + 1));
        expected.visits[at].leeway = visit.leeway;
    }
    assert_eq!(*timetable, expected);
}

/// Checks every number in one rider's timetable, by riding his stops as a round of their own.
fn check_rider(round: &Round, start: usize, start_time: u32, timetable: &Timetable) {
    let (count, stops) = (round.households.len(), stops_of(timetable));
    let places = [&stops[..], &[start, count + 1]].concat();
    let row = |from: usize| {
        places
            .iter()
            .map(move |to| round.travel[from * (count + 2) + to])
    };
    let own_round = Round {
        households: stops.iter().map(|&stop| round.households[stop]).collect(),
        travel: places.iter().copied().flat_map(row).collect(),
        start_time,
        train_time: round.train_time,
    };

    let own_number = |household| stops.iter().position(|&stop| stop == household).unwrap();
    let mut renumbered = timetable.clone();
    for visit in &mut renumbered.visits {
        visit.household = own_number(visit.household);
    }
    for stop in &mut renumbered.late_stops {
        stop.household = own_number(stop.household);
    }
    check_timetable(&own_round, &Vec::from_iter(0..stops.len()), &renumbered);
}

/// Checks that no move catches the train with a total of `door_limit` or less at the doors.
fn check_train_is_out_of_reach(round: &Round, order: &[usize], longest_run: i64, door_limit: i128) {
    let is_free = |household: &usize| !round.households[*household].is_pinned;
    let free: Vec<usize> = order.iter().copied().filter(is_free).collect();
    for size in 1..=free.len().min(longest_run as usize) {
        for from in 0..=free.len() - size {
            let mut rest = free.clone();
            let run: Vec<usize> = rest.drain(from..from + size).collect();
            for run in [run.clone(), run.into_iter().rev().collect()] {
                for to in 0..=rest.len() {
                    let mut moved = order.to_vec();
                    let stops = rest[..to].iter().chain(&run).chain(&rest[to..]);
                    for (slot, &stop) in moved.iter_mut().filter(|slot| is_free(slot)).zip(stops) {
                        *slot = stop;
                    }
                    let (at_doors, at_train) = lateness(&ride(round, &moved, 0, 0));
                    assert!(at_train > 0 || at_doors > door_limit, "{moved:?}");
                }
            }
        }
    }
}

/// Improves an order, checks the spec's rules, and returns the lateness that's left.
pub fn improve_and_check(round: &Round, given: &[usize], longest_run: i64) -> (i128, i64) {
    let mut order = given.to_vec();
    let after = improve(round, &mut order, longest_run, 0).unwrap();
    check_timetable(round, &order, &after);
    for (&before, &after) in given.iter().zip(&order) {
        assert!(before == after || !round.households[before].is_pinned);
    }

    let before = timetable_of(round, given).unwrap();
    check_timetable(round, given, &before);
    assert!(after.door_lateness <= before.door_lateness);
    assert!(after.train_lateness <= before.train_lateness);
    if after.train_lateness > 0 {
        check_train_is_out_of_reach(round, given, longest_run, before.door_lateness);
        check_train_is_out_of_reach(round, &order, longest_run, before.door_lateness);
    }

    order.sort();
    assert!(order.into_iter().eq(0..given.len()));
    lateness(&after)
}

/// Shares a round with a relief who sets off when the carrier does, and checks NOTES.md's rules.
pub fn share_and_check(round: &Round, given: &[usize], room: usize) -> SharedRound {
    let relief = Relief {
        start_time: round.start_time,
        room: room as i64,
    };
    let shared = share(round, given, USUAL_LONGEST_RUN, &relief, 0).unwrap();
    let alone = improve(round, &mut given.to_vec(), USUAL_LONGEST_RUN, 0).unwrap();
    let missed = |rider: &Timetable| rider.visits.len() as i64 * rider.train_lateness.signum();
    let Some(helper) = &shared.relief else {
        assert_eq!(
            (&shared.carrier, shared.missed_lunches),
            (&alone, missed(&alone))
        );
        return shared;
    };

    check_rider(round, given.len(), round.start_time, &shared.carrier);
    check_rider(round, given.len() + 1, relief.start_time, helper);
    assert!(alone.train_lateness > 0 && shared.carrier.train_lateness == 0);
    assert_eq!(shared.missed_lunches, missed(helper));

    let (at_doors, at_train) = lateness(&ride(round, given, 0, 0));
    assert!(shared.carrier.door_lateness + helper.door_lateness <= at_doors);
    assert!(helper.train_lateness <= at_train);

    let (kept, taken) = (stops_of(&shared.carrier), stops_of(helper));
    assert!(!kept.is_empty() && (1..=room).contains(&taken.len()));
    let mut place = 0;
    for household in stops_of(&alone) {
        assert!(!round.households[household].is_pinned || kept[place] == household);
        place += usize::from(!taken.contains(&household));
    }

    let mut collected = [kept, taken].concat();
    collected.sort();
    assert!(collected.into_iter().eq(0..given.len()));
    shared
}

/// Checks both calls against their answers with no least saving, and returns whether it kept the
/// given order in place of another.
pub fn check_least_saving(round: &Round, given: &[usize], least_saving: i64) -> bool {
    let (mut improved, mut order) = (given.to_vec(), given.to_vec());
    let after = improve(round, &mut improved, USUAL_LONGEST_RUN, 0).unwrap();
    let timetable = improve(round, &mut order, USUAL_LONGEST_RUN, least_saving).unwrap();
    check_timetable(round, &order, &timetable);

    let before = ride(round, given, 0, 0);
    let is_worth_learning = before.door_lateness - after.door_lateness >= least_saving.into()
        || before.station_arrival - after.station_arrival >= least_saving
        || before.riding - after.riding >= least_saving
        || (before.train_lateness > 0 && after.train_lateness == 0);
    assert_eq!(order, if is_worth_learning { &improved } else { given });
    assert_eq!(timetable.train_lateness > 0, after.train_lateness > 0);
    if order != improved && before.train_lateness > 0 {
        check_train_is_out_of_reach(round, given, USUAL_LONGEST_RUN, before.door_lateness);
    }

    let relief = Relief {
        start_time: round.start_time,
        room: 6,
    };
    let [plain, shared] = [0, least_saving]
        .map(|minutes| share(round, given, USUAL_LONGEST_RUN, &relief, minutes).unwrap());
    assert_eq!(shared.missed_lunches, plain.missed_lunches);
    if plain.relief.is_some() {
        assert_eq!(shared, plain);
    } else {
        assert_eq!((shared.carrier, shared.relief), (timetable, None));
    }
    order != improved
}
