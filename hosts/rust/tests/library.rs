//! Checks what crosses between Rust and the library.

use stet_tiffin::{
    improve, stet, timetable_of, BadOrder, Household, LateStop, Round, Timetable, Visit,
};

fn window(ready: u32, due: u32) -> Household {
    Household::with_defaults(ready, due)
}

/// The start, household 1, household 0 and the station are in that order on a one-way loop.
fn one_way_loop() -> Round {
    Round {
        households: vec![window(0, 3), window(0, 2)],
        travel: [[0, 6, 4, 2], [2, 0, 6, 4], [4, 2, 0, 6], [6, 4, 2, 0]].concat(),
        start_time: 0,
        train_time: 6,
    }
}

fn late(household: usize, minutes: i64) -> LateStop {
    LateStop { household, minutes }
}

#[test]
fn every_number_in_a_timetable_arrives_in_its_own_field() {
    // Any order but [2, 0, 1] has a leg of 50 minutes.
    let round = Round {
        households: vec![window(115, 140), window(123, 135), window(90, 99)],
        travel: [
            [0, 6, 50, 50, 50],
            [50, 0, 50, 50, 9],
            [5, 50, 0, 50, 50],
            [50, 50, 3, 0, 50],
            [50, 50, 50, 50, 0],
        ]
        .concat(),
        start_time: 100,
        train_time: 138,
    };
    let visit = |household, arrival, wait, slack, late, leeway| Visit {
        household,
        arrival,
        wait,
        slack,
        late,
        leeway,
    };
    let expected = Timetable {
        visits: vec![
            visit(2, 103, 0, 0, 4, 0),
            visit(0, 108, 7, 32, 0, 15),
            visit(1, 121, 2, 14, 0, 8),
        ],
        late_stops: vec![late(2, 4)],
        door_lateness: 4,
        station_arrival: 132,
        train_lateness: 0,
        riding: 23,
    };
    assert_eq!(timetable_of(&round, &[2, 0, 1]).unwrap(), expected);
    assert_eq!(improve(&round, &mut [0, 1, 2], 3).unwrap(), expected);
}

#[test]
fn late_stops_arrive_with_their_minutes() {
    let timetable = timetable_of(&one_way_loop(), &[0, 1]).unwrap();
    assert_eq!(timetable.late_stops, [late(0, 1), late(1, 8)]);
    assert_eq!((timetable.door_lateness, timetable.train_lateness), (9, 8));
}

#[test]
fn a_bad_order_says_which_household_is_wrong() {
    let error = timetable_of(&one_way_loop(), &[1, 1]).unwrap_err();
    assert!(matches!(error, stet::Error::Failed(BadOrder::Repeated(1))));
    assert_eq!(
        error.to_string(),
        "household 1 is in the order more than once"
    );
}

#[test]
fn a_matrix_of_the_wrong_size_is_rejected() {
    let mut round = one_way_loop();
    round.travel.pop();
    let error = timetable_of(&round, &[0, 1]).unwrap_err();
    assert!(matches!(error, stet::Error::Call(_)));
    assert!(
        error.to_string().contains("the matrix needs a row"),
        "{error}"
    );
}

#[test]
fn a_backward_window_is_rejected() {
    let mut round = one_way_loop();
    round.households[1] = window(5, 4);
    let error = timetable_of(&round, &[0, 1]).unwrap_err();
    assert!(matches!(error, stet::Error::Call(_)));
    assert!(
        error.to_string().contains("can't close before it opens"),
        "{error}"
    );
}

#[test]
fn the_order_is_rewritten_in_place_and_what_is_still_late_is_reported() {
    let mut order = [0, 1];
    let timetable = improve(&one_way_loop(), &mut order, 3).unwrap();
    assert_eq!(order, [1, 0]);
    assert_eq!(timetable.late_stops, [late(0, 1)]);
    assert_eq!(timetable.train_lateness, 0);
}

#[test]
fn a_refused_call_leaves_the_order_alone() {
    for (given, longest_run) in [([0, 2], 3), ([0, usize::MAX], 3), ([0, 1], 0)] {
        let mut order = given;
        assert!(improve(&one_way_loop(), &mut order, longest_run).is_err());
        assert_eq!(order, given);
    }
}

#[test]
fn the_largest_numbers_do_not_overflow() {
    let round = Round {
        households: vec![window(0, 0); 2],
        travel: vec![u32::MAX; 16],
        start_time: u32::MAX,
        train_time: 0,
    };
    let timetable = improve(&round, &mut [0, 1], i64::MAX).unwrap();
    let leg = i64::from(u32::MAX);
    assert_eq!(timetable.late_stops, [late(0, 2 * leg), late(1, 3 * leg)]);
    assert_eq!(timetable.train_lateness, 4 * leg);
    assert_eq!(timetable.visits[1].arrival, 3 * leg);
    assert_eq!(
        (timetable.station_arrival, timetable.riding),
        (4 * leg, 3 * leg)
    );
    assert_eq!(timetable.door_lateness, i128::from(5 * leg));
}

#[test]
fn a_round_with_no_households_is_one_ride() {
    let round = Round {
        households: vec![],
        travel: vec![0, 7, 9, 0],
        start_time: 10,
        train_time: 15,
    };
    let timetable = improve(&round, &mut [], 3).unwrap();
    assert!(timetable.visits.is_empty() && timetable.late_stops.is_empty());
    assert_eq!(
        (timetable.station_arrival, timetable.train_lateness),
        (17, 2)
    );
}
