//! Checks what crosses between Rust and the library.

use stet_tiffin::{improve, stet, timetable_of, BadOrder, Household, LateStop, Round};

fn window(ready: u32, due: u32) -> Household {
    Household::with_defaults(ready, due)
}

/// The start, household 1, household 0 and the station are in that order on a one-way loop.
fn one_way_loop() -> Round {
    Round {
        households: vec![window(0, 3), window(0, 2)],
        travel: [[0, 6, 4, 2], [2, 0, 6, 4], [4, 2, 0, 6], [6, 4, 2, 0]].concat(),
        start_time: 0,
        train_time: 6,
    }
}

fn late(household: usize, minutes: i64) -> LateStop {
    LateStop { household, minutes }
}

#[test]
fn late_stops_arrive_with_their_minutes() {
    let timetable = timetable_of(&one_way_loop(), &[0, 1]).unwrap();
    assert_eq!(timetable.late_stops, [late(0, 1), late(1, 8)]);
    assert_eq!((timetable.door_lateness, timetable.train_lateness), (9, 8));
}

#[test]
fn a_bad_order_says_which_household_is_wrong() {
    let error = timetable_of(&one_way_loop(), &[1, 1]).unwrap_err();
    assert!(matches!(error, stet::Error::Failed(BadOrder::Repeated(1))));
    assert_eq!(
        error.to_string(),
        "household 1 is in the order more than once"
    );
}

#[test]
fn a_matrix_of_the_wrong_size_is_rejected() {
    let mut round = one_way_loop();
    round.travel.pop();
    let error = timetable_of(&round, &[0, 1]).unwrap_err();
    assert!(matches!(error, stet::Error::Call(_)));
    assert!(
        error.to_string().contains("the matrix needs a row"),
        "{error}"
    );
}

#[test]
fn a_backward_window_is_rejected() {
    let mut round = one_way_loop();
    round.households[1] = window(5, 4);
    let error = timetable_of(&round, &[0, 1]).unwrap_err();
    assert!(matches!(error, stet::Error::Call(_)));
    assert!(
        error.to_string().contains("can't close before it opens"),
        "{error}"
    );
}

#[test]
fn the_order_is_rewritten_in_place_and_what_is_still_late_is_reported() {
    let mut order = [0, 1];
    let timetable = improve(&one_way_loop(), &mut order, 3).unwrap();
    assert_eq!(order, [1, 0]);
    assert_eq!(timetable.late_stops, [late(0, 1)]);
    assert_eq!(timetable.train_lateness, 0);
}

#[test]
fn a_refused_call_leaves_the_order_alone() {
    for (given, longest_run) in [([0, 2], 3), ([0, usize::MAX], 3), ([0, 1], 0)] {
        let mut order = given;
        assert!(improve(&one_way_loop(), &mut order, longest_run).is_err());
        assert_eq!(order, given);
    }
}

#[test]
fn the_largest_numbers_do_not_overflow() {
    let round = Round {
        households: vec![window(0, 0); 2],
        travel: vec![u32::MAX; 16],
        start_time: u32::MAX,
        train_time: 0,
    };
    let timetable = improve(&round, &mut [0, 1], i64::MAX).unwrap();
    let leg = i64::from(u32::MAX);
    assert_eq!(timetable.late_stops, [late(0, 2 * leg), late(1, 3 * leg)]);
    assert_eq!(timetable.train_lateness, 4 * leg);
}
