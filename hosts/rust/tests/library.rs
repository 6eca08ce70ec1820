//! Checks what crosses between Rust and the library.

mod common;

use common::rounds::{on_a_road, one_way_loop, window};
use stet_tiffin::{
    improve, share, stet, timetable_of, BadOrder, LateStop, Relief, Round, SharedRound, Timetable,
    Visit,
};

/// A straight road, where [1, 0, 2] has 4 minutes less riding than [0, 1, 2] and saves nothing else.
fn four_minutes_less_riding() -> Round {
    let households = vec![window(0, 20), window(0, 20), window(12, 20)];
    on_a_road([3, 1, 5, 0, 6], households, 30)
}

fn visit(household: usize, arrival: i64, wait: i64, slack: i64, late: i64, leeway: i64) -> Visit {
    Visit {
        household,
        arrival,
        wait,
        slack,
        late,
        leeway,
    }
}

fn late(household: usize, minutes: i64) -> LateStop {
    LateStop { household, minutes }
}

fn relief(start_time: u32, room: i64) -> Relief {
    Relief { start_time, room }
}

#[test]
fn every_number_in_a_timetable_arrives_in_its_own_field() {
    // Any order but [2, 0, 1] has a leg of 50 minutes.
    let round = Round {
        households: vec![window(115, 140), window(123, 135), window(90, 99)],
        travel: [
            [0, 6, 50, 50, 50],
            [50, 0, 50, 50, 9],
            [5, 50, 0, 50, 50],
            [50, 50, 3, 0, 50],
            [50, 50, 50, 50, 0],
        ]
        .concat(),
        start_time: 100,
        train_time: 138,
    };
    let expected = Timetable {
        visits: vec![
            visit(2, 103, 0, 0, 4, 0),
            visit(0, 108, 7, 32, 0, 15),
            visit(1, 121, 2, 14, 0, 8),
        ],
        late_stops: vec![late(2, 4)],
        door_lateness: 4,
        station_arrival: 132,
        train_lateness: 0,
        riding: 23,
    };
    assert_eq!(timetable_of(&round, &[2, 0, 1]).unwrap(), expected);
    assert_eq!(improve(&round, &mut [0, 1, 2], 3, 0).unwrap(), expected);
}

#[test]
fn late_stops_arrive_with_their_minutes() {
    let timetable = timetable_of(&one_way_loop(), &[0, 1]).unwrap();
    assert_eq!(timetable.late_stops, [late(0, 1), late(1, 8)]);
    assert_eq!((timetable.door_lateness, timetable.train_lateness), (9, 8));
}

#[test]
fn both_timetables_of_a_shared_round_arrive_in_their_own_fields() {
    // Household 1 is far from everywhere but the station, and quicker to reach than to leave.
    let round = Round {
        households: vec![window(105, 120), window(90, 99)],
        travel: [
            [0, 50, 50, 7],
            [50, 0, 50, 9],
            [3, 50, 0, 50],
            [50, 6, 50, 0],
        ]
        .concat(),
        start_time: 100,
        train_time: 113,
    };
    let expected = SharedRound {
        carrier: Timetable {
            visits: vec![visit(0, 103, 2, 17, 0, 3)],
            late_stops: vec![],
            door_lateness: 0,
            station_arrival: 112,
            train_lateness: 0,
            riding: 10,
        },
        relief: Some(Timetable {
            visits: vec![visit(1, 107, 0, 0, 8, 0)],
            late_stops: vec![late(1, 8)],
            door_lateness: 8,
            station_arrival: 116,
            train_lateness: 3,
            riding: 15,
        }),
        missed_lunches: 1,
    };
    assert_eq!(
        share(&round, &[0, 1], 3, &relief(101, 1), 0).unwrap(),
        expected
    );

    let not_sent = SharedRound {
        carrier: improve(&round, &mut [0, 1], 3, 0).unwrap(),
        relief: None,
        missed_lunches: 2,
    };
    assert_eq!(
        share(&round, &[0, 1], 3, &relief(101, 0), 0).unwrap(),
        not_sent
    );
}

/// Returns the error of each of the three calls, having checked that the order is untouched.
fn refusals(round: &Round, given: &[usize]) -> [stet::Error<BadOrder>; 3] {
    let mut order = given.to_vec();
    let error = improve(round, &mut order, 3, 0).unwrap_err();
    assert_eq!(order, given);
    let sharing_error = share(round, given, 3, &relief(0, 3), 0).unwrap_err();
    [
        timetable_of(round, given).unwrap_err(),
        error,
        sharing_error,
    ]
}

fn assert_rejected(error: stet::Error<BadOrder>, reason: &str) {
    let is_invalid =
        matches!(&error, stet::Error::Call(call) if call.kind == stet::ErrorKind::InvalidArgument);
    assert!(is_invalid && error.to_string().contains(reason), "{error}");
}

#[test]
fn a_bad_order_says_which_household_is_wrong() {
    let cases: [(&[usize], _, _); 3] = [
        (&[0, 2], BadOrder::Unknown(2), "there is no household 2"),
        (
            &[1, 1],
            BadOrder::Repeated(1),
            "household 1 is in the order more than once",
        ),
        (&[1], BadOrder::Missing(0), "household 0 isn't in the order"),
    ];
    for (order, expected, message) in cases {
        for error in refusals(&one_way_loop(), order) {
            assert!(
                matches!(&error, stet::Error::Failed(fault) if *fault == expected),
                "{error}"
            );
            assert_eq!(error.to_string(), message);
        }
    }
}

#[test]
fn a_matrix_of_the_wrong_size_is_rejected() {
    for size in [0, 4, 15, 17, 25] {
        let mut round = one_way_loop();
        round.travel.resize(size, 1);
        for error in refusals(&round, &[0, 1]) {
            assert_rejected(error, "the matrix needs a row");
        }
    }
}

#[test]
fn a_backward_window_is_rejected() {
    let mut round = one_way_loop();
    round.households[1] = window(5, 4);
    for error in refusals(&round, &[0, 1]) {
        assert_rejected(error, "can't close before it opens");
    }
}

#[test]
fn the_largest_number_that_fits_is_refused_as_an_unknown_household() {
    let round = on_a_road([2, 4, 0, 6], vec![window(5, 20), window(0, 20)], 6);
    for error in refusals(&round, &[0, 1 << 56]) {
        assert!(
            matches!(&error, stet::Error::Failed(fault) if *fault == BadOrder::Unknown(1 << 56)),
            "{error}"
        );
        assert_eq!(error.to_string(), "there is no household 72057594037927936");
    }
}

#[test]
fn a_number_too_large_for_any_round_is_rejected() {
    for household in [(1 << 56) + 1, usize::MAX] {
        for error in refusals(&one_way_loop(), &[0, household]) {
            assert_rejected(error, "order");
        }
    }
}

#[test]
fn a_longest_run_below_one_is_rejected() {
    for longest_run in [0, -1, i64::MIN] {
        let mut order = [0, 1];
        let error = improve(&one_way_loop(), &mut order, longest_run, 0).unwrap_err();
        assert_rejected(error, "longest_run");
        assert_eq!(order, [0, 1]);

        let error = share(&one_way_loop(), &order, longest_run, &relief(0, 3), 0).unwrap_err();
        assert_rejected(error, "longest_run");
    }
}

#[test]
fn a_negative_room_is_rejected() {
    for room in [-1, i64::MIN] {
        let error = share(&one_way_loop(), &[0, 1], 3, &relief(0, room), 0).unwrap_err();
        assert_rejected(error, "room");
    }
}

#[test]
fn a_negative_least_saving_is_rejected() {
    let round = four_minutes_less_riding();
    for least_saving in [-1, i64::MIN] {
        let mut order = [0, 1, 2];
        let error = improve(&round, &mut order, 3, least_saving).unwrap_err();
        assert_rejected(error, "least_saving");
        assert_eq!(order, [0, 1, 2]);

        let error = share(&round, &order, 3, &relief(0, 3), least_saving).unwrap_err();
        assert_rejected(error, "least_saving");
    }
}

#[test]
fn the_order_is_left_alone_unless_the_least_saving_is_made() {
    let round = four_minutes_less_riding();
    let (given, improved) = ([0, 1, 2], [1, 0, 2]);
    for (least_saving, expected) in [(0, improved), (4, improved), (5, given), (i64::MAX, given)] {
        let mut order = given;
        let timetable = improve(&round, &mut order, 3, least_saving).unwrap();
        assert_eq!(order, expected);
        assert_eq!(timetable, timetable_of(&round, &expected).unwrap());

        let shared = share(&round, &given, 3, &relief(0, 3), least_saving).unwrap();
        assert_eq!((shared.carrier, shared.relief), (timetable, None));
    }
}

#[test]
fn the_riding_is_that_of_the_order_which_the_least_saving_chooses() {
    let round = on_a_road([3, 1, 5, 0, 6], vec![window(0, 20); 3], 30);
    for (least_saving, expected) in [(5, ([0, 1, 2], 10)), (4, ([1, 0, 2], 6))] {
        let mut order = [0, 1, 2];
        let timetable = improve(&round, &mut order, 3, least_saving).unwrap();
        assert_eq!((order, timetable.riding), expected);
    }
}

#[test]
fn the_order_is_rewritten_in_place_and_what_is_still_late_is_reported() {
    let mut order = [0, 1];
    let timetable = improve(&one_way_loop(), &mut order, 3, 0).unwrap();
    assert_eq!(order, [1, 0]);
    assert_eq!(timetable.late_stops, [late(0, 1)]);
    assert_eq!(timetable.train_lateness, 0);
}

#[test]
fn a_pin_holds_a_stop_that_would_otherwise_move() {
    let mut round = one_way_loop();
    round.households[0].is_pinned = true;
    let mut order = [0, 1];
    improve(&round, &mut order, 3, 0).unwrap();
    assert_eq!(order, [0, 1]);
}

#[test]
fn longest_run_limits_how_many_stops_move_together() {
    // Parting 0 from 1, or 2 from 3, costs more than any order that keeps both pairs.
    let round = Round {
        households: vec![window(0, 999); 4],
        travel: [
            [0, 1, 50, 50, 50, 50],
            [50, 0, 2, 50, 50, 1],
            [50, 50, 0, 1, 50, 50],
            [1, 50, 50, 0, 50, 2],
            [2, 50, 1, 50, 0, 50],
            [50, 50, 50, 50, 50, 0],
        ]
        .concat(),
        start_time: 0,
        train_time: 999,
    };
    for (longest_run, expected) in [(1, [0, 1, 2, 3]), (2, [2, 3, 0, 1])] {
        let mut order = [0, 1, 2, 3];
        improve(&round, &mut order, longest_run, 0).unwrap();
        assert_eq!(order, expected);
    }
}

#[test]
fn the_largest_numbers_do_not_overflow() {
    let round = Round {
        households: vec![window(0, 0); 2],
        travel: vec![u32::MAX; 16],
        start_time: u32::MAX,
        train_time: 0,
    };
    let timetable = improve(&round, &mut [0, 1], i64::MAX, 0).unwrap();
    let leg = i64::from(u32::MAX);
    assert_eq!(timetable.late_stops, [late(0, 2 * leg), late(1, 3 * leg)]);
    assert_eq!(timetable.train_lateness, 4 * leg);
    assert_eq!(timetable.visits[1].arrival, 3 * leg);
    assert_eq!(
        (timetable.station_arrival, timetable.riding),
        (4 * leg, 3 * leg)
    );
    assert_eq!(timetable.door_lateness, i128::from(5 * leg));
}

#[test]
fn the_largest_numbers_do_not_overflow_for_a_relief() {
    // Only the carrier's way through household 0 takes no time.
    let mut round = Round {
        households: vec![window(0, 0); 2],
        travel: vec![u32::MAX; 16],
        start_time: u32::MAX,
        train_time: u32::MAX,
    };
    (round.travel[2 * 4], round.travel[3]) = (0, 0);
    let shared = share(&round, &[0, 1], i64::MAX, &relief(u32::MAX, i64::MAX), 0).unwrap();
    let (timetable, leg) = (shared.relief.unwrap(), i64::from(u32::MAX));
    assert_eq!(timetable.late_stops, [late(1, 2 * leg)]);
    assert_eq!(
        (timetable.train_lateness, shared.missed_lunches),
        (2 * leg, 1)
    );
}

#[test]
fn a_round_with_no_households_is_one_ride() {
    let round = Round {
        households: vec![],
        travel: vec![0, 7, 9, 0],
        start_time: 10,
        train_time: 15,
    };
    let timetable = improve(&round, &mut [], 3, 0).unwrap();
    assert!(timetable.visits.is_empty() && timetable.late_stops.is_empty());
    assert_eq!(
        (timetable.station_arrival, timetable.train_lateness),
        (17, 2)
    );
}
