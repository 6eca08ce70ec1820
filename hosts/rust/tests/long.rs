//! Rounds far beyond a real size.
//!
//! To time another size, set STOPS and run these with `--nocapture`.

mod common;

use common::checks::{check_timetable, improve_and_check, share_and_check};
use common::rounds::{solvable_round, Sample};
use std::time::Instant;
use stet_tiffin::{improve, Round, USUAL_LONGEST_RUN};

fn stops_in_a_very_long_round() -> usize {
    std::env::var("STOPS").map_or(200, |text| text.parse().unwrap())
}

/// Returns a round whose train leaves a quarter of the ride too soon, and an order that meets every
/// window. The windows are wide, so that many moves and handovers are allowed.
fn with_an_early_train(stops: usize) -> (Round, Vec<usize>) {
    let Sample {
        mut round, on_time, ..
    } = solvable_round(1, stops, 100_000);
    round.train_time -= (round.train_time - round.start_time) / 4;
    (round, on_time)
}

#[test]
fn a_very_long_round_keeps_the_rules() {
    let stops = stops_in_a_very_long_round();
    for window in [5, 100_000] {
        let Sample {
            round, shuffled, ..
        } = solvable_round(1, stops, window);
        let start = Instant::now();
        improve_and_check(&round, &shuffled, USUAL_LONGEST_RUN);
        println!(
            "{stops} stops with {window} min windows: {:?}",
            start.elapsed()
        );
    }
}

#[test]
fn a_very_long_round_is_shared_with_a_relief_who_has_room_for_all_of_it() {
    let stops = stops_in_a_very_long_round();
    let (round, given) = with_an_early_train(stops);
    let start = Instant::now();
    assert!(share_and_check(&round, &given, stops).relief.is_some());
    println!("{stops} stops shared: {:?}", start.elapsed());
}

#[test]
fn a_very_long_round_is_left_alone_if_the_improved_order_is_not_worth_learning() {
    let stops = stops_in_a_very_long_round();
    let (round, given) = with_an_early_train(stops);
    let mut order = given.clone();
    let start = Instant::now();
    let timetable = improve(&round, &mut order, USUAL_LONGEST_RUN, i64::MAX).unwrap();
    println!("{stops} stops left alone: {:?}", start.elapsed());
    assert_eq!(order, given);
    check_timetable(&round, &order, &timetable);
}
