//! Holds the figures that README.md gives for rounds of a real size, and checks each answer.

mod common;

use common::checks::{improve_and_check, lateness, ride, share_and_check};
use common::rounds::{late_morning, solvable_round, solvable_round_with_pins, Sample};
use stet_tiffin::USUAL_LONGEST_RUN;

fn assert_readme_says(sentence: &str) {
    assert!(
        include_str!("../../../README.md").contains(sentence),
        "README.md should say: {sentence}"
    );
}

/// Returns how many of 100 shuffled rounds end up wholly on time, and how many miss the train.
fn on_time_and_missed(longest_run: i64) -> (usize, usize) {
    let (mut on_time, mut missed) = (0, 0);
    for seed in 0..100 {
        let Sample {
            round, shuffled, ..
        } = solvable_round(seed, 40, 5);
        assert_ne!(lateness(&ride(&round, &shuffled, 0, 0)), (0, 0));
        let (at_doors, at_train) = improve_and_check(&round, &shuffled, longest_run);
        on_time += usize::from((at_doors, at_train) == (0, 0));
        missed += usize::from(at_train > 0);
    }
    (on_time, missed)
}

#[test]
fn as_many_shuffled_rounds_end_up_on_time_as_the_readme_says() {
    // The rounds and the search are the same on every run, so these are exact.
    for (longest_run, expected) in [(USUAL_LONGEST_RUN, (77, 16)), (40, (89, 1))] {
        assert_eq!(on_time_and_missed(longest_run), expected);
        let (on_time, missed) = expected;
        assert_readme_says(&format!(
            "of {longest_run}, it got {on_time} wholly on time, and {missed} still missed the train"
        ));
    }
}

/// This also shows that each of the shuffled rounds above could be ridden on time.
#[test]
fn rounds_that_are_on_time_stay_on_time() {
    for seed in 0..100 {
        let Sample { round, on_time, .. } = solvable_round(seed, 40, 5);
        assert_eq!(lateness(&ride(&round, &on_time, 0, 0)), (0, 0));
        let left = improve_and_check(&round, &on_time, USUAL_LONGEST_RUN);
        assert_eq!(left, (0, 0));
    }
}

#[test]
fn pins_cost_as_many_trains_as_the_readme_says() {
    let missed = [0, 4].map(|pins_in_20| {
        let samples = (0..300).map(|seed| solvable_round_with_pins(seed, 30, 5, pins_in_20));
        samples
            .filter(|each| improve_and_check(&each.round, &each.shuffled, USUAL_LONGEST_RUN).1 > 0)
            .count()
    });
    assert_eq!(missed, [0, 49]);
    let [free, pinned] = missed;
    assert_readme_says(&format!(
        "{free} missed the train with no pins, and {pinned} did with about a fifth of the stops"
    ));
}

/// These are the mornings that the next test shares with a relief.
#[test]
fn with_a_kitchen_running_behind_the_train_is_caught_where_a_move_can() {
    let mut missed = 0;
    for seed in 0..200 {
        let (round, order) = late_morning(seed, 30);
        let (_, at_train) = improve_and_check(&round, &order, USUAL_LONGEST_RUN);
        missed += usize::from(at_train > 0);
    }
    assert_eq!(missed, 76);
}

#[test]
fn with_a_kitchen_running_behind_a_relief_gets_most_lunches_onto_the_train() {
    let missed_lunches = [0, 6].map(|room| {
        let mornings = (0..200).map(|seed| late_morning(seed, 30));
        mornings
            .map(|(round, order)| share_and_check(&round, &order, room).missed_lunches)
            .sum::<i64>()
    });
    assert_eq!(missed_lunches, [76 * 30, 23]);
    let [alone, shared] = missed_lunches;
    assert_readme_says(&format!(
        "{alone} lunches miss the train, and with one who has room for six tins, {shared} do"
    ));
}
