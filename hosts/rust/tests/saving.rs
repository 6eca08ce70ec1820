//! Tries a least saving on rounds of a real size.

mod common;

use common::checks::{check_least_saving, lateness, ride};
use common::rounds::{late_morning, solvable_round, Sample};

#[test]
fn a_least_saving_keeps_the_rules_on_late_mornings() {
    for least_saving in [5, i64::MAX] {
        let mornings = (0..200).map(|seed| late_morning(seed, 30));
        let kept = mornings.filter(|(round, order)| check_least_saving(round, order, least_saving));
        assert!((1..200).contains(&kept.count()));
    }
}

#[test]
fn a_least_saving_costs_no_train_that_leaves_a_little_earlier() {
    for seed in 0..200 {
        let Sample {
            mut round, on_time, ..
        } = solvable_round(seed, 30, 30);
        round.train_time -= 8;
        assert_eq!(lateness(&ride(&round, &on_time, 0, 0)), (0, 3));
        check_least_saving(&round, &on_time, 5);
    }
}
