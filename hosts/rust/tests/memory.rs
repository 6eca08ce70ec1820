//! No claim covers a call that's stopped, so these stop one at each point where it takes more
//! memory than it has before.

mod common;

use common::rounds::{one_way_loop, solvable_round};
use stet_tiffin::{improve, stet, Round, USUAL_LONGEST_RUN};

/// Tries each limit in turn until the call succeeds, and returns its order.
fn check_memory_limits(
    round: &Round,
    given: &[usize],
    least_saving: i64,
    byte_limits: impl Iterator<Item = u64>,
) -> Vec<usize> {
    let mut improved = given.to_vec();
    let expected = improve(round, &mut improved, USUAL_LONGEST_RUN, least_saving).unwrap();
    for bytes in byte_limits {
        let mut order = given.to_vec();
        let limits = stet::Limits::new().memory(bytes);
        match limits.run(|| improve(round, &mut order, USUAL_LONGEST_RUN, least_saving)) {
            Ok(timetable) => {
                assert_eq!((&order, timetable), (&improved, expected));
                return order;
            }
            Err(stet::Error::Call(call)) if call.kind == stet::ErrorKind::TooLarge => {
                assert_eq!(order, given, "with a limit of {bytes} bytes")
            }
            Err(other) => panic!("{other}"),
        }
    }
    panic!("no limit was enough");
}

#[test]
fn wherever_a_call_is_stopped_it_gives_the_whole_answer_or_changes_nothing() {
    for stops in 0..=20 {
        // The later the carrier sets off, the more late stops there are to report.
        for delay in [0, 10, 1000] {
            let mut sample = solvable_round(stops as u64 + u64::from(delay), stops, 5);
            sample.round.start_time += delay;
            for least_saving in [0, i64::MAX] {
                let byte_limits = (8..100_000).step_by(8);
                check_memory_limits(&sample.round, &sample.shuffled, least_saving, byte_limits);
            }
        }
    }
}

#[test]
fn a_call_that_runs_out_of_memory_at_any_byte_leaves_the_order_alone() {
    // Setting off this late makes both doors late, so the timetable needs room for them.
    let round = Round {
        start_time: 10,
        ..one_way_loop()
    };
    assert_eq!(check_memory_limits(&round, &[0, 1], 0, 1..10_000), [1, 0]);
}
