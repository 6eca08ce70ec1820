//! Runs the planner as README.md says to.

use std::process::Command;

/// These times were checked by hand against the map in src/main.rs.
const EXPECTED: &str = "\
As given: 62 min riding
  09:03  Joshi     Tejpal Road   wait 0, slack 2, leeway 1
  09:14  Shaikh    Subhash Road  wait 1, slack 8, leeway 1
  09:19  D'Souza   Hanuman Road  5 min LATE
  09:28  Iyer      Park Road     16 min LATE
  09:41  Mehta     Nehru Road    7 min LATE
  09:54  Kulkarni  Sahar Road    29 min LATE
  10:03  Vile Parle Station      MISSES the train by 25 min
Improved: 30 min riding
  09:03  Joshi     Tejpal Road   wait 0, slack 2, leeway 2
  09:07  Iyer      Park Road     wait 0, slack 5, leeway 4
  09:10  D'Souza   Hanuman Road  wait 0, slack 4, leeway 4
  09:14  Shaikh    Subhash Road  wait 1, slack 8, leeway 4
  09:22  Kulkarni  Sahar Road    wait 0, slack 3, leeway 3
  09:26  Mehta     Nehru Road    wait 2, slack 8, leeway 7
  09:33  Vile Parle Station      catches the train

A late morning: Shaikh's tin is ready at 09:25
With no relief: 39 min riding
  09:03  Joshi     Tejpal Road   wait 0, slack 2, leeway 0
  09:07  Iyer      Park Road     wait 0, slack 5, leeway 0
  09:10  D'Souza   Hanuman Road  wait 0, slack 4, leeway 0
  09:21  Kulkarni  Sahar Road    wait 0, slack 4, leeway 0
  09:28  Shaikh    Subhash Road  wait 0, slack 4, leeway 0
  09:34  Mehta     Nehru Road    wait 0, slack 0, leeway 0
  09:39  Vile Parle Station      MISSES the train by 1 min
Carrier: 30 min riding
  09:03  Joshi     Tejpal Road   wait 0, slack 2, leeway 2
  09:07  Iyer      Park Road     wait 0, slack 5, leeway 4
  09:10  D'Souza   Hanuman Road  wait 0, slack 4, leeway 4
  09:21  Kulkarni  Sahar Road    wait 0, slack 4, leeway 4
  09:25  Mehta     Nehru Road    wait 3, slack 9, leeway 8
  09:33  Vile Parle Station      catches the train
Relief, from the station at 09:10: 22 min riding
  09:21  Shaikh    Subhash Road  wait 4, slack 11, leeway 6
  09:36  Vile Parle Station      catches the train
Lunches that miss the train: 0

A small saving: Shaikh's tin is ready at 09:21, and the train is at 09:45
Reordered, with a least saving of 0 min: 39 min riding
  09:03  Joshi     Tejpal Road   wait 0, slack 2, leeway 0
  09:07  Iyer      Park Road     wait 0, slack 5, leeway 0
  09:10  D'Souza   Hanuman Road  wait 0, slack 4, leeway 0
  09:21  Kulkarni  Sahar Road    wait 0, slack 4, leeway 0
  09:28  Shaikh    Subhash Road  wait 0, slack 0, leeway 0
  09:34  Mehta     Nehru Road    wait 0, slack 0, leeway 0
  09:39  Vile Parle Station      catches the train
Left alone, with a least saving of 5 min: 30 min riding
  09:03  Joshi     Tejpal Road   wait 0, slack 2, leeway 2
  09:07  Iyer      Park Road     wait 0, slack 5, leeway 4
  09:10  D'Souza   Hanuman Road  wait 0, slack 4, leeway 4
  09:14  Shaikh    Subhash Road  wait 7, slack 14, leeway 7
  09:28  Kulkarni  Sahar Road    3 min LATE
  09:32  Mehta     Nehru Road    wait 0, slack 2, leeway 2
  09:37  Vile Parle Station      catches the train
";

#[test]
fn the_planner_prints_its_round_before_and_after_then_a_late_morning_and_one_left_alone() {
    let output = Command::new(env!("CARGO_BIN_EXE_planner"))
        .output()
        .unwrap();
    assert!(output.status.success());
    assert_eq!(String::from_utf8(output.stdout).unwrap(), EXPECTED);
}
