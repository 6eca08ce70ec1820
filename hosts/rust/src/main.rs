//! A small planner, which keeps the addresses and the map for one round in Vile Parle.

mod map;

use map::Map;
use std::error::Error;
use stet_tiffin::{
    improve, share, timetable_of, Household, Relief, Round, Timetable, USUAL_LONGEST_RUN,
};

const START: &str = "Parleshwar Temple";
const STATION: &str = "Vile Parle Station";

/// The fewest minutes for which a carrier is asked to learn a new order.
const LEAST_SAVING: i64 = 5;

struct Customer {
    name: &'static str,
    address: &'static str,
    household: Household,
}

/// Minutes since midnight.
const fn at(hour: u32, minute: u32) -> u32 {
    hour * 60 + minute
}

fn customers() -> Vec<Customer> {
    let customer = |name, address, ready, due, is_pinned| Customer {
        name,
        address,
        household: Household {
            ready,
            due,
            is_pinned,
        },
    };
    vec![
        // The crate is kept at the Joshis', so theirs has to be the first stop.
        customer("Joshi", "Tejpal Road", at(9, 0), at(9, 5), true),
        customer("Shaikh", "Subhash Road", at(9, 15), at(9, 22), false),
        customer("D'Souza", "Hanuman Road", at(9, 8), at(9, 14), false),
        customer("Iyer", "Park Road", at(9, 5), at(9, 12), false),
        customer("Mehta", "Nehru Road", at(9, 28), at(9, 34), false),
        customer("Kulkarni", "Sahar Road", at(9, 20), at(9, 25), false),
    ]
}

fn streets() -> Map<'static> {
    let mut map = Map::default();
    map.two_way(START, "Tejpal Road", 3);
    map.two_way("Tejpal Road", "Park Road", 4);
    map.one_way("Park Road", "Hanuman Road", 3);
    map.one_way("Hanuman Road", "Tejpal Road", 5);
    map.two_way("Hanuman Road", "Subhash Road", 4);
    map.two_way("Subhash Road", "Sahar Road", 7);
    map.one_way("Sahar Road", "Nehru Road", 4);
    map.two_way("Subhash Road", "Nehru Road", 6);
    map.two_way("Nehru Road", STATION, 5);
    map
}

fn round_for(customers: &[Customer]) -> Result<Round, String> {
    let mut places: Vec<&str> = customers.iter().map(|each| each.address).collect();
    places.extend([START, STATION]);
    Ok(Round {
        households: customers.iter().map(|each| each.household).collect(),
        travel: streets().matrix(&places)?,
        start_time: at(9, 0),
        train_time: at(9, 38),
    })
}

fn clock(minutes: i64) -> String {
    format!("{:02}:{:02}", minutes / 60, minutes % 60)
}

fn print(title: &str, customers: &[Customer], timetable: &Timetable) {
    println!("{title}: {} min riding", timetable.riding);
    for visit in &timetable.visits {
        let Customer { name, address, .. } = customers[visit.household];
        let note = match visit.late {
            0 => format!(
                "wait {}, slack {}, leeway {}",
                visit.wait, visit.slack, visit.leeway
            ),
            late => format!("{late} min LATE"),
        };
        println!("  {}  {name:<9} {address:<13} {note}", clock(visit.arrival));
    }

    let note = match timetable.train_lateness {
        0 => "catches the train".into(),
        late => format!("MISSES the train by {late} min"),
    };
    let arrival = clock(timetable.station_arrival);
    println!("  {arrival}  {STATION:<23} {note}");
}

/// Shows a morning when the Shaikhs' kitchen is ten minutes behind, and a relief is at hand.
fn print_late_morning(order: &[usize]) -> Result<(), Box<dyn Error>> {
    let mut customers = customers();
    let Customer {
        name, household, ..
    } = &mut customers[1];
    household.ready += 10;
    household.due += 10;
    println!(
        "\nA late morning: {name}'s tin is ready at {}",
        clock(household.ready.into())
    );

    let round = round_for(&customers)?;
    // This improves a copy, since `share` needs the order as it was.
    let alone = improve(&round, &mut order.to_vec(), USUAL_LONGEST_RUN, LEAST_SAVING)?;
    print("With no relief", &customers, &alone);

    let relief = Relief {
        start_time: at(9, 10),
        room: 3,
    };
    let shared = share(&round, order, USUAL_LONGEST_RUN, &relief, LEAST_SAVING)?;
    print("Carrier", &customers, &shared.carrier);
    if let Some(timetable) = &shared.relief {
        let sets_off = clock(relief.start_time.into());
        print(
            &format!("Relief, from the station at {sets_off}"),
            &customers,
            timetable,
        );
    }
    println!("Lunches that miss the train: {}", shared.missed_lunches);
    Ok(())
}

/// Shows a morning with a later train, when a new order would save too little to be worth learning.
fn print_round_left_alone(order: &[usize]) -> Result<(), Box<dyn Error>> {
    let mut customers = customers();
    let shaikh = &mut customers[1].household;
    (shaikh.ready, shaikh.due) = (at(9, 21), at(9, 28));
    let round = Round {
        train_time: at(9, 45),
        ..round_for(&customers)?
    };
    println!("\nA small saving: Shaikh's tin is ready at 09:21, and the train is at 09:45");

    for least_saving in [0, LEAST_SAVING] {
        let mut ridden = order.to_vec();
        let timetable = improve(&round, &mut ridden, USUAL_LONGEST_RUN, least_saving)?;
        let verdict = if ridden == order {
            "Left alone"
        } else {
            "Reordered"
        };
        let title = format!("{verdict}, with a least saving of {least_saving} min");
        print(&title, &customers, &timetable);
    }
    Ok(())
}

fn main() -> Result<(), Box<dyn Error>> {
    let customers = customers();
    let round = round_for(&customers)?;
    let mut order: Vec<usize> = (0..customers.len()).collect();
    print("As given", &customers, &timetable_of(&round, &order)?);

    let timetable = improve(&round, &mut order, USUAL_LONGEST_RUN, LEAST_SAVING)?;
    print("Improved", &customers, &timetable);
    print_late_morning(&order)?;
    print_round_left_alone(&order)
}

#[cfg(test)]
mod tests {
    use super::*;

    #[test]
    fn the_sample_round_ends_up_on_time() {
        let mut order = [0, 1, 2, 3, 4, 5];
        let round = round_for(&customers()).unwrap();
        let timetable = improve(&round, &mut order, USUAL_LONGEST_RUN, LEAST_SAVING).unwrap();
        assert_eq!(order, [0, 3, 2, 1, 5, 4]);
        assert_eq!((timetable.door_lateness, timetable.train_lateness), (0, 0));
    }
}
