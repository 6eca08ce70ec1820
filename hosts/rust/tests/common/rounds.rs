//! Rounds for the tests.

use stet_tiffin::{Household, Round};

pub fn window(ready: u32, due: u32) -> Household {
    Household::with_defaults(ready, due)
}

/// The start, household 1, household 0 and the station are in that order on a one-way loop.
pub fn one_way_loop() -> Round {
    Round {
        households: vec![window(0, 3), window(0, 2)],
        travel: [[0, 6, 4, 2], [2, 0, 6, 4], [4, 2, 0, 6], [6, 4, 2, 0]].concat(),
        start_time: 0,
        train_time: 6,
    }
}

/// A straight two-way road. `marks` says where each household is, then the start and the station.
pub fn on_a_road<const N: usize>(
    marks: [u32; N],
    households: Vec<Household>,
    train_time: u32,
) -> Round {
    Round {
        households,
        travel: marks.map(|from| marks.map(|to| from.abs_diff(to))).concat(),
        start_time: 0,
        train_time,
    }
}

struct Random(u64);

impl Random {
    fn below(&mut self, limit: usize) -> usize {
        self.0 = self.0.wrapping_mul(6364136223846793005).wrapping_add(1);
        (self.0 >> 33) as usize % limit
    }
}

pub struct Sample {
    pub round: Round,
    /// An order that meets every window and the train.
    pub on_time: Vec<usize>,
    /// The same stops, with the pinned ones in the same places.
    pub shuffled: Vec<usize>,
}

/// Makes a round on a grid of streets where riding west takes longer. It can be ridden on time:
/// the windows are laid along a route that always takes the nearest door.
pub fn solvable_round(seed: u64, stops: usize, window: u32) -> Sample {
    solvable_round_with_pins(seed, stops, window, 1)
}

/// The same, where about `pins_in_20` of every 20 stops are pinned.
pub fn solvable_round_with_pins(seed: u64, stops: usize, window: u32, pins_in_20: usize) -> Sample {
    let mut random = Random(seed);
    let side = (stops as f64).sqrt() as usize + 1;
    let places: Vec<_> = (0..stops + 2)
        .map(|_| (random.below(side), random.below(side)))
        .collect();
    let minutes = |from: usize, to: usize| {
        let (a, b) = (places[from], places[to]);
        (1 + a.0.abs_diff(b.0) + a.1.abs_diff(b.1) + usize::from(b.0 < a.0)) as u32
    };

    let mut households = vec![Household::with_defaults(0, 0); stops];
    let mut left: Vec<usize> = (0..stops).collect();
    let (mut order, mut here, mut now) = (Vec::new(), stops, window);
    while let Some(nearest) = (0..left.len()).min_by_key(|&at| minutes(here, left[at])) {
        let next = left.remove(nearest);
        (here, now) = (next, now + minutes(here, next));
        let ready = now - random.below(window as usize + 1) as u32;
        households[next] = Household::with_defaults(ready, ready + window);
        households[next].is_pinned = random.below(20) < pins_in_20;
        order.push(next);
    }

    let on_time = order.clone();
    let slots: Vec<_> = (0..stops)
        .filter(|&at| !households[order[at]].is_pinned)
        .collect();
    for slot in 1..slots.len() {
        order.swap(slots[slot], slots[random.below(slot + 1)]);
    }

    let travel = (0..stops + 2).flat_map(|from| (0..stops + 2).map(move |to| minutes(from, to)));
    let round = Round {
        households,
        travel: travel.collect(),
        start_time: window,
        train_time: now + minutes(here, stops + 1) + 5,
    };
    Sample {
        round,
        on_time,
        shuffled: order,
    }
}

/// Returns a round whose order would be on time, but for one kitchen that's 15 minutes behind.
pub fn late_morning(seed: u64, stops: usize) -> (Round, Vec<usize>) {
    let mut sample = solvable_round(seed, stops, 5);
    let kitchen = &mut sample.round.households[seed as usize % stops];
    (kitchen.ready, kitchen.due) = (kitchen.ready + 15, kitchen.due + 15);
    (sample.round, sample.on_time)
}
