//! A street map, which gives the library its travel-time matrix.

use std::cmp::Reverse;
use std::collections::{BinaryHeap, HashMap};

#[derive(Default)]
pub struct Map<'a> {
    /// For each junction, the junctions that it leads to and the minutes to ride there.
    streets: HashMap<&'a str, Vec<(&'a str, u32)>>,
}

impl<'a> Map<'a> {
    pub fn one_way(&mut self, from: &'a str, to: &'a str, minutes: u32) {
        self.streets.entry(from).or_default().push((to, minutes));
    }

    pub fn two_way(&mut self, a: &'a str, b: &'a str, minutes: u32) {
        self.one_way(a, b, minutes);
        self.one_way(b, a, minutes);
    }

    /// Returns the shortest time from each place to each place, row after row.
    pub fn matrix(&self, places: &[&'a str]) -> Result<Vec<u32>, String> {
        let mut matrix = Vec::new();
        for from in places {
            let times = self.times_from(from);
            for to in places {
                let minutes = times.get(to);
                matrix.push(*minutes.ok_or_else(|| format!("no route from {from} to {to}"))?);
            }
        }
        Ok(matrix)
    }

    /// Dijkstra's algorithm.
    fn times_from(&self, start: &'a str) -> HashMap<&'a str, u32> {
        let mut times = HashMap::new();
        let mut queue = BinaryHeap::from([Reverse((0, start))]);
        while let Some(Reverse((time, junction))) = queue.pop() {
            if times.contains_key(junction) {
                continue;
            }
            times.insert(junction, time);
            for &(next, minutes) in self.streets.get(junction).into_iter().flatten() {
                queue.push(Reverse((time + minutes, next)));
            }
        }
        times
    }
}

#[cfg(test)]
mod tests {
    use super::*;

    #[test]
    fn the_way_back_from_a_one_way_street_is_around_the_block() {
        let mut map = Map::default();
        map.one_way("a", "b", 1);
        map.two_way("b", "c", 2);
        map.two_way("c", "a", 4);
        assert_eq!(map.matrix(&["a", "b"]), Ok(vec![0, 1, 6, 0]));
    }

    #[test]
    fn a_dead_end_is_reported() {
        let mut map = Map::default();
        map.one_way("a", "b", 1);
        assert_eq!(map.matrix(&["a", "b"]), Err("no route from b to a".into()));
    }
}
