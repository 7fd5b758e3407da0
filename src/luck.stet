// The streams of random numbers that one seed gives. Each job has its own, so that risking a
// seating or choosing a phrase never changes what happens at dinner.
import random

// To change an index is to change what every seed gives.
pub table Stream | index: Int {
  seating        | 0  // who comes to a risked table, and where they sit
  evening        | 1  // the aunts' moods and grievances, the guests' whims, and who goes to dance
  phrasing       | 2  // how Hester puts things
}

pub fn Stream.rng(self, seed: Int) -> random.Rng { random.stream(seed, @index) }
