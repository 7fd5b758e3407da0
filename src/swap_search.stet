// Plays the evening again, to find two people whose changing places would have brought peace.
import ./evening { Evening }
import ./finale { Outcome }
import ./seating { Seating }

// How the evening would have ended if the people in these two chairs had changed places.
pub fn outcome_if_swapped(evening: Evening, one: Int, other: Int) -> Outcome {
  Evening.play(evening.seating.with_chairs_swapped(one, other), evening.seed).finale.answer.outcome
}

pub spec fn has_swap_for_peace(evening: Evening) -> Bool {
  any one in 0..evening.seating.guest_count() + 2 {
    any other in 0..one { outcome_if_swapped(evening, one, other) == :peace }
  }
}

// This goes by the parts' names, so that a family changes only what the two in a swap are called.
fn chairs_alphabetically(seating: Seating) -> List<Int> {
  claim every chair in result { 0 <= chair < seating.guest_count() + 2 }
  claim every chair in 0..seating.guest_count() + 2 { result.has(chair) }
  claim result.all_distinct(chair => chair)

  people = seating.clockwise()
  List.filled_by(people.size, chair => chair).sorted_by(chair => people[chair].part_key())
}

// The chairs of the first two people who would have brought peace by changing places.
pub fn swap_for_peace(evening: Evening) -> (Int, Int)? {
  spec chair_count = evening.seating.guest_count() + 2
  claim if result is some((one, other)) {
    0 <= one < chair_count
      and 0 <= other < chair_count
      and one != other
      and outcome_if_swapped(evening, one, other) == :peace
  }

  claim (result is not none) == has_swap_for_peace(evening)

  chairs = chairs_alphabetically(evening.seating)
  for first in 0..chairs.size {
    for second in first + 1..chairs.size {
      (one, other) = (chairs[first], chairs[second])
      if outcome_if_swapped(evening, one, other) == :peace { return (one, other) }
    }
  }

  // Each pair of chairs has been tried, one way round or the other.
  prove every first in 0..chairs.size {
    every second in first + 1..chairs.size {
      outcome_if_swapped(evening, chairs[first], chairs[second]) != :peace
    }
  }

  prove every one in 0..chair_count {
    every other in 0..one { outcome_if_swapped(evening, one, other) != :peace }
  } by {
    either_way_round(evening, one, other)
  }

  none
}

proof fn either_way_round(evening: Evening, one: Int, other: Int) {
  require 0 <= other < one < evening.seating.guest_count() + 2
  claim outcome_if_swapped(evening, one, other) == outcome_if_swapped(evening, other, one)
}

pub spec fn has_unbending_aunt(evening: Evening) -> Bool {
  evening.first.temper == :granite or evening.second.temper == :granite
}

// So when Hester blames an unbending aunt without searching, she isn't keeping a swap to herself.
pub proof fn no_swap_bends_granite(seating: Seating, seed: Int, one: Int, other: Int) {
  require 0 <= other < one < seating.guest_count() + 2

  spec evening = Evening.play(seating, seed)
  claim if outcome_if_swapped(evening, one, other) returns outcome {
    if has_unbending_aunt(evening) { outcome != :peace }
  }
}
