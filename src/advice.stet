// The last postscript: Hester's advice on how to seat them next time.
import ./cast { Sister }
import ./evening { Evening }
import ./family { Family }
import ./swap_search { has_swap_for_peace, has_unbending_aunt, outcome_if_swapped, swap_for_peace }

type Advice =
  | blame_aunt(Sister)
  | keep_plan
  | swap_chairs(Int, Int)
  | seat_a_guest
  | seat_another_guest
  | no_swap

// If both are unbending, this is the one who didn't begin it.
fn unbending_aunt(evening: Evening) -> Sister? {
  [evening.second, evening.first].first_where(aunt => aunt.temper == :granite)?.sister
}

fn advice_for(evening: Evening) -> Advice {
  claim if result is :swap_chairs(one, other) { outcome_if_swapped(evening, one, other) == :peace }

  match (unbending_aunt(evening), evening.finale.answer.outcome) {
    (some(sister), _) => :blame_aunt(sister)
    (none, :peace) => :keep_plan
    (none, :truce | :feud) => match (swap_for_peace(evening), evening.seating.guest_count()) {
      (some((one, other)), _) => :swap_chairs(one, other)
      (none, 0) => :seat_a_guest
      (none, 1) => :seat_another_guest
      (none, _) => :no_swap
    }
  }
}

const try_again = "There is always the christening. Try them in a different order."

const no_swap_would =
  "I have tried it on the back of my menu, and no two people changing places would have done it."

fn advice_to_swap(one: Int, other: Int, evening: Evening, family: Family) -> Text {
  people = evening.seating.clockwise()
  pair = "{family.name_of(people[one])} and {family.name_of(people[other])}"
  if evening.finale.answer.outcome == :feud {
    "{try_again} I should start by swapping {pair}."
  } else {
    "I can't help thinking that if {pair} had changed places, we might have done it."
  }
}

pub fn prospects(evening: Evening, family: Family) -> Text {
  // Nell is never sent after a swap that isn't there, or put off one that is.
  spec chair_count = evening.seating.guest_count() + 2
  claim every one in 0..chair_count {
    every other in 0..chair_count {
      if result == advice_to_swap(one, other, evening, family) { has_swap_for_peace(evening) }
    }
  }

  claim if result == no_swap_would or result == try_again { not has_swap_for_peace(evening) }

  // If there's a pair to name, she names it.
  claim if evening.finale.answer.outcome != :peace and not has_unbending_aunt(evening) {
    if swap_for_peace(evening) is some((one, other)) {
      result == advice_to_swap(one, other, evening, family)
    }
  }

  match advice_for(evening) {
    :blame_aunt(sister) => "Don't blame your seating plan. Nothing would have got all the way through to {family.aunt_name(sister)} tonight."
    :keep_plan => "Keep the seating plan, but don't count on its working twice."
    :swap_chairs(one, other) => advice_to_swap(one, other, evening, family)
    :seat_a_guest =>
      "Next time, put somebody between them. They need to be misunderstood a little first."
    :seat_another_guest => "One messenger isn't much to work with. Next time, spare them another."
    :no_swap => if evening.finale.answer.outcome == :feud { try_again } else { no_swap_would }
  }
}
