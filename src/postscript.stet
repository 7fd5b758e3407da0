// The end of the letter: whom to thank, whom to blame, and what an aunt has been left believing.
import ./aunt { Aunt }
import ./cast { Guest }
import ./evening { Evening }
import ./family { Family }
import ./finale { Outcome }
import ./message { Addition }
import ./pen { Pen }
import ./relay { Journey }
import ./seating { Seating }

// How much warmer these messages leave their listener than they would with this guest's chair
// empty. So a change earns nothing if someone further along undid it, or she didn't believe it.
fn difference_made(guest: Guest, listener: Aunt, journeys: [Journey]) -> Int {
  delivered = journeys.map(journey => journey.delivered())
  otherwise = journeys.map(journey => {
    others = journey.hops.map(hop => hop.guest).filter(carrier => carrier != guest)
    relay.carry(journey.scene, others).delivered()
  })

  listener.if_told(delivered).warmth() - listener.if_told(otherwise).warmth()
}

fn score_of(guest: Guest, evening: Evening) -> Int {
  [evening.first, evening.second].sum(aunt => {
    sent_to_her = evening.deliveries().filter(sent => sent.sender != aunt.sister)
    difference_made(guest, aunt, sent_to_her.map(sent => sent.journey))
  })
}

const worth_mentioning = 2

fn credits(evening: Evening, family: Family) -> Text? {
  scores = Guest.all.map(guest => (guest, score_of(guest, evening)))
  (best, good) = try scores.max_by(score => score.1)
  (worst, harm) = try scores.min_by(score => score.1)

  var sentences = List<Text>()
  if good >= worth_mentioning {
    sentences.push("Send some cake to {family.guest(best).title}, who did the most good.")
  }

  if harm <= -worth_mentioning {
    sentences.push("{family.guest(worst).name} did the most harm, and can wait for a card.")
  }

  if sentences.is_empty() { none } else { sentences.join(" ") }
}

// She believes every rumor, but only the first endearment.
fn first_heard(aunt: Aunt, wanted: fn(Addition) -> Bool) -> Addition? {
  aunt.heard.flat_map(message => message.additions).first_where(wanted)
}

fn false_belief(evening: Evening, family: Family) -> Text? {
  is_feud = evening.finale.answer.outcome == :feud
  for aunt in [evening.second, evening.first] {
    believer = family.aunt(aunt.sister)
    sister = family.aunt(aunt.sister.other())
    if is_feud and first_heard(aunt, addition => addition is :rumor(_)) is some(rumor) {
      return """
        {believer} is still brooding over "{rumor.words()}". {sister} never said it. That was
        {family.guest(:dolores).name}, and it is high time that somebody said so.
        """
    }

    if not is_feud and first_heard(aunt, addition => addition is :endearment(_)) is some(line) {
      return """
        {believer} has written "{line.words()}" on the back of her place card. {sister} never said
        it. That was {family.guest(:felix).name}, and you are to take it to your grave.
        """
    }
  }

  none
}

// How the evening would have ended if the people in these two chairs had changed places.
fn outcome_if_swapped(evening: Evening, one: Int, other: Int) -> Outcome {
  Evening.play(evening.seating.with_chairs_swapped(one, other), evening.seed).finale.answer.outcome
}

spec fn has_swap_for_peace(evening: Evening) -> Bool {
  any one in 0..evening.seating.guest_count() + 2 {
    any other in 0..one { outcome_if_swapped(evening, one, other) == :peace }
  }
}

// This goes by the parts' names, so that a family changes only what the two in a swap are called.
fn chairs_alphabetically(seating: Seating) -> List<Int> {
  claim every chair in result { 0 <= chair < seating.guest_count() + 2 }
  claim every chair in 0..seating.guest_count() + 2 { result.has(chair) }
  claim result.all_distinct(chair => chair)

  people = seating.clockwise()
  List.filled_by(people.size, chair => chair).sorted_by(chair => people[chair].name())
}

// The chairs of the first two people who would have brought peace by changing places.
fn swap_for_peace(evening: Evening) -> (Int, Int)? {
  spec chair_count = evening.seating.guest_count() + 2
  claim if result is some((one, other)) {
    0 <= one < chair_count
      and 0 <= other < chair_count
      and one != other
      and outcome_if_swapped(evening, one, other) == :peace
  }

  claim (result is not none) == has_swap_for_peace(evening)

  chairs = chairs_alphabetically(evening.seating)
  for first in 0..chairs.size {
    for second in first + 1..chairs.size {
      (one, other) = (chairs[first], chairs[second])
      if outcome_if_swapped(evening, one, other) == :peace { return (one, other) }
    }
  }

  // Each pair of chairs has been tried, one way round or the other.
  prove every first in 0..chairs.size {
    every second in first + 1..chairs.size {
      outcome_if_swapped(evening, chairs[first], chairs[second]) != :peace
    }
  }

  prove every one in 0..chair_count {
    every other in 0..one { outcome_if_swapped(evening, one, other) != :peace }
  } by {
    either_way_round(evening, one, other)
  }

  none
}

proof fn either_way_round(evening: Evening, one: Int, other: Int) {
  require 0 <= other < one < evening.seating.guest_count() + 2
  claim outcome_if_swapped(evening, one, other) == outcome_if_swapped(evening, other, one)
}

const try_again = "There is always the christening. Try them in a different order."

fn advice_to_swap(one: Int, other: Int, evening: Evening, family: Family) -> Text {
  people = evening.seating.clockwise()
  pair = "{family.name_of(people[one])} and {family.name_of(people[other])}"
  if evening.finale.answer.outcome == :feud {
    "{try_again} I should start by swapping {pair}."
  } else {
    "I can't help thinking that if {pair} had changed places, we might have done it."
  }
}

const no_swap_would =
  "I have tried it on the back of my menu, and no two people changing places would have done it."

spec fn has_unbending_aunt(evening: Evening) -> Bool {
  evening.first.temper == :granite or evening.second.temper == :granite
}

fn prospects(evening: Evening, family: Family) -> Text {
  // Nell is never sent after a swap that isn't there, or put off one that is.
  claim if result.starts_with("I can't help thinking") or result.starts_with("{try_again} ") {
    has_swap_for_peace(evening)
  }

  claim if result == no_swap_would or result == try_again { not has_swap_for_peace(evening) }

  // If there's a pair to name, she names it.
  claim if evening.finale.answer.outcome != :peace and not has_unbending_aunt(evening) {
    if swap_for_peace(evening) is some((one, other)) {
      result == advice_to_swap(one, other, evening, family)
    }
  }

  for aunt in [evening.second, evening.first] {
    if aunt.temper == :granite {
      return "Don't blame your seating plan. Nothing would have got all the way through to {family.aunt(aunt.sister)} tonight."
    }
  }

  outcome = evening.finale.answer.outcome
  if outcome != :peace and swap_for_peace(evening) is some((one, other)) {
    return advice_to_swap(one, other, evening, family)
  }

  if evening.exchanges.is_empty() {
    return "Next time, put somebody between them. They need to be misunderstood a little first."
  }

  match outcome {
    :peace => "Keep the seating plan, but don't count on its working twice."
    _ if evening.seating.guest_count() == 1 =>
      "One messenger isn't much to work with. Next time, spare them another."
    :truce => no_swap_would
    :feud => try_again
  }
}

// So when she blames an unbending aunt, she isn't keeping a swap to herself either.
pub proof fn no_swap_bends_granite(seating: Seating, seed: Int, one: Int, other: Int) {
  require 0 <= other < one < seating.guest_count() + 2

  spec evening = Evening.play(seating, seed)
  claim if outcome_if_swapped(evening, one, other) returns outcome {
    if has_unbending_aunt(evening) { outcome != :peace }
  }
}

pub fn add_postscripts(edit pen: Pen, evening: Evening) {
  var mark = "P.S."
  family = pen.family
  for note in [
    credits(evening, family),
    false_belief(evening, family),
    prospects(evening, family),
  ] {
    text = note else continue
    pen.paragraph("{mark} {text}")
    mark.insert(0, "P.")
  }
}
