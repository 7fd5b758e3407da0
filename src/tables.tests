// Seatings for other tests to use.
import random
import ./cast { Guest, Person }
import ./family { usual }
import ./seating { Seating }

pub type GuestCount = Int where 0 <= it <= 10

// Any seating that a user could ask for, however lopsided.
pub fn any_seating(seed: Int, guest_count: GuestCount) -> Seating {
  var rng = random.new(seed)
  var people: List<Person> = [:aunt(:augusta), :aunt(:vivienne)]
  for guest in rng.sample(Guest.all, guest_count) { people.push(:guest(guest)) }
  rng.shuffle(edit people)
  Seating.of(people) catch _ { panic("everyone was seated once") }
}

// Every seating that's one swap away.
pub fn swaps(seating: Seating) -> List<Seating> {
  people = seating.clockwise()
  var seatings = List<Seating>()
  for at, one in people {
    for other in people[..at] {
      seatings.push(seating.swapped(one.part_key(), other.part_key(), usual))
    }
  }

  seatings
}
