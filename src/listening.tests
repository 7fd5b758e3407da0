// Ways for other tests to ask an aunt what she would have made of a message.
import ./aunt { Aunt }
import ./cast { Sister }
import ./evening { Evening }
import ./message { Message }
import ./tables { any_seating }

// The two aunts as they come in, before they have heard anything. A table with no guests leaves
// them so.
pub fn untold_aunts(seed: Int) -> List<Aunt> {
  evening = Evening.play(any_seating(seed, 0), seed)
  [evening.first, evening.second]
}

// How the listener would have felt, had this been what reached her during the course at `at`.
pub fn effect(message: Message, sender: Sister, at: Int, evening: Evening) -> Int {
  var listener = copy untold_aunts(0)[0]
  for earlier in evening.deliveries()[..2 * at] {
    if earlier.sender == sender { listener.hear(earlier.journey.delivered()) }
  }

  listener.hear(message)
  listener.last_reaction().warmth
}
