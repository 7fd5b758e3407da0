// A way for other tests to ask an aunt what she would have made of a message.
import ./cast { Sister }
import ./evening { Evening }
import ./message { Message }
import ./tables { any_seating }

// How the listener would have felt, had this been what reached her during the course at `at`.
pub fn effect(message: Message, sender: Sister, at: Int, evening: Evening) -> Int {
  // A table with no guests gives an aunt who has heard nothing yet.
  var listener = Evening.play(any_seating(0, 0), 0).first
  for earlier in evening.deliveries()[..2 * at] {
    if earlier.sender == sender { listener.hear(earlier.journey.delivered()) }
  }

  listener.hear(message)
  listener.last_reaction().warmth
}
