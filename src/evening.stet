// The dinner, course by course: a remark, its reply, and then some of the messengers go to dance.
part evening_rules

import random
import ./aunt { Aunt, Reaction, only_heard }
import ./cast { Guest, Sister }
import ./finale { Finale }
import ./luck { Stream }
import ./menu { Course }
import ./relay { Journey, Scene }
import ./seating { Seating, Side }

// One message, from its sender's lips to her sister's reaction.
pub data Delivery { sender: Sister, journey: Journey, reaction: Reaction }

pub data Exchange {
  course: Course,
  seated: Seating,  // those who hadn't yet gone to dance
  side: Side,
  remark: Delivery,
  reply: Delivery,
  dancers: List<Guest>,  // those who left afterwards
}

pub type Evening {
  pub readonly seating: Seating,
  pub readonly seed: Int,
  pub readonly exchanges: List<Exchange>,
  pub readonly first: Aunt,  // the one who began it, as she was at the end
  pub readonly second: Aunt,
  pub readonly finale: Finale,
}
  // Each exchange finds the table as the dancers before it left it, and the last leaves it empty.
  claim if @exchanges.is_empty() {
    @seating.guest_count() == 0
  } else {
    @exchanges[0].seated == @seating
  }
  claim every at in 1..@exchanges.size { leaves(@exchanges[at - 1], @exchanges[at].seated) }
  claim if @exchanges.last() is some(last) { leaves_nobody(last) }

  // There's one exchange to a course, in the menu's order.
  claim @exchanges.size <= Course.all.size
  claim every at, exchange in @exchanges { is_during(exchange, at) }

  // Each message goes through just those who are seated on its side, in order.
  claim every exchange in @exchanges { is_routed(exchange) }

  // The sisters take turns to begin, and each knows only what has been delivered to her so far.
  claim @second.sister == @first.sister.other()
  claim @first.heard.size == @exchanges.size and @second.heard.size == @exchanges.size
  claim every at, exchange in @exchanges { is_played_by(exchange, at, @first, @second) }
  claim @finale.is_between(@first, @second)

  // It takes two to make peace, and an unbending aunt is never one of them.
  claim if @first.temper == :granite or @second.temper == :granite {
    @finale.answer.outcome != :peace
  }

fn send(scene: Scene, route: [Guest], edit listener: Aunt) -> Delivery {
  claim went_by(result, route) and result.journey.scene == scene
  claim only_heard(old listener, listener, result.journey.delivered())
  claim result.reaction == listener.last_reaction() and result.sender == listener.sister.other()

  journey = relay.carry(scene, route)
  listener.hear(journey.delivered())
  Delivery { sender: listener.sister.other(), journey, reaction: listener.last_reaction() }
}

// How many more times this side can be used, counting the course that has just ended. The two sides
// take turns, unless the other is empty.
fn turns_left(seated: Seating, side: Side, courses_left: Size) -> Int {
  is_only_side = seated.side(side.other()).is_empty()
  later_turns = if is_only_side { courses_left } else { courses_left / 2 }
  1 + later_turns
}

// An equal share of a side's guests leaves at each turn, and always at least one.
fn dancer_count(guest_count: Size, turns: Int) -> Int {
  nearest_share = (guest_count + turns / 2) / turns
  max(1, nearest_share)
}

// Those who have just carried two messages are the ones who escape. They go at a rate that empties
// their side the last time that it's needed. The band picks chairs, whoever is in them.
fn dance(
  edit seated: Seating,
  side: Side,
  courses_left: Size,
  edit rng: random.Rng,
) -> List<Guest> {
  require not seated.side(side).is_empty()
  claim went_dancing(result, side, old seated, seated)
  claim seated.guest_count() < old seated.guest_count()
  claim seated.side(side.other()) == (old seated).side(side.other())
  claim if courses_left == 0 { seated.side(side).is_empty() }
  claim if courses_left == 1 { seated.window.is_empty() or seated.band.is_empty() }

  count = dancer_count(seated.side(side).size, turns_left(seated, side, courses_left))
  var dancers = List<Guest>()
  for gone in 0..count {
    invariant dancers.size == gone and seated.side(side).size == (old seated).side(side).size - gone

    // Those who haven't been picked so far are still in their own order.
    invariant is_left_by(dancers, (old seated).side(side), seated.side(side))

    chair = rng.below(seated.side(side).size)
    proof one_more_leaves((old seated).side(side), dancers, seated.side(side), chair)
    dancers.push(seated.excuse(side, chair))
  }

  dancers
}

// The aunts as they come in, and the luck that's left for the dinner.
data Arrival { first: Aunt, second: Aunt, rng: random.Rng }

// This isn't told who sits where. So two seatings can be compared on one seed.
fn arrive(seed: Int) -> Arrival {
  claim result.second.sister == result.first.sister.other()
  claim result.first.heard.is_empty() and result.second.heard.is_empty()

  var rng = Stream.evening.rng(seed)
  opener = Sister.all[rng.below(2)]
  first = Aunt.new(opener, edit rng)
  second = Aunt.new(opener.other(), edit rng)
  Arrival { first, second, rng }
}

// A whim picks a rumor or an endearment, by counting round the list of them. The evening's first is
// drawn from this many, which is enough to make each about as likely as another.
const first_whim_count = 1000

data Whims { remark: Size, reply: Size }

// Each message has the whim after the last one's, so that two in a row never get the same rumor or
// endearment. A course has two messages.
fn whims_during(course: Course, first_whim: Size) -> Whims {
  earlier_messages = 2 * Int(course)
  Whims { remark: first_whim + earlier_messages, reply: first_whim + earlier_messages + 1 }
}

pub fn Evening.play(seating: Seating, seed: Int) -> Evening uses nothing {
  claim if seating.guest_count() == 0 { result.finale.answer.outcome == :truce }
  claim result.seating == seating and result.seed == seed
  claim result.first.after(0) == arrive(seed).first
    and result.second.after(0) == arrive(seed).second

  arrival = arrive(seed)
  var first = arrival.first, second = arrival.second, rng = copy arrival.rng
  first_whim = rng.below(first_whim_count)

  var seated = seating, exchanges = List<Exchange>()
  for number, course in Course.all {
    invariant if number == Course.all.size - 1 {
      seated.window.is_empty() or seated.band.is_empty()
    }

    invariant if number == Course.all.size { seated.guest_count() == 0 }
    invariant exchanges.size == number and second.sister == first.sister.other()
    invariant if number == 0 {
      seated == seating
    } else {
      exchanges[0].seated == seating and leaves(exchanges[number - 1], seated)
    }

    invariant every at in 1..number { leaves(exchanges[at - 1], exchanges[at].seated) }
    invariant every at, past in exchanges { is_during(past, at) and is_routed(past) }

    // The aunts are as they arrived, apart from the one message that each has heard in each course.
    invariant first.after(0) == arrive(seed).first and second.after(0) == arrive(seed).second
    invariant first.heard.size == number and second.heard.size == number
    invariant every at, past in exchanges { is_played_by(past, at, first, second) }

    if seated.guest_count() == 0 { break }
    whims = whims_during(course, first_whim)
    var exchange = if number % 2 == 0 {
      converse(edit first, edit second, seated, course, whims)
    } else {
      converse(edit second, edit first, seated, course, whims)
    }

    exchange.dancers = dance(edit seated, exchange.side, Course.all.size - 1 - number, edit rng)
    exchanges.push(exchange)
  }

  finale = Finale.between(first, second, seated)
  Evening { seating, seed, exchanges, first, second, finale }
}

// The reply goes back the way that the remark came.
fn converse(
  edit speaker: Aunt,
  edit listener: Aunt,
  seated: Seating,
  course: Course,
  whims: Whims,
) -> Exchange {
  proved require listener.sister == speaker.sister.other() and seated.guest_count() > 0
  claim result.seated == seated and result.remark.sender == speaker.sister and is_routed(result)
  claim is_during(result, Int(course))
  claim result.remark.journey.scene.remark == (old speaker).open()
  claim result.reply.journey.scene.remark == listener.reply()
  claim result.remark.reaction == listener.last_reaction()
  claim result.reply.reaction == speaker.last_reaction()
  claim only_heard(old listener, listener, result.remark.journey.delivered())
  claim only_heard(old speaker, speaker, result.reply.journey.delivered())

  side = seated.side_for(speaker.sister)
  outward = seated.route(side, speaker.sister)
  homeward = seated.route(side, listener.sister)
  remark =
    send(Scene { remark: speaker.open(), course, whim: whims.remark }, outward, edit listener)
  reply =
    send(Scene { remark: listener.reply(), course, whim: whims.reply }, homeward, edit speaker)
  Exchange { course, seated, side, remark, reply, dancers: [] }
}

// Every message of the evening, in the order that they were sent.
pub fn Evening.deliveries(self) -> List<Delivery> {
  @exchanges.flat_map(exchange => [exchange.remark, exchange.reply])
}

// How the listener would have taken the message each time that it was spoken, from its sender's
// own words to those that reached her.
pub fn Evening.warmths_along(self, delivery: Delivery) -> List<Int> {
  listener = if delivery.sender == @first.sister { @second } else { @first }
  earlier = listener.heard[..Int(delivery.journey.scene.course)]  // She hears one message a course.
  List.filled_by(delivery.journey.hops.size + 1, count => {
    listener.if_told(earlier + [delivery.journey.after(count)]).last_reaction().warmth
  })
}
