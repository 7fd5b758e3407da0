// The terms that an evening's claims use, and the rules that follow from those claims.
part of evening

// Whether `after` is `before` without the dancers, with everyone else in the same order.
spec fn is_left_by(dancers: [Guest], before: [Guest], after: [Guest]) -> Bool {
  after == before.filter(guest => not dancers.has(guest))
}

// Whether some of the guests on `side` went to dance, and just they gave up their chairs.
spec fn went_dancing(dancers: [Guest], side: Side, before: Seating, after: Seating) -> Bool {
  not dancers.is_empty()
    and (every dancer in dancers { before.side(side).has(dancer) })
    and is_left_by(dancers, before.side(side), after.side(side))
    and after.side(side.other()) == before.side(side.other())
    and after.guest_count() == before.guest_count() - dancers.size
}

// Whether just the guests on `route` carried this message, in that order.
spec fn went_by(delivery: Delivery, route: [Guest]) -> Bool {
  delivery.journey.hops.size == route.size
    and every at, hop in delivery.journey.hops { hop.guest == route[at] }
}

// Whether `after` is the table as this exchange's dancers left it.
spec fn leaves(exchange: Exchange, after: Seating) -> Bool {
  went_dancing(exchange.dancers, exchange.side, exchange.seated, after)
}

spec fn leaves_nobody(exchange: Exchange) -> Bool {
  exchange.seated.side(exchange.side.other()).is_empty()
    and exchange.dancers.size == exchange.seated.guest_count()
    and every guest in exchange.seated.side(exchange.side) { exchange.dancers.has(guest) }
}

// Whether both messages were sent during the course at `at` on the menu.
spec fn is_during(exchange: Exchange, at: Int) -> Bool {
  Int(exchange.course) == at
    and exchange.remark.journey.scene.course == exchange.course
    and exchange.reply.journey.scene.course == exchange.course
}

// Whether the remark went the way that its sender turns, and her sister's reply came back by it.
spec fn is_routed(exchange: Exchange) -> Bool {
  Exchange { seated, side, remark, reply, .. } = exchange
  side == seated.side_for(remark.sender)
    and not seated.side(side).is_empty()
    and reply.sender == remark.sender.other()
    and went_by(remark, seated.route(side, remark.sender))
    and went_by(reply, seated.route(side, reply.sender))
}

// Whether the exchange at `at` is just what these two would say and feel, going by what had been
// delivered to each of them by then.
spec fn is_played_by(exchange: Exchange, at: Int, first: Aunt, second: Aunt) -> Bool {
  (speaker, listener) = if at % 2 == 0 { (first, second) } else { (second, first) }
  Exchange { remark, reply, .. } = exchange
  0 <= at < min(speaker.heard.size, listener.heard.size)
    and remark.sender == speaker.sister
    and remark.journey.scene.remark == speaker.after(at).open()
    and listener.heard[at] == remark.journey.delivered()
    and remark.reaction == listener.after(at + 1).last_reaction()
    and reply.journey.scene.remark == listener.after(at + 1).reply()
    and speaker.heard[at] == reply.journey.delivered()
    and reply.reaction == speaker.after(at + 1).last_reaction()
}

spec fn has_carried(guest: Guest, exchange: Exchange) -> Bool {
  (any hop in exchange.remark.journey.hops { hop.guest == guest })
    or (any hop in exchange.reply.journey.hops { hop.guest == guest })
}

// Whether this guest went to dance before the exchange at `at`.
spec fn has_left(guest: Guest, evening: Evening, at: Int) -> Bool {
  any exchange in evening.exchanges[..at] { exchange.dancers.has(guest) }
}

// No message is touched by a stranger, or by anyone who's on the dance floor.
pub proof fn carriers_are_present(evening: Evening, at: Int, guest: Guest) {
  require 0 <= at < evening.exchanges.size, has_carried(guest, evening.exchanges[at])
  claim evening.seating.seats(guest) and not has_left(guest, evening, at)

  seated_until_dancing(evening, at, guest)
}

// The sisters never have to speak for themselves while any guest is still at the table.
pub proof fn everyone_leaves_first(evening: Evening, guest: Guest) {
  require evening.seating.seats(guest)
  claim has_left(guest, evening, evening.exchanges.size)

  if not evening.exchanges.is_empty() {
    seated_until_dancing(evening, evening.exchanges.size - 1, guest)
  }
}

// There are seeds on which no seating at all brings peace. evening.tests shows that some exist.
pub proof fn no_seating_guarantees_peace(seating: Seating, seed: Int) {
  require arrive(seed).first.temper == :granite or arrive(seed).second.temper == :granite
  claim Evening.play(seating, seed).finale.answer.outcome != :peace
}

// Whether the same guests carried the remark at `at` on both evenings, in the same order.
spec fn is_carried_alike(one: Evening, other: Evening, at: Int) -> Bool {
  0 <= at < min(one.exchanges.size, other.exchanges.size)
    and went_by(
      other.exchanges[at].remark,
      one.exchanges[at].remark.journey.hops.map(hop => hop.guest),
    )
}

spec fn are_carried_alike(one: Evening, other: Evening) -> Bool {
  one.exchanges.size == other.exchanges.size
    and every at in 0..one.exchanges.size { is_carried_alike(one, other, at) }
}

// Any change to a seating changes who carries the messages, unless it only mirrors the table.
pub proof fn seats_matter(one: Seating, other: Seating, seed: Int) {
  require one != other, (one.window, one.band) != (other.band, other.window)
  claim not are_carried_alike(Evening.play(one, seed), Evening.play(other, seed))

  carriers_reveal_seats(Evening.play(one, seed), Evening.play(other, seed))
}

// The first remark shows who sits on one side, and the second who sits on the other.
proof fn carriers_reveal_seats(one: Evening, other: Evening) {
  require one.first.sister == other.first.sister
  claim if are_carried_alike(one, other) {
    one.seating == other.seating
      or (one.seating.window, one.seating.band) == (other.seating.band, other.seating.window)
  }

  if not are_carried_alike(one, other) or one.exchanges.is_empty() { return }
  same_side(one, other, 0)
  second_side(one)
  second_side(other)
  if one.exchanges.size > 1 { same_side(one, other, 1) }
}

proof fn same_side(one: Evening, other: Evening, at: Int) {
  require one.first.sister == other.first.sister, is_carried_alike(one, other, at)
  claim one.exchanges[at].seated.side(one.exchanges[at].side)
    == other.exchanges[at].seated.side(other.exchanges[at].side)

  (here, there) = (one.exchanges[at], other.exchanges[at])
  prove here.remark.sender == there.remark.sender
  prove here.seated.route(here.side, here.remark.sender)
    == there.seated.route(there.side, here.remark.sender)
}

// The second remark goes by the side that hasn't been used yet, if anybody sits there.
proof fn second_side(evening: Evening) {
  require not evening.exchanges.is_empty()

  spec used = evening.exchanges[0].side
  spec unused = evening.seating.side(used.other())
  claim unused.is_empty() or evening.exchanges.size > 1
  claim if evening.exchanges.get(1) is some(next) {
    if unused.is_empty() {
      next.side == used and evening.seating.side(used).has(next.seated.side(used)[0])
    } else {
      next.side == used.other() and next.seated.side(next.side) == unused
    }
  }
}

proof fn seated_until_dancing(evening: Evening, at: Int, guest: Guest) {
  require 0 <= at < evening.exchanges.size
  claim evening.exchanges[at].seated.seats(guest)
    == (evening.seating.seats(guest) and not has_left(guest, evening, at))

  if at > 0 { seated_until_dancing(evening, at - 1, guest) }
}

proof fn one_more_leaves(guests: [Guest], dancers: [Guest], staying: [Guest], chair: Int) {
  require is_left_by(dancers, guests, staying), staying.all_distinct(guest => guest)
  require 0 <= chair < staying.size
  claim is_left_by(dancers + [staying[chair]], guests, staying[..chair] + staying[chair + 1..])

  leaves_in_turn(guests, dancers, staying[chair])
}

proof fn leaves_in_turn(guests: [Guest], dancers: [Guest], dancer: Guest) {
  claim guests.filter(guest => not (dancers + [dancer]).has(guest))
    == guests.filter(guest => not dancers.has(guest)).filter(guest => guest != dancer)

  if not guests.is_empty() { leaves_in_turn(guests[..guests.size - 1], dancers, dancer) }
}
