import ./cast { Sister }
import ./family { usual }
import ./listening { untold_aunts }
import ./message { Remark }
import ./reading { guests_named, sisters_named }
import ./relay { Scene }
import ./seating { Seating }
import ./tables { GuestCount, any_seating }

test "a change that was undone earns nothing" {
  remark = Remark { topic: :piano, tone: :jab, look: :tearful }
  scene = Scene { remark, course: :soup, whim: 0 }
  listener = untold_aunts(0)[0]
  expect difference_made(:pip, listener, [relay.carry(scene, [:otto, :pip])]) == 3
  expect difference_made(:lucian, listener, [relay.carry(scene, [:lucian, :prudence])]) == 0
  expect difference_made(:dolores, listener, [relay.carry(scene, [:otto, :pip])]) == 0
}

test "nobody is thanked or blamed who wasn't there" (seed: Int, count: GuestCount) {
  seating = any_seating(seed, count)
  var pen = Pen.new(seed, usual)
  add_postscripts(edit pen, Evening.play(seating, seed))
  for guest in Guest.all {
    expect seating.clockwise().has(:guest(guest)) or not pen.page.contains(guest.first_name)
  }
}

test "a gossip on her own is blamed, and her rumor is traced to her" {
  evening = Evening.play(Seating.of([:guest(:dolores)]), 1)
  expect credits(evening, usual) == "Dolores did the most harm, and can wait for a card."
  expect false_belief(evening, usual) is some(belief) and belief.contains("Dolores")
}

// How much warmer the two aunts ended for having this guest on the routes.
fn good_done(guest: Guest, evening: Evening) -> Int {
  var total = evening.first.warmth() + evening.second.warmth()
  for blank in untold_aunts(0) {
    var listener = copy blank
    for exchange in evening.exchanges {
      sent = if exchange.reply.sender == listener.sister { exchange.remark } else { exchange.reply }
      var route = exchange.seated.route(exchange.side, sent.sender)
      route.retain(each => each != guest)
      listener.hear(relay.carry(sent.journey.scene, route).delivered())
    }

    total -= listener.warmth()
  }

  total
}

test "the thanks go to whoever did most good, and the blame to whoever did most harm" (
  seed: Int,
  count: GuestCount,
) {
  evening = Evening.play(any_seating(seed, count), seed)
  scores = Guest.all.map(guest => good_done(guest, evening)).sorted()
  (lowest, highest) = (scores[0], scores[scores.size - 1])
  note = credits(evening, usual) else ""
  expect note.starts_with("Send some cake") == (highest >= 2)
  expect note.ends_with("can wait for a card.") == (lowest <= -2)

  var deserved = List<Int>()
  if highest >= 2 { deserved.push(highest) }
  if lowest <= -2 { deserved.push(lowest) }
  expect guests_named(note).map(guest => good_done(guest, evening)) == deserved
}

test "an aunt is only left believing what reached her, and its inventor is named" (
  seed: Int,
  count: GuestCount,
) {
  evening = Evening.play(any_seating(seed, count), seed)
  is_feud = evening.finale.answer.outcome == :feud

  // Each invention that an aunt heard and believed, with who she is.
  var believed = List<(Sister, Text)>()
  for sent in evening.deliveries() {
    for addition in sent.journey.delivered().additions {
      fits = if is_feud {
        addition is :rumor(_)
      } else {
        addition is :endearment(_) and not sent.reaction.doubts
      }

      if fits { believed.push((sent.sender.other(), addition.words())) }
    }
  }

  note = false_belief(evening, usual)
  expect (note is none) == believed.is_empty()
  if note is some(text) {
    [believer, sister] = sisters_named(text) else panic("both are named")
    [_, quoted, _] = text.split('"').list() else panic("the invention is quoted")
    expect believed.has((believer, quoted)) and sister == believer.other()
    expect guests_named(text) == [if is_feud { :dolores } else { :felix }]
  }
}

test "Felix isn't thanked for poetry that nobody believed" {
  evening = Evening.play(Seating.risk(3, usual), 3)
  expect evening.deliveries().count(sent => sent.reaction.doubts) == 2
  expect not guests_named(credits(evening, usual) else "").has(:felix)
}
