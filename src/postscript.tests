import ./cast { Person, Sister }
import ./family { usual }
import ./listening { untold_aunts }
import ./message { Remark }
import ./reading { guests_named, sisters_named }
import ./relay { Scene }
import ./seating { Seating }
import ./tables { GuestCount, any_seating }

test "a change that was undone earns nothing" {
  remark = Remark { topic: :piano, tone: :jab, look: :tearful }
  scene = Scene { remark, course: :soup, whim: 0 }
  listener = untold_aunts(0)[0]
  expect difference_made(:pip, listener, [relay.carry(scene, [:otto, :pip])]) == 3
  expect difference_made(:lucian, listener, [relay.carry(scene, [:lucian, :prudence])]) == 0
  expect difference_made(:dolores, listener, [relay.carry(scene, [:otto, :pip])]) == 0
}

test "nobody is thanked or blamed who wasn't there" (seed: Int, count: GuestCount) {
  seating = any_seating(seed, count)
  var pen = Pen.new(seed)
  add_postscripts(edit pen, Evening.play(seating, seed))
  for guest in Guest.all {
    expect seating.clockwise().has(:guest(guest)) or not pen.page.contains(guest.first_name)
  }
}

test "a gossip on her own is blamed, and her rumor is traced to her" {
  evening = Evening.play(Seating.of([:guest(:dolores)]), 1)
  expect credits(evening, usual) == "Dolores did the most harm, and can wait for a card."
  expect false_belief(evening, usual) is some(belief) and belief.contains("Dolores")
}

// How much warmer the two aunts ended for having this guest on the routes.
fn good_done(guest: Guest, evening: Evening) -> Int {
  var total = evening.first.warmth() + evening.second.warmth()
  for blank in untold_aunts(0) {
    var listener = copy blank
    for exchange in evening.exchanges {
      sent = if exchange.reply.sender == listener.sister { exchange.remark } else { exchange.reply }
      var route = exchange.seated.route(exchange.side, sent.sender)
      route.retain(each => each != guest)
      listener.hear(relay.carry(sent.journey.scene, route).delivered())
    }

    total -= listener.warmth()
  }

  total
}

test "the thanks go to whoever did most good, and the blame to whoever did most harm" (
  seed: Int,
  count: GuestCount,
) {
  evening = Evening.play(any_seating(seed, count), seed)
  scores = Guest.all.map(guest => good_done(guest, evening)).sorted()
  (lowest, highest) = (scores[0], scores[scores.size - 1])
  note = credits(evening, usual) else ""
  expect note.starts_with("Send some cake") == (highest >= 2)
  expect note.ends_with("can wait for a card.") == (lowest <= -2)

  var deserved = List<Int>()
  if highest >= 2 { deserved.push(highest) }
  if lowest <= -2 { deserved.push(lowest) }
  expect guests_named(note).map(guest => good_done(guest, evening)) == deserved
}

test "an aunt is only left believing what reached her, and its inventor is named" (
  seed: Int,
  count: GuestCount,
) {
  evening = Evening.play(any_seating(seed, count), seed)
  is_feud = evening.finale.answer.outcome == :feud

  // Each invention that an aunt heard and believed, with who she is.
  var believed = List<(Sister, Text)>()
  for sent in evening.deliveries() {
    for addition in sent.journey.delivered().additions {
      fits = if is_feud {
        addition is :rumor(_)
      } else {
        addition is :endearment(_) and not sent.reaction.doubts
      }

      if fits { believed.push((sent.sender.other(), addition.words())) }
    }
  }

  note = false_belief(evening, usual)
  expect (note is none) == believed.is_empty()
  if note is some(text) {
    [believer, sister] = sisters_named(text) else panic("both are named")
    [_, quoted, _] = text.split('"').list() else panic("the invention is quoted")
    expect believed.has((believer, quoted)) and sister == believer.other()
    expect guests_named(text) == [if is_feud { :dolores } else { :felix }]
  }
}

test "the bride's plan is excused just when an aunt is unbending" (seed: Int) {
  evening = Evening.play(Seating.risk(seed), seed)
  advice = prospects(evening, usual)
  if [evening.second, evening.first].first_where(aunt => aunt.temper == :granite) is some(aunt) {
    expect advice.starts_with("Don't blame") and sisters_named(advice) == [aunt.sister]
  } else {
    expect advice.contains(match evening.finale.answer.outcome {
      :peace => "Keep the seating plan"
      :truce => advice_after_truce(pairs_for_peace(evening.seating, seed))
      :feud => "There is always the christening"
    })
  }
}

test "Felix isn't thanked for poetry that nobody believed" {
  evening = Evening.play(Seating.risk(3), 3)
  expect evening.deliveries().count(sent => sent.reaction.doubts) == 2
  expect not guests_named(credits(evening, usual) else "").has(:felix)
}

test "the bride isn't told to reorder a table that has one guest" {
  expect prospects(Evening.play(Seating.of([:guest(:otto)]), 3), usual).starts_with("One messenger")
  expect prospects(Evening.play(Seating.of([:guest(:dolores)]), 1), usual)
    .starts_with("One messenger")
}

test "the bride is only told to move people where that would change what's heard" (seed: Int) {
  evening = Evening.play(any_seating(seed, each(0..=10)), seed)
  advice = prospects(evening, usual)
  if advice.contains("changed places") or advice.contains("different order") {
    people = evening.seating.clockwise()
    expect people.any(one => people.any(other => {
      swapped = Evening.play(evening.seating.swapped(one.name(), other.name()), seed)
      (swapped.first.heard, swapped.second.heard) != (evening.first.heard, evening.second.heard)
    }))
  }
}

const no_hint =
  "I have tried it on the back of my menu, and no two people changing places would have done it."

test "the bride isn't sent looking for a swap that doesn't exist" {
  expect prospects(Evening.play(Seating.parse(["otto", "lucian"]), 0), usual) == no_hint
  expect prospects(Evening.play(Seating.parse(["ida", "ambrose", "prudence", "juno"]), 1), usual)
    == no_hint
}

// What Nell would find by trying every --swap herself, as in "Felix and Otto". A space sorts before
// any letter, so these are in order of the first name, and then of the second.
fn pairs_for_peace(seating: Seating, seed: Int) -> List<Text> {
  names = seating.clockwise().map(person => usual.name_of(person))
  var pairs = List<Text>()
  for one in names {
    for other in names.filter(name => one < name) {
      if Evening.play(seating.swapped(one, other), seed).finale.answer.outcome == :peace {
        pairs.push("{one} and {other}")
      }
    }
  }

  pairs.sorted()
}

fn advice_after_truce(pairs: [Text]) -> Text {
  pair = pairs.first() else return no_hint
  "I can't help thinking that if {pair} had changed places, we might have done it."
}

const christening = "There is always the christening. Try them in a different order."

fn advice_after_feud(pairs: [Text]) -> Text {
  pair = pairs.first() else return christening
  "{christening} I should start by swapping {pair}."
}

// Checks what she says about swaps, and returns it. She speaks of them only after a truce or a feud
// that had two guests or more, and no unbending aunt. After any other, no swap brings peace.
fn checked_advice(seating: Seating, seed: Int) -> Text {
  evening = Evening.play(seating, seed)
  advice = prospects(evening, usual)
  outcome = evening.finale.answer.outcome
  pairs = if outcome == :peace { List<Text>() } else { pairs_for_peace(seating, seed) }
  can_bend = evening.first.temper != :granite and evening.second.temper != :granite
  if outcome != :peace and seating.guest_count() >= 2 and can_bend {
    expect advice
      == if outcome == :truce { advice_after_truce(pairs) } else { advice_after_feud(pairs) }
  } else {
    expect pairs.is_empty()
    expect not advice.contains("places") and not advice.contains("swapping")
  }

  advice
}

test "after a truce or a feud, she names the first pair who would have brought peace, if any" (
  seed: Int,
  count: GuestCount,
) {
  _ = checked_advice(any_seating(seed, count), seed)
}

// With few guests, peace often hangs on one swap, so a pair that she overlooked would show.
test "at small tables she has all four answers to give, and gives the right one" {
  count = each(2..=4)
  advice = List.filled_by(300, seed => checked_advice(any_seating(seed, count), seed))
  expect advice.has(no_hint) and advice.any(text => text.starts_with("I can't help thinking"))
  expect advice.has(christening) and advice.any(text => text.contains("start by swapping"))
}

test "of several pairs, she goes by the first name and then by the second" {
  seating = Seating.parse(["ambrose", "pip", "ida"])
  expect pairs_for_peace(seating, 107)
    == ["Ambrose and Augusta", "Ambrose and Ida", "Ambrose and Vivienne", "Augusta and Ida"]
  expect checked_advice(seating, 107).ends_with("swapping Ambrose and Augusta.")
}

test "a family's bare names stand for the same two parts, in the same order" {
  evening = Evening.play(Seating.parse(["ambrose", "pip", "ida"]), 107)
  family = Family.parse("augusta: Margaret, Peggy\nambrose: Dr. Zed, he\nida: Abe, he\npip: Bo, he")
  expect prospects(evening, family).ends_with("swapping Zed and Margaret.")
}
