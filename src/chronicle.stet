// The letter to the bride, from her godmother at the next table.
import ./asides { aside }
import ./aunt { Aunt }
import ./cast { Guest, Sister }
import ./evening { Delivery, Evening, Exchange }
import ./family { Family, Player }
import ./last_words { tell_finale }
import ./manners { manner, reception }
import ./menu { Course }
import ./pen { Pen, listed }
import ./postscript { add_postscripts }
import ./seating { Seating, Side }
import ./stories { story }

pub fn letter(evening: Evening, family: Family) -> Text uses nothing {
  var pen = Pen.new(evening.seed, family)
  pen.paragraph("Dearest {family.bride},")
  greet(edit pen, evening)
  introduce(edit pen, evening.seating)
  for exchange in evening.exchanges { tell_course(edit pen, exchange, evening) }
  tell_finale(edit pen, evening)
  pen.paragraph("Your loving godmother,")
  pen.lines(family.godmother)
  add_postscripts(edit pen, evening)
  pen.page
}

fn greet(edit pen: Pen, evening: Evening) {
  absence = pen.vary([
    "You spent the whole of your own wedding dinner being photographed beside a horse",
    "You spent the whole of your own wedding dinner upstairs, being sewn back into your dress",
    "You spent the whole of your own wedding dinner stuck in the lift with your husband",
  ])

  (augusta, vivienne) = (pen.family.aunt_name(:augusta), pen.family.aunt_name(:vivienne))
  pen.paragraph("""
    {absence}, and so you missed Table Nine. I was at Table Ten, behind a fern, and missed nothing.
    As you know, your Aunt {augusta} and your Aunt {vivienne} have not exchanged a word in eleven
    years. This has never stopped either of them from having a great deal to say to the other.
    """)
  pen.paragraph("{entrance(evening.first, pen.family)} {entrance(evening.second, pen.family)}")
}

fn entrance(aunt: Aunt, family: Family) -> Text {
  name = family.aunt_name(aunt.sister)
  match (aunt.sister, aunt.temper) {
    (:augusta, :mellow) =>
      "{name} had wept in church, and was not yet fully dry, though she blamed the lilies."
    (:augusta, :prickly) => "{name} arrived in navy, like the headmistress she was, having found two misprints in the order of service."
    (:augusta, :granite) => "{name} had come in her funeral shoes, and I knew that whatever else she did tonight, she wouldn't bend."
    (:vivienne, :mellow) => "{name} had caught a little of the confetti and two glasses of champagne, and was disposed to love somebody."
    (:vivienne, :prickly) =>
      "{name} made her entrance late, in feathers, and nobody had looked round."
    (:vivienne, :granite) =>
      "{name} had come as Lady Macbeth, and once she is in a part she stays in it till morning."
  }
}

fn introduce(edit pen: Pen, seating: Seating) {
  if seating.guest_count() == 0 {
    return pen.paragraph("""
      Somebody had given them a table to themselves. They got through five courses in perfect
      silence, each looking about for someone to say something to the other through.
      """)
  }

  introduce_side(edit pen, seating, :window, :augusta)
  introduce_side(edit pen, seating, :band, :vivienne)
  pen.paragraph(
    "I give each message as it stood when it left each mouth, so that you'll know whom to thank."
  )
}

fn introduce_side(edit pen: Pen, seating: Seating, side: Side, from: Sister) {
  guests = seating.route(side, from)
  if guests.is_empty() {
    return pen.paragraph("""
      On {side.place()} they were elbow to elbow. They dealt with this by turning their backs, and
      sending everything the long way round.
      """)
  }

  (start, end) = (pen.family.aunt_name(from), pen.family.aunt_name(from.other()))
  pen.paragraph("On {side.place()}, going from {start} to {end}, sat")
  pen.gap()
  for at, guest in guests {
    stop = if at == guests.size - 1 { "." } else { ";" }
    player = pen.family.player(guest)
    pen.lines("{player.titled_name}, who {ended(player.description, stop)}", 4)
  }
}

// A family's description may bring its own stop.
fn ended(description: Str, stop: Str) -> Text {
  has_stop = [".", ",", ";", ":", "!", "?", "…"].any(mark => description.ends_with(mark))
  if has_stop { description } else { description + stop }
}

fn tell_course(edit pen: Pen, exchange: Exchange, evening: Evening) {
  pen.heading("The {exchange.course.name}")
  setting = pen.vary(exchange.course.dishes())
  speaker = pen.family.aunt_name(exchange.remark.sender)
  pen.paragraph("{setting} {address(edit pen, exchange.remark, speaker)}")
  pen.paragraph("({story(exchange.remark.journey.scene.remark.topic, pen.family)})")
  tell_journey(edit pen, exchange.remark, evening)
  pen.paragraph(
    "{tell_arrival(edit pen, exchange.remark)} {address(edit pen, exchange.reply, "She")}"
  )
  tell_journey(edit pen, exchange.reply, evening)
  pen.paragraph(tell_arrival(edit pen, exchange.reply))
  pen.paragraph(tell_dance(exchange, pen.family))
}

fn address(edit pen: Pen, delivery: Delivery, speaker: Str) -> Text {
  remark = delivery.journey.scene.remark
  messenger = pen.family.player(delivery.journey.hops[0].guest).name
  approach = pen.vary(["turned to %", "addressed %", "leaned towards %", "spoke to %"], messenger)
  "{speaker} {approach}, {manner(edit pen, remark.look)}. \"{remark.words()}\""
}

// Quotes the message after each change, and always as it arrived.
fn tell_journey(edit pen: Pen, delivery: Delivery, evening: Evening) {
  journey = delivery.journey
  warmths = evening.warmths_along(delivery)
  pen.gap()
  for at, hop in journey.hops {
    pen.lines(aside(edit pen, hop, journey.scene, is_worse: warmths[at + 1] < warmths[at]), 4)
    if hop.change is not none or at == journey.hops.size - 1 {
      pen.lines("\"{hop.message.words()}\"", 8)
    }
  }
}

fn tell_arrival(edit pen: Pen, delivery: Delivery) -> Text {
  reception(edit pen, delivery.sender.other(), delivery.journey.delivered(), delivery.reaction)
}

fn tell_dance(exchange: Exchange, family: Family) -> Text {
  var sentences = Text(tune(exchange.course))
  for dancer in exchange.dancers { sentences.add(" {departure(dancer, family.player(dancer))}") }

  staying = exchange.seated.side(exchange.side).filter(guest => not exchange.dancers.has(guest))
  if staying.is_empty() {
    sentences + " There was nobody left on {exchange.side.place()}."
  } else {
    names = staying.map(guest => family.player(guest).name)
    sentences + " That left {listed(names)} on {exchange.side.place()}."
  }
}

table tune(course: Course) -> Str {
  :soup   => "The band struck up a foxtrot."
  :fish   => "Then came a tango."
  :roast  => "The band went into a polka."
  :cheese => "Somebody had asked for the conga."
  :cake   => "They called the last waltz."
}

fn departure(guest: Guest, player: Player) -> Text {
  (name, pronouns) = (player.name, player.pronouns)
  match guest {
    :otto => "{name} got up, forgot why, and was danced away by a bridesmaid."
    :lucian => "{name} was recalled to the floor for talks with the groom's mother."
    :pip => "{name} went off to slide on {pronouns.their} knees."
    :ida => "{name}, who took it for the Charleston, went and did that."
    :dolores => "{name} saw two people dancing who shouldn't be, and went for a closer look."
    :felix => "{name} caught a stranger's eye across the crowded room, and had to go."
    :ambrose => "{name} gathered up {pronouns.their} cassock and proved surprisingly light on {pronouns.their} feet."
    :prudence => "{name} adjourned, with the best man."
    :juno => "{name} said that dancing was embarrassing, and was next seen in the middle of it."
    :barnaby => "{name} danced off in the direction of the kitchens."
  }
}
