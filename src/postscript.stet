// The end of the letter: whom to thank, whom to blame, and what an aunt has been left believing.
import ./advice { prospects }
import ./aunt { Aunt }
import ./cast { Guest }
import ./evening { Evening }
import ./family { Family }
import ./message { Addition }
import ./pen { Pen }
import ./relay { Journey }

// How much warmer these messages leave their listener than they would with this guest's chair
// empty. So a change earns nothing if someone further along undid it, or she didn't believe it.
fn difference_made(guest: Guest, listener: Aunt, journeys: [Journey]) -> Int {
  delivered = journeys.map(journey => journey.delivered())
  otherwise = journeys.map(journey => {
    others = journey.hops.map(hop => hop.guest).filter(carrier => carrier != guest)
    relay.carry(journey.scene, others).delivered()
  })

  listener.if_told(delivered).warmth() - listener.if_told(otherwise).warmth()
}

fn score_of(guest: Guest, evening: Evening) -> Int {
  [evening.first, evening.second].sum(aunt => {
    sent_to_her = evening.deliveries().filter(sent => sent.sender != aunt.sister)
    difference_made(guest, aunt, sent_to_her.map(sent => sent.journey))
  })
}

const worth_mentioning = 2

fn credits(evening: Evening, family: Family) -> Text? {
  scores = Guest.all.map(guest => (guest, score_of(guest, evening)))
  (best, good) = try scores.max_by(score => score.1)
  (worst, harm) = try scores.min_by(score => score.1)

  var sentences = List<Text>()
  if good >= worth_mentioning {
    sentences.push("Send some cake to {family.player(best).titled_name}, who did the most good.")
  }

  if harm <= -worth_mentioning {
    sentences.push("{family.player(worst).name} did the most harm, and can wait for a card.")
  }

  if sentences.is_empty() { none } else { sentences.join(" ") }
}

// She believes every rumor, but only the first endearment.
fn first_heard(aunt: Aunt, wanted: fn(Addition) -> Bool) -> Addition? {
  aunt.heard.flat_map(message => message.additions).first_where(wanted)
}

fn false_belief(evening: Evening, family: Family) -> Text? {
  is_feud = evening.finale.answer.outcome == :feud
  for aunt in [evening.second, evening.first] {
    believer = family.aunt_name(aunt.sister)
    sister = family.aunt_name(aunt.sister.other())
    if is_feud and first_heard(aunt, addition => addition is :rumor(_)) is some(rumor) {
      return """
        {believer} is still brooding over "{rumor.words()}". {sister} never said it. That was
        {family.player(:dolores).name}, and it is high time that somebody said so.
        """
    }

    if not is_feud and first_heard(aunt, addition => addition is :endearment(_)) is some(line) {
      return """
        {believer} has written "{line.words()}" on the back of her place card. {sister} never said
        it. That was {family.player(:felix).name}, and you are to take it to your grave.
        """
    }
  }

  none
}

pub fn add_postscripts(edit pen: Pen, evening: Evening) {
  var mark = "P.S."
  family = pen.family
  for note in [
    credits(evening, family),
    false_belief(evening, family),
    prospects(evening, family),
  ] {
    text = note else continue
    pen.paragraph("{mark} {text}")
    mark.insert(0, "P.")
  }
}
