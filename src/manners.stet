// How the aunts look as they speak and listen, seen from the next table.
import ./aunt { Feeling, Reaction }
import ./cast { Sister }
import ./message { Look, Message }
import ./pen { Pen }

// The look that Pip would report, as a grown-up puts it.
pub fn manner(edit pen: Pen, look: Look) -> Text {
  match look {
    :tearful => pen.vary([
      "blinking rather fast",
      "with very bright eyes",
      "with her chin not quite under control",
      "hunting in her sleeve for a handkerchief",
    ])
    :smug => pen.vary(["with relish", "like a woman laying down an ace", "in her silkiest voice"])
    :flushed =>
      pen.vary(["reddening from the collar up", "with her colour rising", "somewhat pink"])
    :shaken => pen.vary(["not quite steadily", "holding on to the table", "with a rattle of rings"])
    :peeking => pen.vary(["after a glance through the flowers", "with half an eye on her sister"])
    :hopeful =>
      pen.vary(["after some rehearsal", "on the second attempt", "having tried it over to herself"])
    :smiling => pen.vary(["with one corner of her mouth misbehaving", "trying to look severe"])
    :giggling => pen.vary(["from behind her napkin", "with her shoulders going", "biting her lip"])
    :furious => pen.vary(["gripping her spoon", "hardly moving her lips"])
  }
}

// This is given only what reached her, like the aunt herself.
pub fn reception(edit pen: Pen, listener: Sister, heard: Message, reaction: Reaction) -> Text {
  name = pen.family.aunt_name(listener)
  var sentences = match listener {
    :augusta => augusta_feels(edit pen, name, reaction.feeling, heard.subject())
    :vivienne => vivienne_feels(edit pen, name, reaction.feeling, heard.subject())
  }

  if afterthought(edit pen, heard, reaction) is some(more) { sentences.add(" {more}") }
  sentences
}

fn augusta_feels(edit pen: Pen, name: Str, feeling: Feeling, subject: Str) -> Text {
  match feeling {
    :wounded => pen.vary([
      "{name} sat quite still, the way she did when the telegram came about Father.",
      "{name} lined up her knife and fork until they were perfectly parallel.",
      "It went in deep. {name} looked, for a moment, every day of her age.",
    ])
    :stung => pen.vary([
      "The clasp of {name}'s handbag was heard to shut.",
      "{name} gave the cruet a look that used to silence six hundred girls.",
      "{name} breathed in through her nose for some time.",
      "{name}'s back, already straight, got straighter.",
    ])
    :unmoved => pen.vary([
      "{name} examined this on both sides, like a doubtful sick note.",
      "{name} said \"Hm,\" which could have gone either way.",
      "{name} gave it five out of ten.",
    ])
    :touched => pen.vary([
      "{name} took off her spectacles and cleaned them, though they were clean.",
      "{name} had a reply ready, and found that it no longer fitted.",
      "{name} moved the flowers an inch to the left, which improved her view.",
    ])
    :melted => pen.vary([
      "{name} said \"Oh,\" in a voice I haven't heard since we were at school.",
      "{name}'s handbag slid off her knee, and she let it lie.",
      "{name} remarked that there was a great deal of pepper in everything.",
    ])
    :baffled => pen.vary(
      [
        "{name} repeated \"%\" under her breath, as though parsing it.",
        "{name} had prepared for many things tonight, but not for %.",
        "{name} searched sixty years of memory for %, and got a surprise.",
      ],
      subject,
    )
  }
}

fn vivienne_feels(edit pen: Pen, name: Str, feeling: Feeling, subject: Str) -> Text {
  match feeling {
    :wounded => pen.vary([
      "{name} did nothing dramatic at all, which is how I knew it had hurt.",
      "{name} went white under her rouge, and left it standing there alone.",
      "{name} laughed, and it came out in the wrong key.",
    ])
    :stung => pen.vary([
      "{name}'s fan opened with a noise like a pheasant going up.",
      "{name} showed the table her other profile.",
      "{name}'s earrings began to swing.",
      "{name} emptied her glass, and then her neighbour's.",
    ])
    :unmoved => pen.vary([
      "{name} waited to see if there was any more to the speech.",
      "{name} raised one eyebrow, and kept the other in reserve.",
      "{name} tapped her fan on her chin and looked for the catch.",
    ])
    :touched => pen.vary([
      "{name}'s fan slowed down, and stopped.",
      "{name}, who had been all ready to be outraged, missed her cue.",
      "{name} asked to hear it again, claiming the band was loud.",
    ])
    :melted => pen.vary([
      "{name}'s mascara gave way on the left side.",
      "{name} put a hand to her heart, and for once didn't check who was watching.",
      "{name} looked suddenly about seven years old.",
    ])
    :baffled => pen.vary(
      [
        "{name} mouthed \"%?\" at a waiter, who couldn't help.",
        "{name} has dried on stage only twice, but % did it.",
        "{name} looked into her glass, and then at the bottle, and then thought about %.",
      ],
      subject,
    )
  }
}

fn afterthought(edit pen: Pen, heard: Message, reaction: Reaction) -> Text? {
  if reaction.doubts {
    return pen.vary([
      "The poetry she set aside: once was possible, but she knows her sister.",
      "She had stopped believing the purple parts.",
      "She left the sentiment on the side of her plate.",
    ])
  }

  if heard.gist == :pardon and reaction.warmth < 0 and not heard.is_misheard {
    return pen.vary([
      "And to be forgiven, of all things!",
      "She can bear anything but forgiveness.",
      "To be pardoned, and in public!",
    ])
  }

  :request(course) =
    try heard.additions.first_where(addition => addition is :request(_)) else return none
  pen.vary(
    [
      "She sent her % along, as she used to in the nursery, and I saw how far the plate got.",
      "Her % set off round the table, and met with an accident.",
      "She gave up her % without a word. The plate came back very clean.",
    ],
    course.morsel,
  )
}
