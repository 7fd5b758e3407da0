import ./family { usual }
import ./reading { paragraphs }
import ./seating { Seating }
import ./tables { GuestCount, any_seating }

test "the sister's own truth is told just when they make peace" (seed: Int) {
  evening = Evening.play(Seating.risk(seed, usual), seed)
  var pen = Pen.new(seed, usual)
  tell_finale(edit pen, evening)

  told = pen.page.replace("\n", " ")
  words = last_words(evening.finale.topic, usual)
  expect told.contains(words.truth) == (evening.finale.answer.outcome == :peace)
  expect told.contains(words.charge) == (evening.finale.opening != :confession)
  expect not told.contains("Tell her")
}

fn told_finale(evening: Evening) -> Text {
  var pen = Pen.new(0, usual)
  tell_finale(edit pen, evening)
  paragraphs(pen.page).join(" ")
}

test "each ending is told as it happened, with each sister in her own part" {
  var endings = Set<Answer>()
  for seed in 0..600 {
    evening = Evening.play(Seating.risk(seed, usual), seed)
    told = told_finale(evening)
    (first, second) = (evening.first.sister.first_name, evening.second.sister.first_name)
    words = last_words(evening.finale.topic, usual)
    expect told.contains("\"Kindly tell my sister,\" {first} began")
    expect told.contains(match evening.finale.opening {
      :confession => "{first} said it herself, and it came out rusty. \"{words.confession}\""
      :falter => "the way it knew. \"{words.charge},\" she said"
      :jab => "\"{words.charge},\" said {first}."
    })

    expect told.contains(match evening.finale.answer {
      :truth => "{second} waited, from habit"
      :translation => "said {first}. \"{words.confession}\" {second} took her hand"
      :denial => "nearly crying.\" \"I have a cold,\" said {first}"
      :cake => "{second} opened her mouth, and couldn't"
      :small_talk => "{second} had the answer to that"
      :other_cheek => "\"I dare say,\" said {second}"
      :rebuff => "{second} had been told too much"
      :retort => "{second} had hers ready. \"{words.comeback}\""
    })

    endings.add(evening.finale.answer)
  }

  expect endings.size == Answer.all.size
}

test "the silence is broken over the first grievance, at the table as it was laid" (
  seed: Int,
  count: GuestCount,
) {
  seating = any_seating(seed, count)
  evening = Evening.play(seating, seed)
  told = told_finale(evening)
  expect evening.finale.topic.holder == evening.first.sister
  if evening.exchanges.first() is some(soup) {
    expect evening.finale.topic == soup.remark.journey.scene.remark.topic
  }

  is_side_by_side = seating.window.is_empty() or seating.band.is_empty()
  expect told.contains("to the sugar bowl") == (count == 0)
  expect told.contains("the person at her elbow") == (count > 0 and is_side_by_side)
  expect told.contains("run out of relations") == (count > 0 and evening.exchanges.size < 5)
}

// What gives away the grievance that each part of the last words is about.
fn signs_of(topic: Topic) -> LastWords {
  (charge, comeback, confession, truth, sequel) = match topic {
    :jasmine =>
      ("overwater", "still walk past it", "care about the jasmine", "I water it", "repot it")
    :morris =>
      ("You sank", "sunk it deeper", "about the car", "came in after me", "avoid the harbour")
    :postcard => (
      "You sent one postcard",
      "more use out of it",
      "that winter",
      "sent the tram",
      "Lisbon in the spring",
    )
    :trifle => (
      "You stole the Christmas",
      "like eating",
      "It serves twelve",
      "put it in the magazine",
      "with one trifle",
    )
    :piano =>
      ("sold our piano", "sell it again", "play my half", "at the top end", "took over its piano")
    :sailor => (
      "sent Anders away",
      "take much sending",
      "remember his face",
      "He was married",
      "to his wife",
    )
    :matinee => (
      "walked out",
      "he was the author",
      "on the stage",
      "from the cloakroom",
      "the whole second act",
    )
    :locket => ("my locket", "buried in it", "hideous locket", "Whose picture", "alternate weeks")
  }

  LastWords { charge, comeback, confession, truth, sequel }
}

table story_sign(topic: Topic) -> Str {
  :jasmine  => "carried the jasmine"
  :morris   => "off the end of the slipway"
  :postcard => "had a tram on it"
  :trifle   => "changed the sherry"
  :piano    => "learned duets"
  :sailor   => "His name was Anders"
  :matinee  => "understudied"
  :locket   => "locket was promised"
}

test "each grievance has its own last words, each in its own place" {
  topic = each(Topic.all)
  (words, signs) = (last_words(topic, usual), signs_of(topic))
  expect words.charge.contains(signs.charge)
  expect words.comeback.contains(signs.comeback)
  expect words.confession.contains(signs.confession)
  expect words.truth.contains(signs.truth)
  expect words.sequel.contains(signs.sequel)
  expect story(topic, usual).words().list().join(" ").contains(story_sign(topic))
}

test "the finale has the parts that its ending calls for, and none from another grievance" {
  for seed in 0..300 {
    evening = Evening.play(any_seating(seed, seed % 11), seed)
    (told, finale) = (told_finale(evening), evening.finale)
    is_peace = finale.answer.outcome == :peace
    for topic in Topic.all {
      signs = signs_of(topic)
      for (sign, is_called_for) in [
        (signs.charge, finale.opening != :confession),
        (signs.comeback, finale.answer == :retort),
        (signs.confession, finale.opening == :confession or is_peace),
        (signs.truth, is_peace),
        (signs.sequel, is_peace),
        (story_sign(topic), evening.exchanges.is_empty()),
      ] {
        expect told.contains(sign) == (topic == finale.topic and is_called_for)
      }

      expect told.contains("asking about {topic.subject}")
        == (topic == finale.topic and finale.answer is :translation | :denial)
    }
  }
}

test "peace over the sailor ends with a drink to his wife" {
  told = told_finale(Evening.play(Seating.parse(["pip", "felix"], usual), 102))
  expect told.contains("He was married, Viv.")
  expect told.ends_with("They were last seen drinking to his wife, poor woman.")
}
