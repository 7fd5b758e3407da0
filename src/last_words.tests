import ./reading { paragraphs }
import ./seating { Seating }
import ./tables { GuestCount, any_seating }

test "the sister's own truth is told just when they make peace" (seed: Int) {
  evening = Evening.play(Seating.risk(seed), seed)
  var pen = Pen.new(seed)
  tell_finale(edit pen, evening)

  told = pen.page.replace("\n", " ")
  words = last_words(evening.finale.topic)
  expect told.contains(words.truth) == (evening.finale.answer.outcome == :peace)
  expect told.contains(words.charge) == (evening.finale.opening != :confession)
  expect not told.contains("Tell her")
}

fn told_finale(evening: Evening) -> Text {
  var pen = Pen.new(0)
  tell_finale(edit pen, evening)
  paragraphs(pen.page).join(" ")
}

test "each ending is told as it happened, with each sister in her own part" {
  var endings = Set<Answer>()
  for seed in 0..600 {
    evening = Evening.play(Seating.risk(seed), seed)
    told = told_finale(evening)
    (first, second) = (evening.first.sister.first_name, evening.second.sister.first_name)
    words = last_words(evening.finale.topic)
    expect told.contains("\"Kindly tell my sister,\" {first} began")
    expect told.contains(match evening.finale.opening {
      :confession => "{first} said it herself, and it came out rusty. \"{words.confession}\""
      :falter => "the way it knew. \"{words.charge},\" she said"
      :jab => "\"{words.charge},\" said {first}."
    })

    expect told.contains(match evening.finale.answer {
      :truth => "{second} waited, from habit"
      :translation => "said {first}. \"{words.confession}\" {second} took her hand"
      :denial => "nearly crying.\" \"I have a cold,\" said {first}"
      :cake => "{second} opened her mouth, and couldn't"
      :small_talk => "{second} had the answer to that"
      :other_cheek => "\"I dare say,\" said {second}"
      :rebuff => "{second} had been told too much"
      :retort => "{second} had hers ready. \"{words.comeback}\""
    })

    endings.add(evening.finale.answer)
  }

  expect endings.size == Answer.all.size
}

test "the silence is broken over the first grievance, at the table as it was laid" (
  seed: Int,
  count: GuestCount,
) {
  seating = any_seating(seed, count)
  evening = Evening.play(seating, seed)
  told = told_finale(evening)
  expect evening.finale.topic.holder == evening.first.sister
  if evening.exchanges.first() is some(soup) {
    expect evening.finale.topic == soup.remark.journey.scene.remark.topic
  }

  is_side_by_side = seating.window.is_empty() or seating.band.is_empty()
  expect told.contains("to the sugar bowl") == (count == 0)
  expect told.contains("the person at her elbow") == (count > 0 and is_side_by_side)
  expect told.contains("run out of relations") == (count > 0 and evening.exchanges.size < 5)
}
