import ./seating { Seating }

test "the sister's own truth is told just when they make peace" (seed: Int) {
  evening = Evening.play(Seating.risk(seed), seed)
  var pen = Pen.new(seed)
  tell_finale(edit pen, evening)

  told = pen.page.replace("\n", " ")
  words = last_words(evening.finale.topic)
  expect told.contains(words.truth) == (evening.finale.answer.outcome == :peace)
  expect told.contains(words.charge) == (evening.finale.opening != :confession)
  expect not told.contains("Tell her")
}
