fn has_word(sentence: Str, word: Str) -> Bool { sentence.split_in(punctuation).has(word) }

const punctuation = ascii_set(" ,")

test "every line names its subject once, in both voices" {
  line = each(Topic.all).line(each(Tone.all))
  expect line.words.said.count("%") == 1
  expect line.words.relayed.count("%") == 1
}

test "softening a line loses its worst word, and leaves good English" {
  line = each(Topic.all).line(each(Tone.all))
  expect has_word(line.words.relayed, line.worst)
  expect line.words.relayed.count(line.worst) == 1

  softened = line.softened()
  expect not has_word(softened, line.worst)
  expect not softened.contains(" ,")
  parts = softened.words().list()
  for at in 1..parts.size {
    if parts[at - 1] == "a" or parts[at - 1] == "an" {
      expect (parts[at - 1] == "an") == "aeiou".has(parts[at][0])
    }
  }
}

test "a messenger never speaks as if he were the aunt" {
  line = each(Topic.all).line(each(Tone.all))
  first_person = each("I", "me", "my", "mine", "myself", "we", "our")
  expect not has_word(line.words.relayed, first_person)
  if line.ending is some(ending) { expect not has_word(ending.words.relayed, first_person) }
}
