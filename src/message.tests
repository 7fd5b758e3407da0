const jab = Remark { topic: :piano, tone: :jab, look: :tearful }

test "a remark is said in one voice and relayed in another" {
  expect jab.words()
    == "Tell her I hope she enjoyed her grubby profit on the old piano, and I still know my half of the duet."
  expect jab.message().words()
    == "She says she hopes you enjoyed your grubby profit on the old piano, and she still knows her half of the duet."
}

test "additions follow in the order that they were made" {
  message = Message {
    ..jab.message(),
    is_misheard: true,
    gist: :inquiry,
    ending: none,
    additions: [:rumor(:hat), :request(:cheese)],
  }

  expect message.words()
    == "She asked about the old soprano, and she thinks that hat is brave. And she'd like your fig, if you've finished."
  expect message.warmth() == -1
}

test "no placeholder is ever left in the words" (message: Message, remark: Remark) {
  expect not message.words().contains("%")
  expect not remark.words().contains("%")
}

// The claims are about a message's parts, so they would allow a change that nobody could hear, or
// an aunt who went by a part that was never put into words.
test "two sentences that differ in any part are worded differently" {
  var gists: List<Gist> = [:mumbled, :inquiry, :pardon, :apology]
  for tone in Tone.all { gists.extend([:blunt(tone), :tactful(tone)]) }

  var worded = Map<Text, Message>()
  for topic in Topic.all {
    var endings: List<Tone?> = [none]
    for tone in Tone.all.filter(tone => topic.line(tone).ending is not none) { endings.push(tone) }
    for gist in gists {
      for ending in endings {
        for is_misheard in [false, true] {
          message = Message { topic, is_misheard, gist, ending, additions: [] }
          expect worded.get_or_insert(message.words(), message) == message
        }
      }
    }
  }
}
