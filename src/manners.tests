import ./message { Addition, Gist }
import ./reading { phrasings, sisters_named }

fn about_piano(gist: Gist = :inquiry, additions: [Addition] = []) -> Message {
  Message { topic: :piano, is_misheard: false, gist, ending: none, additions: copy additions }
}

fn shows(listener: Sister, feeling: Feeling, sign: Str) -> Bool {
  reaction = Reaction { feeling, warmth: 0, doubts: false }
  told = phrasings((edit pen) => reception(edit pen, listener, about_piano(), reaction))
  told.all(each => sisters_named(each) == [listener]) and told.any(each => each.contains(sign))
}

test "each sister has her own way of showing each feeling" {
  for (feeling, augusta, vivienne) in [
    (Feeling.wounded, "It went in deep", "it had hurt"),
    (:stung, "got straighter", "earrings began to swing"),
    (:unmoved, "five out of ten", "looked for the catch"),
    (:touched, "cleaned them", "asked to hear it again"),
    (:melted, "pepper in everything", "mascara gave way"),
    (:baffled, "but not for the old piano", "but the old piano did it"),
  ] {
    expect shows(:augusta, feeling, augusta) and shows(:vivienne, feeling, vivienne)
  }
}

test "the chronicler sees the look that Pip reports" {
  for (look, sign) in [
    (Look.tearful, "with very bright eyes"),
    (:smug, "with relish"),
    (:flushed, "with her colour rising"),
    (:shaken, "not quite steadily"),
    (:peeking, "with half an eye on her sister"),
    (:hopeful, "after some rehearsal"),
    (:smiling, "trying to look severe"),
    (:giggling, "with her shoulders going"),
    (:furious, "gripping her spoon"),
  ] {
    expect phrasings((edit pen) => manner(edit pen, look)).has(sign)
  }
}

fn afterthoughts(heard: Message, doubts: Bool = false) -> Text {
  reaction = Reaction { feeling: :stung, warmth: heard.warmth(), doubts }
  phrasings((edit pen) => afterthought(edit pen, heard, reaction) else "").join(" ")
}

test "an afterthought is only about something that reached her" {
  expect afterthoughts(about_piano()) == ""
  expect afterthoughts(about_piano(:pardon)).contains("forgiven")
  expect afterthoughts(about_piano(:apology, [:rumor(:hat)])) == ""
  expect afterthoughts(about_piano(:inquiry, [:rumor(:hat), :request(:cheese)])).count("fig") == 3

  flattery = about_piano(:inquiry, [:endearment(:dusk)])
  expect afterthoughts(flattery) == ""
  expect afterthoughts(flattery, doubts: true).contains("stopped believing")
}
