import ./message { Addition, Gist }
import ./reading { phrasings, sisters_named }

fn about_piano(gist: Gist = :inquiry, additions: [Addition] = []) -> Message {
  Message { topic: :piano, is_misheard: false, gist, ending: none, additions: copy additions }
}

// Expects one phrase for each of these signs, and no other phrase. So none can be moved to an
// occasion that it doesn't suit.
fn expect_just(signs: [Str], told: [Text]) {
  expect told.size == signs.size
  for sign in signs { expect told.count(phrase => phrase.contains(sign)) == 1 }
  for phrase in told { expect signs.any(sign => phrase.contains(sign)) }
}

// What gives away the feeling, in each of the ways that she has of showing it.
table signs_of(listener: Sister, feeling: Feeling) -> List<Str> {
  :augusta  | :wounded => ["the telegram came", "perfectly parallel", "It went in deep"]
  :augusta  | :stung   => ["heard to shut", "gave the cruet a look", "through her nose", "got straighter"]
  :augusta  | :unmoved => ["doubtful sick note", "gone either way", "five out of ten"]
  :augusta  | :touched => ["cleaned them", "no longer fitted", "moved the flowers"]
  :augusta  | :melted  => ["since we were at school", "slid off her knee", "pepper in everything"]
  :augusta  | :baffled => ["the old piano\" under", "but not for the old piano", "memory for the old piano"]
  :vivienne | :wounded => ["it had hurt", "white under her rouge", "in the wrong key"]
  :vivienne | :stung   => ["like a pheasant", "other profile", "earrings began to swing", "emptied her glass"]
  :vivienne | :unmoved => ["any more to the speech", "raised one eyebrow", "looked for the catch"]
  :vivienne | :touched => ["fan slowed down", "missed her cue", "asked to hear it again"]
  :vivienne | :melted  => ["mascara gave way", "a hand to her heart", "seven years old"]
  :vivienne | :baffled => ["mouthed \"the old piano?", "but the old piano did it", "about the old piano"]
}

test "each sister has her own ways of showing each feeling, and shows it in no other" {
  (listener, feeling) = (each(Sister.all), each(Feeling.all))
  reaction = Reaction { feeling, warmth: 0, doubts: false }
  told = phrasings((edit pen) => reception(edit pen, listener, about_piano(), reaction))
  expect told.all(each => sisters_named(each) == [listener])
  expect_just(signs_of(listener, feeling), told)
}

table signs_of_look(look: Look) -> List<Str> {
  :tearful  => ["blinking", "with very bright eyes", "not quite under control", "handkerchief"]
  :smug     => ["with relish", "laying down an ace", "silkiest voice"]
  :flushed  => ["reddening", "with her colour rising", "pink"]
  :shaken   => ["not quite steadily", "holding on to the table", "rattle of rings"]
  :peeking  => ["a glance through the flowers", "with half an eye on her sister"]
  :hopeful  => ["after some rehearsal", "second attempt", "tried it over"]
  :smiling  => ["her mouth misbehaving", "trying to look severe"]
  :giggling => ["behind her napkin", "with her shoulders going", "biting her lip"]
  :furious  => ["gripping her spoon", "hardly moving her lips"]
}

test "the chronicler sees the look that Pip reports" {
  look = each(Look.all)
  expect_just(signs_of_look(look), phrasings((edit pen) => manner(edit pen, look)))
}

fn afterthoughts(heard: Message, doubts: Bool = false) -> List<Text> {
  reaction = Reaction { feeling: :stung, warmth: heard.warmth(), doubts }
  phrasings((edit pen) => afterthought(edit pen, heard, reaction) else "")
}

test "an afterthought is only about something that reached her" {
  expect afterthoughts(about_piano()) == [""]
  expect_just(
    ["forgiven, of all things", "forgiveness", "pardoned"],
    afterthoughts(about_piano(:pardon)),
  )
  expect afterthoughts(about_piano(:apology, [:rumor(:hat)])) == [""]

  request = about_piano(:inquiry, [:rumor(:hat), :request(:cheese)])
  expect afterthoughts(request).map(each => each.count("fig")) == [1, 1, 1]

  flattery = about_piano(:inquiry, [:endearment(:dusk)])
  expect afterthoughts(flattery) == [""]
  expect_just(["poetry", "stopped believing", "sentiment"], afterthoughts(flattery, doubts: true))
}
