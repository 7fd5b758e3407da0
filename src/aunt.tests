import ./message { Addition, Gist }

fn vivienne(temper: Temper, heard: [Message]) -> Aunt {
  Aunt { sister: :vivienne, temper, grievances: [:piano, :locket, :sailor], heard: copy heard }
}

fn about_jasmine(gist: Gist, additions: [Addition] = []) -> Message {
  Message { topic: :jasmine, is_misheard: false, gist, ending: none, additions: copy additions }
}

fn reply_to(message: Message) -> Tone { vivienne(:mellow, [message]).reply().tone }

test "her reply suits what she heard" {
  expect reply_to(about_jasmine(:blunt(:jab))) == :retort
  expect reply_to(about_jasmine(:inquiry)) == :guarded
  expect reply_to(about_jasmine(:inquiry, [:look(:tearful)])) == :thaw
  expect reply_to(about_jasmine(:inquiry, [:rumor(:hat)])) == :retort
  expect reply_to(about_jasmine(:pardon)) == :indignant
}

test "she answers a mishearing as if it had been said" {
  misheard = Message { ..about_jasmine(:blunt(:jab)), is_misheard: true }
  expect vivienne(:mellow, [misheard]).reply().words().contains("Mother's jazzman")
}

test "she believes only the first endearment" {
  aunt = vivienne(:mellow, [
    about_jasmine(:inquiry, [:endearment(:dusk)]),
    about_jasmine(:inquiry, [:endearment(:shore)]),
  ])

  expect aunt.reaction(0) == Reaction { feeling: :touched, warmth: 4, doubts: false }
  expect aunt.reaction(1) == Reaction { feeling: :unmoved, warmth: 1, doubts: true }
}

test "enough kindness turns her next jab into an overture, unless she's granite" {
  kindness = about_jasmine(:apology, [:look(:tearful)])
  expect vivienne(:mellow, []).open() == Remark { topic: :piano, tone: :jab, look: :tearful }
  expect vivienne(:mellow, [kindness]).open().tone == :overture
  expect vivienne(:prickly, [kindness]).open().tone == :jab
  expect vivienne(:prickly, [kindness, kindness]).open()
    == Remark { topic: :locket, tone: :overture, look: :hopeful }
  expect vivienne(:granite, [kindness, kindness]).open().tone == :jab
}
