import ./message { Addition, Gist }

fn vivienne(temper: Temper, heard: [Message]) -> Aunt {
  Aunt { sister: :vivienne, temper, grievances: [:piano, :locket, :sailor], heard: copy heard }
}

fn about_jasmine(gist: Gist, additions: [Addition] = []) -> Message {
  Message { topic: :jasmine, is_misheard: false, gist, ending: none, additions: copy additions }
}

fn reply_to(message: Message) -> Tone { vivienne(:mellow, [message]).reply().tone }

test "her reply suits what she heard" {
  expect reply_to(about_jasmine(:blunt(:jab))) == :retort
  expect reply_to(about_jasmine(:inquiry)) == :guarded
  expect reply_to(about_jasmine(:inquiry, [:look(:tearful)])) == :thaw
  expect reply_to(about_jasmine(:inquiry, [:rumor(:hat)])) == :retort
  expect reply_to(about_jasmine(:pardon)) == :indignant
}

test "she answers a mishearing as if it had been said" {
  misheard = Message { ..about_jasmine(:blunt(:jab)), is_misheard: true }
  expect vivienne(:mellow, [misheard]).reply().words().contains("Mother's jazzman")
}

test "she believes only the first endearment" {
  aunt = vivienne(:mellow, [
    about_jasmine(:inquiry, [:endearment(:dusk)]),
    about_jasmine(:inquiry, [:endearment(:shore)]),
  ])

  expect aunt.reaction(0) == Reaction { feeling: :touched, warmth: 4, doubts: false }
  expect aunt.reaction(1) == Reaction { feeling: :unmoved, warmth: 1, doubts: true }
}

test "enough kindness turns her next jab into an overture, unless she's granite" {
  kindness = about_jasmine(:apology, [:look(:tearful)])
  expect vivienne(:mellow, []).open() == Remark { topic: :piano, tone: :jab, look: :tearful }
  expect vivienne(:mellow, [kindness]).open().tone == :overture
  expect vivienne(:prickly, [kindness]).open().tone == :jab
  expect vivienne(:prickly, [kindness, kindness]).open()
    == Remark { topic: :locket, tone: :overture, look: :hopeful }
  expect vivienne(:granite, [kindness, kindness]).open().tone == :jab
}

test "an endearment that she doubts counts for nothing, and the rest for as much as ever" (
  later: List<Message>,
) {
  flattery = about_jasmine(:inquiry, [:endearment(:dusk)])
  aunt = vivienne(:mellow, [flattery] + later)
  var total = flattery.warmth()
  for at, message in later {
    plain = Message {
      ..message,
      additions: message.additions.filter(each => each is not :endearment(_)),
    }

    expect aunt.reaction(at + 1).warmth == plain.warmth()
    total += plain.warmth()
  }

  expect aunt.warmth() == total
  expect aunt.last_reaction() == aunt.reaction(later.size)
}

// How she takes an inquiry with these additions, and the tone and look of her answer.
fn response_to(additions: [Addition]) -> (Feeling, Tone, Look) {
  aunt = vivienne(:mellow, [about_jasmine(:inquiry, additions)])
  (aunt.last_reaction().feeling, aunt.reply().tone, aunt.reply().look)
}

// An inquiry alone has a warmth of 1. These run from -4 to 5, on both sides of each boundary.
test response_to {
  [:rumor(:hat), :rumor(:age), :look(:smug)] => (:wounded, :retort, :shaken)
  [:rumor(:hat), :rumor(:age)]               => (:stung, :retort, :flushed)
  [:rumor(:hat)]                             => (:stung, :retort, :flushed)
  [:look(:smug)]                             => (:unmoved, :guarded, :peeking)
  []                                         => (:unmoved, :guarded, :peeking)
  [:look(:peeking)]                          => (:touched, :thaw, :smiling)
  [:look(:tearful)]                          => (:touched, :thaw, :smiling)
  [:look(:tearful), :request(:soup)]         => (:melted, :thaw, :tearful)
}
