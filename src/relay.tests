import random
import ./history { Tone, Topic }

const jasmine_jab = Remark { topic: :jasmine, tone: :jab, look: :tearful }
const jasmine_retort = Remark { topic: :jasmine, tone: :retort, look: :flushed }

fn arrives(remark: Remark, route: [Guest]) -> Text {
  carry(Scene { remark, course: :soup, whim: 1 }, route).delivered().words()
}

test "the spec's example" {
  expect jasmine_jab.words() == "Tell her she still overwaters Mother's jasmine."
  expect arrives(jasmine_jab, [:lucian, :otto, :pip])
    == "She asked about Mother's jasmine, and she's nearly crying."
}

test "each guest alters a message in character" {
  expect arrives(jasmine_retort, [:otto])
    == "She says you would have looked after Mother's jasmine like a gaoler."
  expect arrives(jasmine_jab, [:lucian]) == "She says you still water Mother's jasmine."
  expect arrives(jasmine_jab, [:ida]) == "She says you still overwater Mother's jazzman."
  expect arrives(jasmine_jab, [:ambrose]) == "She forgives you for Mother's jasmine."
  expect arrives(jasmine_retort, [:juno])
    == "Something something Mother's jasmine, and even your cat moved next door."
  expect arrives(jasmine_jab, [:otto, :dolores])
    == "She asked about Mother's jasmine, and she thinks that hat is brave."
  expect arrives(jasmine_jab, [:otto, :felix])
    == "She asked about Mother's jasmine, and she keeps your photograph under her pillow."
  expect arrives(jasmine_jab, [:otto, :barnaby])
    == "She asked about Mother's jasmine, and she'd like your bread roll, if you've finished."
}

test "it matters who comes first" {
  expect arrives(jasmine_jab, [:lucian, :pip, :otto])
    == "She says you still water Mother's jasmine."
  expect arrives(jasmine_jab, [:lucian, :ambrose])
    == "She is heartily sorry about Mother's jasmine."
  expect arrives(jasmine_jab, [:ambrose, :lucian]) == "She asked about Mother's jasmine."
  expect arrives(jasmine_jab, [:otto, :dolores, :lucian]) == "She asked about Mother's jasmine."
  expect arrives(jasmine_jab, [:lucian, :ida, :pip, :prudence])
    == "She says you still overwater Mother's jasmine, and she's nearly crying."
  expect arrives(jasmine_jab, [:pip, :prudence]) == "She says you still overwater Mother's jasmine."
}

test "what a guest added gets past those who only garble the sentence" {
  expect arrives(jasmine_jab, [:pip, :juno])
    == "Something something Mother's jasmine, and she's nearly crying."
  expect arrives(jasmine_jab, [:pip, :ambrose])
    == "She forgives you for Mother's jasmine, and she's nearly crying."
  expect arrives(jasmine_jab, [:pip, :ida])
    == "She says you still overwater Mother's jazzman, and she's nearly crying."
}

test "a change is reported just when the words change" (scene: Scene, seed: Int) {
  var rng = random.new(seed)
  journey = carry(scene, rng.sample(Guest.all, 10))
  for at, hop in journey.hops {
    expect (hop.change is none) == (hop.message.words() == journey.after(at).words())
  }
}

test "messages that read the same weigh the same" {
  topic = each(Topic.all)
  var warmths = Map<Text, Int>()
  for tone in Tone.all {
    scene = Scene { remark: Remark { topic, tone, look: :smug }, course: :fish, whim: 0 }
    for first in Guest.all {
      for second in Guest.all {
        message = carry(scene, [first, second]).delivered()
        expect warmths.get_or_insert(message.words(), message.warmth()) == message.warmth()
      }
    }
  }
}
