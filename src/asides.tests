import ./family { usual }
import ./history { Tone, Topic }
import ./message { Message, Remark }
import ./reading { phrasings }

// Everything that could be said about the last guest on this route, if it went badly.
fn asides_on(route: [Guest], topic: Topic = :piano, tone: Tone = :jab) -> List<Text> {
  scene = Scene { remark: Remark { topic, tone, look: :smug }, course: :soup, whim: 0 }
  hop = relay.carry(scene, route).hops[route.size - 1]
  phrasings((edit pen) => aside(edit pen, hop, scene, is_worse: true))
}

fn tells(route: [Guest], sign: Str) -> Bool { asides_on(route).any(each => each.contains(sign)) }

test "an aside names the guest who carried the message, and no other" (
  carrier: Guest,
  heard: Message,
  scene: Scene,
  is_worse: Bool,
  seed: Int,
) {
  // To be handed their own work, these two would need a second chair, which is refused.
  if (carrier, heard.gist) is (:ambrose, :pardon | :apology) | (:juno, :mumbled) { return }

  var pen = Pen.new(seed, usual)
  for _ in 0..6 {
    sentence = aside(edit pen, relay.retell(carrier, heard, scene), scene, is_worse)
    expect Guest.all.filter(guest => sentence.contains(guest.first_name)) == [carrier]
  }
}

test "an aside says what the guest did this time" {
  expect tells([:pip, :otto], "as far as the part about how she looked")
  expect tells([:dolores, :otto], "as far as the gossip")
  expect tells([:felix, :otto], "as far as the poetry")
  expect tells([:barnaby, :otto], "as far as the part about food")
  expect tells([:otto], "lost the ending")
  expect tells([:ambrose, :otto], "lost the middle")
  expect tells([:juno, :lucian, :otto], "nothing left in it to lose")
  expect tells([:juno, :dolores, :lucian], "unconfirmed reports")
  expect tells([:ambrose, :lucian], "polite inquiry")
  expect tells([:ambrose, :otto, :lucian], "waved it through")
  expect tells([:ida], "got it wrong")
  expect tells([:ambrose], "very much worse")
  expect tells([:lucian, :ambrose], "contrite heart")
  expect tells([:juno, :prudence], "read it back")
  expect tells([:pip, :prudence], "hearsay")
  expect tells([:prudence], "verbatim")
}

test "Lucian is said to drop the word that he did drop" {
  (topic, tone) = (each(Topic.all), each(Tone.all))
  line = topic.line(tone)
  for sentence in asides_on([:lucian], topic, tone) {
    [_, word, _] = sentence.split('"').list() else panic("he's quoted once")
    expect line.words.relayed.count(word) == line.softened().count(word) + 1
  }
}

test "sparing a guest the blame changes no other word" (seed: Int, verdicts: List<Bool>) {
  scene = Scene {
    remark: Remark { topic: :piano, tone: :jab, look: :smug },
    course: :soup,
    whim: 0,
  }

  hop = relay.carry(scene, [:ambrose, :prudence]).hops[each(0, 1)]
  var fair = Pen.new(seed, usual), harsh = Pen.new(seed, usual)
  for is_worse in verdicts {
    blame = aside(edit harsh, hop, scene, is_worse: true)
    spared = blame
      .replace("made it very much worse", "pronounced absolution")
      .replace(", more's the pity", "")
    expect aside(edit fair, hop, scene, is_worse) == if is_worse { blame } else { spared }
  }
}
