import ./seating { Seating }
import ./tables { GuestCount, any_seating }

test "there's an arrow for each telling, and an empty chair for each dancer" (
  seed: Int,
  count: GuestCount,
) {
  evening = Evening.play(any_seating(seed, count), seed)
  svg = picture(evening)
  expect svg.count("class=\"arrow\"")
    == evening.deliveries().sum(sent => sent.journey.hops.size + 1)
  expect svg.count("class=\"empty\"")
    == count + evening.exchanges.sum(exchange => count - exchange.seated.guest_count())
  expect not svg.contains("NaN")
}

// An opening tag, and the text that follows it.
data Element { tag: Text, text: Text }

fn Element.get(self, attribute: Str) -> Str {
  (_, some(rest)) = @tag.cut_text(" {attribute}=\"") else return ""
  rest.cut('"').0
}

// The elements of each panel, starting with its title.
fn panels_of(evening: Evening) -> List<List<Element>> {
  var panels = List<List<Element>>()
  for piece in picture(evening).split('<') {
    (tag, some(text)) = piece.cut('>') else continue
    element = Element { tag: tag.replace("'", "\""), text: text.replace("&#39;", "'") }
    if element.get("letter-spacing") != "" { panels.push([]) }
    if not panels.is_empty() { panels[panels.size - 1].push(element) }
  }

  panels
}

// Each caption's words, and the color of the bar beside them.
fn captions(panel: [Element]) -> List<(Text, Text)> {
  var found = List<(Text, Text)>()
  for element in panel {
    if element.get("width") == "4" { found.push(("", element.get("fill"))) }
    if element.get("font-size") == "13" {
      edit words = found[found.size - 1].0
      words.add(if words.is_empty() { element.text } else { " {element.text}" })
    }
  }

  found
}

test "a course is captioned with what each aunt said, and what her sister heard" (
  seed: Int,
  count: GuestCount,
) {
  evening = Evening.play(any_seating(seed, count), seed)
  panels = panels_of(evening)
  expect panels.size == evening.exchanges.size + 1
  for at, exchange in evening.exchanges {
    var expected = List<(Text, Text)>()
    for sent in [exchange.remark, exchange.reply] {
      (sender, listener) = (sent.sender.first_name, sent.sender.other().first_name)
      said = sent.journey.scene.remark
      aunt = if evening.first.sister == sent.sender { evening.second } else { evening.first }
      heard = aunt.heard[at]
      expected.push(("{sender} said: “{said.words()}”", color_of(said.message().warmth())))
      expected.push(("{listener} heard: “{heard.words()}”", color_of(heard.warmth())))
    }

    expect panels[at][0].text == "THE {exchange.course.name.upper_ascii()}"
    expect captions(panels[at]) == expected
  }
}

test "the last panel gives the outcome that the evening had, and its subject" {
  var outcomes = Set<Outcome>()
  for seed in 0..20 {
    evening = Evening.play(Seating.risk(seed), seed)
    outcome = evening.finale.answer.outcome
    (words, color) = match outcome {
      :peace => ("Peace.", "#2e7d4f")
      :truce => ("A truce.", "#a9a294")
      :feud => ("The feud goes on.", "#b3261e")
    }

    coffee = panels_of(evening)[evening.exchanges.size]
    expect coffee[0].text == "THE COFFEE"
    expect coffee.filter(each => each.get("font-size") is "15" | "28").map(each => each.text)
      == ["With nobody left to ask, they spoke of {evening.finale.topic.subject}.", words]
    expect coffee
        .filter(each => each.get("stroke-width") == "5")
        .map(each => Text(each.get("stroke")))
      == [color]
    outcomes.add(outcome)
  }

  expect outcomes.size == Outcome.all.size
}

test "red stings and green soothes, as the key says" (warmth: Int) {
  color = color_of(warmth)
  redness = (color[1..3].parse_digits(16) else panic("it's hex"))
    - (color[3..5].parse_digits(16) else panic("it's hex"))
  expect (redness > 32) == (warmth < 0)
  expect (redness < -32) == (warmth > 1)
}
