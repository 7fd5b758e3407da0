import math { pi, tau }
import ./cast { Person, Sister }
import ./family { usual }
import ./listening { effect }
import ./tables { GuestCount, any_seating }

test "there's an arrow for each telling, and an empty chair for each dancer" (
  seed: Int,
  count: GuestCount,
) {
  evening = Evening.play(any_seating(seed, count), seed)
  svg = picture(evening, usual)
  expect svg.count("class=\"arrow\"")
    == evening.deliveries().sum(sent => sent.journey.hops.size + 1)
  expect svg.count("class=\"empty\"")
    == count + evening.exchanges.sum(exchange => count - exchange.seated.guest_count())
  expect not svg.contains("NaN")
}

// An opening tag, and the text that follows it.
data Element { tag: Text, text: Text }

fn Element.get(self, attribute: Str) -> Str {
  (_, some(rest)) = @tag.cut_text(" {attribute}=\"") else return ""
  rest.cut('"').0
}

// The elements of each panel, starting with its title.
fn panels_of(evening: Evening, family: Family) -> List<List<Element>> {
  var panels = List<List<Element>>()
  for piece in picture(evening, family).split('<') {
    (tag, some(text)) = piece.cut('>') else continue
    element = Element { tag: tag.replace("'", "\""), text: text.replace("&#39;", "'") }
    if element.get("letter-spacing") != "" { panels.push([]) }
    if not panels.is_empty() { panels[panels.size - 1].push(element) }
  }

  panels
}

// Each caption's words, and the color of the bar beside them.
fn captions(panel: [Element]) -> List<(Text, Text)> {
  var found = List<(Text, Text)>()
  for element in panel {
    if element.get("width") == "4" { found.push(("", element.get("fill"))) }
    if element.get("font-size") == "13" {
      edit words = found[found.size - 1].0
      words.add(if words.is_empty() { element.text } else { " {element.text}" })
    }
  }

  found
}

test "a course is captioned with what each aunt said, and what her sister heard" (
  seed: Int,
  count: GuestCount,
) {
  evening = Evening.play(any_seating(seed, count), seed)
  panels = panels_of(evening, usual)
  expect panels.size == evening.exchanges.size + 1
  for at, exchange in evening.exchanges {
    var expected = List<(Text, Text)>()
    for sent in [exchange.remark, exchange.reply] {
      (sender, listener) = (sent.sender.first_name, sent.sender.other().first_name)
      said = sent.journey.scene.remark
      aunt = if evening.first.sister == sent.sender { evening.second } else { evening.first }
      heard = aunt.heard[at]
      as_said = effect(said.message(), sent.sender, at, evening)
      expected.push(("{sender} said: “{said.words()}”", color_of(as_said)))
      expected.push(("{listener} heard: “{heard.words()}”", color_of(sent.reaction.warmth)))
    }

    expect panels[at][0].text == "THE {exchange.course.name.upper_ascii()}"
    expect captions(panels[at]) == expected
  }
}

test "the last panel gives the outcome that the evening had, and its subject" {
  var outcomes = Set<Outcome>()
  for seed in 0..20 {
    evening = Evening.play(Seating.risk(seed, usual), seed)
    outcome = evening.finale.answer.outcome
    (words, color) = match outcome {
      :peace => ("Peace.", "#2e7d4f")
      :truce => ("A truce.", "#a9a294")
      :feud => ("The feud goes on.", "#b3261e")
    }

    coffee = panels_of(evening, usual)[evening.exchanges.size]
    expect coffee[0].text == "THE COFFEE"
    expect coffee.filter(each => each.get("font-size") is "15" | "28").map(each => each.text)
      == ["With nobody left to ask, they spoke of {evening.finale.topic.subject}.", words]
    expect coffee
        .filter(each => each.get("stroke-width") == "5")
        .map(each => Text(each.get("stroke")))
      == [color]
    outcomes.add(outcome)
  }

  expect outcomes.size == Outcome.all.size
}

test "red stings and green soothes, as the key says" (warmth: Int) {
  color = color_of(warmth)
  redness = (color[1..3].parse_digits(16) else panic("it's hex"))
    - (color[3..5].parse_digits(16) else panic("it's hex"))
  expect (redness > 32) == (warmth < 0)
  expect (redness < -32) == (warmth > 1)
}

const separators = ascii_set(" ()AML")

fn numbers_in(text: Str) -> List<F64> {
  text.split_in(separators).filter_map(part => part.to_float())
}

// How far it is from one angle to another, going clockwise. In SVG, y grows downwards.
fn turn_between(from: F64, to: F64) -> F64 { to - from - tau * ((to - from) / tau).floor() }

fn Element.angle(self) -> F64 {
  [x, y] = numbers_in(@get("transform")) else panic("it has a place")
  y.atan2(x)
}

// Only the names at the chairs are written in this size.
fn names_in(panel: [Element]) -> List<Element> {
  panel.filter(each => each.get("font-size") == "14")
}

data NameTag { person: Person, angle: F64, is_faded: Bool }

fn name_tags(panel: [Element]) -> List<NameTag> {
  names_in(panel).map(each => NameTag {
    person: Person.from_part_key(each.text) else panic("it's somebody's name"),
    angle: each.angle(),
    is_faded: each.get("fill") != "#3b3229",
  })
}

// Whose name a reader would take to go with something in this direction from the table's middle.
fn nearest(tags: [NameTag], angle: F64) -> NameTag {
  tags.max_by(tag => (tag.angle - angle).cos()) else panic("the aunts are always there")
}

test "everyone is drawn in their own place, and the chairs of those who have left are empty" (
  seed: Int,
  count: GuestCount,
) {
  evening = Evening.play(any_seating(seed, count), seed)
  var away = List<Person>()
  for at, panel in panels_of(evening, usual) {
    tags = name_tags(panel)
    augusta = tags.first_where(tag => tag.person == :aunt(:augusta)) else panic("she's there")
    expect tags.sorted_by(tag => turn_between(augusta.angle, tag.angle)).map(tag => tag.person)
      == evening.seating.clockwise()

    var empty = List<Person>()
    for index, element in panel {
      if element.get("class") == "empty" {
        empty.push(nearest(tags, panel[index - 1].angle()).person)
      }
    }

    expect Set.of(empty) == Set.of(away)
    expect tags.all(tag => tag.is_faded == away.has(tag.person))
    if evening.exchanges.get(at) is some(exchange) {
      for dancer in exchange.dancers { away.push(:guest(dancer)) }
    }
  }
}

test "the arrows follow each message from mouth to ear, and pass nobody who's seated" (
  seed: Int,
  count: GuestCount,
) {
  evening = Evening.play(any_seating(seed, count), seed)
  panels = panels_of(evening, usual)
  for at, exchange in evening.exchanges {
    tags = name_tags(panels[at])
    var drawn = List<(Person, Person, Text)>(), radii = List<F64>()
    for element in panels[at].filter(each => each.get("class") == "arrow") {
      [x, y, radius, _, _, large_arc, sweep, end_x, end_y] =
        numbers_in(element.get("d")) else panic("it's an arc")
      (start, end) = (y.atan2(x), end_y.atan2(end_x))
      (from, to) = (nearest(tags, start), nearest(tags, end))
      drawn.push((from.person, to.person, element.get("stroke")))
      radii.push(radius)

      (earlier, later) = if sweep == 1.0 { (start, end) } else { (end, start) }
      span = turn_between(earlier, later)
      expect (large_arc == 1.0) == (span > pi)
      expect tags.all(tag => tag.is_faded or turn_between(earlier, tag.angle) > span)
    }

    var expected = List<(Person, Person, Text)>()
    for sent in [exchange.remark, exchange.reply] {
      var speaker: Person = :aunt(sent.sender)
      var warmth = effect(sent.journey.scene.remark.message(), sent.sender, at, evening)
      for hop in sent.journey.hops {
        expected.push((speaker, :guest(hop.guest), color_of(warmth)))
        speaker = :guest(hop.guest)
        warmth = effect(hop.message, sent.sender, at, evening)
      }

      expected.push((speaker, :aunt(sent.sender.other()), color_of(sent.reaction.warmth)))
    }

    expect drawn == expected

    // The key says that the remark takes the outer arrows.
    expect radii[0] > radii[radii.size - 1]
  }
}

// Whether each aunt's mouth turns up or down. She's known by her place.
fn smiles(panel: [Element]) -> Map<Person, Int> {
  tags = name_tags(panel)
  var found = Map<Person, Int>(), angle = 0.0
  for element in panel {
    if element.tag.starts_with("g transform") { angle = element.angle() }
    if element.get("stroke") == "#a03030" {
      [_, _, curve, _, _] = element.get("d").words().list() else panic("it's a mouth")
      found[nearest(tags, angle).person] = (curve.to_int() else panic("it's whole")).sign()
    }
  }

  found
}

test "an aunt's face shows how she took what reached her, and then how it ended" (
  seed: Int,
  count: GuestCount,
) {
  evening = Evening.play(any_seating(seed, count), seed)
  parting = if evening.finale.answer.outcome == :feud { -1 } else { 1 }
  for at, panel in panels_of(evening, usual) {
    faces = smiles(panel)
    for aunt in [evening.first, evening.second] {
      expected = if at < aunt.heard.size { aunt.reaction(at).warmth.sign() } else { parting }
      expect faces.get(:aunt(aunt.sister)) == expected
    }
  }
}

// What the element at `at` shows of an aunt's looks, going by its shape and color.
fn feature_at(at: Int, panel: [Element]) -> Text? {
  element = panel[at]
  is_round = element.tag.starts_with("circle")
  match element.get("fill") {
    "#9b9ba3" => if is_round { "grey bun" } else { "grey hair" }
    "#c1592c" => if is_round { "red bun" } else { "red hair" }
    "#8e4a9e" => "feather"
    "#d4a017" => "earring"
    "none" if element.get("stroke") == "#27365c" => {
      lenses = panel[at + 1..at + 3]
      if lenses.all(lens => lens.tag.starts_with("circle")) { "spectacles" } else { none }
    }
    else => none
  }
}

// Checks that each aunt's features are drawn at her own name in every panel, and at nobody else's.
fn check_portraits(evening: Evening) {
  for panel in panels_of(evening, usual) {
    tags = name_tags(panel)
    var drawn = Map<Person, List<Text>>(), angle = 0.0
    for at, element in panel {
      if element.tag.starts_with("g transform") { angle = element.angle() }
      if feature_at(at, panel) is some(feature) {
        drawn.get_or_insert(nearest(tags, angle).person, []).push(feature)
      }
    }

    expect drawn.size == 2
    expect drawn[:aunt(:augusta)].sorted() == ["grey bun", "grey hair", "spectacles"]
    expect drawn[:aunt(:vivienne)].sorted() == ["earring", "earring", "feather", "red hair"]
  }
}

test "the spectacles are at Augusta's name in all three panels, and the feather at Vivienne's" {
  evening = Evening.play(Seating.parse(["pip", "felix"], usual), 102)
  expect panels_of(evening, usual).size == 3
  check_portraits(evening)
}

test "each aunt is drawn as herself, wherever she sits" (seed: Int, count: GuestCount) {
  check_portraits(Evening.play(any_seating(seed, count), seed))
}

test "the panels follow in reading order, and none hides another" (seed: Int, count: GuestCount) {
  evening = Evening.play(any_seating(seed, count), seed)
  panels = panels_of(evening, usual)
  lines = picture(evening, usual).lines().filter(line => line.contains("letter-spacing"))
  places = lines.map(line => numbers_in(line.cut('>').0))
  expect places.size == panels.size
  for at in 1..places.size {
    [x, y] = places[at - 1] else panic("it has a place")
    [next_x, next_y] = places[at] else panic("it has a place")
    lowest =
      panels[at - 1].filter_map(each => each.get("y").to_int()).max() else panic("it has text")
    next_title = panels[at][0].get("y").to_int() else panic("it has a title")
    expect if next_y == y {
      next_x - x >= F64(usual_panel_width)
    } else {
      next_y + F64(next_title) > y + F64(lowest)
    }
  }
}

test "a message that stung isn't drawn in green for poetry that she didn't believe" {
  evening = Evening.play(Seating.risk(10, usual), 10)
  roast = evening.exchanges[2].remark
  expect roast.reaction.doubts and roast.reaction.feeling == :stung

  panel = panels_of(evening, usual)[2]
  last_arrow = panel.filter(each => each.get("class") == "arrow")[roast.journey.hops.size]
  expect captions(panel)[1].1 == "#e08a5c" and last_arrow.get("stroke") == "#e08a5c"
}

// A part of a panel. Its y grows downwards.
data Area { left: F64, top: F64, right: F64, bottom: F64 }

fn Area.meets(self, other: Area) -> Bool {
  @left < other.right and other.left < @right and @top < other.bottom and other.top < @bottom
}

// Adds room for a name's accents above, and its descenders below.
fn Area.padded(self) -> Area { Area { ..self, top: @top - 1.5, bottom: @bottom + 3.0 } }

fn Element.number(self, attribute: Str) -> F64 { @get(attribute).to_float() else 0.0 }

// Where a line of text is written, if each letter is `ems` wide.
fn Element.area(self, ems: F64 = 0.6) -> Area {
  place = numbers_in(@get("transform"))
  (x, y) = if place is [across, down] { (across, down) } else { (0.0, 0.0) }
  (size, baseline) = (@number("font-size"), y + @number("y"))
  width = F64(@text.char_count()) * (ems * size + @number("letter-spacing"))
  left = match @get("text-anchor") {
    "start" => x
    "middle" => x - width / 2.0
    else => x - width
  }

  Area { left, top: baseline - 0.75 * size, right: left + width, bottom: baseline }
}

fn feather(panel: [Element]) -> Area {
  at = panel.find_where(each => each.get("fill") == "#8e4a9e") else panic("she wears one")
  face = panel[..at].last_where(each => each.tag.starts_with("g transform")) else panic("it's hers")
  [x, y] = numbers_in(face.get("transform")) else panic("it has a place")
  Area { left: x + 2.0, top: y - 36.0, right: x + 18.0, bottom: y - 15.0 }
}

test "Vivienne's feather doesn't hide her name when she sits at the top" {
  seating = Seating.of([:aunt(:augusta), :aunt(:vivienne), :guest(:otto), :guest(:pip)])
  soup = panels_of(Evening.play(seating, 1), usual)[0]
  name = soup.first_where(each => each.text == "Vivienne") else panic("she's named")
  expect not name.area().meets(feather(soup))
}

// Whether this area reaches into any circle that the table, the faces and the hair are made of.
fn meets_a_circle(area: Area, panel: [Element]) -> Bool {
  var x = 0.0, y = 0.0
  for element in panel {
    if element.tag.starts_with("g transform")
        and numbers_in(element.get("transform")) is [across, down] {
      x = across
      y = down
    }

    if element.tag.starts_with("circle") {
      (center_x, center_y) = (x + element.number("cx"), y + element.number("cy"))
      dx = center_x.clamp(area.left, area.right) - center_x
      dy = center_y.clamp(area.top, area.bottom) - center_y
      if (dx * dx + dy * dy).sqrt() < element.number("r") { return true }
    }
  }

  false
}

test "every name is clear of the people, the title and the other names, at any table" {
  count = each(0..=10)
  var people: List<Person> = [:aunt(:augusta)]
  for guest in cast.Guest.all[..count] { people.push(:guest(guest)) }
  people.insert(each(1..=count + 1), :aunt(:vivienne))

  panel = panels_of(Evening.play(Seating.of(people), 1), usual)[0]
  names = names_in(panel).map(element => element.area())
  expect names.size == people.size
  for at, name in names {
    expect not name.meets(feather(panel)) and not meets_a_circle(name, panel)
    expect not name.meets(panel[0].area())
    expect not names[..at].any(other => name.meets(other))
  }
}

test "a family's names are at their parts' chairs and in the captions" (
  seed: Int,
  count: GuestCount,
) {
  var file = "augusta: Vivienne\nvivienne: Zoë\n"
  for guest in cast.Guest.all { file.add("{guest.name}: Dr. O'{guest.first_name}, she\n") }
  family = Family.parse(file)
  renamed = Map.of_pairs([("Augusta", "Vivienne"), ("Vivienne", "Zoë")])

  evening = Evening.play(any_seating(seed, count), seed)
  panels = panels_of(evening, family)
  for at, before in panels_of(evening, usual) {
    expect names_in(panels[at]).map(tag => (tag.text, tag.angle(), Text(tag.get("fill"))))
      == names_in(before)
        .map(tag => (renamed.get(tag.text) else "O'{tag.text}", tag.angle(), Text(tag.get("fill"))))
    expect captions(panels[at]) == captions(before).map(((words, color)) => {
      (speaker, _) = words.cut(' ')
      ("{renamed[speaker]}{words[speaker.size..]}", color)
    })
  }
}

test "even the longest names are whole, and clear of everything else, at any table" {
  // A bold W in Georgia is the widest of the Latin letters.
  (letter, ems) = each(("W", 1.13), ("n", 0.69), ("美", 1.0))
  stem = letter.repeat(each(8, 14))
  count = each(0..=10)
  var people: List<Person> = [:aunt(:augusta)], file = "augusta: {stem}y\nvivienne: {stem}z\n"
  for at, guest in cast.Guest.all[..count] {
    people.push(:guest(guest))
    file.add("{guest.name}: {stem}{"abcdefghij"[at..=at]}, he\n")
  }

  people.insert(each(1..=count + 1), :aunt(:vivienne))
  (evening, family) = (Evening.play(Seating.of(people), 1), Family.parse(file))
  panels = panels_of(evening, family)
  panel = panels[0]
  expect names_in(panel).map(tag => tag.text) == people.map(person => family.name_of(person))

  // Each panel has its share of the sheet, from its title down to its captions.
  sheet = Element { tag: picture(evening, family).cut('>').0, text: "" }
  half = sheet.number("width") / if panels.size is 3 | 5 | 6 { 6.0 } else { 4.0 }
  title = panel[0].area()
  expect title.top >= F64(-panel_top)

  names = names_in(panel).map(tag => tag.area(ems))
  for at, letters in names {
    name = letters.padded()
    expect -half < name.left
      and name.right < half
      and title.bottom < name.top
      and name.bottom < 174.0
    expect not names[..at].any(other => name.meets(other.padded()))
    expect not letters.meets(feather(panel)) and not meets_a_circle(letters, panel)
  }
}
