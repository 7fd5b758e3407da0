import ./aunt { Reaction }
import ./family { usual }
import ./listening { effect }
import ./message { Message }
import ./reading { guests_named, paragraphs, phrasings, punctuation, sisters_named }
import ./tables { GuestCount, any_seating }

// The blocks of text that are indented, each with its lines joined and its indent.
fn indented(page: Str) -> List<(Int, Text)> {
  var blocks = List<(Int, Text)>(), previous = 0
  for line in page.lines() {
    indent = line.size - line.trim_start().size
    if indent == 4 or indent == 8 {
      is_new = indent != previous or (indent == 4 and blocks[blocks.size - 1].1.ends_with("."))
      if is_new {
        blocks.push((indent, line.trim()))
      } else {
        blocks[blocks.size - 1].1.add(" {line.trim()}")
      }
    }

    previous = indent
  }

  blocks
}

test "each version of a message is printed under the name of the guest who made it" (
  seed: Int,
  count: GuestCount,
) {
  evening = Evening.play(any_seating(seed, count), seed)
  (_, courses) = letter(evening, usual).cut_text("THE SOUP")
  var printed = List<(Guest, Text)>(), named: Guest? = none
  for (indent, text) in indented(courses else "") {
    if indent == 8 {
      printed.push((named else panic("a quotation has no aside"), text))
    } else if Guest.all.first_where(guest => text.contains(guest.first_name)) is some(guest) {
      named = guest
    }
  }

  var expected = List<(Guest, Text)>()
  for delivery in evening.deliveries() {
    journey = delivery.journey
    for at, hop in journey.hops {
      if hop.message != journey.after(at) or at == journey.hops.size - 1 {
        expected.push((hop.guest, "\"{hop.message.words()}\""))
      }
    }
  }

  expect printed == expected
}

test "the letter is tidy" (seed: Int, count: GuestCount) {
  page = letter(Evening.play(any_seating(seed, count), seed), usual)
  expect page.lines().all(line => line.size <= pen.width and line == line.trim_end())
  expect page.bytes.is_ascii() and not page.contains("%")
  expect page.count("\"") % 2 == 0
}

// What the letter says about one message.
data Passage { sending: Text, journey: Text, arrival: Text }

// What the letter says about one course.
data Chapter { dish: Text, story: Text, remark: Passage, reply: Passage, dance: Text }

fn chapter_on(course: Course, page: Str) -> Chapter {
  blocks = paragraphs(page)
  heading = blocks.find("THE {course.name.upper_ascii()}") else panic("a course is missing")
  [opening, story, outward, turn, homeward, arrival, dance, next, ..] = blocks[heading + 1..] else {
    panic("a course is cut short")
  }

  expect next.starts_with("THE ") or next.starts_with("Having run out of relations")
  dish =
    course.dishes().first_where(each => opening.starts_with(each)) else panic("it's off the menu")

  // One paragraph has both the remark's arrival and, as its last "She", the sending of the reply.
  (narration, _) = turn.cut_text(" \"Tell her ")
  reply_sending = narration.split_text(" She ").last() else panic("she doesn't reply")
  at = narration.size - reply_sending.size - "She ".size
  Chapter {
    dish,
    story,
    remark: Passage {
      sending: opening[dish.size + 1..],
      journey: outward,
      arrival: turn[..at - 1],
    },
    reply: Passage { sending: turn[at..], journey: homeward, arrival },
    dance,
  }
}

// Calls `check` with each message of an evening, and what the letter says about it.
fn for_each_passage(seed: Int, count: GuestCount, check: fn(Exchange, Delivery, Passage)) {
  evening = Evening.play(any_seating(seed, count), seed)
  page = letter(evening, usual)
  for exchange in evening.exchanges {
    chapter = chapter_on(exchange.course, page)
    check(exchange, exchange.remark, chapter.remark)
    check(exchange, exchange.reply, chapter.reply)
  }
}

test "an aunt speaks to her nearest neighbor, and the letter follows it from there" (
  seed: Int,
  count: GuestCount,
) {
  for_each_passage(seed, count, (exchange, delivery, passage) => {
    route = exchange.seated.route(exchange.side, delivery.sender)
    expect guests_named(passage.sending) == [route[0]]
    expect guests_named(passage.journey) == route

    speaker = if delivery == exchange.remark { delivery.sender.first_name } else { "She" }
    remark = delivery.journey.scene.remark
    expect passage.sending.starts_with("{speaker} ")
    expect phrasings((edit pen) => manner(edit pen, remark.look))
      .any(look => passage.sending.ends_with(", {look}. \"{remark.words()}\""))
  })
}

// Everything that could be said of how this listener took this message: a feeling, with any of the
// afterthoughts that go with it.
fn receptions(listener: Sister, heard: Message, reaction: Reaction) -> List<Text> {
  bare = Message { ..heard, gist: :inquiry, additions: [] }
  feelings = phrasings((edit pen) => reception(edit pen, listener, bare, Reaction {
    ..reaction,
    doubts: false,
  }))

  afterthoughts = phrasings((edit pen) => {
    told = reception(edit pen, listener, heard, reaction)
    feelings.filter_map(feeling => told.strip_prefix(feeling)).join("")
  })

  feelings.flat_map(feeling => afterthoughts.map(more => feeling + more))
}

test "the letter shows the listener reacting, to the words as they were delivered" (
  seed: Int,
  count: GuestCount,
) {
  for_each_passage(seed, count, (_, delivery, passage) => {
    listener = delivery.sender.other()
    heard = delivery.journey.delivered()
    expect passage.journey.ends_with("\"{heard.words()}\"")
    expect sisters_named(passage.arrival) == [listener]
    expect receptions(listener, heard, delivery.reaction).has(passage.arrival)
  })
}

test "an aunt is puzzled by what Ida heard, and not by what was said" {
  page = letter(Evening.play(Seating.of([:guest(:ida)]), 8), usual)
  soup = chapter_on(:soup, page).remark
  expect soup.sending.starts_with("Augusta") and soup.sending.contains("Mother's jasmine")
  expect soup.arrival.starts_with("Vivienne") and soup.arrival.contains("Mother's jazzman")
}

test "the letter says who left to dance, and who was still there for the next course" (
  seed: Int,
  count: GuestCount,
) {
  evening = Evening.play(any_seating(seed, count), seed)
  page = letter(evening, usual)
  for at, exchange in evening.exchanges {
    next_table = evening.exchanges.get(at + 1)?.seated else any_seating(seed, 0)
    staying = next_table.side(exchange.side)
    dance = chapter_on(exchange.course, page).dance
    (leaving, some(left)) = dance.cut_text(
      if staying.is_empty() { " There was nobody left" } else { " That left" }
    ) else {
      panic("it doesn't say who stayed")
    }

    expect guests_named(leaving) == exchange.dancers
    expect guests_named(left) == staying
    expect left.ends_with(" on the {exchange.side.name} side.")
  }
}

test "the letter goes round the table, and then through the courses in order" (
  seed: Int,
  count: GuestCount,
) {
  evening = Evening.play(any_seating(seed, count), seed)
  page = letter(evening, usual)
  blocks = paragraphs(page)
  headings = blocks.filter(block => block.starts_with("THE "))
  expect headings
    == evening.exchanges.map(exchange => "THE {exchange.course.name.upper_ascii()}")
      + ["THE COFFEE"]

  (preamble, _) = page.cut_text(headings[0])
  (window, band) = preamble.cut_text("On the band side")
  expect guests_named(window) == evening.seating.window
  expect guests_named(band else "") == evening.seating.band.reversed()
  expect blocks.has("{entrance(evening.first, usual)} {entrance(evening.second, usual)}")

  for exchange in evening.exchanges {
    told = story(exchange.remark.journey.scene.remark.topic, usual)
    expect [chapter_on(exchange.course, page).story] == paragraphs("({told})")
  }
}

test "an aunt's entrance gives away an unbending mood, and no other" (seed: Int) {
  aunt = Evening.play(Seating.risk(seed, usual), seed).first
  told = entrance(aunt, usual)
  expect sisters_named(told) == [aunt.sister]
  expect (told.contains("wouldn't bend") or told.contains("Lady Macbeth"))
    == (aunt.temper == :granite)
}

test "the letter ends with the finale, the signature and the postscripts" (seed: Int) {
  evening = Evening.play(Seating.risk(seed, usual), seed)
  var notes = Pen.new(seed, usual)
  add_postscripts(edit notes, evening)
  (_, coffee) = letter(evening, usual).cut_text("THE COFFEE")
  expect notes.page.starts_with("P.S. ")
  expect coffee is some(ending) and ending.ends_with("Hester\n\n{notes.page}")
}

test "an aunt who the letter says won't bend doesn't go on to make peace" {
  evening = Evening.play(Seating.risk(71, usual), 71)
  told = paragraphs(letter(evening, usual)).join(" ")
  expect told.contains("whatever else she did tonight, she wouldn't bend")
  expect not told.contains("I don't care about the jasmine")
  expect evening.finale.answer.outcome != :peace
}

fn letter_about(seed: Int, names: [Text]) -> Text {
  paragraphs(letter(Evening.play(Seating.parse(names, usual), seed), usual)).join(" ")
}

test "Augusta is shown to be stung when she was" {
  evening = Evening.play(Seating.parse(["otto", "lucian"], usual), 2)
  expect evening.exchanges[1].reply.reaction.feeling == :stung
  expect chapter_on(:fish, letter(evening, usual)).reply.arrival
    == "Augusta breathed in through her nose for some time."
}

test "Ambrose isn't blamed for a version that's no worse" {
  expect letter_about(1, ["ida", "ambrose", "prudence", "juno"])
    .contains("Ambrose put his fingertips together and pronounced absolution.")
}

test "it's no pity when Prudence reads back something kinder" {
  expect letter_about(911, ["prudence", "ambrose", "juno"])
    .contains("Prudence had taken down the original on the menu.")
}

test "blame that was earned stands" {
  expect letter_about(248, ["ambrose", "prudence"]).contains("and made it very much worse.")
  expect letter_about(911, ["prudence", "ambrose", "juno"]).contains("and made it very much worse.")
  expect letter_about(553, ["prudence", "otto", "barnaby"]).contains("menu, more's the pity.")
}

// Each sentence that passes judgment on a guest, and whether it says that the change did harm.
const judgments: List<(Guest, Text, Bool)> = [
  (:ambrose, "Ambrose put his fingertips together and made it very much worse.", true),
  (:ambrose, "Ambrose put his fingertips together and pronounced absolution.", false),
  (:prudence, "Prudence had taken down the original on the menu, more's the pity.", true),
  (:prudence, "Prudence had taken down the original on the menu.", false),
]

// Checks each judgment in a letter by telling the listener both versions, and returns those found.
fn checked_judgments(seed: Int, count: GuestCount) -> List<Text> {
  evening = Evening.play(any_seating(seed, count), seed)
  var found = List<Text>()
  for_each_passage(seed, count, (exchange, delivery, passage) => {
    var blamed_count = 0
    for (guest, sentence, is_blame) in judgments {
      if not passage.journey.contains(sentence) { continue }
      at = delivery.journey.hops.find_where(hop => hop.guest == guest) else panic("it's a carrier")
      handed = effect(delivery.journey.after(at), delivery.sender, Int(exchange.course), evening)
      passed =
        effect(delivery.journey.after(at + 1), delivery.sender, Int(exchange.course), evening)
      expect is_blame == (passed < handed)
      if is_blame { blamed_count += 1 }
      found.push(sentence)
    }

    // She calls nothing else worse or a pity, apart from Ida's ear.
    told = passage.journey.replace("her worse ear", "").replace("said much worse in church", "")
    expect told.count("worse") + told.count("pity") == blamed_count
  })

  found
}

test "a guest is blamed just when the listener would take the change less warmly" (
  seed: Int,
  count: GuestCount,
) {
  _ = checked_judgments(seed, count)
}

test "at full tables she has every judgment to give, and gives the right one" {
  found = List.filled_by(200, seed => checked_judgments(seed, 10)).flat_map(each => copy each)
  expect judgments.all(((_, sentence, _)) => found.has(sentence))
}

// Each way that she has of saying that a guest left a message alone.
const denials: List<Text> = [
  "got through the whole of it",
  "nothing left in it to lose",
  "could not have put it better",
  "waved it through",
  "heard every word",
  "passed it on exactly",
  "no trouble with that one",
  "verbatim",
  "altered nothing",
  "as if under oath",
]

// These would stretch a denial over the guest's other turns.
const sweeping_words: List<Text> = [
  "never", "ever", "always", "has", "once", "again", "yet", "still", "usual", "evening", "tonight",
]

// Checks what's said of each guest's turn against the words that went in and came out, and returns
// the denials that were found.
fn checked_denials(seed: Int, count: GuestCount) -> List<Text> {
  var found = List<Text>()
  for_each_passage(seed, count, (_, delivery, passage) => {
    var rest: Str = passage.journey
    for at, hop in reverse delivery.journey.hops {
      (earlier, some(turn)) = rest.cut_text(hop.guest.first_name) else panic("it's a carrier")
      rest = earlier
      told = turn.replace("\"{hop.message.words()}\"", "")
      denied = denials.filter(denial => told.contains(denial))
      if hop.message.words() == delivery.journey.after(at).words() {
        expect denied.size == 1
        expect told.lower_ascii().split_in(punctuation).filter(word => sweeping_words.has(word))
          == []
      } else {
        expect denied == []
      }

      found.append(denied)
    }
  })

  found
}

test "a change is denied just when there was none, and only of that turn" (
  seed: Int,
  count: GuestCount,
) {
  _ = checked_denials(seed, count)
}

test "at full tables her denials are all true, and the list of them has no strays" {
  found = List.filled_by(200, seed => checked_denials(seed, 10)).flat_map(each => copy each)
  expect denials.filter(denial => not found.has(denial)) == []
}
