// Checks that a family changes nothing in the letter but what people are called.
import random
import ./cast { Guest }
import ./chronicle { letter }
import ./evening { Evening }
import ./family { Family, usual }
import ./finale { Answer }
import ./history { Topic }
import ./reading { paragraphs }
import ./seating { Seating }
import ./tables { GuestCount, any_seating }

const word_bytes = ascii_set_where(c => c.is_letter())

// Changes each word that `changes` has, once, and leaves everything else.
fn reworded(text: Str, changes: Map<Text, Text>) -> Text {
  var told = "", at = 0
  while at < text.size {
    end = max(text.skip(at, word_bytes), at + 1)
    told.add(changes.get(text[at..end]) else text[at..end])
    at = end
  }

  told
}

// The usual names are dealt out again among some new ones, so a name that's changed twice shows.
fn new_names(seed: Int) -> Map<Text, Text> {
  old_names = Guest.all.map(guest => Text(guest.first_name))
    + ["Augusta", "Gussie", "Vivienne", "Viv", "Nell", "Hester"]
  var rng = random.new(seed)
  dealt = rng.sample(old_names + ["Zoë", "O'Neil", "Okafor-Williams", "美咲"], old_names.size)
  Map.of_pairs(List.filled_by(old_names.size, at => (old_names[at], dealt[at])))
}

// Everyone keeps the part's own title. The guests in `turned` get the other pronoun.
fn family_of(names: Map<Text, Text>, turned: [Guest] = []) -> Family {
  var file = "nell: Nell\nhester: Hester\naugusta: Augusta, Gussie\nvivienne: Vivienne, Viv\n"
  for guest in Guest.all {
    is_he = (guest is :ida | :dolores | :prudence | :juno) == turned.has(guest)
    file.add("{guest.name}: {guest.titled_name}, {if is_he { "he" } else { "she" }}\n")
  }

  Family.parse(reworded(file, names)) catch e { panic("{e.message()}") }
}

fn check_renamed(seed: Int, count: GuestCount) -> Evening {
  evening = Evening.play(any_seating(seed, count), seed)
  names = new_names(seed)
  page = letter(evening, family_of(names))
  expect paragraphs(page) == paragraphs(reworded(letter(evening, usual), names))
  expect page.lines().all(line => line.char_count() <= 76)
  evening
}

test "with new names, it's the same letter word for word" (seed: Int, count: GuestCount) {
  _ = check_renamed(seed, count)
}

// Some names come only in the last words about one grievance, so chance could miss them.
test "that holds for every ending, and for a peace and a feud over every grievance" {
  finales = List.filled_by(600, seed => check_renamed(seed, seed % 11).finale)
  expect Answer.all.all(answer => finales.any(finale => finale.answer == answer))
  for topic in Topic.all {
    answers = finales.filter(finale => finale.topic == topic).map(finale => finale.answer)
    expect answers.has(:retort) and answers.any(answer => answer.outcome == :peace)
  }
}

// Every pronoun that means a guest, as it's usually put and as it is for the other sex.
table pronoun_phrases(guest: Guest) -> List<(Str, Str)> {
  :otto     => [("tip of his", "tip of her"), ("come to him", "come to her"), ("look for his", "look for her"), ("felt he had", "felt she had"), ("patted his", "patted her"), ("man he knew", "man she knew")]
  :lucian   => [("and he coughed", "and she coughed"), ("behind his hand", "behind her hand"), ("when he sat", "when she sat"), ("shut his eyes", "shut her eyes"), ("better himself", "better herself")]
  :pip      => [("stood on his", "stood on her"), ("top of his", "top of her"), ("slide on his", "slide on her")]
  :ida      => [("left her hearing", "left his hearing"), ("shout, she had", "shout, he had"), ("her bad ear", "his bad ear"), ("her worse ear", "his worse ear")]
  :dolores  => [("lowered her voice", "lowered his voice")]
  :felix    => [("until he knew", "until she knew")]
  :ambrose  => [("afraid he found", "afraid she found"), ("put his fingertips", "put her fingertips"), ("when he hears", "when she hears"), ("when he doesn't", "when she doesn't"), ("bowed his head", "bowed her head"), ("what he felt", "what she felt"), ("up his cassock", "up her cassock"), ("on his feet", "on her feet")]
  :prudence => [("brought her pad", "brought his pad"), ("with her notes", "with his notes")]
  :juno     => [("bored she was", "bored he was"), ("soles of her boots", "soles of his boots"), ("that she was being", "that he was being")]
  :barnaby  => [("matter of his own", "matter of her own"), ("with his mouth full and his eye", "with her mouth full and her eye"), ("finished his,", "finished hers,")]
}

test "a guest's own pronouns follow whoever plays the part, and nobody else's change" {
  guest = each(Guest.all)
  family = family_of(Map(), turned: [guest])
  var seen = Set<Text>()
  for seed in 0..60 {
    evening = Evening.play(any_seating(seed, 10), seed)
    var expected = paragraphs(letter(evening, usual)).join("\n")
    for (before, after) in pronoun_phrases(guest) {
      if expected.contains(before) { seen.add(before) }
      expected = expected.replace(before, after)
    }

    expect paragraphs(letter(evening, family)).join("\n") == expected
  }

  expect seen.size == pronoun_phrases(guest).size
}

test "a title and a description are printed as written, whatever they hold" {
  family = Family.parse("felix: Pip's 100% Otto, she, says \"he\" is Felix, 50% of the time")
  told = paragraphs(letter(Evening.play(Seating.of([:guest(:felix)]), 2), family))
  expect told.has("Pip's 100% Otto, who says \"he\" is Felix, 50% of the time.")
  expect told.any(text => text.starts_with("P.S. Send some cake to Pip's 100% Otto, who did"))
}

// Gives all four guests this description, so that it comes both within a side's list and at its
// end.
fn expect_introductions(description: Str, within: Str, at_end: Str) {
  family = Family.parse("""
    otto: Al, he, {description}
    pip: Bo, she, {description}
    ida: Cy, he, {description}
    juno: Di, she, {description}
    """)
  told = paragraphs(
    letter(Evening.play(Seating.parse(["otto", "pip", "ida", "juno"], usual), 1), family)
  )
  expect told.has("Al, who {description}{within} Bo, who {description}{at_end}")
  expect told.has("Cy, who {description}{within} Di, who {description}{at_end}")
  expect family.guest_list().lines()[2..].all(line => line.ends_with(" {description}"))
}

test "a description is printed as typed, and gets a stop unless its last character is one" {
  start = each("", "is nine", "is nine!", "is... well, nine")
  stops = ".,;:!?…".char_list()
  others = "aé美9)]\"'’”-—%*‥。".char_list()
  for last in stops + others {
    description = "{start}{last}"
    if stops.has(last) {
      expect_introductions(description, within: "", at_end: "")
    } else {
      expect_introductions(description, within: ";", at_end: ".")
    }
  }
}
