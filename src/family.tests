test "a family file casts its parts, and leaves the rest as they are" {
  family = Family.parse("""
    # Comments and blank lines are skipped.
    pip: little Sam, he, is nine, and misses nothing

    nell: Priya
    augusta: Margaret, Peggy
    ida: the Very Reverend Émile, he
    otto: Edith, she
    """)
  expect (family.bride, family.godmother) == ("Priya", "Hester")
  expect Sister.all.map(sister => family.aunt_name(sister)) == ["Margaret", "Vivienne"]
  expect Sister.all.map(sister => family.pet_name(sister)) == ["Peggy", "Viv"]
  expect family.cast_guests().map(guest => family.player(guest)) == [
    Player {
      name: "Edith",
      titled_name: "Edith",
      pronouns: :she,
      description: "has never reached the end of a sentence",
    },
    Player {
      name: "Sam",
      titled_name: "little Sam",
      pronouns: :he,
      description: "is nine, and misses nothing",
    },
    Player {
      name: "Émile",
      titled_name: "the Very Reverend Émile",
      pronouns: :he,
      description: "has left his hearing aid in the taxi",
    },
  ]
}

test "an aunt with no pet name is called by her name" {
  expect Family.parse("vivienne: Zoë").pet_name(:vivienne) == "Zoë"
}

test "spaces, line endings, a byte-order mark and the case of a part make no difference" {
  expect Family.parse(
    "\u{feff} Otto\t:  Dr.  Jo\u{a0}, SHE , is #1: ask her \r\n  # no\r\n \r\nhester:Joan"
  ) == Family.parse("hester: Joan\notto: Dr. Jo, she, is #1: ask her\n")
  expect Family.parse("") == usual
}

test "the usual ten are invited, unless the file casts a guest" {
  expect Family.parse("augusta: Jo").invited().size == 12
  expect Family.parse("juno: Stan, he\nlucian: Ola, she").invited()
    == [:aunt(:augusta), :aunt(:vivienne), :guest(:lucian), :guest(:juno)]
}

const bad_lines: List<(Text, Problem)> = [
  ("Priya", :no_colon),
  ("bob: Bob, he", :unknown_part),
  (": Bob", :unknown_part),
  ("HESTER: Joan", :given_twice),
  ("nell:", :bad_name),
  ("nell: Priya, she", :bad_name),
  ("nell: Priya # the bride", :bad_name),
  ("augusta: Aunt Margaret", :bad_name),
  ("augusta: Margaret,", :bad_name),
  ("augusta: Margaret, Peggy, she", :bad_name),
  ("augusta: Margaret, she", :aunt_pronoun),
  ("otto: , he", :bad_name),
  ("otto: Mr. Okafor-Williamsy, he", :bad_name),
  ("otto: Grandma Edith", :no_pronoun),
  ("otto: Edith, they", :no_pronoun),
  ("otto: Edith, is ninety, she", :no_pronoun),
  ("otto: Edith, she, ", :no_description),
]

test "the first bad line is the one reported, counting every line" {
  (line, problem) = each(bad_lines)
  expect Family.parse("# Table Nine\n\nhester: Joan\n{line}\nnonsense") fails :bad_line(4, problem)
}

test "a line in another encoding is a bad line" {
  expect Family.parse(concat(["\nnell: Zo", [0xeb]])) fails :bad_line(2, :not_utf8)
}

test "two who are invited can't share a name" {
  expect Family.parse("pip: ZOË, he\nvivienne: Zoë") fails :same_name(
    "Zoë (as vivienne)",
    "ZOË (as pip)",
  )
  expect Family.parse("augusta: dolores") fails :same_name(
    "dolores (as augusta)",
    "Dolores (as dolores)",
  )
  expect Family.parse("otto: Aunt Vivienne, she") fails :same_name(_, _)
}

test "a name is free if it's only Nell's, Hester's, a pet name or that of someone left out" {
  family = Family.parse("nell: Ida\nhester: Ida\naugusta: Dolores, Ida\notto: Ida, she")
  expect family.invited().map(person => family.name_of(person)) == ["Dolores", "Vivienne", "Ida"]
}

test "any file is read or refused" (start: Person, rest: List<u8>) {
  _ = Family.parse(concat(["{start.part_key()}:", rest])) catch e { expect e.message() != "" }
}

test "the guest list is in the usual order, in a column that fits its longest name" {
  family = Family.parse("""
    juno: Grandad Stan, he, says that he's seventy
    ida: Émile, he
    augusta: Jo
    lucian: Dr. Oluwadamilola, she
    nell: Priya
    """)
  expect family.guest_list().lines() == [
    "jo             Aunt Jo is not speaking to Vivienne",
    "vivienne       Aunt Vivienne is not speaking to Jo",
    "oluwadamilola  Dr. Oluwadamilola was an ambassador, and drops the worst word",
    "émile          Émile has left his hearing aid in the taxi",
    "stan           Grandad Stan says that he's seventy",
  ]
  expect usual.guest_list().contains("\nida       Great-Aunt Ida has left her hearing aid in the")
}

// Every word of up to `size` of these letters.
fn words_from(letters: Str, size: Int) -> List<Text> {
  if size == 0 { return [""] }
  endings = words_from(letters, size - 1)
  letters.char_list().flat_map(c => endings.map(ending => "{c}{ending}")) + [""]
}

test "a word after the comma is a guest's pronoun or an aunt's pet name, and never both" {
  (sister, space) = (each(Sister.all), each("", " ", "\t\u{a0}"))
  for word in words_from("sSHhEea", 4).filter(each => each != "") {
    rest = "Zoë,{space}{word}{space}"
    is_pronoun = Family.parse("otto: {rest}").guests.has(:otto) catch _ { false }
    if is_pronoun {
      expect Family.parse("{sister.name}: {rest}") fails :bad_line(1, _)
    } else {
      expect Family.parse("{sister.name}: {rest}").pet_name(sister) == word
    }
  }
}

test "an aunt can still be named He or She" {
  name = each("He", "She")
  family = Family.parse("augusta: {name}")
  expect family.aunt_name(:augusta) == name and family.pet_name(:augusta) == name
}

// One name for each way of filling two gaps, with the kinds of thing that fill them.
fn spellings() -> List<(Text, Text)> {
  fillers: List<(Text, Text)> = [
    ("", "nothing"),
    ("'", "apostrophe"),
    ("\u{2019}", "apostrophe"),
    ("-", "hyphen"),
    ("\u{2010}", "hyphen"),
    ("\u{2011}", "hyphen"),
  ]

  fillers.flat_map(one => fillers.map(two => ("D{one.0}Arcy{two.0}Zoë", "{one.1} {two.1}")))
}

test "two spellings are one person just if they differ only in which apostrophe or hyphen" {
  (written, kinds) = each(spellings())
  family = Family.parse("otto: {written}, he")
  for (typed, typed_kinds) in spellings() {
    both = "otto: {written}, he\naugusta: {typed}"
    if typed_kinds == kinds {
      expect family.find(typed) == :guest(:otto)
      expect family.find(unicode.upper(typed)) == :guest(:otto)
      expect Family.parse(both) fails :same_name(_, _)
    } else {
      expect family.find(typed) is none
      expect Family.parse(both).find(typed) == :aunt(:augusta)
      expect Family.parse(both).find(written) == :guest(:otto)
    }
  }
}
