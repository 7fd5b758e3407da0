// Reads a family file. It shares family.stet's private fields, so nothing else can fill them in.
part of family

pub table Problem | message: Str {
  not_utf8        | "this isn't UTF-8"
  no_colon        | "expected a part, a colon and a name, as in \"nell: Priya\""
  unknown_part    | "the parts are nell, hester and the twelve that kindly --guests lists"
  given_twice     | "this part has been given already"
  bad_name        | "a name is one word of 1 to 15 letters, perhaps with hyphens or apostrophes between them"
  no_pronoun      | "a guest's name is followed by a comma, and then he or she"
  aunt_pronoun    | "an aunt takes a pet name after the comma, and no pronoun"
  no_description  | "there's no description after the second comma"
}

pub type FamilyError = bad_line(number: Int, Problem) | same_name(Text, Text)

pub fn FamilyError.message(self) -> Text {
  match self {
    :bad_line(number, problem) => "line {number}: {problem.message}"
    :same_name(one, other) => "{one} and {other} are both invited, and can't share a name"
  }
}

pub fn Family.parse(file: [u8]) -> Family {
  // A name at the table means one person.
  claim if succeeds {
    result.invited().all_distinct(person => key(result.name_of(person)))
  }

  var family = Family {}, parts = Set<Text>()
  lines = (file.strip_prefix("\u{feff}") else file).split('\n').list()
  for at, bytes in lines {
    family.read_line(bytes, edit parts) catch problem { fail FamilyError.bad_line(at + 1, problem) }
  }

  people = family.invited()
  for at, person in people {
    name = family.name_of(person)
    if people[..at].first_where(each => key(family.name_of(each)) == key(name)) is some(other) {
      fail FamilyError.same_name(
        "{family.name_of(other)} (as {other.part_key()})",
        "{name} (as {person.part_key()})",
      )
    }
  }

  family
}

// `parts` has those that earlier lines gave.
fn Family.read_line(edit self, bytes: [u8], edit parts: Set<Text>) {
  line = unicode.trim(bytes.utf8() else fail Problem.not_utf8)
  if line.is_empty() or line.starts_with("#") { return }

  (label, some(rest)) = line.cut(':') else fail Problem.no_colon
  role = unicode.trim(label).lower_ascii()
  if not parts.add(role) { fail Problem.given_twice }

  match Person.from_part_key(role) {
    some(:aunt(sister)) => @aunts[sister] = read_aunt(rest)
    some(:guest(guest)) => @guests[guest] = read_guest(rest, guest)
    none if role == "nell" => @bride = read_name(rest)
    none if role == "hester" => @godmother = read_name(rest)
    none => fail Problem.unknown_part
  }
}

fn read_name(piece: Str) -> Text {
  name = unicode.trim(piece)
  if is_name(name) { name } else { fail Problem.bad_name }
}

fn read_pronouns(piece: Str) -> Pronouns? { Pronouns.from_name(unicode.trim(piece).lower_ascii()) }

// Reads "Margaret, Peggy", or just "Margaret".
fn read_aunt(text: Str) -> AuntNames {
  (name, pet_name) = text.cut(',')
  if pet_name is some(word) and read_pronouns(word) is not none { fail Problem.aunt_pronoun }
  AuntNames { name: read_name(name), pet_name: read_name(pet_name else name) }
}

// Reads "little Sam, he, is nine", of which the title and the description may be left out.
fn read_guest(text: Str, guest: Guest) -> Player {
  (titled_name, some(rest)) = text.cut(',') else fail Problem.no_pronoun
  words = unicode.words(titled_name)
  name = read_name(words.last() else fail Problem.bad_name)
  (pronoun, more) = rest.cut(',')
  pronouns = read_pronouns(pronoun) else fail Problem.no_pronoun
  description: Text = if more is some(own) {
    unicode.trim(own)
  } else {
    guest.description(pronouns)
  }

  if description.is_empty() { fail Problem.no_description }
  Player { name, titled_name: words.join(" "), pronouns, description }
}
