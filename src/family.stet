// Who plays each part, and so what everybody is called. The evening itself is never told.
import unicode
import ./cast { Guest, Person, Pronouns, Sister }
import ./names { is_name, key }

// Whoever plays a guest. If `name` is "Edith", `titled_name` may be "Grandma Edith".
pub data Player { name: Text, titled_name: Text, pronouns: Pronouns, description: Text }

data AuntNames { name: Text, pet_name: Text }

// The maps have just the parts that were cast.
pub type Family {
  pub readonly bride: Text = "Nell",
  pub readonly godmother: Text = "Hester",
  aunts: Map<Sister, AuntNames> = Map(),
  guests: Map<Guest, Player> = Map(),
}

pub const usual = Family {}

pub fn Family.aunt_name(self, sister: Sister) -> Text {
  if @aunts.get(sister) is some(cast) { cast.name } else { sister.first_name }
}

pub fn Family.pet_name(self, sister: Sister) -> Text {
  if @aunts.get(sister) is some(cast) { cast.pet_name } else { sister.pet_name }
}

pub fn Family.player(self, guest: Guest) -> Player {
  @guests.get(guest) else Player {
    name: guest.first_name,
    titled_name: guest.titled_name,
    pronouns: guest.pronouns,
    description: guest.description(guest.pronouns),
  }
}

pub fn Family.name_of(self, person: Person) -> Text {
  match person {
    :aunt(sister) => @aunt_name(sister)
    :guest(guest) => @player(guest).name
  }
}

// These are in the usual order, whatever the file's was.
pub fn Family.cast_guests(self) -> List<Guest> {
  claim every guest: Guest { result.has(guest) == @guests.has(guest) }
  claim result.all_distinct(guest => guest)

  Guest.all.filter(guest => @guests.has(guest))
}

pub fn Family.invited(self) -> List<Person> {
  claim every sister: Sister { result.has(:aunt(sister)) }
  claim every guest: Guest {
    result.has(:guest(guest)) == (@guests.is_empty() or @guests.has(guest))
  }

  guests = Guest.all.filter(guest => @guests.is_empty() or @guests.has(guest))
  Sister.all.map(sister => Person.aunt(sister)) + guests.map(guest => Person.guest(guest))
}

// The name that stands for this person on the command line.
pub fn Family.typed_name(self, person: Person) -> Text { unicode.lower(@name_of(person)) }

spec fn Family.answers_to(self, person: Person, name: Str) -> Bool {
  key(@name_of(person)) == key(name)
}

pub fn Family.find(self, name: Str) -> Person? {
  // A name finds somebody just if an invited person is called that, whatever the part is called.
  claim if result is some(person) { @invited().has(person) and @answers_to(person, name) }
  claim if result is none {
    every person in @invited() { not @answers_to(person, name) }
  }

  @invited().first_where(person => key(@name_of(person)) == key(name))
}

// Lists everyone who can be seated, a line each.
pub fn Family.guest_list(self) -> Text {
  people = @invited()
  longest =
    people.map(person => @typed_name(person).char_count()).max() else panic("the aunts are invited")
  var list = ""
  for person in people {
    about = match person {
      :aunt(sister) => "Aunt {@aunt_name(sister)} is not speaking to {@aunt_name(sister.other())}"
      :guest(guest) => "{@player(guest).titled_name} {@player(guest).description}"
    }

    list.add("{@typed_name(person).pad_end(longest + 2)}{about}\n")
  }

  list
}

pub table Problem | message: Str {
  not_utf8        | "this isn't UTF-8"
  no_colon        | "expected a part, a colon and a name, as in \"nell: Priya\""
  unknown_part    | "the parts are nell, hester and the twelve that kindly --guests lists"
  given_twice     | "this part has been given already"
  bad_name        | "a name is one word of 1 to 15 letters, perhaps with hyphens or apostrophes between them"
  no_pronoun      | "a guest's name is followed by a comma, and then he or she"
  aunt_pronoun    | "an aunt takes a pet name after the comma, and no pronoun"
  no_description  | "there's no description after the second comma"
}

pub type FamilyError = bad_line(number: Int, Problem) | same_name(Text, Text)

pub fn FamilyError.message(self) -> Text {
  match self {
    :bad_line(number, problem) => "line {number}: {problem.message}"
    :same_name(one, other) => "{one} and {other} are both invited, and can't share a name"
  }
}

pub fn Family.parse(file: [u8]) -> Family {
  // A name at the table means one person.
  claim if succeeds {
    result.invited().all_distinct(person => key(result.name_of(person)))
  }

  var family = Family {}, parts = Set<Text>()
  lines = (file.strip_prefix("\u{feff}") else file).split('\n').list()
  for at, bytes in lines {
    family.read_line(bytes, edit parts) catch problem { fail FamilyError.bad_line(at + 1, problem) }
  }

  people = family.invited()
  for at, person in people {
    name = family.name_of(person)
    if people[..at].first_where(each => key(family.name_of(each)) == key(name)) is some(other) {
      fail FamilyError.same_name(
        "{family.name_of(other)} (as {other.part_key()})",
        "{name} (as {person.part_key()})",
      )
    }
  }

  family
}

// `parts` has those that earlier lines gave.
fn Family.read_line(edit self, bytes: [u8], edit parts: Set<Text>) {
  line = unicode.trim(bytes.utf8() else fail Problem.not_utf8)
  if line.is_empty() or line.starts_with("#") { return }

  (label, some(rest)) = line.cut(':') else fail Problem.no_colon
  role = unicode.trim(label).lower_ascii()
  if not parts.add(role) { fail Problem.given_twice }

  match Person.from_part_key(role) {
    some(:aunt(sister)) => @aunts[sister] = read_aunt(rest)
    some(:guest(guest)) => @guests[guest] = read_guest(rest, guest)
    none if role == "nell" => @bride = read_name(rest)
    none if role == "hester" => @godmother = read_name(rest)
    none => fail Problem.unknown_part
  }
}

fn read_name(piece: Str) -> Text {
  name = unicode.trim(piece)
  if is_name(name) { name } else { fail Problem.bad_name }
}

fn read_pronouns(piece: Str) -> Pronouns? { Pronouns.from_name(unicode.trim(piece).lower_ascii()) }

// Reads "Margaret, Peggy", or just "Margaret".
fn read_aunt(text: Str) -> AuntNames {
  (name, pet_name) = text.cut(',')
  if pet_name is some(word) and read_pronouns(word) is not none { fail Problem.aunt_pronoun }
  AuntNames { name: read_name(name), pet_name: read_name(pet_name else name) }
}

// Reads "little Sam, he, is nine", of which the title and the description may be left out.
fn read_guest(text: Str, guest: Guest) -> Player {
  (titled_name, some(rest)) = text.cut(',') else fail Problem.no_pronoun
  words = unicode.words(titled_name)
  name = read_name(words.last() else fail Problem.bad_name)
  (pronoun, more) = rest.cut(',')
  pronouns = read_pronouns(pronoun) else fail Problem.no_pronoun
  description: Text = if more is some(own) {
    unicode.trim(own)
  } else {
    guest.description(pronouns)
  }

  if description.is_empty() { fail Problem.no_description }
  Player { name, titled_name: words.join(" "), pronouns, description }
}
