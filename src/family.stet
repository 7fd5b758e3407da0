// Who plays each part, and so what everybody is called. The evening itself is never told.
part family_file

import unicode
import ./cast { Guest, Person, Pronouns, Sister }
import ./names { is_name, key }

// Whoever plays a guest. If `name` is "Edith", `titled_name` may be "Grandma Edith".
pub data Player { name: Text, titled_name: Text, pronouns: Pronouns, description: Text }

data AuntNames { name: Text, pet_name: Text }

// The maps have just the parts that were cast.
pub type Family {
  pub readonly bride: Text = "Nell",
  pub readonly godmother: Text = "Hester",
  aunts: Map<Sister, AuntNames> = Map(),
  guests: Map<Guest, Player> = Map(),
}

pub const usual = Family {}

pub fn Family.aunt_name(self, sister: Sister) -> Text {
  if @aunts.get(sister) is some(cast) { cast.name } else { sister.first_name }
}

pub fn Family.pet_name(self, sister: Sister) -> Text {
  if @aunts.get(sister) is some(cast) { cast.pet_name } else { sister.pet_name }
}

pub fn Family.player(self, guest: Guest) -> Player {
  @guests.get(guest) else Player {
    name: guest.first_name,
    titled_name: guest.titled_name,
    pronouns: guest.pronouns,
    description: guest.description(guest.pronouns),
  }
}

pub fn Family.name_of(self, person: Person) -> Text {
  match person {
    :aunt(sister) => @aunt_name(sister)
    :guest(guest) => @player(guest).name
  }
}

// These are in the usual order, whatever the file's was.
pub fn Family.cast_guests(self) -> List<Guest> {
  claim every guest: Guest { result.has(guest) == @guests.has(guest) }
  claim result.all_distinct(guest => guest)

  Guest.all.filter(guest => @guests.has(guest))
}

pub fn Family.invited(self) -> List<Person> {
  claim every sister: Sister { result.has(:aunt(sister)) }
  claim every guest: Guest {
    result.has(:guest(guest)) == (@guests.is_empty() or @guests.has(guest))
  }

  guests = Guest.all.filter(guest => @guests.is_empty() or @guests.has(guest))
  Sister.all.map(sister => Person.aunt(sister)) + guests.map(guest => Person.guest(guest))
}

// The name that stands for this person on the command line.
pub fn Family.typed_name(self, person: Person) -> Text { unicode.lower(@name_of(person)) }

spec fn Family.answers_to(self, person: Person, name: Str) -> Bool {
  key(@name_of(person)) == key(name)
}

pub fn Family.find(self, name: Str) -> Person? {
  // A name finds somebody just if an invited person is called that, whatever the part is called.
  claim if result is some(person) { @invited().has(person) and @answers_to(person, name) }
  claim if result is none {
    every person in @invited() { not @answers_to(person, name) }
  }

  @invited().first_where(person => key(@name_of(person)) == key(name))
}

// Lists everyone who can be seated, a line each.
pub fn Family.guest_list(self) -> Text {
  people = @invited()
  longest =
    people.map(person => @typed_name(person).char_count()).max() else panic("the aunts are invited")
  var list = ""
  for person in people {
    about = match person {
      :aunt(sister) => "Aunt {@aunt_name(sister)} is not speaking to {@aunt_name(sister.other())}"
      :guest(guest) => "{@player(guest).titled_name} {@player(guest).description}"
    }

    list.add("{@typed_name(person).pad_end(longest + 2)}{about}\n")
  }

  list
}
