// The parts at Table Nine, and the people who play them unless a family does.

pub table Sister | first_name: Str | pet_name: Str {
  augusta        | "Augusta"       | "Gussie"
  vivienne       | "Vivienne"      | "Viv"
}

pub fn Sister.other(self) -> Sister {
  if self == :augusta { :vivienne } else { :augusta }
}

pub table Pronouns | they: Str | them: Str | their: Str | theirs: Str | themself: Str {
  he               | "he"      | "him"     | "his"      | "his"       | "himself"
  she              | "she"     | "her"     | "her"      | "hers"      | "herself"
}

// A % in a habit stands for "his" or "her".
pub table Guest | first_name: Str | titled_name: Str | pronouns: Pronouns | habit: Str {
  otto          | "Otto"          | "Uncle Otto"     | :he                | "has never reached the end of a sentence"
  lucian        | "Lucian"        | "Cousin Lucian"  | :he                | "was an ambassador, and drops the worst word"
  pip           | "Pip"           | "little Pip"     | :he                | "is six, and says how people look"
  ida           | "Ida"           | "Great-Aunt Ida" | :she               | "has left % hearing aid in the taxi"
  dolores       | "Dolores"       | "Cousin Dolores" | :she               | "always knows a little more than was said"
  felix         | "Felix"         | "Cousin Felix"   | :he                | "writes romances, and can't leave work at home"
  ambrose       | "Ambrose"       | "Canon Ambrose"  | :he                | "hears either pardon or repentance in everything"
  prudence      | "Prudence"      | "Miss Prudence"  | :she               | "is a court stenographer, and has brought % pad"
  juno          | "Juno"          | "young Juno"     | :she               | "is fifteen, and misses the start of everything"
  barnaby       | "Barnaby"       | "Cousin Barnaby" | :he                | "has had nothing since lunch"
}

pub fn Guest.description(self, pronouns: Pronouns) -> Text { @habit.replace("%", pronouns.their) }

pub type Person = aunt(Sister) | guest(Guest)

// The word that stands for this part in a family file, such as "otto", whoever plays it.
pub fn Person.part_key(self) -> Str {
  match self {
    :aunt(sister) => sister.name
    :guest(guest) => guest.name
  }
}

pub fn Person.from_part_key(key: Str) -> Person? {
  lower = key.lower_ascii()
  if Sister.from_name(lower) is some(sister) { return :aunt(sister) }
  :guest(try Guest.from_name(lower))
}

test "every part is found by its key" (person: Person) {
  expect Person.from_part_key(person.part_key()) == person
  expect Person.from_part_key(person.part_key().upper_ascii()) == person
}
