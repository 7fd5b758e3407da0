import ./tables { GuestCount, any_seating }

fn seat(names: Str) -> Seating { Seating.parse(names.words().map(name => Text(name))) }

test "the order may start at any chair" {
  seating = seat("pip Vivienne ida juno AUGUSTA otto")
  expect seating.names() == "augusta otto pip vivienne ida juno"
  expect seating.route(:window, :augusta) == [:otto, :pip]
  expect seating.route(:window, :vivienne) == [:pip, :otto]
  expect seating.route(:band, :vivienne) == [:ida, :juno]
  expect seating.route(:band, :augusta) == [:juno, :ida]
}

test "aunts who are left out face each other" {
  expect seat("otto pip ida").names() == "augusta otto pip vivienne ida"
}

test "a seating that can't be laid is refused" {
  expect seat("otto bob") fails :unknown("bob")
  expect seat("otto pip Otto") fails :seated_twice(:guest(:otto))
  expect seat("augusta vivienne augusta") fails :seated_twice(:aunt(:augusta))
  expect seat("otto vivienne") fails :one_aunt
}

test "everyone keeps the neighbors that they were given" (seed: Int, count: u8) {
  var rng = random.new(seed)
  var people: List<Person> = [:aunt(:augusta), :aunt(:vivienne)]
  for guest in rng.sample(Guest.all, count % 11) { people.push(:guest(guest)) }
  rng.shuffle(edit people)

  start = people.find(:aunt(:augusta)) else panic("she was seated")
  expect Seating.of(people).clockwise() == people[start..] + people[..start]
}

test "a risked seating has the three regulars, and reads back the same" (seed: Int) {
  seating = Seating.risk(seed)
  expect seating.clockwise().size == 10
  expect ["otto", "lucian", "pip"].all(name => seating.names().contains(name))
  expect seat(seating.names()) == seating
}

test "a swap moves the two who are named, and nobody else" (seed: Int, count: GuestCount) {
  seating = any_seating(seed, count)
  before = seating.clockwise()
  for one in before {
    for other in before {
      moved = before.map(person => if person == one {
        other
      } else if person == other {
        one
      } else {
        person
      })

      start = moved.find(:aunt(:augusta)) else panic("she was seated")
      expect seating.swapped(one.name(), other.name()).clockwise()
        == moved[start..] + moved[..start]
    }
  }
}
