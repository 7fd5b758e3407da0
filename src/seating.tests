import random
import ./family { usual }
import ./tables { GuestCount, any_seating }

fn seat(names: Str) -> Seating { Seating.parse(names.words().map(name => Text(name)), usual) }

test "the order may start at any chair" {
  seating = seat("pip Vivienne ida juno AUGUSTA otto")
  expect seating.shell_arguments(usual) == "augusta otto pip vivienne ida juno"
  expect seating.route(:window, :augusta) == [:otto, :pip]
  expect seating.route(:window, :vivienne) == [:pip, :otto]
  expect seating.route(:band, :vivienne) == [:ida, :juno]
  expect seating.route(:band, :augusta) == [:juno, :ida]
}

test "aunts who are left out face each other" {
  expect seat("otto pip ida").shell_arguments(usual) == "augusta otto pip vivienne ida"
}

test "a seating that can't be laid is refused" {
  expect seat("otto bob") fails :unknown("bob")
  expect seat("otto pip Otto") fails :seated_twice(:guest(:otto))
  expect seat("augusta vivienne augusta") fails :seated_twice(:aunt(:augusta))
  expect seat("otto vivienne") fails :one_aunt
}

test "everyone keeps the neighbors that they were given" (seed: Int, count: u8) {
  var rng = random.new(seed)
  var people: List<Person> = [:aunt(:augusta), :aunt(:vivienne)]
  for guest in rng.sample(Guest.all, count % 11) { people.push(:guest(guest)) }
  rng.shuffle(edit people)

  start = people.find(:aunt(:augusta)) else panic("she was seated")
  expect Seating.of(people).clockwise() == people[start..] + people[..start]
}

test "a risked seating has the three regulars, and reads back the same" (seed: Int) {
  seating = Seating.risk(seed, usual)
  expect seating.clockwise().size == 10
  expect ["otto", "lucian", "pip"].all(name => seating.shell_arguments(usual).contains(name))
  expect seat(seating.shell_arguments(usual)) == seating
}

test "a swap moves the two who are named, and nobody else" (seed: Int, count: GuestCount) {
  seating = any_seating(seed, count)
  before = seating.clockwise()
  for one in before {
    for other in before {
      moved = before.map(person => if person == one {
        other
      } else if person == other {
        one
      } else {
        person
      })

      start = moved.find(:aunt(:augusta)) else panic("she was seated")
      expect seating.swapped(one.part_key(), other.part_key(), usual).clockwise()
        == moved[start..] + moved[..start]
    }
  }
}

const crossed = "pip: Otto, he\notto: Uncle Pip, he\nida: O'Neil, she\nvivienne: Zoë\nnell: Juno"

test "a seating and a swap go by people's names, and not by their parts" {
  family = Family.parse(crossed)
  seating = Seating.parse(["augusta", "pip", "o'neil", "ZOË", "Otto"], family)
  expect seating == seat("augusta otto ida vivienne pip")
  expect seating.shell_arguments(family) == `augusta pip 'o'\''neil' zoë otto`
  expect seating.swapped("otto", "O'NEIL", family) == seat("augusta otto pip vivienne ida")

  stranger = each("ida", "vivienne", "lucian", "juno", "zoe")
  expect Seating.parse([stranger], family) fails :unknown(_)
}

test "complaints use the family's names" {
  family = Family.parse(crossed)
  expect SeatingError.seated_twice(:guest(:otto)).message(family) == "pip can't sit in two chairs"
  expect SeatingError.not_seated(:guest(:ida)).message(family).starts_with("o'neil isn't at")
  expect SeatingError.one_aunt.message(family).starts_with("seat both augusta and zoë, or")
}

test "a risked seating has all of a family's guests, with the aunts facing" (seed: Int) {
  var rng = random.new(seed)
  guests = rng.sample(Guest.all, each(1..=10))
  lines = guests.map(guest => "{guest.name}: Mc{guest.first_name}, she")
  seating = Seating.risk(seed, Family.parse(lines.join("\n")))
  expect Set.of(seating.window + seating.band) == Set.of(guests)
  expect seating.window.size - seating.band.size == guests.size % 2
  expect Seating.risk(seed, Family.parse(lines.reversed().join("\n"))) == seating
}

test "the seed can put a family's guests in any order" {
  family = Family.parse(crossed)
  expect Set.of(List.filled_by(60, seed => Seating.risk(seed, family).shell_arguments(usual))).size
    == 6
}

test "a family with no guests of its own is risked as usual" (seed: Int) {
  expect Seating.risk(seed, Family.parse("augusta: Jo\nnell: Ida")) == Seating.risk(seed, usual)
}
