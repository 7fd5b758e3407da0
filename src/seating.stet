// Who sits where at the round table. The two aunts divide it into two sides.
import ./cast { Guest, Person, Sister }
import ./family { Family }
import ./luck { Stream }
import ./shell

// The window side is on Augusta's left, and the band's is on Vivienne's.
pub type Side = window | band

pub fn Side.other(self) -> Side {
  if self == :window { :band } else { :window }
}

pub fn Side.place(self) -> Str {
  if self == :window { "the window side" } else { "the band side" }
}

// Both sides are listed from Augusta's elbow to Vivienne's.
pub type Seating { pub readonly window: List<Guest>, pub readonly band: List<Guest> }
  // Nobody has two chairs. So a guest who gives one up has left the table.
  claim @window.all_distinct(guest => guest) and @band.all_distinct(guest => guest)
  claim every guest in @window { not @band.has(guest) }

pub type SeatingError = unknown(Text) | seated_twice(Person) | one_aunt | not_seated(Person)

pub fn SeatingError.message(self, family: Family) -> Text {
  match self {
    :unknown(name) => "nobody called \"{name}\" was invited (--guests lists who was)"
    :seated_twice(person) => "{family.typed_name(person)} can't sit in two chairs"
    :not_seated(person) =>
      "{family.typed_name(person)} isn't at this table, and has no seat to swap"
    :one_aunt => {
      aunts = Sister.all.map(sister => family.typed_name(:aunt(sister))).join(" and ")
      "seat both {aunts}, or neither to have them face each other"
    }
  }
}

fn person_named(name: Str, family: Family) -> Person {
  family.find(name) else fail SeatingError.unknown(name)
}

fn guests_among(people: [Person]) -> List<Guest> {
  claim every guest in result { people.has(:guest(guest)) }
  claim if people.all_distinct(person => person) { result.all_distinct(guest => guest) }

  people.filter_map(person => if person is :guest(guest) { guest } else { none })
}

// Seats the guests clockwise from Augusta, with Vivienne after the first `window_count`.
fn split(guests: [Guest], window_count: Int) -> Seating {
  proved require guests.all_distinct(guest => guest)

  Seating { window: copy guests[..window_count], band: guests[window_count..].reversed() }
}

// Seats people clockwise, from any chair. If the aunts are left out, they face each other.
pub fn Seating.of(people: [Person]) -> Seating {
  for at, person in people {
    invariant people[..at].all_distinct(each => each)

    if people[..at].has(person) { fail SeatingError.seated_twice(person) }
  }

  match (people.find(:aunt(:augusta)), people.find(:aunt(:vivienne))) {
    (none, none) => split(guests_among(people), people.size.ceil_div(2))
    (some(augusta), some(vivienne)) => split(
      guests_among(people[augusta..]) + guests_among(people[..augusta]),
      (vivienne - augusta).floor_mod(people.size) - 1,
    )
    else => fail SeatingError.one_aunt
  }
}

pub fn Seating.parse(names: [Text], family: Family) -> Seating {
  Seating.of(names.map(name => person_named(name, family)))
}

// Unless a family has its own guests, no dinner is complete without these three. Five of the
// others join them.
const regulars: List<Guest> = [:otto, :lucian, :pip]

pub fn Seating.risk(seed: Int, family: Family) -> Seating uses nothing {
  // A family's guests all come, and no others do. The aunts face each other as nearly as they can.
  claim if not family.cast_guests().is_empty() {
    every guest: Guest { result.seats(guest) == family.cast_guests().has(guest) }
  }

  claim 0 <= result.window.size - result.band.size <= 1

  var rng = Stream.seating.rng(seed)
  var guests = family.cast_guests()
  if guests.is_empty() {
    guests = regulars + rng.sample(Guest.all.filter(guest => not regulars.has(guest)), 5)
    prove guests.all_distinct(guest => guest)
  }

  rng.shuffle(edit guests)
  split(guests, guests.size.ceil_div(2))
}

// Everyone at the table, clockwise from Augusta.
pub fn Seating.clockwise(self) -> List<Person> {
  var people: List<Person> = [:aunt(:augusta)]
  for guest in @window { people.push(:guest(guest)) }
  people.push(:aunt(:vivienne))
  for guest in reverse @band { people.push(:guest(guest)) }
  people
}

pub fn Seating.swapped(self, one_name: Str, other_name: Str, family: Family) -> Seating {
  people = @clockwise()
  @with_chairs_swapped(chair_of(one_name, people, family), chair_of(other_name, people, family))
}

// Chairs are counted clockwise from Augusta's.
pub fn Seating.with_chairs_swapped(self, one: Int, other: Int) -> Seating {
  var people = @clockwise()
  people.swap(one, other)
  Seating.of(people) catch _ { panic("the same people are still seated") }
}

fn chair_of(name: Str, people: [Person], family: Family) -> Int {
  person = person_named(name, family)
  people.find(person) else fail SeatingError.not_seated(person)
}

// The seating as it's written on the command line.
pub fn Seating.shell_arguments(self, family: Family) -> Text {
  @clockwise().map(person => shell.quote(family.typed_name(person))).join(" ")
}

pub fn Seating.side(self, side: Side) -> [Guest] {
  match side {
    :window => @window
    :band => @band
  }
}

// The guests who pass on what `sender` says along one side, starting at her elbow.
pub fn Seating.route(self, side: Side, sender: Sister) -> List<Guest> {
  claim result.size == @side(side).size
  claim every at, guest in result {
    guest == @side(side)[if sender == :augusta { at } else { result.size - 1 - at }]
  }

  if sender == :augusta { copy @side(side) } else { @side(side).reversed() }
}

pub fn Seating.guest_count(self) -> Int { @window.size + @band.size }

pub spec fn Seating.seats(self, guest: Guest) -> Bool { @window.has(guest) or @band.has(guest) }

// An aunt turns to her left, unless there's nobody left on that side.
pub fn Seating.side_for(self, sender: Sister) -> Side {
  claim if @guest_count() > 0 { not @side(result).is_empty() }
  claim if sender == :augusta { (result == :window) == not @window.is_empty() }
  claim if sender == :vivienne { (result == :band) == not @band.is_empty() }

  left: Side = if sender == :augusta { :window } else { :band }
  if @side(left).is_empty() { left.other() } else { left }
}

// Empties the chair of the guest at `at` on one side. Everyone else stays where they are.
pub fn Seating.excuse(edit self, side: Side, at: Size) -> Guest {
  require at < @side(side).size
  claim result == (old self).side(side)[at]
  claim @side(side) == (old self).side(side)[..at] + (old self).side(side)[at + 1..]
  claim @side(side.other()) == (old self).side(side.other())

  match side {
    :window => @window.remove(at)
    :band => @band.remove(at)
  }
}
