import ./cast { Person }
import ./family { usual }
import ./finale { Answer, Outcome }
import ./listening { untold_aunts }
import ./tables { GuestCount, any_seating, swaps }

// Walks round the table from one aunt to the other, past the chairs of those who are away.
fn walk(circle: [Person], from: Sister, step: Int, away: [Guest]) -> List<Guest> {
  var at = circle.find(:aunt(from)) else panic("she's seated")
  var met = List<Guest>()
  loop {
    at = (at + step).floor_mod(circle.size)
    :guest(guest) = circle[at] else return met
    if not away.has(guest) { met.push(guest) }
  }
}

fn carriers(delivery: Delivery) -> List<Guest> { delivery.journey.hops.map(hop => hop.guest) }

test "messages go by those who are still seated, until nobody is" (seed: Int, count: GuestCount) {
  seating = any_seating(seed, count)
  circle = seating.clockwise()
  var away = List<Guest>()
  for exchange in Evening.play(seating, seed).exchanges {
    left = walk(circle, exchange.remark.sender, 1, away)
    route = if left.is_empty() { walk(circle, exchange.remark.sender, -1, away) } else { left }
    expect not route.is_empty()
    expect carriers(exchange.remark) == route
    expect carriers(exchange.reply) == route.reversed()
    expect exchange.reply.sender == exchange.remark.sender.other()

    // Someone leaves after every course, and nobody leaves without having carried something.
    expect not exchange.dancers.is_empty()
    expect exchange.dancers.all(dancer => route.has(dancer))
    away.extend(exchange.dancers)
  }

  expect away.size == count and Set.of(away).size == count
}

test "the chain at a table of eight shortens to one" (seed: Int) {
  exchanges = Evening.play(Seating.risk(seed, usual), seed).exchanges
  expect exchanges.map(exchange => exchange.remark.journey.hops.size) == [4, 4, 3, 2, 1]
}

test "told only what arrived, an aunt says it all again" (seed: Int, count: GuestCount) {
  evening = Evening.play(any_seating(seed, count), seed)
  var aunt = each(untold_aunts(seed))
  for at, delivery in evening.deliveries() {
    if delivery.sender == aunt.sister {
      expect delivery.journey.scene.remark == if at % 2 == 0 { aunt.open() } else { aunt.reply() }
    } else {
      aunt.hear(delivery.journey.delivered())
      expect delivery.reaction == aunt.last_reaction()
    }
  }

  expect aunt == evening.first or aunt == evening.second
}

fn outcome(seating: Seating, seed: Int) -> Outcome {
  Evening.play(seating, seed).finale.answer.outcome
}

test "a risked seating can end in every way, and each outcome comes one time in five or more" {
  answers = List.filled_by(600, seed => Evening.play(Seating.risk(seed, usual), seed).finale.answer)
  expect Answer.all.all(answer => answers.has(answer))
  for kind in Outcome.all {
    expect answers.count(answer => answer.outcome == kind) >= 120
  }
}

fn arrivals(evening: Evening) -> List<Text> {
  evening.deliveries().map(delivery => delivery.journey.delivered().words())
}

test "any swap changes who carries the messages, unless it only mirrors the table" (
  seed: Int,
  count: GuestCount,
) {
  seating = any_seating(seed, count)
  routes = Evening.play(seating, seed).deliveries().map(carriers)
  for swapped in swaps(seating) {
    is_mirror = swapped.window == seating.band and swapped.band == seating.window
    if is_mirror {
      expect count <= 2
    } else {
      expect Evening.play(swapped, seed).deliveries().map(carriers) != routes
    }
  }
}

test "nearly every swap changes what an aunt hears, and many change the outcome" {
  var total = 0, heard_anew = 0, ended_anew = 0
  for seed in 0..40 {
    evening = Evening.play(Seating.risk(seed, usual), seed)
    for swapped in swaps(evening.seating) {
      other = Evening.play(swapped, seed)
      total += 1
      if arrivals(other) != arrivals(evening) { heard_anew += 1 }
      if other.finale.answer.outcome != evening.finale.answer.outcome { ended_anew += 1 }
    }
  }

  expect heard_anew * 100 >= total * 95
  expect ended_anew * 100 >= total * 25
}

test "on a granite evening, no seating brings peace" (seed: Int, count: GuestCount) {
  evening = Evening.play(any_seating(seed, count), 2)
  expect evening.second.temper == :granite and evening.finale.answer.outcome != :peace
}

test "each aunt is unbending about one evening in ten, and either may begin" {
  arrivals_by_seed = List.filled_by(2000, seed => arrive(seed))
  expect 170 <= arrivals_by_seed.count(arrival => arrival.first.temper == :granite) <= 230
  expect 170 <= arrivals_by_seed.count(arrival => arrival.second.temper == :granite) <= 230
  expect 900 <= arrivals_by_seed.count(arrival => arrival.first.sister == :augusta) <= 1100
}

test "the band empties the same chairs, whoever is in them" (seed: Int, count: GuestCount) {
  seating = any_seating(seed, count)
  circle = seating.clockwise()
  for swapped in swaps(seating) {
    if swapped.clockwise().find(:aunt(:vivienne)) != circle.find(:aunt(:vivienne)) { continue }
    expect emptied_chairs(Evening.play(swapped, seed))
      == emptied_chairs(Evening.play(seating, seed))
  }
}

// The chairs that were given up after each course, counted clockwise from Augusta's.
fn emptied_chairs(evening: Evening) -> List<List<Int?>> {
  circle = evening.seating.clockwise()
  evening.exchanges.map(exchange => exchange.dancers.map(dancer => circle.find(:guest(dancer))))
}
