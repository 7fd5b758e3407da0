import ./tables { GuestCount, any_seating }

test "there's an arrow for each telling, and an empty chair for each dancer" (
  seed: Int,
  count: GuestCount,
) {
  evening = Evening.play(any_seating(seed, count), seed)
  svg = picture(evening)
  expect svg.count("class=\"arrow\"")
    == evening.deliveries().sum(sent => sent.journey.hops.size + 1)
  expect svg.count("class=\"empty\"")
    == count + evening.exchanges.sum(exchange => count - exchange.seated.guest_count())
  expect not svg.contains("NaN")
}
