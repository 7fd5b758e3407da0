import ./cast { Person }
import ./message { Remark }
import ./relay { Scene }
import ./seating { Seating }
import ./tables { GuestCount, any_seating }

test "a change that was undone earns nothing" {
  remark = Remark { topic: :piano, tone: :jab, look: :tearful }
  scene = Scene { remark, course: :soup, whim: 0 }
  expect difference_made(:pip, relay.carry(scene, [:otto, :pip])) == 3
  expect difference_made(:lucian, relay.carry(scene, [:lucian, :prudence])) == 0
  expect difference_made(:dolores, relay.carry(scene, [:otto, :pip])) == 0
}

test "nobody is thanked or blamed who wasn't there" (seed: Int, count: GuestCount) {
  seating = any_seating(seed, count)
  var pen = Pen.new(seed)
  add_postscripts(edit pen, Evening.play(seating, seed))
  for guest in Guest.all {
    expect seating.clockwise().has(:guest(guest)) or not pen.page.contains(guest.first_name)
  }
}

test "a gossip on her own is blamed, and her rumor is traced to her" {
  evening = Evening.play(Seating.of([:guest(:dolores)]), 1)
  expect credits(evening) == "Dolores did the most harm, and can wait for a card."
  expect false_belief(evening) is some(belief) and belief.contains("Dolores")
}
