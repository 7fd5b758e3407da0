import ./tables { GuestCount, any_seating }

// The blocks of text that are indented, each with its lines joined and its indent.
fn indented(page: Str) -> List<(Int, Text)> {
  var blocks = List<(Int, Text)>(), previous = 0
  for line in page.lines() {
    indent = line.size - line.trim_start().size
    if indent == 4 or indent == 8 {
      is_new = indent != previous or (indent == 4 and blocks[blocks.size - 1].1.ends_with("."))
      if is_new {
        blocks.push((indent, line.trim()))
      } else {
        blocks[blocks.size - 1].1.add(" {line.trim()}")
      }
    }

    previous = indent
  }

  blocks
}

test "each version of a message is printed under the name of the guest who made it" (
  seed: Int,
  count: GuestCount,
) {
  evening = Evening.play(any_seating(seed, count), seed)
  (_, courses) = letter(evening, seed).cut_text("THE SOUP")
  var printed = List<(Guest, Text)>(), named: Guest? = none
  for (indent, text) in indented(courses else "") {
    if indent == 8 {
      printed.push((named else panic("a quotation has no aside"), text))
    } else if Guest.all.first_where(guest => text.contains(guest.first_name)) is some(guest) {
      named = guest
    }
  }

  var expected = List<(Guest, Text)>()
  for delivery in evening.deliveries() {
    journey = delivery.journey
    for at, hop in journey.hops {
      if hop.message != journey.after(at) or at == journey.hops.size - 1 {
        expected.push((hop.guest, "\"{hop.message.words()}\""))
      }
    }
  }

  expect printed == expected
}

test "the letter is tidy" (seed: Int, count: GuestCount) {
  page = letter(Evening.play(any_seating(seed, count), seed), seed)
  expect page.lines().all(line => line.size <= pen.width and line == line.trim_end())
  expect page.bytes.is_ascii() and not page.contains("%")
  expect page.count("\"") % 2 == 0
}
