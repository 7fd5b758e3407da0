// The last postscript's advice on how to seat them next time.
import server/scenarios { run_command, write_file }
import ./family { usual }
import ./reading { paragraphs, sisters_named }
import ./seating { Seating }
import ./shell
import ./tables { GuestCount, any_seating }
import ./tool { printed, with_tool }

test "the bride's plan is excused just when an aunt is unbending" (seed: Int) {
  evening = Evening.play(Seating.risk(seed, usual), seed)
  advice = prospects(evening, usual)
  if [evening.second, evening.first].first_where(aunt => aunt.temper == :granite) is some(aunt) {
    expect advice.starts_with("Don't blame") and sisters_named(advice) == [aunt.sister]
  } else {
    expect advice.contains(match evening.finale.answer.outcome {
      :peace => "Keep the seating plan"
      :truce => advice_after_truce(pairs_for_peace(evening.seating, seed))
      :feud => "There is always the christening"
    })
  }
}

test "the bride isn't told to reorder a table that has one guest" {
  expect prospects(Evening.play(Seating.of([:guest(:otto)]), 3), usual).starts_with("One messenger")
  expect prospects(Evening.play(Seating.of([:guest(:dolores)]), 1), usual)
    .starts_with("One messenger")
}

test "the bride is only told to move people where that would change what's heard" (seed: Int) {
  evening = Evening.play(any_seating(seed, each(0..=10)), seed)
  advice = prospects(evening, usual)
  if advice.contains("changed places") or advice.contains("different order") {
    people = evening.seating.clockwise()
    expect people.any(one => people.any(other => {
      swapped = Evening.play(evening.seating.swapped(one.part_key(), other.part_key(), usual), seed)
      (swapped.first.heard, swapped.second.heard) != (evening.first.heard, evening.second.heard)
    }))
  }
}

const none_would =
  "I have tried it on the back of my menu, and no two people changing places would have done it."

test "the bride isn't sent looking for a swap that doesn't exist" {
  expect prospects(Evening.play(Seating.parse(["otto", "lucian"], usual), 0), usual) == none_would
  expect prospects(
    Evening.play(Seating.parse(["ida", "ambrose", "prudence", "juno"], usual), 1),
    usual,
  ) == none_would
}

// What Nell would find by trying every --swap herself, as in "Felix and Otto". A space sorts before
// any letter, so these are in order of the first name, and then of the second.
fn pairs_for_peace(seating: Seating, seed: Int) -> List<Text> {
  names = seating.clockwise().map(person => usual.name_of(person))
  var pairs = List<Text>()
  for one in names {
    for other in names.filter(name => one < name) {
      if Evening.play(seating.swapped(one, other, usual), seed).finale.answer.outcome == :peace {
        pairs.push("{one} and {other}")
      }
    }
  }

  pairs.sorted()
}

fn advice_after_truce(pairs: [Text]) -> Text {
  pair = pairs.first() else return none_would
  "I can't help thinking that if {pair} had changed places, we might have done it."
}

const christening = "There is always the christening. Try them in a different order."

fn advice_after_feud(pairs: [Text]) -> Text {
  pair = pairs.first() else return christening
  "{christening} I should start by swapping {pair}."
}

// Checks what she says about swaps, and returns it. She speaks of them only after a truce or a feud
// that had two guests or more, and no unbending aunt. After any other, no swap brings peace.
fn checked_advice(seating: Seating, seed: Int) -> Text {
  evening = Evening.play(seating, seed)
  advice = prospects(evening, usual)
  outcome = evening.finale.answer.outcome
  pairs = if outcome == :peace { List<Text>() } else { pairs_for_peace(seating, seed) }
  can_bend = evening.first.temper != :granite and evening.second.temper != :granite
  if outcome != :peace and seating.guest_count() >= 2 and can_bend {
    expect advice
      == if outcome == :truce { advice_after_truce(pairs) } else { advice_after_feud(pairs) }
  } else {
    expect pairs.is_empty()
    expect not advice.contains("places") and not advice.contains("swapping")
  }

  advice
}

test "after a truce or a feud, she names the first pair who would have brought peace, if any" (
  seed: Int,
  count: GuestCount,
) {
  _ = checked_advice(any_seating(seed, count), seed)
}

// With few guests, peace often hangs on one swap, so a pair that she overlooked would show.
test "at small tables she has all four answers to give, and gives the right one" {
  count = each(2..=4)
  advice = List.filled_by(300, seed => checked_advice(any_seating(seed, count), seed))
  expect advice.has(none_would) and advice.any(text => text.starts_with("I can't help thinking"))
  expect advice.has(christening) and advice.any(text => text.contains("start by swapping"))
}

test "of several pairs, she goes by the first name and then by the second" {
  seating = Seating.parse(["ambrose", "pip", "ida"], usual)
  expect pairs_for_peace(seating, 107)
    == ["Ambrose and Augusta", "Ambrose and Ida", "Ambrose and Vivienne", "Augusta and Ida"]
  expect checked_advice(seating, 107).ends_with("swapping Ambrose and Augusta.")
}

test "a family's bare names stand for the same two parts, in the same order" {
  evening = Evening.play(Seating.parse(["ambrose", "pip", "ida"], usual), 107)
  family = Family.parse("augusta: Margaret, Peggy\nambrose: Dr. Zed, he\nida: Abe, he\npip: Bo, he")
  expect prospects(evening, family).ends_with("swapping Zed and Margaret.")
}

// From here on, the advice is read from what the command prints.
fn expect_ending(command: Str, ending: Str, family: Str = "") {
  with_tool(() => {
    write_file("ours.txt", family)
    outcome = run_command(command)
    expect outcome.exit_code == 0 and outcome.stdout.ends_with("\n\n{ending}\n")
  })
}

test "after a truce, she names the pair" with scenarios {
  ending = """
    P.P.P.S. I can't help thinking that if Felix and Otto had changed places, we
    might have done it.


    To have this evening again:
    kindly --seed 140 augusta otto pip vivienne felix
    """
  expect_ending("--seed 140 otto pip felix", ending)
}

test "after a truce that no swap would have mended, she says so" with scenarios {
  with_tool(() => { expect printed("--seed 0 otto lucian").contains(none_would) })
}

test "taking her advice brings peace" with scenarios {
  ending = """
    P.P.P.S. Keep the seating plan, but don't count on its working twice.


    To have this evening again:
    kindly --seed 140 augusta felix pip vivienne otto
    """
  expect_ending("--seed 140 augusta otto pip vivienne felix --swap Felix Otto", ending)
}

test "after a feud, she says where to start" with scenarios {
  ending = """
    P.P.S. There is always the christening. Try them in a different order. I
    should start by swapping Felix and Ida.


    To have this evening again:
    kindly --seed 120 augusta ida barnaby vivienne ambrose felix
    """
  expect_ending("--seed 120 ida barnaby ambrose felix", ending)
}

test "of several pairs, she names the first alphabetically" with scenarios {
  ending = """
    P.P.S. There is always the christening. Try them in a different order. I
    should start by swapping Ambrose and Augusta.


    To have this evening again:
    kindly --seed 107 augusta ambrose pip vivienne ida
    """
  expect_ending("--seed 107 ambrose pip ida", ending)
}

test "the two may be the aunts" with scenarios {
  ending = """
    P.P.S. There is always the christening. Try them in a different order. I
    should start by swapping Augusta and Vivienne.


    To have this evening again:
    kindly --seed 153 augusta ambrose otto vivienne barnaby pip
    """
  expect_ending("--seed 153 ambrose otto barnaby pip", ending)
}

test "her advice is for the table after a --swap" with scenarios {
  ending = """
    P.P.S. I can't help thinking that if Ida and Juno had changed places, we
    might have done it.


    To have this evening again:
    kindly --seed 226 augusta ida lucian vivienne prudence juno
    """
  expect_ending("--seed 226 lucian ida prudence juno --swap ida lucian", ending)
}

test "a --swap can leave her with no pair to name" with scenarios {
  with_tool(() => {
    command = "--seed 8 otto lucian pip"
    expect printed(command).contains("if Augusta and Lucian had changed places")
    expect printed("{command} --swap otto lucian").contains("no two people changing places")
  })
}

test "she gives a family's names, with no title or pet name" with scenarios {
  family = """
    nell: Priya
    augusta: Alice, Ally
    vivienne: Zoë, Zozo
    barnaby: Uncle Ben, he
    felix: Grandma Edith, she
    prudence: Cousin Sam, he
    """
  ending = """
    P.P.S. There is always the christening. Try them in a different order. I
    should start by swapping Edith and Zoë.


    To have this evening again:
    kindly --seed 42 --family ours.txt alice sam edith zoë ben
    """
  expect_ending("--seed 42 --family ours.txt sam edith ben", ending, family)
}

test "an aunt may have to change places with a guest" with scenarios {
  ending = """
    P.P.S. I can't help thinking that if Augusta and Juno had changed places, we
    might have done it.


    To have this evening again:
    kindly --seed 3 augusta ida juno vivienne pip
    """
  expect_ending("--seed 3 ida juno pip", ending)
}

// The two names in the last postscript, if it has them.
fn pair_named(page: Str) -> (Text, Text)? {
  for paragraph in paragraphs(page) {
    match paragraph.words().list() {
      [.., "if", one, "and", other, "had", "changed", "places,", _, _, _, _, _] =>
        return (one, other)
      [.., "swapping", one, "and", other] => return (one, other.trim_suffix("."))
      else => {}
    }
  }

  none
}

// Two of these have each other's parts' names, and the others are awkward to type or to compare.
const awkward = """
  augusta: Sıla, Lala
  vivienne: O'Neil
  otto: Uncle Pip, he
  pip: little Otto, he
  felix: İpek, she
  lucian: Dr. ΝΊΚΟΣ, he
  ida: Okafor-Williams, she
  """

test "adding --swap and her two names to the last line brings peace" with scenarios {
  options = each("", "--swap otto pip", "--family ours.txt", "--family ours.txt --swap otto sıla")
  with_tool(() => {
    write_file("ours.txt", awkward)
    var followed = 0
    for seed in 0..80 {
      page = run_command("--seed {seed} {options}").stdout
      again = page.lines().last() else panic("there's a letter")
      (one, other) = pair_named(page) else continue
      swap = "--swap {shell.quote(one)} {shell.quote(other)}"
      expect run_command("{again.trim_prefix("kindly ")} {swap}").stdout
        .contains("Keep the seating plan")
      followed += 1
    }

    expect followed >= 10
  })
}
