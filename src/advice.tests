// The last postscript's advice on which two to swap, as the command prints it.
import server/scenarios { run_command, write_file }
import ./reading { paragraphs }
import ./shell
import ./tool { with_tool }

fn expect_ending(command: Str, ending: Str, family: Str = "") {
  with_tool(() => {
    write_file("ours.txt", family)
    outcome = run_command(command)
    expect outcome.exit_code == 0 and outcome.stdout.ends_with("\n\n{ending}\n")
  })
}

test "after a truce, she names the pair" with scenarios {
  ending = """
    P.P.P.S. I can't help thinking that if Felix and Otto had changed places, we
    might have done it.


    To have this evening again:
    kindly --seed 140 augusta otto pip vivienne felix
    """
  expect_ending("--seed 140 otto pip felix", ending)
}

test "taking her advice brings peace" with scenarios {
  ending = """
    P.P.P.S. Keep the seating plan, but don't count on its working twice.


    To have this evening again:
    kindly --seed 140 augusta felix pip vivienne otto
    """
  expect_ending("--seed 140 augusta otto pip vivienne felix --swap Felix Otto", ending)
}

test "after a feud, she says where to start" with scenarios {
  ending = """
    P.P.S. There is always the christening. Try them in a different order. I
    should start by swapping Felix and Ida.


    To have this evening again:
    kindly --seed 120 augusta ida barnaby vivienne ambrose felix
    """
  expect_ending("--seed 120 ida barnaby ambrose felix", ending)
}

test "of several pairs, she names the first alphabetically" with scenarios {
  ending = """
    P.P.S. There is always the christening. Try them in a different order. I
    should start by swapping Ambrose and Augusta.


    To have this evening again:
    kindly --seed 107 augusta ambrose pip vivienne ida
    """
  expect_ending("--seed 107 ambrose pip ida", ending)
}

test "the two may be the aunts" with scenarios {
  ending = """
    P.P.S. There is always the christening. Try them in a different order. I
    should start by swapping Augusta and Vivienne.


    To have this evening again:
    kindly --seed 153 augusta ambrose otto vivienne barnaby pip
    """
  expect_ending("--seed 153 ambrose otto barnaby pip", ending)
}

test "her advice is for the table after a --swap" with scenarios {
  ending = """
    P.P.S. I can't help thinking that if Ida and Juno had changed places, we
    might have done it.


    To have this evening again:
    kindly --seed 226 augusta ida lucian vivienne prudence juno
    """
  expect_ending("--seed 226 lucian ida prudence juno --swap ida lucian", ending)
}

test "she gives a family's names, with no title or pet name" with scenarios {
  family = """
    nell: Priya
    augusta: Alice, Ally
    vivienne: Zoë, Zozo
    barnaby: Uncle Ben, he
    felix: Grandma Edith, she
    prudence: Cousin Sam, he
    """
  ending = """
    P.P.S. There is always the christening. Try them in a different order. I
    should start by swapping Edith and Zoë.


    To have this evening again:
    kindly --seed 42 --family ours.txt alice sam edith zoë ben
    """
  expect_ending("--seed 42 --family ours.txt sam edith ben", ending, family)
}

test "an aunt may have to change places with a guest" with scenarios {
  ending = """
    P.P.S. I can't help thinking that if Augusta and Juno had changed places, we
    might have done it.


    To have this evening again:
    kindly --seed 3 augusta ida juno vivienne pip
    """
  expect_ending("--seed 3 ida juno pip", ending)
}

// The two names in the last postscript, if it has them.
fn pair_named(page: Str) -> (Text, Text)? {
  for paragraph in paragraphs(page) {
    match paragraph.words().list() {
      [.., "if", one, "and", other, "had", "changed", "places,", _, _, _, _, _] =>
        return (one, other)
      [.., "swapping", one, "and", other] => return (one, other.trim_suffix("."))
      else => {}
    }
  }

  none
}

// Two of these have each other's parts' names, and the others are awkward to type or to compare.
const awkward = """
  augusta: Sıla, Lala
  vivienne: O'Neil
  otto: Uncle Pip, he
  pip: little Otto, he
  felix: İpek, she
  lucian: Dr. ΝΊΚΟΣ, he
  ida: Okafor-Williams, she
  """

test "adding --swap and her two names to the last line brings peace" with scenarios {
  options = each("", "--swap otto pip", "--family ours.txt", "--family ours.txt --swap otto sıla")
  with_tool(() => {
    write_file("ours.txt", awkward)
    var followed = 0
    for seed in 0..80 {
      page = run_command("--seed {seed} {options}").stdout
      again = page.lines().last() else panic("there's a letter")
      (one, other) = pair_named(page) else continue
      swap = "--swap {shell.quote(one)} {shell.quote(other)}"
      expect run_command("{again.trim_prefix("kindly ")} {swap}").stdout
        .contains("Keep the seating plan")
      followed += 1
    }

    expect followed >= 10
  })
}
