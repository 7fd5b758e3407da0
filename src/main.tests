// These tests run the real main on a simulated machine.
import server/scenarios { CommandResult, read_file, run_command, write_file }
import ./tables { GuestCount, any_seating }
import ./tool { printed, with_tool }

fn refusal(message: Str) -> CommandResult {
  CommandResult { exit_code: 2, stderr: "kindly: {message}\n" }
}

test "a seating is taken from the command line, or risked" with scenarios {
  with_tool(() => {
    expect run_command("otto pip").stdout.contains("Augusta to Vivienne, sat\n\n    Uncle Otto")
    expect run_command("--seed 4")
      == run_command("--seed 4 {Seating.risk(4, usual).shell_arguments(usual)}")
    expect run_command("--guests").stdout.lines().size == 12
  })
}

test "a seating that can't be laid is explained" with scenarios {
  with_tool(() => {
    expect run_command("otto bob")
      == refusal("nobody called \"bob\" was invited (--guests lists who was)")
    expect run_command("pip pip") == refusal("pip can't sit in two chairs")
    expect run_command("pip augusta")
      == refusal("seat both augusta and vivienne, or neither to have them face each other")
  })
}

test "the last line repeats a risked evening" with scenarios {
  with_tool(() => {
    first = run_command("")
    command = first.stdout.lines().last() else panic("there's a letter")
    expect first.exit_code == 0 and run_command(command.trim_prefix("kindly ")) == first
  })
}

test "the letter and the picture are of the evening that was asked for" (
  seed: Int,
  count: GuestCount,
) with scenarios {
  plan = any_seating(seed, count)
  evening = Evening.play(plan, seed)
  with_tool(() => {
    command = "--seed {seed} {plan.shell_arguments(usual)}"
    expected =
      "{chronicle.letter(evening, usual)}\n\nTo have this evening again:\nkindly {command}\n"
    expect run_command("{command} --picture table.svg") == CommandResult { stdout: expected }
    expect read_file("table.svg") == picture(evening, usual)
  })
}

test "a bad command line exits with 2, and a picture that can't be saved with 1" with scenarios {
  with_tool(() => {
    for (command, code) in [
      ("--seed soup", 2),
      ("--swap otto", 2),
      ("--picture nowhere/t.svg", 1),
    ] {
      outcome = run_command(command)
      expect outcome.exit_code == code and outcome.stdout == "" and outcome.stderr != ""
    }
  })
}

test "--swap has two people change places" with scenarios {
  with_tool(() => {
    expect run_command("--seed -3 otto pip ida --swap otto ida --swap pip Vivienne")
      == run_command("--seed -3 augusta ida vivienne pip otto")
    expect run_command("--seed 1 otto pip --swap otto ida")
      == refusal("ida isn't at this table, and has no seat to swap")
  })
}

test "--out saves what would have been printed" with scenarios {
  with_tool(() => {
    expect run_command("--seed 9 --out letter.txt") == CommandResult {}
    expect read_file("letter.txt") == run_command("--seed 9").stdout
    expect run_command("-o nowhere/letter.txt").exit_code == 1
  })
}

test "--picture saves an SVG, which the letter doesn't overwrite" with scenarios {
  with_tool(() => {
    expect run_command("--seed 9 --picture table.svg") == run_command("--seed 9")
    expect run_command("--picture table.svg --out ./table.svg")
      == refusal("the letter and the picture can't go to the same file")
    expect read_file("table.svg") is some(svg) and svg.starts_with("<svg")
  })
}

test "the letter and the picture can't share a file that's new" with scenarios {
  with_tool(() => {
    expect run_command("--seed 1 --out both --picture ./both")
      == refusal("the letter and the picture can't go to the same file")
    expect read_file("both") is some(svg) and svg.starts_with("<svg")
  })
}

test "a saved letter survives a command that's refused" with scenarios {
  with_tool(() => {
    write_file("letter.txt", "Dearest Nell,")
    expect run_command("--seed 9 --out letter.txt --picture letter.txt").exit_code == 2
    expect read_file("letter.txt") == "Dearest Nell,"
  })
}

test "the README's evening, and its swap" with scenarios {
  with_tool(() => {
    command = "--seed 8 lucian otto pip ida felix dolores"
    letter = run_command(command).stdout.replace("\n", " ")
    expect letter.contains("\"Tell her she still overwaters Mother's jasmine.\"")
    expect letter.contains("\"She asked about Mother's jasmine, and she's nearly crying.\"")
    expect letter.contains("They are going to repot it on Tuesday")
    expect run_command("{command} --swap otto pip").stdout.contains("The feud goes on")
  })
}

const ours = """
  # Comments and blank lines are skipped.
  nell: Priya
  hester: Joan
  augusta: Margaret, Peggy
  vivienne: Zoë
  otto: Grandma Edith, she
  pip: little Sam, he, is nine, and misses nothing
  """

test "a family plays the same evening as its parts, under its own names" (seed: Int)
    with scenarios {
  evening = Evening.play(Seating.parse(["augusta", "pip", "otto", "vivienne"], usual), seed)
  letter = chronicle.letter(evening, Family.parse(ours))
  with_tool(() => {
    write_file("ours.txt", ours)
    again = "kindly --seed {seed} --family ours.txt margaret sam edith zoë"
    expect run_command(
      "--seed {seed} --family ours.txt margaret Edith sam ZOË --swap SAM edith --picture t.svg"
    ) == CommandResult { stdout: "{letter}\n\nTo have this evening again:\n{again}\n" }
    expect read_file("t.svg") == picture(evening, Family.parse(ours))
    expect run_command("--family ours.txt --guests")
      == CommandResult { stdout: Family.parse(ours).guest_list() }
  })
}

test "the last line repeats a family's evening, whatever they and their file are called"
    with scenarios {
  file = each("ours.txt", "Priya's family.txt", "-ours", "--seed", "#1", "für $HOME")
  with_tool(() => {
    write_file(
      "./{file}",
      "otto: Pip, he\npip: O'Neil, he\nida: İpek, she\njuno: ΝΊΚΟΣ, he\naugusta: Sıla",
    )
    first = run_command("--family={shell.quote(file)} --swap SILA pip")
    command = first.stdout.lines().last() else panic("there's a letter")
    expect first.exit_code == 0 and run_command(command.trim_prefix("kindly ")) == first
  })
}

test "however a name is typed, all that's printed or drawn has the file's spelling" with scenarios {
  (apostrophe, hyphen) = (each("'", "’"), each("-", "\u{2010}", "\u{2011}"))
  name = "D{apostrophe}Arcy{hyphen}Ng"
  file = "otto: {name}, he\npip: Sam, he"
  evening = Evening.play(Seating.parse(["pip", "otto"], usual), 5)
  with_tool(() => {
    write_file("ours.txt", file)
    for typed in ["d'arcy-ng", "D’Arcy\u{2010}Ng", "D'ARCY\u{2011}NG"].map(shell.quote) {
      told = printed("--seed 5 --family ours.txt {typed} sam --swap sam {typed} --picture t.svg")
      expect told.contains("{name}, who has never reached the end")
      expect told.ends_with(" vivienne {shell.quote("d{apostrophe}arcy{hyphen}ng")}")
      expect read_file("t.svg") == picture(evening, Family.parse(file))
    }
  })
}

test "a bad family is refused in one line, and nothing is written" with scenarios {
  with_tool(() => {
    for (file, names, sign) in [
      ("# Table Nine\n\nnell: Priya\notto: Grandma Edith\nbob: Bob, he\n", "", "line 4"),
      ("augusta: Dolores\n", "otto pip", "Dolores"),
      ("augusta: Dolores\n", "--guests", "Dolores"),
      ("otto: D’Arcy, he\npip: D'Arcy, he\n", "", "share"),
      (ours, "sam otto", "nobody called \"otto\""),
      (ours, "sam zoë", "seat both margaret and zoë"),
    ] {
      write_file("ours.txt", file)
      outcome =
        run_command("--seed 1 --family ours.txt {names} --out letter.txt --picture table.svg")
      expect outcome.exit_code == 2 and outcome.stdout == ""
      expect outcome.stderr.lines().size == 1 and outcome.stderr.contains(sign)
      expect read_file("letter.txt") is none and read_file("table.svg") is none
    }
  })
}

test "a family file that can't be read is refused" with scenarios {
  with_tool(() => {
    outcome = run_command("--family {each("missing.txt", ".")} --out letter.txt")
    expect outcome.exit_code == 2 and outcome.stderr.lines().size == 1
    expect read_file("letter.txt") is none
  })
}

test "neither output replaces the family file, and then the other isn't written" with scenarios {
  outputs = each("--out ./ours.txt --picture other", "--picture ./ours.txt --out other")
  with_tool(() => {
    write_file("ours.txt", ours)
    expect run_command("--family ours.txt {outputs}")
      == refusal("the letter and the picture can't go to the family file")
    expect read_file("ours.txt") == ours and read_file("other") is none
  })
}

test "an aunt who's given a pronoun isn't called by it" with scenarios {
  with_tool(() => {
    write_file("ours.txt", "nell: Priya\naugusta: Henrietta, Hetty\nvivienne: Zoë, She\n")
    expect run_command("--seed 9 --family ours.txt") == refusal(
      "in the family file, line 3: an aunt takes a pet name after the comma, and no pronoun"
    )
  })
}

test "--guests --out saves what would have been printed, whatever the seed, seating or swap"
    with scenarios {
  command = "--guests {each("", "--family ours.txt", "--seed 3 bob --swap bob ann")}"
  with_tool(() => {
    write_file("ours.txt", ours)
    expect run_command("{command} --out list.txt") == CommandResult {}
    expect read_file("list.txt") == run_command(command).stdout
    outcome = run_command("{command} --out nowhere/list.txt")
    expect outcome.exit_code == 1 and outcome.stdout == ""
  })
}

test "the guest list doesn't replace the family file" with scenarios {
  with_tool(() => {
    write_file("ours.txt", "nell: Priya\n")
    expect run_command("--family ours.txt --guests --out ours.txt")
      == refusal("the guest list can't go to the family file")
    expect read_file("ours.txt") == "nell: Priya\n"
  })
}

test "there's no picture of the guest list, and then nothing is written" with scenarios {
  with_tool(() => {
    expect run_command("--guests --picture table.svg {each("", "--out list.txt")}")
      == refusal("--guests can't go with --picture, since there's no picture of a list")
    expect read_file("table.svg") is none and read_file("list.txt") is none
  })
}

test "--guests lists the usual twelve" with scenarios {
  list = """
    augusta   Aunt Augusta is not speaking to Vivienne
    vivienne  Aunt Vivienne is not speaking to Augusta
    otto      Uncle Otto has never reached the end of a sentence
    lucian    Cousin Lucian was an ambassador, and drops the worst word
    pip       little Pip is six, and says how people look
    ida       Great-Aunt Ida has left her hearing aid in the taxi
    dolores   Cousin Dolores always knows a little more than was said
    felix     Cousin Felix writes romances, and can't leave work at home
    ambrose   Canon Ambrose hears either pardon or repentance in everything
    prudence  Miss Prudence is a court stenographer, and has brought her pad
    juno      young Juno is fifteen, and misses the start of everything
    barnaby   Cousin Barnaby has had nothing since lunch
    """
  with_tool(() => {
    expect run_command("--guests") == CommandResult { stdout: "{list}\n" }
  })
}

test "a later --out or --picture replaces an earlier one" with scenarios {
  with_tool(() => {
    expect run_command("--guests --out nowhere/a.txt --out b.txt") == CommandResult {}
    expect read_file("b.txt") == run_command("--guests").stdout
    expect run_command("--seed 1 --picture a.svg --picture b.svg") == run_command("--seed 1")
    expect read_file("a.svg") is none and read_file("b.svg") is not none
  })
}

test "a letter that can't be saved is reported, and its picture is saved even so" with scenarios {
  command = "--seed 1 --out nowhere/letter.txt"
  with_tool(() => {
    outcome = run_command(command)
    expect outcome.exit_code == 1 and outcome.stdout == "" and outcome.stderr.contains("nowhere")
    expect run_command("{command} --picture table.svg") == outcome
    expect read_file("table.svg") is not none
  })
}
