// The command: reads a seating order, and prints the account of the dinner.
import cli
import io
import system
import ./chronicle
import ./evening { Evening }
import ./family { Family, FamilyError, usual }
import ./outputs { Clash, keep_apart, lands_in, report, standard_output }
import ./picture { picture }
import ./seating { Seating }
import ./shell

// Writes to the bride about the dinner that she missed, at the table of her two feuding aunts.
data Options {
  names: List<Text>,         // the seating order, clockwise; with none, the program risks one
  seed: Int?,                // the same seed and seating give the same evening
  swap: List<(Text, Text)>,  // have these two change places
  family: cli.File?,         // have the people in this file play the parts
  out: cli.File?,            // save the letter or the list here, and don't print it
  picture: cli.File?,        // also draw the table, course by course, in this SVG file
  guests: Bool,              // list who can be seated, and stop
}

Options is cli.Cli {
  names as "NAME", swap as "--swap NAME NAME", family as "--family FILE", out as "-o --out"
}

// Where the letter or the list is going.
fn Options.destination(self) -> Path { @out?.path() else standard_output }

type NoPictureOfList {}

fn run(options: Options, family: Family) {
  // Only the seed is left to chance, and only if none was given.
  claim if options.seed is not none { Random.below never called }

  // Nothing is printed or saved until it's known not to be going to the family file.
  claim before io.save_or_print(out, _) {
    if options.family is some(file) {
      lands_in(out else standard_output, file.path()) returned false
    }
  }

  claim before io.write_stdout(_) {
    if options.family is some(file) { lands_in(standard_output, file.path()) returned false }
  }

  // Those two are its only ways to write.
  claim never uses files except [files.read, io.save_or_print]
  claim never uses Stdout except [io.save_or_print, io.write_stdout]

  // A run that succeeds has saved each file that was asked for.
  claim if succeeds and options.out is some(file) { io.save_or_print(file.path(), _) returned _ }
  claim if succeeds and options.picture is some(file) {
    io.save_or_print(file.path(), _) returned _
  }

  if options.guests { list_guests(options, family) } else { tell_evening(options, family) }
}

fn list_guests(options: Options, family: Family) {
  if options.picture is not none { fail NoPictureOfList {} }
  if options.family is some(file) {
    keep_apart(options.destination(), file.path(), :list_and_family)
  }

  list = family.guest_list()
  if options.out is some(file) {
    io.save_or_print(file.path(), add => add(list))
  } else {
    // If a pipe's reader has gone, this fails, so a lost list is reported and exits with 1.
    // save_or_print, which prints the letter, would end the program quietly with 141.
    io.write_stdout(list)
  }
}

fn tell_evening(options: Options, family: Family) {
  // Both outputs are checked before either is written.
  if options.family is some(file) {
    keep_apart(options.destination(), file.path(), :evening_and_family)
    if options.picture is some(drawing) {
      keep_apart(drawing.path(), file.path(), :evening_and_family)
    }
  }

  seed = options.seed else Random.below(1_000_000)
  evening = Evening.play(lay_table(options, seed, family), seed)
  if options.picture is some(file) {
    save_picture(evening, family, file.path(), options.destination())
  }

  write_letter(evening, family, options)
}

fn lay_table(options: Options, seed: Int, family: Family) -> Seating {
  var plan = if options.names.is_empty() {
    Seating.risk(seed, family)
  } else {
    Seating.parse(options.names, family)
  }

  for (one, other) in options.swap { plan = plan.swapped(one, other, family) }
  plan
}

// Fails if the letter would then be written to the same file.
fn save_picture(evening: Evening, family: Family, file: Path, letter_destination: Path) {
  keep_apart(letter_destination, file, :letter_and_picture)
  io.save_or_print(file, add => add(picture(evening, family)))

  // Of a new file, this can only be told now that it exists.
  keep_apart(letter_destination, file, :letter_and_picture)
}

fn write_letter(evening: Evening, family: Family, options: Options) {
  letter = chronicle.letter(evening, family)
  again = "To have this evening again:\n{command_for(evening, family, options.family?.text())}"

  // A file's name needn't be UTF-8, and has to be printed as it was given.
  io.save_or_print(options.out?.path(), add => {
    add("{letter}\n\n")
    add(system.raw_name_bytes("{again}\n"))
  })
}

// The command that plays this evening again.
fn command_for(evening: Evening, family: Family, file_name: Str?) -> Text {
  var command = "kindly --seed {evening.seed}"
  if file_name is some(name) {
    // By itself, a name that begins with a dash would be taken for an option.
    command.add(" --family{if name.starts_with("-") { "=" } else { " " }}{shell.quote(name)}")
  }

  "{command} {evening.seating.shell_arguments(family)}"
}

fn read_family(file: Path?) -> Family {
  if file is some(path) { Family.parse(io.read(path)) } else { usual }
}

fn main() -> u8 {
  options = cli.read<Options>("kindly") catch e { return cli.report(e) }
  family_file = options.family?.path()
  family = read_family(family_file) catch e {
    return match e {
      FamilyError(problem) => report(
        family_file,
        2,
        "kindly: in the family file, {system.unquoted_line(problem.message())}",
      )
      io.Error(problem) => report(family_file, 2, "kindly: {problem}")
    }
  }

  run(options, family) catch e {
    return match e {
      seating.SeatingError(problem) =>
        report(family_file, 2, "kindly: {system.unquoted_line(problem.message(family))}")
      NoPictureOfList(_) => report(
        family_file,
        2,
        "kindly: --guests can't go with --picture, since there's no picture of a list",
      )
      Clash(clash) => report(family_file, 2, "kindly: {clash.message}")
      io.Error(problem) => report(family_file, 1, "kindly: {problem}")
    }
  }

  0
}
