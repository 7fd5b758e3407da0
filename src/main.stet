// The command: reads a seating order, and prints the account of the dinner.
import cli
import io
import system
import ./chronicle
import ./evening { Evening }
import ./family { Family, FamilyError, usual }
import ./picture { picture }
import ./seating { Seating }
import ./shell

// Writes to the bride about the dinner that she missed, at the table of her two feuding aunts.
data Options {
  names: List<Text>,         // the seating order, clockwise; with none, the program risks one
  seed: Int?,                // the same seed and seating give the same evening
  swap: List<(Text, Text)>,  // have these two change places
  family: cli.File?,         // have the people in this file play the parts
  out: cli.File?,            // save the letter or the list here, and don't print it
  picture: cli.File?,        // also draw the table, course by course, in this SVG file
  guests: Bool,              // list who can be seated, and stop
}

Options is cli.Cli {
  names as "NAME", swap as "--swap NAME NAME", family as "--family FILE", out as "-o --out"
}

table Clash  | message: LogLine {
  outputs    | "the letter and the picture can't go to the same file"
  family     | "the letter and the picture can't go to the family file"
  list       | "the guest list can't go to the family file"
  drawn_list | "--guests can't go with --picture, since there's no picture of a list"
}

// Fails if `file` is one that an output is also going to, by name or else by the shell's `>`.
// A pipe or a terminal can be shared.
fn keep_apart(file: Path, out: Path?, clash: Clash) {
  is_file = io.stat(file)?.kind == :file
  if is_file and io.is_same_file(file, out else "/dev/stdout") { fail clash }
}

// The command that plays this evening again.
fn command_for(evening: Evening, family: Family, file_name: Str?) -> Text {
  var command = "kindly --seed {evening.seed}"
  if file_name is some(name) {
    // By itself, a name that begins with a dash would be taken for an option.
    command.add(" --family{if name.starts_with("-") { "=" } else { " " }}{shell.quote(name)}")
  }

  "{command} {evening.seating.names(family)}"
}

fn run(options: Options, family: Family) {
  // Only the seed is left to chance, and only if none was given.
  claim if options.seed is not none { Random.below never called }

  // Nothing is printed or saved until it's known not to be going to the family file.
  claim before io.save_or_print(out, _) {
    if options.family is some(file) { keep_apart(file.path(), out, _) returned _ }
  }

  claim before io.write_stdout(_) {
    if options.family is some(file) { keep_apart(file.path(), none, _) returned _ }
  }

  // Those two are its only ways to write.
  claim never uses files except [files.read, io.save_or_print]
  claim never uses Stdout except [io.save_or_print, io.write_stdout]

  // A run that succeeds has saved each file that was asked for.
  claim if succeeds and options.out is some(file) { io.save_or_print(file.path(), _) returned _ }
  claim if succeeds and options.picture is some(file) {
    io.save_or_print(file.path(), _) returned _
  }

  if options.guests and options.picture is not none { fail Clash.drawn_list }

  if options.family is some(file) {
    keep_apart(file.path(), options.out?.path(), if options.guests { :list } else { :family })
    if options.picture is some(drawing) { keep_apart(file.path(), drawing.path(), :family) }
  }

  if options.guests {
    list = family.guest_list()
    file = options.out else return io.write_stdout(list)
    return io.save_or_print(file.path(), add => add(list))
  }

  seed = options.seed else Random.below(1_000_000)
  var plan = if options.names.is_empty() {
    Seating.risk(seed, family)
  } else {
    Seating.parse(options.names, family)
  }

  for (one, other) in options.swap { plan = plan.swapped(one, other, family) }

  evening = Evening.play(plan, seed)
  if options.picture is some(file) {
    keep_apart(file.path(), options.out?.path(), :outputs)
    io.save_or_print(file.path(), add => add(picture(evening, family)))

    // Of a new file, this can only be told now that it exists.
    keep_apart(file.path(), options.out?.path(), :outputs)
  }

  letter = chronicle.letter(evening, family)
  again = "To have this evening again:\n{command_for(evening, family, options.family?.text())}"

  // A file's name needn't be UTF-8, and has to be printed as it was given.
  io.save_or_print(options.out?.path(), add => {
    add("{letter}\n\n")
    add(system.raw_name_bytes("{again}\n"))
  })
}

fn read_family(file: Path?) -> Family {
  if file is some(path) { Family.parse(io.read(path)) } else { usual }
}

// Like io.report, but keeps quiet if the shell's `2>>` would add the message to the family file.
fn report(family_file: Path?, code: u8, reason: LogLine) -> u8 {
  if family_file is some(file) {
    keep_apart(file, "/dev/stderr", :family) catch e {
      // A file that can't even be looked at may be what there is to report.
      if e is Clash(_) { return code }
    }
  }

  io.report(code, reason)
}

fn main() -> u8 {
  options = cli.read<Options>("kindly") catch e { return cli.report(e) }
  family_file = options.family?.path()
  family = read_family(family_file) catch e {
    return match e {
      FamilyError(problem) => report(
        family_file,
        2,
        "kindly: in the family file, {system.unquoted_line(problem.message())}",
      )
      io.Error(problem) => report(family_file, 2, "kindly: {problem}")
    }
  }

  run(options, family) catch e {
    return match e {
      seating.SeatingError(problem) =>
        report(family_file, 2, "kindly: {system.unquoted_line(problem.message(family))}")
      Clash(clash) => report(family_file, 2, "kindly: {clash.message}")
      io.Error(problem) => report(family_file, 1, "kindly: {problem}")
    }
  }

  0
}
