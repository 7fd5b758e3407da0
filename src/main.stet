// The command: reads a seating order, and prints the account of the dinner.
import cli
import io
import system
import ./cast
import ./chronicle
import ./evening { Evening }
import ./picture { picture }
import ./seating { Seating }

// Writes to the bride about the dinner that she missed, at the table of her two feuding aunts.
data Options {
  names: List<Text>,         // the seating order, clockwise; with none, the program risks one
  seed: Int?,                // the same seed and seating give the same evening
  swap: List<(Text, Text)>,  // have these two change places
  out: cli.File?,            // save the letter here, and don't print it
  picture: cli.File?,        // also draw the table, course by course, in this SVG file
  guests: Bool,              // list who can be seated, and stop
}

Options is cli.Cli {
  names as "NAME", swap as "--swap NAME NAME", out as "-o --out"
}

type SameFile {}

fn run(options: Options) {
  // Only the seed is left to chance, and only if none was given.
  claim if options.seed is not none { Random.below never called }

  if options.guests { return io.write_stdout(cast.guest_list()) }

  seed = options.seed else Random.below(1_000_000)
  var plan = if options.names.is_empty() {
    Seating.risk(seed)
  } else {
    Seating.parse(options.names)
  }

  for (one, other) in options.swap { plan = plan.swapped(one, other) }

  evening = Evening.play(plan, seed)
  if options.picture is some(file) {
    io.save_or_print(file.path(), add => add(picture(evening)))

    // This can only be asked once the file exists.
    if options.out is some(out) and io.is_same_file(out.path(), file.path()) { fail SameFile {} }
  }

  letter = chronicle.letter(evening, seed)
  again = "To have this evening again:\nkindly --seed {seed} {plan.names()}"
  io.save_or_print(options.out?.path(), add => add("{letter}\n\n{again}\n"))
}

fn main() -> u8 {
  options = cli.read<Options>("kindly") catch e { return cli.report(e) }
  run(options) catch e {
    return match e {
      seating.SeatingError(problem) =>
        io.report(2, "kindly: {system.unquoted_line(problem.message())}")
      SameFile(_) =>
        io.report(2, "kindly: --out is the same file as --picture, so only the picture was saved")
      io.Error(problem) => io.report(1, "kindly: {problem}")
    }
  }

  0
}
