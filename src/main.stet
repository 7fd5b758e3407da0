// The command: reads a seating order, and prints the account of the dinner.
import cli
import io
import system
import ./chronicle
import ./evening { Evening }
import ./family { usual }
import ./picture { picture }
import ./seating { Seating }

// Writes to the bride about the dinner that she missed, at the table of her two feuding aunts.
data Options {
  names: List<Text>,         // the seating order, clockwise; with none, the program risks one
  seed: Int?,                // the same seed and seating give the same evening
  swap: List<(Text, Text)>,  // have these two change places
  out: cli.File?,            // save the letter here, and don't print it
  picture: cli.File?,        // also draw the table, course by course, in this SVG file
  guests: Bool,              // list who can be seated, and stop
}

Options is cli.Cli {
  names as "NAME", swap as "--swap NAME NAME", out as "-o --out"
}

type SameFile {}

// Fails if the picture is a file that the letter is also going to, by --out or by the shell's `>`.
// A pipe or a terminal can take both.
fn keep_apart(drawing: Path, out: Path?) {
  is_file = io.stat(drawing)?.kind == :file
  if is_file and io.is_same_file(drawing, out else "/dev/stdout") { fail SameFile {} }
}

fn run(options: Options) {
  // Only the seed is left to chance, and only if none was given.
  claim if options.seed is not none { Random.below never called }

  if options.guests { return io.write_stdout(usual.guest_list()) }

  seed = options.seed else Random.below(1_000_000)
  var plan = if options.names.is_empty() {
    Seating.risk(seed)
  } else {
    Seating.parse(options.names)
  }

  for (one, other) in options.swap { plan = plan.swapped(one, other) }

  evening = Evening.play(plan, seed)
  if options.picture is some(file) {
    keep_apart(file.path(), options.out?.path())
    io.save_or_print(file.path(), add => add(picture(evening)))

    // Of a new file, this can only be told now that it exists.
    keep_apart(file.path(), options.out?.path())
  }

  letter = chronicle.letter(evening)
  again = "To have this evening again:\nkindly --seed {seed} {plan.names()}"
  io.save_or_print(options.out?.path(), add => add("{letter}\n\n{again}\n"))
}

fn main() -> u8 {
  options = cli.read<Options>("kindly") catch e { return cli.report(e) }
  run(options) catch e {
    return match e {
      seating.SeatingError(problem) =>
        io.report(2, "kindly: {system.unquoted_line(problem.message(usual))}")
      SameFile(_) => io.report(2, "kindly: the letter and the picture can't go to the same file")
      io.Error(problem) => io.report(1, "kindly: {problem}")
    }
  }

  0
}
