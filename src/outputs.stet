// Keeps the program's outputs from landing in the family file, or on each other.
import io

// The shell's `>` and `2>` can make either of these a file.
pub const standard_output: Path = "/dev/stdout"
const standard_error: Path = "/dev/stderr"

pub table Clash      | message: LogLine {
  letter_and_picture | "the letter and the picture can't go to the same file"
  evening_and_family | "the letter and the picture can't go to the family file"
  list_and_family    | "the guest list can't go to the family file"
}

// Whether what's sent to `destination` would end up in `file`, under any of its names. A pipe or a
// terminal doesn't count, since it can be shared.
pub fn lands_in(destination: Path, file: Path) -> Bool {
  io.stat(file)?.kind == :file and io.is_same_file(file, destination)
}

pub fn keep_apart(destination: Path, file: Path, clash: Clash) {
  if lands_in(destination, file) { fail clash }
}

// Like io.report, but keeps quiet if the message would be added to the family file.
pub fn report(family_file: Path?, code: u8, reason: LogLine) -> u8 {
  file = family_file else return io.report(code, reason)

  // A family file that can't even be looked at may be what there is to report.
  is_unsafe = lands_in(standard_error, file) catch _ { false }
  if is_unsafe { code } else { io.report(code, reason) }
}
