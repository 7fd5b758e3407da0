# Notes

## Rules that must always hold
1. Every change in a message is made by someone who was sitting on its route, in that guest's own
   way. The letter says who made it, and never denies it.
2. A message passes through everyone who's seated on its side of the table, in order. Nobody carries
   one from the dance floor.
3. An aunt reacts only to what reached her, never to what her sister really said.
4. A side's chain gets shorter each time that it's used, and the sisters speak for themselves only
   when every chair between them is empty.
5. Swapping two seats changes who carries the messages, though the same words may arrive. The one
   exception is a swap that only mirrors the table, which takes four people or fewer.
6. Peace is possible, but no seating guarantees it, and an unbending aunt never makes it.
7. The same seed and seating always give the same evening, so the last line, run as printed, gives
   the same letter.
8. After a truce or a feud, Hester names two people exactly when some swap would have brought peace.
   Adding `--swap` and those two to the last line always brings it.
9. She calls a guest's change worse, or a pity, only if it was.
10. A family changes only what people are called. With the same seed, and the same parts in the same
    chairs, it's the same evening, phrase for phrase.
11. A name at the table means one person, however its apostrophes and hyphens were typed, and whoever
    plays a part is named for all that the part does.
12. The program never writes to the family file, and a run that succeeds has written every file that
    was asked for.

## Other rules
### The evening
- The table is round, so there are two ways from one aunt to the other, and every chair is on one of
  them. Sisters who sit side by side send everything the long way.
- A seating is any of the invited guests, each at most once, with both aunts or neither. A risked one
  has the odd guest on the window side. If the family casts no guests, a risked one has Otto, Lucian,
  Pip and five others.
- The sisters take turns to open a course with a grievance. The remark goes to the speaker's left,
  or to her right if the left is empty, and the reply comes back the same way. So at an uneven table,
  a message can have more carriers than the one before it, as in 2, 8, 1, 4, 2.
- Only guests who have just carried a message leave to dance, and nobody comes back. There are at
  most five exchanges, and fewer at a small table.
- An aunt believes every rumor, but only the first of Felix's endearments.
- Each aunt comes in an unbending mood one evening in ten, so on about one seed in five, no seating
  brings peace. She can still be touched, and answer kindly, and her evening can end in a truce.
- The sister who spoke first also breaks the silence at the end, and goes back to her first grievance.

### The letter and the picture
- One guest alone never brings peace, and the postscript asks for another.
- Hester tries swapping any two people, aunts included, at the table as it was played after any
  `--swap`. A swap that only turns a feud into a truce doesn't count. If none would have brought
  peace, she says so only after a truce with two guests or more and no unbending aunt.
- She writes a pair in alphabetical order, with no title or pet name. Of several pairs, she goes by
  the first name, and then by the second.
- The picture colors each version of a message by how its listener would take it. An endearment that
  she doesn't believe counts for nothing there, or in Hester's thanks and blame.
- A change is worse if the listener would take it less warmly, by any amount, than the version that
  the guest was handed. If it isn't, Ambrose "pronounced absolution" where he would have "made it very
  much worse", and Prudence's reading back goes without "more's the pity".
- Each pronoun that means a guest follows whoever plays that guest, in the usual descriptions too.
- Lines are filled by counting Unicode characters, and a run of spaces in a description becomes one.
- Only a description's very last character counts as its own stop, so `says "no."` still gets one.
- Long names widen the picture's panels, and are never shrunk or cut.
- The last line writes a file whose name begins with a dash as `--family=-x`, so that it runs.
  A line break in the name is kept, inside the quotes.

### The family file
- A name's letters may carry accents and vowel signs. Each hyphen or apostrophe has a letter on both
  sides. Its 15 characters are counted after joining its accents to their letters.
- Two names are one if they differ only in case, in how an accent was typed, in which apostrophe they
  have (' or ’), or in which hyphen (U+002D, U+2010 or U+2011). So Strauß is STRAUSS, and the Turkish
  dotted and dotless i are one letter. Pet names may be shared.
- Parts and `he` or `she` may be in either case. A comment takes a whole line. A line is bad if it
  isn't UTF-8, or has nothing after a comma that calls for a pet name or a description.

### Options, errors and exit codes
- A later `--seed`, `--out` or `--picture` replaces an earlier one, and only the later file counts as
  asked for.
- `--guests` takes no notice of a seed, a seating or a swap. With `--picture` it's a bad command line,
  though a bad family file is reported first.
- The exit code is 2 for a bad command line or seating, and 1 if the output can't be written. If a
  pipe's reader has gone, a printed list exits with 1 too, but a letter ends quietly with 141.
- A family file is refused, with exit code 2, if it can't be read, has a bad line, gives two invited
  people one name, or is where the letter, the picture or the guest list would go, even by `>>`.
- The exit code is also 2 if the letter and the picture would go to one file, by `--out` or by `>`.
  That file is left as it was, or if there wasn't one, it has just the picture.
- If errors are sent to the family file, as by `2>>`, none is printed, and only the exit code tells.
  `--help` and a command line that can't be read are answered before any file is known to be the
  family's, so they go wherever they're sent. And a single `>` has the shell empty the file first.
