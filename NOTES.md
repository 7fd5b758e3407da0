# Notes

## Open questions
- Should `--out a --out b` be refused? As with `--seed`, the later one replaces the earlier, so only b
  counts as asked for under rule 16. The same goes for `--picture`.

## Rules that must always hold
1. Every change in a message is made by someone who was sitting on its route, in that guest's own
   way, and the account says who.
2. A message passes through everyone who's seated on its side of the table, in order. Nobody carries
   one from the dance floor.
3. An aunt reacts only to what reached her, never to what her sister really said.
4. A side's chain gets shorter each time that it's used, and the sisters speak for themselves only
   when every chair between them is empty.
5. Swapping two seats changes who carries the messages, though the same words may arrive. The one
   exception is a swap that only mirrors the table, which takes four people or fewer.
6. Peace is possible, but no seating guarantees it, and an unbending aunt never makes it.
7. The same seed and seating always give the same evening.
8. After a truce, Hester says that changing two places might have brought peace only if a swap does,
   and says that none would only if none does.
9. She calls a guest's change worse, or a pity, only if it was.
10. A family changes only what people are called. With the same seed, and the same parts in the same
    chairs, it's the same evening, phrase for phrase.
11. A name at the table means one person, however its apostrophes and hyphens were typed, and whoever
    plays a part is named for all that the part does.
12. The last line, run as printed, gives the same letter.
13. Adding `--swap` and the two people that Hester names to the last line always gives an evening that
    ends in peace.
14. If she names no pair after a truce or a feud, then no swap would have brought peace.
15. The letter never denies a change that a guest made.
16. The program never writes to the family file, and a run that succeeds has written every file that
    was asked for.

## Other rules
- The table is round, so there are two ways from one aunt to the other, and every chair is on one of
  them. Sisters who sit side by side send everything the long way.
- A seating is any of the invited guests, each at most once, with both aunts or neither. A risked one
  has every guest that the family casts, with the odd one on the window side. If it casts none, a
  risked one has Otto, Lucian, Pip and five others, four to a side.
- The sisters take turns to open a course with a grievance. The remark goes to the speaker's left,
  or to her right if the left is empty, and the reply comes back the same way.
- The two sides take turns while both have guests, even when they're uneven. So a message can have
  more carriers than the one before it, as in 2, 8, 1, 4, 2.
- Only guests who have just carried a message leave to dance, and nobody comes back. There are at
  most five exchanges, and fewer at a small table. With no guests at all, it's always a truce.
- One guest alone never brings peace, and the postscript asks for another.
- After a truce or a feud, the last postscript names two people whose swap would have brought peace,
  if there are any. That's a swap of any two people, aunts included, on the same seed, from the table
  as it was played after any `--swap`. One that only turns a feud into a truce doesn't count.
- She writes each pair in alphabetical order, and takes the pair whose first name comes first, and
  among those, the one whose second name does. That goes by the parts' usual names, even in a family,
  since rule 10 has no exception. She gives bare names, with no title or pet name.
- If no swap would have brought peace, she says so only after a truce with two guests or more and no
  unbending aunt.
- An aunt believes every rumor, but only the first of Felix's endearments.
- Each aunt comes in an unbending mood one evening in ten. She can still be touched, and answer
  kindly, but the best that her evening can end in is a truce. So on about one seed in five, no
  seating brings peace.
- The sister who spoke first also breaks the silence at the end, and goes back to her first grievance.
- The postscript thanks and blames guests by how the aunts would have taken the same remarks without
  them. The picture colors each version of a message by how its listener would take it. So an
  endearment that she doesn't believe counts for nothing in either.
- A change is worse if the listener would take it less warmly, by any amount, than the version that
  the guest was handed. If it isn't, Ambrose "pronounced absolution" where he would have "made it very
  much worse", and Prudence's reading back goes without "more's the pity".
- "I am afraid he found some" and "Try them in a different order" promise nothing, so they needn't be
  earned.
- Each pronoun that means a guest follows whoever plays that guest, in the usual descriptions too.
  One that means an aunt stays, and so does every other word, such as Ambrose's cassock.
- A name's letters may carry accents and vowel signs. Each hyphen or apostrophe, straight or curly,
  has a letter on both sides. Lines are filled by counting Unicode characters, and so are a name's 15,
  after joining its accents to their letters.
- Two names are one if they differ only in case, in how an accent was typed, in which apostrophe they
  have (' or ’), or in which hyphen (U+002D, U+2010 or U+2011). So Strauß is STRAUSS, and the Turkish
  dotted and dotless i are one letter. Pet names may be shared.
- In a family file, parts and `he` or `she` may be in either case. A comment takes a whole line. A line
  is bad if it isn't UTF-8, or has nothing after a comma that calls for a pet name or a description.
- Only a description's very last character counts as its own stop, so `says "no."` still gets one.
  The letter fills its lines, so a run of spaces in a description becomes one.
- Long names widen the picture's panels, and are never shrunk or cut.
- The last line writes a file whose name begins with a dash as `--family=-x`, so that it runs.
  A line break in the name is kept, inside the quotes. The command reads the file afresh, so a family
  that came through a pipe has to be piped in again.
- A family file is refused, with exit code 2, if it can't be read, has a bad line, gives two invited
  people one name, or is where the letter, the picture or the guest list would go, even by `>>`.
- If errors are sent to the family file, as by `2>>`, none is printed, and only the exit code tells.
  `--help` and a command line that can't be read are answered before any file is known to be the
  family's, so they go wherever they're sent. And a single `>` has the shell empty the file first.
- `--guests` takes no notice of a seed, a seating or a swap. With `--picture` it's a bad command line,
  though a bad family file is reported first.
- The exit code is 2 for a bad command line or seating, and 1 if the output can't be written. It's
  also 2 if the letter and the picture would go to one file, by `--out` or by `>`. That file is left
  as it was, or if there wasn't one, it has just the picture.
