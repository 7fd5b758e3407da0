# Kindly Tell My Sister

Aunt Augusta and Aunt Vivienne aren't speaking, so everything they say at the wedding dinner is
passed along by the guests between them, and each guest alters it in character. This command plays
out the dinner, and writes a letter about it from Hester, who sat at the next table, to Nell, the
bride, who missed it:

> Augusta addressed Lucian, with very bright eyes. "Tell her she still overwaters Mother's jasmine."
>
> Lucian could find no equivalent for "overwater" in the language of diplomacy.
> *"She says you still water Mother's jasmine."*
>
> Otto kept hold of the subject, but not of what had been said about it.
> *"She asked about Mother's jasmine."*
>
> Pip, who sees things from below, had noticed something.
> *"She asked about Mother's jasmine, and she's nearly crying."*

Guests leave to dance after each course, until the sisters have to say something themselves. It ends
in peace, a truce or more feud. If swapping two people would have brought peace, the letter says
which two.

## Running it
From the top of the project, build the program and put it on your shell's path:

    stet build -o tmp/kindly
    export PATH="$PWD/tmp:$PATH"

Then let it risk a seating, or give it your own:

    kindly                    # risk a seating
    kindly --guests           # who can be seated, and what they're like
    kindly --seed 8 lucian otto pip ida felix dolores                  # the evening above: peace
    kindly --seed 8 lucian otto pip ida felix dolores --swap otto pip  # the feud goes on
    kindly augusta ambrose juno vivienne pip --out tmp/letter.txt --picture tmp/table.svg

Names go clockwise round the table. If you leave the aunts out, they face each other. The seed
decides their moods, their grievances and which chairs empty first, so keep it the same to compare
two seatings. The last line of the output is the command that repeats that evening.

`--out` saves the letter, or the list from `--guests`, in place of printing it. `--picture` also
draws the table at each course, with the path of every message. There's no picture of a list.

## Taking Hester's advice
After a truce or a feud, the last postscript names two people who should change places, if any swap
would have brought peace. So `kindly --seed 140 otto pip felix` ends:

    P.P.P.S. I can't help thinking that if Felix and Otto had changed places, we
    might have done it.


    To have this evening again:
    kindly --seed 140 augusta otto pip vivienne felix

Add `--swap` and the two names to that last line, and the evening ends in peace:

    kindly --seed 140 augusta otto pip vivienne felix --swap Felix Otto

After a feud she says "I should start by swapping Felix and Ida." If several pairs would do, she names
the first alphabetically. If she names none, no single swap would have brought peace.

## Seating your own family
List your relations in a UTF-8 file, with one part to a line, in any order. To try it, save this
one as ours.txt:

    # Comments and blank lines are skipped.
    nell: Priya
    hester: Joan
    augusta: Margaret, Peggy
    vivienne: Zoë
    otto: Grandma Edith, she
    pip: little Sam, he, is nine, and misses nothing

Then, from the same folder, seat them by their own names, in upper or lower case:

    kindly --family ours.txt --guests
    kindly --seed 37 --family ours.txt margaret edith zoë sam --picture tmp/table.svg

> Dearest Priya, …
>
> Edith got as far as the comma, and felt she had done enough.

- The parts are nell (the bride), hester (her godmother, who writes) and the twelve that a plain
  `--guests` lists. Nell, Hester or an aunt who's left out stays as she is.
- A name is one word of 1 to 15 characters: letters of any alphabet, perhaps with hyphens or
  apostrophes between them. No two who are invited can share one.
- Straight and curly apostrophes count as the same, and so do the three hyphens, so `"D'Arcy"` finds
  D’Arcy. The letter, its last line and the picture keep the file's spelling.
- An aunt may have a pet name, after a comma. She takes no pronoun, so `he` or `she` there is refused.
- A guest has an optional title, a name, and then `he` or `she`. Anything after a second comma
  replaces the description. The letter adds no stop to one that ends in any of `. , ; : ! ? …`.
- If the file casts any guests, only they and the aunts are invited, and a risked seating has them
  all. Otherwise the usual ten are invited.

A family changes only what people are called, so the same parts in the same chairs have the same
evening. For the same reason, Hester picks and orders her pair by the parts' usual names, and then
calls them by yours. Put a name with an apostrophe in quotes, as in `--swap "O'Neil" Zoë`.

## Limits
- `otto: Mary Ann, she` takes Mary for a title, so write Mary-Ann.
- A name can't have an invisible joiner or a middle dot.
- Lines in a family file can't end in a bare carriage return. Such a file is read as one line, and
  skipped if it begins with a comment.
- A family that was piped in has to be piped in again for the last line.
- The picture is saved first, so it's replaced even if the letter then can't be.
- Hester thanks and blames a guest by how the same remarks would have been taken without that guest,
  and not by the evening that there would have been.

## What's checked
`stet prove` checks the proofs, and `stet test --scripts` runs the tests.

**These are proved,** for every seating, seed and family:
- A message passes in order through just the guests who are still seated on its side. Each makes
  only the change that his or her habit calls for (see src/habits.stet), and it's recorded under
  that guest.
- An aunt goes only by the mood and grievances that the seed gave her, and the messages that reached
  her.
- A messenger leaves after each exchange, and the sisters speak for themselves only when all have
  left.
- On the same seed, two seatings give the messages different carriers, unless they're the same or
  mirror images.
- No seating brings peace if either aunt is unbending, and a table with no guests ends in a truce.
- After a truce or a feud, Hester picks two chairs whose swap brings peace, unless there are none.
- If a family casts guests, just they and the aunts are invited, and a risked seating has them all.
  No two who are invited share a name.
- With `--seed`, nothing else is left to chance.
- A letter, picture or list is written only after passing the check against the family file, and a
  run that succeeds has saved the files that `--out` and `--picture` name.

The proofs are about the evening as the program works it out, and not about the English that's made
of it. They don't rule out a panic, since indexes and sums are checked as the program runs.

**The rest is only tested:**
- Tests read the letter and the picture back, and compare them with generated evenings. That
  includes whom Hester thanks, blames and names for a swap, and that a family changes only what
  people are called.
- They cover a message's words and warmth, how an aunt takes it, and which ending follows. A sample
  of seeds shows that peace is possible, and that most swaps change what an aunt hears.
- They cover reading the command line and the family file, laying and swapping seats, what counts as
  the same name or the same file, the exit codes, and running the last line in a shell.

Long names are fitted to the picture by estimated widths, since the font is the reader's. Nothing
checks that every phrase suits its occasion, or that the aunts are well drawn.
