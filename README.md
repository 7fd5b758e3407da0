# Kindly Tell My Sister

Aunt Augusta and Aunt Vivienne aren't speaking, so everything they say at the wedding dinner is
passed along by the guests between them, and each guest alters it in character. This command plays
out the dinner and writes to the bride, who missed it:

> Augusta addressed Lucian, with very bright eyes. "Tell her she still overwaters Mother's jasmine."
>
> Lucian could find no equivalent for "overwater" in the language of diplomacy.
> *"She says you still water Mother's jasmine."*
>
> Otto kept hold of the subject, but not of what had been said about it.
> *"She asked about Mother's jasmine."*
>
> Pip, who sees things from below, had noticed something.
> *"She asked about Mother's jasmine, and she's nearly crying."*

Guests leave to dance after each course, until the sisters have to say something themselves. It ends
in peace, a truce or more feud. If swapping two people would have brought peace, the letter says
which two.

## Running it
Build it with `stet build -o tmp/kindly`, and then:

    tmp/kindly                    # risk a seating
    tmp/kindly --guests           # who can be seated, and what they're like
    tmp/kindly --seed 8 lucian otto pip ida felix dolores                  # the evening above: peace
    tmp/kindly --seed 8 lucian otto pip ida felix dolores --swap otto pip  # the feud goes on
    tmp/kindly augusta ambrose juno vivienne pip --out letter.txt --picture table.svg

Names go clockwise round the table. If you leave the aunts out, they face each other. The seed
decides their moods, their grievances and which chairs empty first, so keep it the same to compare
two seatings. The last line of the output is the command that repeats that evening. `--picture` also
draws the table at each course, with the path of every message. `--out` saves the letter, or the list
from `--guests`, in place of printing it. There's no picture of a list.

## Taking Hester's advice
After a truce or a feud, the last postscript names two people who should change places, if any swap
would have brought peace. So `tmp/kindly --seed 140 otto pip felix` ends:

    P.P.P.S. I can't help thinking that if Felix and Otto had changed places, we
    might have done it.


    To have this evening again:
    kindly --seed 140 augusta otto pip vivienne felix

Add `--swap` and the two names to that last line, and the evening ends in peace:

    tmp/kindly --seed 140 augusta otto pip vivienne felix --swap Felix Otto

After a feud she says "I should start by swapping Felix and Ida." If several pairs would do, she names
the first alphabetically. If she names none, no single swap would have brought peace.

## Seating your own family
Put your relations in a UTF-8 file, with one part to a line, in any order:

    # Comments and blank lines are skipped.
    nell: Priya
    hester: Joan
    augusta: Margaret, Peggy
    vivienne: Zoë
    otto: Grandma Edith, she
    pip: little Sam, he, is nine, and misses nothing

Then seat them by their own names, in either case:

    tmp/kindly --family ours.txt --guests
    tmp/kindly --seed 37 --family ours.txt margaret edith zoë sam --picture table.svg

> Dearest Priya, …
>
> Edith got as far as the comma, and felt she had done enough.

- The parts are nell (the bride), hester (her godmother, who writes) and the twelve that a plain
  `--guests` lists. Nell, Hester or an aunt who's left out stays as she is.
- A name is one word of 1 to 15 characters: letters of any alphabet, perhaps with hyphens or
  apostrophes between them. No two who are invited can share one.
- Straight and curly apostrophes count as the same, and so do the three hyphens, so `"D'Arcy"` finds
  D’Arcy. The letter, its last line and the picture keep the file's spelling.
- An aunt may have a pet name, after a comma. She takes no pronoun, so `he` or `she` there is refused.
- A guest has an optional title, a name, and then `he` or `she`. Anything after a second comma
  replaces the description. The letter adds no stop to one that ends in any of `. , ; : ! ? …`.
- If the file casts any guests, only they and the aunts are invited, and a risked seating has them
  all. Otherwise the usual ten are invited.

A family changes only what people are called, so the same parts in the same chairs have the same
evening. For the same reason, Hester picks and orders her pair by the parts' usual names, and then
calls them by yours. Put a name with an apostrophe in quotes, as in `--swap "O'Neil" Zoë`.

## What's checked
**Proved,** for every seating and seed:
- Each guest works on what the one before passed on, makes just the change that his or her habit
  calls for, and leaves the rest of the message alone. A change is recorded exactly when the message
  changes, and under that guest. Nothing is added unless the one guest who would add it was on the
  route. src/habits.stet spells the habits out.
- Each remark and its reply are handled by just the guests who are then seated on their side, in
  order. Nobody has two chairs, and nobody carries a message after leaving to dance.
- Everything that an aunt says and feels, to the very end, is worked out from how she came in and
  the messages that had been delivered to her by then. She replies on the subject as she heard it.
- After each exchange, at least one of its messengers leaves, and the others keep their order. The
  sisters speak for themselves only when every guest has left.
- On the same seed, two seatings give the messages different carriers, unless they're the same or
  mirror images.
- Who begins, and each aunt's mood and grievances, depend on the seed alone. If either sister is
  unbending, no seating brings peace. With no guests, it's a truce.
- After a truce or a feud, Hester picks two chairs whose swap brings peace on the same seed. She
  picks none only if no swap would. It's only tested that a swap moves the right two people, that she
  names the two in those chairs, and that they're the first such pair alphabetically.
- With `--seed`, no random seed is picked. The evening, the letter and the picture are made without
  the clock, files or fresh random numbers.

**Proved,** of every family:
- If the file casts any guests, just they and the aunts are invited, and a risked seating has just
  those guests. If it casts none, all twelve are invited. A risked seating's sides differ by at most
  one guest.
- A file that's accepted never gives two invited people one name. Looking up a name finds the invited
  person who is called that, if there is one. What counts as the same name is only tested.

**Proved,** of the outputs:
- Making a letter or a guest list succeeds only if the files that `--out` and `--picture` name have
  been saved. What's in them, and the exit code, are only tested.
- The letter, the picture and the guest list are each sent only after their destination has passed the
  check against the family file. That the check knows the file by any name is only tested.

**Where the proofs stop.** They're about the evening as the program works it out. That the letter, its
postscripts and the picture tell it truly is only tested. So is reading the command line and the
family file, including that a good file is accepted. To the proofs, a message is its parts (subject,
tone, ending and additions), and not the English that's made of them. They show which messages an aunt
goes by, but little of how she takes them. They don't rule out a panic: indexes and sums are checked
as the program runs.

**Only tested:**
- Reading a seating, the rest of risking one, and swapping two seats, and the command's options and
  exit codes, including that it plays the seating and seed that it was given, and refuses to send
  the letter and the picture to one file, or any output or error to the family file. Also that the
  last line, run by a shell, gives the same letter, and gives peace once `--swap` and Hester's two
  names are added.
- That a family's letter is the usual one word for word, apart from the names, titles, descriptions
  and guests' pronouns, and that the picture has its names at the right chairs and in the captions.
- That the longest names fit the picture at every table. This goes by estimated widths of letters,
  since the font is the reader's.
- A message's words and warmth, the feeling and reply that it brings, and the choice of ending. Also
  that a change to its sentence always shows in its words.
- The letter, which is read back and compared with generated evenings: who sat where, who is
  addressed, who made each version, who reacts and to which words, who left and who stayed, who
  speaks in the finale, and whom the postscripts name.
- That Hester calls a guest's change worse, or a pity, only if the listener would take it less warmly
  than the version that the guest was handed.
- That she says a guest left a message alone just when its words didn't change, and that she doesn't
  stretch this over other turns with a word such as "never". Both go by lists of phrases and words.
- That each phrase for an aunt's feeling or look goes with its own occasion, and that the last words
  are all about one grievance.
- The picture, read back like the letter: the seats, names, empty chairs, arrows, colors, smiles,
  captions and verdict, and that each aunt has her own hair, and her spectacles or feather.
- That the same chairs empty whichever guests are in them.
- The odds, and with them that peace is possible and that unbending evenings occur. Each aunt is
  unbending on about one seed in ten. On a sample of risked seatings, each outcome comes at least one
  time in five, at least 95% of swaps change what an aunt hears, and at least a quarter change the
  outcome.

Nothing checks that the chronicler's other phrases suit their occasions, beyond a sample of them, or
that the aunts' portraits are well drawn.
